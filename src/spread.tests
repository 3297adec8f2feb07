import ./desk { Desk }
import ./prices { Prices }
import ./samples { desk_of }

// The steps for these rows of a log, in order of first mention.
fn spread_steps(desk: Desk, rows: [Str]) -> List<Step> {
  log = "manuscript,reader,verdict\n{rows.join("\n")}"
  manuscripts = reading_log.read_manuscripts(log, desk.readers)
  var planner = Planner.new(Prices.new(desk))
  var steps = routing.next_steps(edit planner, manuscripts)
  spread_ties(edit planner, manuscripts, edit steps)
  steps
}

fn interns() -> Desk {
  desk_of(["Ana 0.5 90% 30%", "Ben 0.5 90% 30%"], "10%", "200", "20")
}

test "manuscripts are dealt by title, whatever the log's order" {
  expect spread_steps(interns(), ["Far Field,,", "Low Water,,"]) == [:send(0), :send(1)]
  expect spread_steps(interns(), ["Low Water,,", "Far Field,,"]) == [:send(1), :send(0)]
  expect spread_steps(interns(), ["Book 2,,", "Book 10,,"]) == [:send(1), :send(0)]
}

test "it doesn't matter which spelling of a title comes first" {
  expect spread_steps(interns(), ["far field,,", "FAR FIELD,,", "Low Water,,"])
    == [:send(0), :send(1)]
  expect spread_steps(interns(), ["FAR FIELD,,", "far field,,", "Low Water,,"])
    == [:send(0), :send(1)]
}

test "what's in hand or has no tie is counted first, even if its title comes later" {
  expect spread_steps(interns(), ["A,,", "Z,Ana,"]) == [:send(1), :wait([0])]
  expect spread_steps(interns(), ["A,,", "Z,Ben,yes"]) == [:send(1), :send(0)]
}

test "a manuscript with impossible verdicts isn't counted, even if it's in hand" {
  desk = desk_of(["Ana 1 100% 0%", "Ben 1 100% 0%", "Cy 1 100% 0%"], "50%", "20", "20")
  expect spread_steps(desk, ["A,,", "Z,Ana,", "Z,Ben,yes", "Z,Cy,no"]) == [:send(0), :check]
}

test "hours are compared exactly, and before the number of manuscripts" {
  for (hours, expected) in [("1/3", 1), ("0.333333333333333333333333", 0)] {
    desk = desk_of(["Ana {hours} 80% 20%", "Ben 1 90% 10%"], "50%", "20", "20")
    expect least_busy([0, 1], desk.readers, [3, 1]) == expected
  }
}
