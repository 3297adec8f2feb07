import ./desk { Desk }
import ./samples { advance, ask, desk_of, reject, two_readers }

fn plan_for(desk: Desk) -> Plan { cheapest(Prices.new(desk)).plan.value }

test "the quick reader screens, and the careful one is asked only where it pays" {
  // Ana's half hour, 36% of Ben's two hours, 2.8% of 200 hours and 2.7% of 20 hours.
  prices = Prices.new(two_readers())
  best = cheapest(prices)
  expect best.plan.value == ask(0, ask(1, advance(), reject()), reject())
  expect prices.hours_each(best.cost).exact_decimal() == "7.36"
}

test "a reading that only breaks even isn't requested" {
  expect plan_for(desk_of(["Ana 5 100% 0%"], "50%", "10", "20")) == reject()
  expect plan_for(desk_of(["Ana 4.999999999999999999999 100% 0%"], "50%", "10", "20"))
    == ask(0, advance(), reject())
}

test "a free reader who tells nothing isn't asked, even ahead of one who does" {
  idle = each("Idle 0 50% 50%", "Idle 0 100% 100%", "Idle 0 0% 0%")
  expect plan_for(desk_of([idle, "Ana 1 90% 10%"], "50%", "20", "20"))
    == ask(1, advance(), reject())
}

test "a reader who prefers weak books is read the other way round" {
  expect plan_for(desk_of(["Ana 1 10% 90%"], "50%", "20", "20")) == ask(0, reject(), advance())
}

test "a tie goes to advancing, and to the reader who's listed first" {
  expect plan_for(desk_of([], "50%", "20", "20")) == advance()
  expect plan_for(desk_of(["Ana 1 100% 0%", "Ben 1 100% 0%"], "50%", "20", "20"))
    == ask(0, advance(), reject())
}

test "a tie further down the chart also goes to the reader who's listed first" {
  // Quick never likes a weak book, so only a dislike needs a second opinion.
  desk = desk_of(["Ana 2 100% 0%", "Quick 0.1 50% 0%", "Ben 2 100% 0%"], "50%", "20", "20")
  expect plan_for(desk) == ask(1, advance(), ask(0, advance(), reject()))
}

test "fewer readings win a tie before the order of the list does" {
  desk = desk_of(["Ana 0 50% 0%", "Ben 0 100% 0%"], "50%", "20", "20")
  expect plan_for(desk) == ask(1, advance(), reject())
}

test "a tie between the decisions goes to advancing, whatever has been said" {
  prices = Prices.new(desk_of(["Ana 1 75% 25%", "Ben 1 75% 25%"], "50%", "20", "20"))
  var solved = Solved()
  expect solve(prices, [:liked, :disliked], edit solved).plan.value == advance()
}

test "nobody reads if there's no doubt" {
  expect plan_for(desk_of(["Ana 0 90% 10%"], "0%", "20", "20")) == reject()
  expect plan_for(desk_of(["Ana 0 90% 10%"], "100%", "20", "20")) == advance()
}

fn tied_for(desk: Desk, opinions: [Opinion]) -> List<Size> {
  var planner = Planner.new(Prices.new(desk))
  planner.tied_readers(opinions)
}

test "readers who are alike tie, unless they've read it or are away" {
  var desk = desk_of(["Ana 0.5 90% 30%", "Ben 0.5 90% 30%", "Cy 0.5 90% 30%"], "10%", "200", "20")
  expect tied_for(desk, [:unread, :unread, :unread]) == [0, 1, 2]
  expect tied_for(desk, [:unread, :liked, :unread]) == [0, 2]
  desk.readers[0].is_away = true
  expect tied_for(desk, [:unread, :unread, :unread]) == [1, 2]
}

test "readers with different numbers tie only if their plans cost exactly the same" {
  for (ben, tied) in [
    ("Ben 3 90% 10%", "[0, 1]"),
    ("Ben 3.000000000000000000001 90% 10%", "[0]"),
    ("Ben 2.999999999999999999999 90% 10%", "[1]"),
  ] {
    desk = desk_of(["Ana 1 80% 20%", ben], "50%", "20", "20")
    expect "{tied_for(desk, [:unread, :unread])}" == tied
  }
}

test "a reader whose plan is as cheap but has more readings doesn't tie" {
  desk = desk_of([each("Ana 0 50% 0%", "Idle 0 50% 50%"), "Ben 0 100% 0%"], "50%", "20", "20")
  expect tied_for(desk, [:unread, :unread]) == [1]
}

test "nobody ties for a reading that only breaks even" {
  desk = desk_of(["Ana 5 100% 0%", "Ben 5 100% 0%"], "50%", "10", "20")
  expect tied_for(desk, [:unread, :unread]).is_empty()
}
