// Writes where each manuscript in the reading log goes next, and what that asks of each reader.
import unicode
import ./chart { Row, hours, stakes }
import ./desk { Desk, Reader }
import ./fraction { Fraction }
import ./planner { Planner }
import ./prices { Prices }
import ./reading_log { Manuscript }
import ./routing { Step, next_step, verdicts }
import ./workload { Workload, workloads }

pub fn report(desk: Desk, manuscripts: [Manuscript]) -> Text {
  var planner = Planner.new(Prices.new(desk))
  loads = workloads(edit planner, manuscripts)
  [
    stakes(desk),
    unicode.format_table(manuscript_rows(edit planner, manuscripts), []),
    unicode.format_table(reader_rows(desk.readers, loads), [:left, :right, :right, :right, :right]),
  ].join("\n")
}

fn manuscript_rows(edit planner: Planner, manuscripts: [Manuscript]) -> List<Row> {
  var rows: List<Row> = [["Manuscript", "Next", "Chance it's strong"]]
  for manuscript in manuscripts {
    step = next_step(edit planner, manuscript.readings)
    chance = planner.prices.chance_strong(verdicts(manuscript.readings))
    rows.push([
      manuscript.title,
      describe(step, planner.prices.desk.readers),
      chance?.describe() else "impossible verdicts",
    ])
  }

  rows
}

fn describe(step: Step, readers: [Reader]) -> Text {
  match step {
    :check => "CHECK"
    :wait(holders) => "with {holders.map(at => readers[at].name).join(" and ")}"
    :send(reader) => "{readers[reader].name} reads"
    :decide(:advance) => "ADVANCE"
    :decide(:reject) => "REJECT"
  }
}

fn reader_rows(readers: [Reader], loads: [Workload]) -> List<Row> {
  var rows: List<Row> = [["Reader", "New", "In hand", "Hours now", "Expected hours in all"]]
  for at, reader in readers {
    load = loads[at]
    rows.push([
      reader.name,
      "{load.new}",
      "{load.in_hand}",
      hours(Fraction.whole(load.new + load.in_hand).times(reader.hours)),
      hours(load.expected.sum().times(reader.hours)),
    ])
  }

  rows
}
