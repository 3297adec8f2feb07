// Writes where each manuscript in the reading log goes next.
import unicode
import ./chart { Row, stakes }
import ./desk { Desk, Reader }
import ./planner { Planner }
import ./prices { Prices }
import ./reading_log { Manuscript }
import ./routing { Step, next_step, verdicts }

pub fn report(desk: Desk, manuscripts: [Manuscript]) -> Text {
  var planner = Planner.new(Prices.new(desk))
  [stakes(desk), unicode.format_table(manuscript_rows(edit planner, manuscripts), [])].join("\n")
}

fn manuscript_rows(edit planner: Planner, manuscripts: [Manuscript]) -> List<Row> {
  var rows: List<Row> = [["Manuscript", "Next", "Chance it's strong"]]
  for manuscript in manuscripts {
    step = next_step(edit planner, manuscript.readings)
    chance = planner.prices.chance_strong(verdicts(manuscript.readings))
    rows.push([
      manuscript.title,
      describe(step, planner.prices.desk.readers),
      chance?.describe() else "impossible verdicts",
    ])
  }

  rows
}

fn describe(step: Step, readers: [Reader]) -> Text {
  match step {
    :check => "CHECK"
    :wait(holders) => "with {holders.map(at => readers[at].name).join(" and ")}"
    :send(reader) => "{readers[reader].name} reads"
    :decide(:advance) => "ADVANCE"
    :decide(:reject) => "REJECT"
  }
}
