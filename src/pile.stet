// Writes where each manuscript in the reading log goes next, and what that asks of each reader.
import unicode
import ./desk { Desk, Reader }
import ./exact { Ratio }
import ./expected
import ./manuscript { Manuscript }
import ./notation { states_chance }
import ./planner { Planner }
import ./prices { Prices }
import ./routing { Step, are_next_steps, next_steps, opinions_in, to_opinions }
import ./spread { only_ties_moved, spread_ties }
import ./total { Total }
import ./wording { TableRow, hours, stakes }
import ./workload { Load, expected_readings, loads_now }

pub fn report(desk: Desk, manuscripts: [Manuscript], is_spread: Bool) -> Text {
  claim before manuscript_rows(prices, given, steps) {
    prices.desk == desk and given == manuscripts and any next_steps(_, _) returned plain {
      are_next_steps(plain, prices, manuscripts)
        and if is_spread {
          only_ties_moved(plain, steps, prices, manuscripts)
        } else {
          steps == plain
        }
    }
  }

  var planner = Planner.new(Prices.new(desk))
  var steps = next_steps(edit planner, manuscripts)
  if is_spread { spread_ties(edit planner, manuscripts, edit steps) }
  loads = loads_now(desk.readers.size, steps)
  readers = reader_rows(desk.readers, loads, expected_readings(edit planner, manuscripts, steps))
  [
    stakes(desk),
    unicode.format_table(manuscript_rows(planner.prices, manuscripts, steps), []),
    unicode.format_table(readers, [:left, :right, :right, :right, :right]),
  ].join("\n")
}

fn manuscript_rows(prices: Prices, manuscripts: [Manuscript], steps: [Step]) -> List<TableRow> {
  require steps.size == manuscripts.size

  // Under the headings, each manuscript has one row, in order.
  claim result.size == manuscripts.size + 1
  claim every i in 0..manuscripts.size { shows(result[i + 1], prices, manuscripts[i], steps[i]) }

  var rows: List<TableRow> = [["Manuscript", "Next", "Chance it's strong"]]
  for at, manuscript in manuscripts {
    invariant rows.size == at + 1

    rows.push(manuscript_row(prices, manuscript, steps[at]))
  }

  rows
}

fn manuscript_row(prices: Prices, manuscript: Manuscript, step: Step) -> TableRow {
  claim shows(result, prices, manuscript, step)

  chance = prices.chance_strong(to_opinions(manuscript.readings))
  [
    manuscript.title,
    describe(step, prices.desk.readers),
    chance?.describe() else "impossible verdicts",
  ]
}

spec fn shows(row: TableRow, prices: Prices, manuscript: Manuscript, step: Step) -> Bool {
  [title, next, chance] = row else return false
  opinions = opinions_in(manuscript.readings)
  title == manuscript.title
    and next == describe(step, prices.desk.readers)
    and if expected.is_ruled_out(prices.desk, opinions) {
      chance == "impossible verdicts"
    } else {
      any value: Ratio {
        states_chance(chance, value)
          and value.is_exactly(expected.chance_strong(prices.desk, opinions))
      }
    }
}

fn describe(step: Step, readers: [Reader]) -> Text {
  match step {
    :check => "CHECK"
    :wait(holders) => "with {holders.map(at => readers[at].name).join(" and ")}"
    :send(reader) => "{readers[reader].name} reads"
    :decide(:advance) => "ADVANCE"
    :decide(:reject) => "REJECT"
  }
}

fn reader_rows(readers: [Reader], loads: [Load], totals: [Total]) -> List<TableRow> {
  var rows: List<TableRow> = [["Reader", "New", "In hand", "Hours now", "Expected hours in all"]]
  for at, reader in readers {
    load = loads[at]
    rows.push([
      reader.name,
      "{load.new}",
      "{load.in_hand}",
      hours(reader.hours_for(load.count())),
      hours(totals[at].sum().times(reader.hours)),
    ])
  }

  rows
}
