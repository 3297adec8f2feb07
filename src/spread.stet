// Shares out the new readings for which readers tie.
import ./desk { Reader }
import ./fraction { Fraction }
import ./planner { Planner }
import ./reading_log { Manuscript }
import ./routing { Step, verdicts }
import ./spelling { title_identity }

// A manuscript, by its position in the pile, and the readers who tie for it.
data Tie { at: Size, readers: List<Size> }

pub fn spread_ties(edit planner: Planner, manuscripts: [Manuscript], edit steps: List<Step>) {
  require steps.size == manuscripts.size

  // The counts are of each reader's manuscripts, new and in hand.
  var counts = List<Size>.filled(planner.prices.desk.readers.size, 0), ties = List<Tie>()
  for at, step in steps {
    match step {
      :check | :decide(_) => {}
      :wait(holders) => for reader in holders { counts[reader] += 1 }
      :send(reader) => {
        readers = planner.tied_readers(verdicts(manuscripts[at].readings))
        if readers.size > 1 { ties.push(Tie { at, readers }) } else { counts[reader] += 1 }
      }
    }
  }

  // Reordering the log mustn't change a step, and it can change which spelling of a title is kept.
  ties.sort_by(tie => title_identity(manuscripts[tie.at].title))
  for tie in ties {
    reader = least_busy(tie.readers, planner.prices.desk.readers, counts)
    steps[tie.at] = :send(reader)
    counts[reader] += 1
  }
}

// The one with the fewest hours, and then the fewest manuscripts, and then the first.
fn least_busy(tied: [Size], readers: [Reader], counts: [Size]) -> Size {
  var least = tied[0]
  for reader in tied {
    order =
      readers[reader].hours_for(counts[reader]).compare(readers[least].hours_for(counts[least]))
    if order < 0 or (order == 0 and counts[reader] < counts[least]) { least = reader }
  }

  least
}
