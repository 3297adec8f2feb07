// Shares out the new readings for which readers tie.
import ./desk { Reader }
import ./exact { over }
import ./manuscript { Manuscript }
import ./planner { Planner }
import ./prices { Prices }
import ./ranking { could_read_next }
import ./routing { Step, opinions_in, to_opinions }
import ./spelling { identity }
import ./workload { Load, add_step }

// A manuscript, by its position in the pile, and the readers who tie for it.
data Tie { at: Size, readers: List<Size> }

pub fn spread_ties(edit planner: Planner, manuscripts: [Manuscript], edit steps: List<Step>) {
  require steps.size == manuscripts.size
  claim planner.prices == old planner.prices
  claim only_ties_moved(old steps, steps, planner.prices, manuscripts)

  // The loads begin with every step that nobody ties for.
  var loads = List.filled(planner.prices.desk.readers.size, Load {}), ties = List<Tie>()
  for at, step in steps {
    invariant every tie in ties { is_tie(tie, steps, planner.prices, manuscripts) }

    if step is :send(_) {
      readers = planner.tied_readers(to_opinions(manuscripts[at].readings))
      if readers.size > 1 {
        ties.push(Tie { at, readers })
        continue
      }
    }

    add_step(edit loads, step)
  }

  // Reordering the log mustn't change a step, and it can change which spelling of a title is kept.
  ties.sort_by(tie => identity(manuscripts[tie.at].title))
  for tie in ties {
    counts = loads.map(load => load.count())
    steps[tie.at] = :send(least_busy(tie.readers, planner.prices.desk.readers, counts))
    add_step(edit loads, steps[tie.at])
  }
}

// The one with the fewest hours, and then the fewest manuscripts, and then the first.
fn least_busy(tied: [Size], readers: [Reader], counts: [Size]) -> Size {
  require tied.size > 0, counts.size == readers.size, every reader in tied { reader < readers.size }
  claim tied.has(result)
  claim every other in tied { not is_less_busy(other, result, readers, counts) }

  var least = tied[0]
  for at, reader in tied {
    invariant every other in tied[..at] { not is_less_busy(other, least, readers, counts) }

    order =
      readers[reader].hours_for(counts[reader]).compare(readers[least].hours_for(counts[least]))
    if order < 0 or (order == 0 and counts[reader] < counts[least]) { least = reader }
  }

  least
}

// A new reading may have gone to someone who ties for it. Every other step is as it was.
pub spec fn only_ties_moved(
  plain: [Step],
  spread: [Step],
  prices: Prices,
  manuscripts: [Manuscript],
) -> Bool {
  plain.size == manuscripts.size and spread.size == manuscripts.size and every i in 0..plain.size {
    spread[i] == plain[i]
      or (plain[i] is :send(_)
        and spread[i] is :send(reader)
        and could_read_next(prices, opinions_in(manuscripts[i].readings), reader))
  }
}

spec fn is_tie(tie: Tie, steps: [Step], prices: Prices, manuscripts: [Manuscript]) -> Bool {
  tie.at < min(steps.size, manuscripts.size)
    and steps[tie.at] is :send(_)
    and every reader in tie.readers {
      could_read_next(prices, opinions_in(manuscripts[tie.at].readings), reader)
    }
}

spec fn is_less_busy(one: Size, other: Size, readers: [Reader], counts: [Size]) -> Bool {
  if max(one, other) >= min(readers.size, counts.size) { return false }
  hours = over(counts[one], 1).times(readers[one].hours.value())
  other_hours = over(counts[other], 1).times(readers[other].hours.value())
  hours.is_below(other_hours) or (hours.is_exactly(other_hours) and counts[one] < counts[other])
}
