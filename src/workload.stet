// How much of the pile each reader has now, and can expect to read in all.
import big { Integer }
import ./fraction { Fraction }
import ./planner { Planner }
import ./reading_log { Manuscript, Reading }
import ./routing { next_step, verdicts }
import ./total { Total }

// These all count manuscripts, and `expected` includes the other two.
pub data Workload { new: Size = 0, in_hand: Size = 0, expected: Total = Total.new() }

// The answers of `count_readings` so far. Eight readers allow 4^8 = 65,536.
type Counted = Map<List<Reading>, List<Integer>>

// One for each reader, in the list's order.
pub fn workloads(edit planner: Planner, manuscripts: [Manuscript]) -> List<Workload> {
  var loads = List.filled(planner.prices.desk.readers.size, Workload {}), counted = Counted()
  for manuscript in manuscripts {
    match next_step(edit planner, manuscript.readings) {
      :check | :decide(_) => continue
      :wait(holders) => for reader in holders { loads[reader].in_hand += 1 }
      :send(reader) => loads[reader].new += 1
    }

    books = planner.prices.count_all_books(verdicts(manuscript.readings))
    for reader, count in count_readings(edit planner, manuscript.readings, edit counted) {
      loads[reader].expected.add(Fraction { numerator: count, denominator: copy books })
    }
  }

  loads
}

// Of the equally likely books that have got this far, how many each reader has yet to read.
fn count_readings(
  edit planner: Planner,
  readings: [Reading],
  edit counted: Counted,
) -> List<Integer> {
  if counted.get(readings) is some(known) { return known }

  reader = match next_step(edit planner, readings) {
    :check | :decide(_) => return List.filled(readings.size, Integer.from_int(0))
    :wait(holders) => holders[0]  // They all come back, so it doesn't matter who's first.
    :send(next) => next
  }

  var counts = List.filled(readings.size, Integer.from_int(0)), later = copy readings
  counts[reader] = planner.prices.count_all_books(verdicts(readings))
  for verdict in [Reading.liked, Reading.disliked] {
    later[reader] = verdict
    for other, count in count_readings(edit planner, later, edit counted) {
      counts[other] = counts[other].add(count)
    }
  }

  counted[readings] = counts
  counts
}
