// How much of the pile each reader has now, and can expect to read in all.
import big { Integer }
import ./fraction { Fraction }
import ./manuscript { Manuscript, Reading }
import ./planner { Planner }
import ./routing { Step, next_step, to_opinions }
import ./total { Total }

// The manuscripts that one reader has now.
pub data Load { new: Size = 0, in_hand: Size = 0 }

pub fn Load.count(self) -> Size { @new + @in_hand }

// One for each reader, in the list's order.
pub fn loads_now(reader_count: Size, steps: [Step]) -> List<Load> {
  var loads = List.filled(reader_count, Load {})
  for step in steps { add_step(edit loads, step) }

  loads
}

pub fn add_step(edit loads: [Load], step: Step) {
  match step {
    :check | :decide(_) => {}
    :wait(holders) => for reader in holders { loads[reader].in_hand += 1 }
    :send(reader) => loads[reader].new += 1
  }
}

// The answers of `stock_readings` so far. Eight readers allow 4^8 = 65,536.
type Counted = Map<List<Reading>, List<Integer>>

// How many manuscripts each reader can expect to read, including those that they have now.
pub fn expected_readings(
  edit planner: Planner,
  manuscripts: [Manuscript],
  steps: [Step],
) -> List<Total> {
  require steps.size == manuscripts.size

  var totals = List.filled(planner.prices.desk.readers.size, Total.new()), counted = Counted()
  for at, manuscript in manuscripts {
    var readings = copy manuscript.readings
    match steps[at] {
      :check | :decide(_) => continue
      :wait(_) => {}
      :send(reader) => readings[reader] = :in_hand  // Its plan goes on from whoever was given it.
    }

    // A reader's chance of reading this manuscript is their share of the stock books like it.
    books = planner.prices.count_in_stock(to_opinions(readings))
    for reader, count in stock_readings(edit planner, readings, edit counted) {
      totals[reader].add(Fraction { numerator: count, denominator: copy books })
    }
  }

  totals
}

// Of the books in the imagined stock (src/prices.stet) that have got this far, how many each reader
// has yet to read.
fn stock_readings(
  edit planner: Planner,
  readings: [Reading],
  edit counted: Counted,
) -> List<Integer> {
  if counted.get(readings) is some(known) { return known }

  reader = match next_step(edit planner, readings) {
    :check | :decide(_) => return List.filled(readings.size, Integer.from_int(0))
    :wait(holders) => holders[0]  // They all come back, so it doesn't matter who's first.
    :send(next) => next
  }

  var counts = List.filled(readings.size, Integer.from_int(0)), later = copy readings
  counts[reader] = planner.prices.count_in_stock(to_opinions(readings))
  for verdict in [Reading.liked, Reading.disliked] {
    later[reader] = verdict
    for other, count in stock_readings(edit planner, later, edit counted) {
      counts[other] = counts[other].add(count)
    }
  }

  counted[readings] = counts
  counts
}
