// Finds the cheapest plan, by working backward through every set of opinions.
part proofs/planner

import big { Integer }
import ./desk { Opinion, max_readers }
import ./plan { Decision, Plan, asks_each_once, can_follow, with_opinion }
import ./prices { Prices }
import ./ranking {
  could_read_next, count_asks, is_as_good, is_best_at_every_step, is_best_from_here, is_unbeaten,
  rank,
}

// A plan with its cost, and the number of places where it asks for a reading.
pub data Priced { plan: Frozen<Plan>, cost: Integer, asks: Int }

// The best plan from each set of opinions that has been solved. Eight readers have 3^8 = 6,561.
type Solved = Map<List<Opinion>, Priced>

pub fn cheapest(prices: Prices) -> Priced {
  spec start = prices.desk.no_opinions()

  // Nobody reads the same manuscript twice, or while they're away.
  claim can_follow(prices.desk, result.plan.value, start)
  claim result.cost.value() == prices.cost(result.plan.value, start)

  // No plan is cheaper.
  claim every other: Plan {
    if can_follow(prices.desk, other, start) { result.cost.value() <= prices.cost(other, start) }
  }

  // Every reading lowers the cost: a plan with any of them cut out would cost more.
  claim every other: Plan {
    if can_follow(prices.desk, other, start) and count_asks(other) < count_asks(result.plan.value) {
      result.cost.value() < prices.cost(other, start)
    }
  }

  // Wherever a manuscript has got to, the rest of the plan is the best from there, ties included.
  claim is_best_at_every_step(prices, start, result.plan.value)

  var solved = Solved()
  solve(prices, prices.desk.no_opinions(), edit solved)
}

// Plans for many manuscripts, and solves each set of opinions only once.
pub type Planner { pub readonly prices: Prices, solved: Solved }
  claim all_are_best(@prices, @solved)

pub fn Planner.new(take prices: Prices) -> Planner { Planner { prices, solved: Solved() } }

pub fn Planner.cheapest_from(edit self, opinions: [Opinion]) -> Frozen<Plan> {
  require opinions.size == @prices.desk.readers.size
  claim @prices == old @prices
  claim can_follow(@prices.desk, result.value, opinions)
  claim is_best_at_every_step(@prices, opinions, result.value)

  solve(@prices, opinions, edit @solved).plan
}

// The readers between whom only the list's order would choose, in that order. There are none if
// it's best to decide.
pub fn Planner.tied_readers(edit self, opinions: [Opinion]) -> List<Size> {
  require opinions.size == @prices.desk.readers.size
  claim @prices == old @prices
  claim every reader in result { could_read_next(@prices, opinions, reader) }
  claim every reader in 0..opinions.size {
    if could_read_next(@prices, opinions, reader) { result.has(reader) }
  }

  claim every i in 1..result.size { result[i - 1] < result[i] }

  best = solve(@prices, opinions, edit @solved)
  quote = @prices.quote(opinions)
  var tied = List<Size>()
  for reader, reading_cost in quote.readings {
    rival = consult(@prices, opinions, reader, reading_cost, edit @solved) else continue
    proof ties_if_level(@prices, opinions, reader, best, rival)
    if rival.cost.compare(best.cost) == 0 and rival.asks == best.asks { tied.push(reader) }
  }

  tied
}

fn solve(prices: Prices, opinions: [Opinion], edit solved: Solved) -> Priced {
  require opinions.size == prices.desk.readers.size
  proved require all_are_best(prices, solved)
  decreases 2 * count_unread(opinions) + 1
  claim all_are_best(prices, solved)
  claim is_best(prices, opinions, result)

  if solved.get(opinions) is some(known) { return known }

  quote = prices.quote(opinions)
  var best = better(stop(:advance, quote.advance), stop(:reject, quote.reject))
  for reader, reading_cost in quote.readings {
    invariant all_are_best(prices, solved), is_priced_right(prices, opinions, best)
    invariant every other: Plan {
      if can_follow(prices.desk, other, opinions) and rank(other) < reader {
        is_as_good(prices, opinions, best.plan.value, other)
      }
    }

    invariant rank(best.plan.value) < reader, goes_on_best(prices, opinions, best.plan.value)

    rival = consult(prices, opinions, reader, reading_cost, edit solved) else continue
    best = better(best, rival)
  }

  solved[opinions] = best
  best
}

fn stop(decision: Decision, take cost: Integer) -> Priced {
  Priced { plan: Frozen.of(Plan.decide(decision)), cost, asks: 0 }
}

// The best plan that begins by asking this reader, or none if they've read the book or are away.
// It's inline because `solve` calls it for every reader and every set of opinions.
inline fn consult(
  prices: Prices,
  opinions: [Opinion],
  reader: Size,
  reading_cost: Integer,
  edit solved: Solved,
) -> Priced? {
  require opinions.size == prices.desk.readers.size, reader < opinions.size
  proved require all_are_best(prices, solved)
  proved require reading_cost.value() == prices.cost_of_time(reader, opinions)
  decreases 2 * count_unread(opinions)
  claim all_are_best(prices, solved)
  claim (result is none) == (opinions[reader] != :unread or prices.desk.readers[reader].is_away)
  claim if result is some(rival) { is_best_asking(prices, opinions, reader, rival) }

  if opinions[reader] != :unread or prices.desk.readers[reader].is_away { return none }
  liked = solve(prices, with_opinion(opinions, reader, :liked), edit solved)
  disliked = solve(prices, with_opinion(opinions, reader, :disliked), edit solved)
  proof asks_are_few(liked.plan.value, opinions.with_item_at(reader, :liked), max_readers)
  proof asks_are_few(disliked.plan.value, opinions.with_item_at(reader, :disliked), max_readers)
  Priced {
    plan: Frozen.of(Plan.ask(reader, liked.plan, disliked.plan)),
    cost: reading_cost.add(liked.cost).add(disliked.cost),
    asks: 1 + liked.asks + disliked.asks,
  }
}

// The cheaper plan, or else the one that asks less, or else the first. Comparing costs alone would
// let in a reader who is free and tells nothing.
fn better(take first: Priced, take second: Priced) -> Priced {
  order = second.cost.compare(first.cost)
  if order < 0 or (order == 0 and second.asks < first.asks) { second } else { first }
}
