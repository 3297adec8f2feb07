// Finds the cheapest plan, by working backward through every set of opinions.
import big { Integer }
import ./desk { Opinion, max_readers }
import ./plan { Decision, Plan, asks_each_once, can_follow, with_opinion }
import ./prices { Prices }

// A plan with its cost, and the number of places where it asks for a reading.
pub data Priced { plan: Frozen<Plan>, cost: Integer, asks: Int }

// The best plan from each set of opinions that has been solved. Eight readers have 3^8 = 6,561.
type Solved = Map<List<Opinion>, Priced>

pub fn cheapest(prices: Prices) -> Priced {
  spec start = prices.desk.no_opinions()

  // Nobody reads the same manuscript twice, or while they're away.
  claim can_follow(prices.desk, result.plan.value, start)
  claim result.cost.value() == prices.cost(result.plan.value, start)

  // No plan is cheaper.
  claim every other: Plan {
    if can_follow(prices.desk, other, start) { result.cost.value() <= prices.cost(other, start) }
  }

  // Every reading lowers the cost: a plan with any of them cut out would cost more.
  claim every other: Plan {
    if can_follow(prices.desk, other, start) and count_asks(other) < count_asks(result.plan.value) {
      result.cost.value() < prices.cost(other, start)
    }
  }

  // Wherever a manuscript has got to, the rest of the plan is the best from there, ties included.
  claim is_best_at_every_step(prices, start, result.plan.value)

  var solved = Solved()
  solve(prices, prices.desk.no_opinions(), edit solved)
}

// Plans for many manuscripts, and solves each set of opinions only once.
pub type Planner { pub readonly prices: Prices, solved: Solved }
  claim all_are_best(@prices, @solved)

pub fn Planner.new(take prices: Prices) -> Planner { Planner { prices, solved: Solved() } }

pub fn Planner.cheapest_from(edit self, opinions: [Opinion]) -> Frozen<Plan> {
  require opinions.size == @prices.desk.readers.size
  claim @prices == old @prices
  claim can_follow(@prices.desk, result.value, opinions)
  claim is_best_at_every_step(@prices, opinions, result.value)

  solve(@prices, opinions, edit @solved).plan
}

// The readers between whom only the list's order would choose, in that order. There are none if
// it's best to decide.
pub fn Planner.tied_readers(edit self, opinions: [Opinion]) -> List<Size> {
  require opinions.size == @prices.desk.readers.size
  claim @prices == old @prices
  claim every reader in result { could_read_next(@prices, opinions, reader) }
  claim every reader in 0..opinions.size {
    if could_read_next(@prices, opinions, reader) { result.has(reader) }
  }

  claim every i in 1..result.size { result[i - 1] < result[i] }

  best = solve(@prices, opinions, edit @solved)
  quote = @prices.quote(opinions)
  var tied = List<Size>()
  for reader, opinion in opinions {
    if opinion != :unread or @prices.desk.readers[reader].is_away { continue }
    liked = solve(@prices, with_opinion(opinions, reader, :liked), edit @solved)
    disliked = solve(@prices, with_opinion(opinions, reader, :disliked), edit @solved)
    rival = consult(reader, quote.readings[reader], liked, disliked)
    proof ties_if_level(@prices, opinions, reader, best, liked, disliked, rival)
    if rival.cost.compare(best.cost) == 0 and rival.asks == best.asks { tied.push(reader) }
  }

  tied
}

fn solve(prices: Prices, opinions: [Opinion], edit solved: Solved) -> Priced {
  require opinions.size == prices.desk.readers.size
  proved require all_are_best(prices, solved)
  decreases count_unread(opinions)
  claim all_are_best(prices, solved)
  claim is_best(prices, opinions, result)

  if solved.get(opinions) is some(known) { return known }

  quote = prices.quote(opinions)
  var best = better(stop(:advance, quote.advance), stop(:reject, quote.reject))
  for reader, opinion in opinions {
    invariant all_are_best(prices, solved), is_priced_right(prices, opinions, best)
    invariant every other: Plan {
      if can_follow(prices.desk, other, opinions) and rank(other) < reader {
        is_as_good(prices, opinions, best.plan.value, other)
      }
    }

    invariant rank(best.plan.value) < reader, goes_on_best(prices, opinions, best.plan.value)

    if opinion != :unread or prices.desk.readers[reader].is_away { continue }
    liked = solve(prices, with_opinion(opinions, reader, :liked), edit solved)
    disliked = solve(prices, with_opinion(opinions, reader, :disliked), edit solved)
    proof asks_are_few(liked.plan.value, opinions.with_item_at(reader, :liked), max_readers)
    proof asks_are_few(disliked.plan.value, opinions.with_item_at(reader, :disliked), max_readers)
    best = better(best, consult(reader, quote.readings[reader], liked, disliked))
  }

  solved[opinions] = best
  best
}

fn stop(decision: Decision, take cost: Integer) -> Priced {
  Priced { plan: Frozen.of(Plan.decide(decision)), cost, asks: 0 }
}

fn consult(reader: Size, reading_cost: Integer, liked: Priced, disliked: Priced) -> Priced {
  Priced {
    plan: Frozen.of(Plan.ask(reader, liked.plan, disliked.plan)),
    cost: reading_cost.add(liked.cost).add(disliked.cost),
    asks: 1 + liked.asks + disliked.asks,
  }
}

// The cheaper plan, or else the one that asks less, or else the first. Comparing costs alone would
// let in a reader who is free and tells nothing.
fn better(take first: Priced, take second: Priced) -> Priced {
  order = second.cost.compare(first.cost)
  if order < 0 or (order == 0 and second.asks < first.asks) { second } else { first }
}

pub spec fn count_asks(plan: Plan) -> Int {
  match plan {
    :decide(_) => 0
    :ask(_, if_liked, if_disliked) => 1 + count_asks(if_liked.value) + count_asks(if_disliked.value)
  }
}

spec fn count_unread(opinions: [Opinion]) -> Int { opinions.count(opinion => opinion == :unread) }

// So `asks` can't overflow.
proof fn asks_are_few(plan: Plan, opinions: [Opinion], depth: Int) {
  require asks_each_once(plan, opinions), count_unread(opinions) <= depth <= max_readers
  claim 0 <= count_asks(plan) < 1 << depth

  if plan is :ask(reader, if_liked, if_disliked) {
    asks_are_few(if_liked.value, opinions.with_item_at(reader, :liked), depth - 1)
    asks_are_few(if_disliked.value, opinions.with_item_at(reader, :disliked), depth - 1)
  }
}

spec fn all_are_best(prices: Prices, solved: Solved) -> Bool {
  every opinions, priced in solved { is_best(prices, opinions, priced) }
}

spec fn is_best(prices: Prices, opinions: [Opinion], priced: Priced) -> Bool {
  is_priced_right(prices, opinions, priced)
    and is_best_at_every_step(prices, opinions, priced.plan.value)
}

spec fn is_priced_right(prices: Prices, opinions: [Opinion], priced: Priced) -> Bool {
  can_follow(prices.desk, priced.plan.value, opinions)
    and priced.cost.value() == prices.cost(priced.plan.value, opinions)
    and priced.asks == count_asks(priced.plan.value)
}

pub spec fn is_best_at_every_step(prices: Prices, opinions: [Opinion], plan: Plan) -> Bool {
  is_best_from_here(prices, opinions, plan) and match plan {
    :decide(_) => true
    :ask(reader, if_liked, if_disliked) => reader < opinions.size
      and is_best_at_every_step(prices, opinions.with_item_at(reader, :liked), if_liked.value)
      and is_best_at_every_step(prices, opinions.with_item_at(reader, :disliked), if_disliked.value)
  }
}

// Whether the plan is best at every step after its first.
spec fn goes_on_best(prices: Prices, opinions: [Opinion], plan: Plan) -> Bool {
  :ask(reader, if_liked, if_disliked) = plan else return true
  reader < opinions.size
    and is_best_at_every_step(prices, opinions.with_item_at(reader, :liked), if_liked.value)
    and is_best_at_every_step(prices, opinions.with_item_at(reader, :disliked), if_disliked.value)
}

pub spec fn is_best_from_here(prices: Prices, opinions: [Opinion], plan: Plan) -> Bool {
  every other: Plan {
    if can_follow(prices.desk, other, opinions) { is_as_good(prices, opinions, plan, other) }
  }
}

// Whether the reader begins a plan that only the list's order could put behind another.
pub spec fn could_read_next(prices: Prices, opinions: [Opinion], reader: Int) -> Bool {
  any plan: Plan {
    plan is :ask(first, _, _) and first == reader and is_unbeaten(prices, opinions, plan)
  }
}

// No plan is cheaper, and none is as cheap with fewer readings.
pub spec fn is_unbeaten(prices: Prices, opinions: [Opinion], plan: Plan) -> Bool {
  can_follow(prices.desk, plan, opinions) and every other: Plan {
    if can_follow(prices.desk, other, opinions) {
      prices.cost(plan, opinions) < prices.cost(other, opinions)
        or (prices.cost(plan, opinions) == prices.cost(other, opinions)
          and count_asks(plan) <= count_asks(other))
    }
  }
}

// No plan that begins with this reader beats `rival`, so it's the only one that needs comparing.
proof fn ties_if_level(
  prices: Prices,
  opinions: [Opinion],
  reader: Size,
  best: Priced,
  liked: Priced,
  disliked: Priced,
  rival: Priced,
) {
  require reader < opinions.size, is_best(prices, opinions, best)
  require is_best(prices, opinions.with_item_at(reader, :liked), liked)
  require is_best(prices, opinions.with_item_at(reader, :disliked), disliked)
  require rival.plan.value == Plan.ask(reader, liked.plan, disliked.plan)
  require is_priced_right(prices, opinions, rival)
  claim could_read_next(prices, opinions, reader)
    == (rival.cost.value() == best.cost.value() and rival.asks == best.asks)

  prove if rival.cost.value() == best.cost.value() and rival.asks == best.asks {
    is_unbeaten(prices, opinions, rival.plan.value)
  }
}

// The cost decides, then the number of readings, and then the first step.
spec fn is_as_good(prices: Prices, opinions: [Opinion], plan: Plan, other: Plan) -> Bool {
  (cost, other_cost) = (prices.cost(plan, opinions), prices.cost(other, opinions))
  if cost != other_cost { return cost < other_cost }
  if count_asks(plan) != count_asks(other) { return count_asks(plan) < count_asks(other) }
  rank(plan) <= rank(other)
}

// Of first steps that tie, the lowest wins: advancing, rejecting, and then the readers as listed.
spec fn rank(plan: Plan) -> Int {
  match plan {
    :decide(:advance) => -2
    :decide(:reject) => -1
    :ask(reader, _, _) => reader
  }
}
