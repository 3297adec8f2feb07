// Finds the cheapest plan, by working backward through every set of opinions.
import big { Integer }
import ./desk { Opinion }
import ./plan { Decision, Plan, asks_each_once, with_opinion }
import ./prices { Prices }

// A plan with its cost, and the number of places where it asks for a reading.
pub data Priced { plan: Frozen<Plan>, cost: Integer, asks: Int }

// The best plan from each set of opinions that has been solved. Eight readers have 3^8 = 6,561.
type Solved = Map<List<Opinion>, Priced>

pub fn cheapest(prices: Prices) -> Priced {
  spec start = prices.desk.no_opinions()

  // Nobody reads the same manuscript twice.
  claim asks_each_once(result.plan.value, start)
  claim result.cost.value() == prices.cost(result.plan.value, start)

  // No plan is cheaper.
  claim every other: Plan {
    if asks_each_once(other, start) { result.cost.value() <= prices.cost(other, start) }
  }

  // Every reading lowers the cost: a plan with any of them cut out would cost more.
  claim every other: Plan {
    if asks_each_once(other, start) and count_asks(other) < count_asks(result.plan.value) {
      result.cost.value() < prices.cost(other, start)
    }
  }

  var solved = Solved()
  solve(prices, prices.desk.no_opinions(), edit solved)
}

fn solve(prices: Prices, opinions: [Opinion], edit solved: Solved) -> Priced {
  require opinions.size == prices.desk.readers.size
  proved require all_are_best(prices, solved)
  claim all_are_best(prices, solved)
  claim is_best(prices, opinions, result)

  if solved.get(opinions) is some(known) { return known }

  quote = prices.quote(opinions)
  var best = better(stop(:advance, quote.advance), stop(:reject, quote.reject))
  for reader, opinion in opinions {
    invariant all_are_best(prices, solved), is_priced_right(prices, opinions, best)
    invariant every other: Plan {
      if asks_each_once(other, opinions) and begins_before(other, reader) {
        is_as_good(prices, opinions, best, other)
      }
    }

    if opinion != :unread { continue }
    liked = solve(prices, with_opinion(opinions, reader, :liked), edit solved)
    disliked = solve(prices, with_opinion(opinions, reader, :disliked), edit solved)
    best = better(best, Priced {
      plan: Frozen.of(Plan.ask(reader, liked.plan, disliked.plan)),
      cost: quote.readings[reader].add(liked.cost).add(disliked.cost),
      asks: 1 + liked.asks + disliked.asks,
    })
  }

  solved[opinions] = best
  best
}

fn stop(decision: Decision, take cost: Integer) -> Priced {
  Priced { plan: Frozen.of(Plan.decide(decision)), cost, asks: 0 }
}

// The cheaper plan, or else the one that asks less, or else the first. Comparing costs alone would
// let in a reader who is free and tells nothing.
fn better(take first: Priced, take second: Priced) -> Priced {
  order = second.cost.compare(first.cost)
  if order < 0 or (order == 0 and second.asks < first.asks) { second } else { first }
}

pub spec fn count_asks(plan: Plan) -> Int {
  match plan {
    :decide(_) => 0
    :ask(_, if_liked, if_disliked) => 1 + count_asks(if_liked.value) + count_asks(if_disliked.value)
  }
}

spec fn all_are_best(prices: Prices, solved: Solved) -> Bool {
  every opinions, priced in solved { is_best(prices, opinions, priced) }
}

spec fn is_best(prices: Prices, opinions: [Opinion], priced: Priced) -> Bool {
  is_priced_right(prices, opinions, priced) and every other: Plan {
    if asks_each_once(other, opinions) { is_as_good(prices, opinions, priced, other) }
  }
}

spec fn is_priced_right(prices: Prices, opinions: [Opinion], priced: Priced) -> Bool {
  asks_each_once(priced.plan.value, opinions)
    and priced.cost.value() == prices.cost(priced.plan.value, opinions)
    and priced.asks == count_asks(priced.plan.value)
}

spec fn is_as_good(prices: Prices, opinions: [Opinion], priced: Priced, other: Plan) -> Bool {
  cost = prices.cost(other, opinions)
  priced.cost.value() < cost or (priced.cost.value() == cost and priced.asks <= count_asks(other))
}

// Whether the plan decides at once, or first asks someone who's listed before `reader`.
spec fn begins_before(plan: Plan, reader: Int) -> Bool {
  match plan {
    :decide(_) => true
    :ask(first, _, _) => first < reader
  }
}
