// What it means for one plan to be better than another, for claims to use.
//
// Plans are ranked by cost, then by their number of readings, and then by their first step. Each of
// these says more than the one before it:
// - `is_unbeaten`: no plan wins on cost or readings. Several may be unbeaten, and the readers who
//   begin them tie (`could_read_next`).
// - `is_best_from_here`: no plan wins on its first step either.
// - `is_best_at_every_step`: the same holds again after every verdict.
//
// The last two don't say that the plan itself can be followed, so claims say that beside them.
import ./desk { Opinion }
import ./plan { Plan, can_follow }
import ./prices { Prices }

// No plan is cheaper, and none is as cheap with fewer readings.
pub spec fn is_unbeaten(prices: Prices, opinions: [Opinion], plan: Plan) -> Bool {
  can_follow(prices.desk, plan, opinions) and every other: Plan {
    if can_follow(prices.desk, other, opinions) {
      prices.cost(plan, opinions) < prices.cost(other, opinions)
        or (prices.cost(plan, opinions) == prices.cost(other, opinions)
          and count_asks(plan) <= count_asks(other))
    }
  }
}

// Whether the reader begins a plan that only the list's order could put behind another.
pub spec fn could_read_next(prices: Prices, opinions: [Opinion], reader: Int) -> Bool {
  any plan: Plan {
    plan is :ask(first, _, _) and first == reader and is_unbeaten(prices, opinions, plan)
  }
}

pub spec fn is_best_from_here(prices: Prices, opinions: [Opinion], plan: Plan) -> Bool {
  every other: Plan {
    if can_follow(prices.desk, other, opinions) { is_as_good(prices, opinions, plan, other) }
  }
}

pub spec fn is_best_at_every_step(prices: Prices, opinions: [Opinion], plan: Plan) -> Bool {
  is_best_from_here(prices, opinions, plan) and match plan {
    :decide(_) => true
    :ask(reader, if_liked, if_disliked) => reader < opinions.size
      and is_best_at_every_step(prices, opinions.with_item_at(reader, :liked), if_liked.value)
      and is_best_at_every_step(prices, opinions.with_item_at(reader, :disliked), if_disliked.value)
  }
}

// The cost decides, then the number of readings, and then the first step.
pub spec fn is_as_good(prices: Prices, opinions: [Opinion], plan: Plan, other: Plan) -> Bool {
  (cost, other_cost) = (prices.cost(plan, opinions), prices.cost(other, opinions))
  if cost != other_cost { return cost < other_cost }
  if count_asks(plan) != count_asks(other) { return count_asks(plan) < count_asks(other) }
  rank(plan) <= rank(other)
}

pub spec fn count_asks(plan: Plan) -> Int {
  match plan {
    :decide(_) => 0
    :ask(_, if_liked, if_disliked) => 1 + count_asks(if_liked.value) + count_asks(if_disliked.value)
  }
}

// Of first steps that tie, the lowest wins: advancing, rejecting, and then the readers as listed.
pub spec fn rank(plan: Plan) -> Int {
  match plan {
    :decide(:advance) => -2
    :decide(:reject) => -1
    :ask(reader, _, _) => reader
  }
}
