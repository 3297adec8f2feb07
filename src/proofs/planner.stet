// Why working backward finds the best plan, as src/ranking.stet defines it.
//
// Each of `solve`'s answers `is_best`: it's priced right, and its plan is best at every step. Until
// every reader has been tried, the plan in hand only `goes_on_best`: it's best after its first
// step. Once no other first step beats it, it's also best from here, and those two together make it
// best at every step.
part of planner

spec fn all_are_best(prices: Prices, solved: Solved) -> Bool {
  every opinions, priced in solved { is_best(prices, opinions, priced) }
}

spec fn is_best(prices: Prices, opinions: [Opinion], priced: Priced) -> Bool {
  is_priced_right(prices, opinions, priced)
    and is_best_at_every_step(prices, opinions, priced.plan.value)
}

// Whether it's the best of the plans that begin with this reader.
spec fn is_best_asking(prices: Prices, opinions: [Opinion], reader: Int, priced: Priced) -> Bool {
  priced.plan.value is :ask(first, _, _)
    and first == reader
    and is_priced_right(prices, opinions, priced)
    and goes_on_best(prices, opinions, priced.plan.value)
}

spec fn is_priced_right(prices: Prices, opinions: [Opinion], priced: Priced) -> Bool {
  can_follow(prices.desk, priced.plan.value, opinions)
    and priced.cost.value() == prices.cost(priced.plan.value, opinions)
    and priced.asks == count_asks(priced.plan.value)
}

// Whether the plan is best at every step after its first.
spec fn goes_on_best(prices: Prices, opinions: [Opinion], plan: Plan) -> Bool {
  :ask(reader, if_liked, if_disliked) = plan else return true
  reader < opinions.size
    and is_best_at_every_step(prices, opinions.with_item_at(reader, :liked), if_liked.value)
    and is_best_at_every_step(prices, opinions.with_item_at(reader, :disliked), if_disliked.value)
}

spec fn count_unread(opinions: [Opinion]) -> Int { opinions.count(opinion => opinion == :unread) }

// So `asks` can't overflow.
proof fn asks_are_few(plan: Plan, opinions: [Opinion], depth: Int) {
  require asks_each_once(plan, opinions), count_unread(opinions) <= depth <= max_readers
  claim 0 <= count_asks(plan) < 1 << depth

  if plan is :ask(reader, if_liked, if_disliked) {
    asks_are_few(if_liked.value, opinions.with_item_at(reader, :liked), depth - 1)
    asks_are_few(if_disliked.value, opinions.with_item_at(reader, :disliked), depth - 1)
  }
}

// No plan that begins with this reader beats `rival`, so it's the only one that needs comparing.
proof fn ties_if_level(
  prices: Prices,
  opinions: [Opinion],
  reader: Size,
  best: Priced,
  rival: Priced,
) {
  require reader < opinions.size, is_best(prices, opinions, best)
  require is_best_asking(prices, opinions, reader, rival)
  claim could_read_next(prices, opinions, reader)
    == (rival.cost.value() == best.cost.value() and rival.asks == best.asks)

  prove if rival.cost.value() == best.cost.value() and rival.asks == best.asks {
    is_unbeaten(prices, opinions, rival.plan.value)
  }
}
