// Why a manuscript's next step is the cheapest, and agrees with the chart.
part of routing

// Each new reading or decision begins a plan that no other beats in expected hours.
pub proof fn step_begins_a_cheapest_plan(step: Step, prices: Prices, readings: [Reading]) {
  require readings.size == prices.desk.readers.size, is_next_step(step, prices, readings)
  require step is :send(_) | :decide(_)
  claim any plan: Plan {
    begins(step, plan) and is_cheapest(prices.desk, plan, opinions_in(readings))
  }

  opinions = opinions_in(readings)
  prove every plan: Plan {
    if can_follow(prices.desk, plan, opinions) and is_best_from_here(prices, opinions, plan) {
      is_cheapest(prices.desk, plan, opinions)
    }
  } by {
    unbeaten_is_cheapest(prices, plan, opinions)
  }
}

// Spreading costs nothing, and sends nobody what they've read or have in hand, or while they're
// away.
pub proof fn tie_is_as_good(step: Step, reader: Size, prices: Prices, readings: [Reading]) {
  require readings.size == prices.desk.readers.size, is_next_step(step, prices, readings)
  require step is :send(_), could_read_next(prices, opinions_in(readings), reader)
  claim any plan: Plan {
    begins(:send(reader), plan) and is_cheapest(prices.desk, plan, opinions_in(readings))
  }

  claim reader < readings.size
    and readings[reader] == :not_sent
    and not prices.desk.readers[reader].is_away

  opinions = opinions_in(readings)
  prove every plan: Plan {
    if is_unbeaten(prices, opinions, plan) { is_cheapest(prices.desk, plan, opinions) }
  } by {
    unbeaten_is_cheapest(prices, plan, opinions)
  }
}

spec fn is_cheapest(desk: Desk, plan: Plan, opinions: [Opinion]) -> Bool {
  can_follow(desk, plan, opinions) and every other: Plan {
    if can_follow(desk, other, opinions) {
      hours_from(desk, plan, opinions).is_at_most(hours_from(desk, other, opinions))
    }
  }
}

proof fn unbeaten_is_cheapest(prices: Prices, plan: Plan, opinions: [Opinion]) {
  require opinions.size == prices.desk.readers.size
  require is_unbeaten(prices, opinions, plan)
  claim is_cheapest(prices.desk, plan, opinions)

  hours = hours_from(prices.desk, plan, opinions)
  cost_is_hours(prices, plan, opinions)
  prove every other: Plan {
    if can_follow(prices.desk, other, opinions) {
      hours.is_at_most(hours_from(prices.desk, other, opinions))
    }
  } by {
    cost_is_hours(prices, other, opinions)
    exact.counts_compare(
      prices.cost(plan, opinions),
      prices.cost(other, opinions),
      prices.one_hour_each(),
      hours,
      hours_from(prices.desk, other, opinions),
    )
  }
}

// Wherever the verdicts followed the chart, a new reading or decision is the chart's own step.
pub proof fn step_is_the_charts(step: Step, prices: Prices, readings: [Reading]) {
  require is_next_step(step, prices, readings), step is :send(_) | :decide(_)
  claim if traced(cheapest(prices).plan.value, prices.desk.no_opinions(), opinions_in(readings))
      is some(rest) {
    begins(step, rest)
  }

  rest_is_best(
    prices,
    cheapest(prices).plan.value,
    prices.desk.no_opinions(),
    opinions_in(readings),
  )
}

// What's left of a plan once it has led from `start` to these opinions, if it ever does.
spec fn traced(plan: Plan, start: [Opinion], opinions: [Opinion]) -> Plan? {
  if start == opinions { return plan }
  :ask(reader, if_liked, if_disliked) = plan else return none
  if reader >= start.size { return none }
  traced(if_liked.value, start.with_item_at(reader, :liked), opinions)
    else traced(if_disliked.value, start.with_item_at(reader, :disliked), opinions)
}

proof fn rest_is_best(prices: Prices, plan: Plan, start: [Opinion], opinions: [Opinion]) {
  require can_follow(prices.desk, plan, start), is_best_at_every_step(prices, start, plan)
  claim if traced(plan, start, opinions) is some(rest) {
    can_follow(prices.desk, rest, opinions) and is_best_from_here(prices, opinions, rest)
  }

  if plan is :ask(reader, if_liked, if_disliked) {
    rest_is_best(prices, if_liked.value, start.with_item_at(reader, :liked), opinions)
    rest_is_best(prices, if_disliked.value, start.with_item_at(reader, :disliked), opinions)
  }
}
