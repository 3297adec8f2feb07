// The cheapest plan for a desk, with every figure that the chart gives about it as a whole.
import ./chance { Chance }
import ./desk { Desk }
import ./exact
import ./expected { total_hours }
import ./fraction { Fraction }
import ./plan { Plan, can_follow }
import ./planner { cheapest }
import ./prices { Prices, cost_is_hours, reading_is_hours }
import ./ranking { count_asks }

pub type Forecast {
  pub readonly desk: Desk,
  pub readonly plan: Plan,
  pub readonly lost: Chance,      // of strong books
  pub readonly advanced: Chance,  // of weak books

  // These are expected hours for each manuscript.
  pub readonly total: Fraction,
  pub readonly reading: Fraction,
  pub readonly losing: Fraction,
  pub readonly advancing: Fraction,
  pub readonly rejecting_all: Fraction,
  pub readonly advancing_all: Fraction,
}
  // Nobody reads the same manuscript twice, or while they're away.
  claim can_follow(@desk, @plan, @desk.no_opinions())
  // The odds and the hours are exactly this plan's.
  claim @lost.fraction.value() == expected.odds(@desk, @plan, :reject, :strong)
  claim @advanced.fraction.value() == expected.odds(@desk, @plan, :advance, :weak)
  claim @total.value().is_exactly(total_hours(@desk, @plan))
  claim @reading.value().is_exactly(expected.reading_hours(@desk, @plan, @desk.no_opinions()))
  claim @losing.value() == expected.losing_hours(@desk, @plan)
  claim @advancing.value() == expected.advancing_hours(@desk, @plan)
  claim @rejecting_all.value().is_exactly(total_hours(@desk, :decide(:reject)))
  claim @advancing_all.value().is_exactly(total_hours(@desk, :decide(:advance)))

pub fn Forecast.new(desk: Desk) -> Forecast {
  claim result.desk == desk, result.plan == cheapest(Prices.new(desk)).plan.value

  // No plan takes fewer hours than the total, and any plan with fewer readings takes more.
  claim every other: Plan {
    if can_follow(desk, other, desk.no_opinions()) { beats(result.total, result.plan, desk, other) }
  }

  // The agency is never worse off than if nobody read at all.
  claim result.total.value().is_at_most(result.rejecting_all.value())
  claim result.total.value().is_at_most(result.advancing_all.value())

  prices = Prices.new(desk)
  best = cheapest(prices)
  plan = best.plan.value
  total = prices.hours_each(best.cost)
  lost = plan.chance_to(:reject, desk, :strong)
  advanced = plan.chance_to(:advance, desk, :weak)
  start = desk.no_opinions()
  unread = prices.quote(start)

  proof {
    cost_is_hours(prices, plan, start)
    cost_is_hours(prices, :decide(:reject), start)
    cost_is_hours(prices, :decide(:advance), start)
    reading_is_hours(prices, plan, start)
  }

  prove every other: Plan {
    if can_follow(desk, other, start) { beats(total, plan, desk, other) }
  } by {
    cost_is_hours(prices, other, start)
    exact.counts_compare(
      best.cost.value(),
      prices.cost(other, start),
      prices.one_hour_each(),
      total.value(),
      total_hours(desk, other),
    )
  }

  Forecast {
    total,
    reading: prices.hours_each(prices.price_reading(plan, start)),
    losing: desk.strong_share.fraction.times(lost.fraction).times(desk.lose_hours),
    advancing: desk.strong_share.opposite().fraction
      .times(advanced.fraction)
      .times(desk.advance_hours),
    rejecting_all: prices.hours_each(unread.reject),
    advancing_all: prices.hours_each(unread.advance),
    desk,
    plan,
    lost,
    advanced,
  }
}

// Whether `plan`, which takes these hours, is no dearer than `other`, and cheaper if it reads more.
spec fn beats(hours: Fraction, plan: Plan, desk: Desk, other: Plan) -> Bool {
  if count_asks(other) < count_asks(plan) {
    hours.value().is_below(total_hours(desk, other))
  } else {
    hours.value().is_at_most(total_hours(desk, other))
  }
}
