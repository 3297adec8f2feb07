// Why ticks that are spent on the stock come to the desk's expected hours.
part of prices

proof fn books_are_share(prices: Prices, kind: Kind, count: Int) {
  claim over(prices.copies(kind) * count, prices.stock_size()).is_exactly(
    expected.share(prices.desk, kind).times(expected.as_chance(prices.desk, kind, count))
  )

  all = ways(prices.desk.readers, kind, prices.desk.no_opinions())
  unread_has_ways(prices.desk.readers, kind, prices.desk.no_opinions())
  part_of_share(
    prices.copies(kind),
    count,
    all,
    prices.stock_size(),
    expected.share(prices.desk, kind),
  )
}

proof fn part_of_share(copies: Int, count: Int, all: Int, stock: Int, share: Ratio) {
  require all > 0, over(copies * all, stock).is_exactly(share)
  claim over(copies * count, stock).is_exactly(share.times(over(count, all)))
}

proof fn books_are_chances(prices: Prices, opinions: [Opinion]) {
  claim over(prices.books(:strong, opinions) + prices.books(:weak, opinions), prices.stock_size())
    .is_exactly(expected.chance_to_reach(prices.desk, opinions))

  desk = prices.desk
  (strong, weak) = (ways(desk.readers, :strong, opinions), ways(desk.readers, :weak, opinions))
  books_are_share(prices, :strong, strong)
  books_are_share(prices, :weak, weak)
  exact.counts_add(
    prices.books(:strong, opinions),
    prices.books(:weak, opinions),
    prices.stock_size(),
    expected.share(desk, :strong).times(expected.as_chance(desk, :strong, strong)),
    expected.share(desk, :weak).times(expected.as_chance(desk, :weak, weak)),
  )
}

proof fn books_follow_bayes(prices: Prices, opinions: [Opinion]) {
  spec strong = prices.books(:strong, opinions)
  spec books = strong + prices.books(:weak, opinions)
  claim (books == 0) == expected.is_ruled_out(prices.desk, opinions)
  claim if books > 0 {
    over(strong, books).is_exactly(expected.chance_strong(prices.desk, opinions))
  }

  desk = prices.desk
  strong_ways = ways(desk.readers, :strong, opinions)
  books_are_share(prices, :strong, strong_ways)
  books_are_chances(prices, opinions)
  exact.counts_divide(
    strong,
    books,
    prices.stock_size(),
    expected.share(desk, :strong).times(expected.as_chance(desk, :strong, strong_ways)),
    expected.chance_to_reach(desk, opinions),
  )
}

// Spending ticks on some of the stock is spending those hours on that share of submissions.
proof fn spending(prices: Prices, books: Int, share: Ratio, ticks: Integer, hours: Fraction) {
  require over(books, prices.stock_size()).is_exactly(share)
  require is_same_number(ticks, prices.ticks_per_hour, hours)
  claim prices.in_hours(books * ticks.value()).is_exactly(share.times(hours.value()))

  time = over(ticks.value(), prices.ticks_per_hour.value())
  exact.products_agree(over(books, prices.stock_size()), share, time, hours.value())
}

proof fn time_is_hours(prices: Prices, reader: Size, opinions: [Opinion]) {
  require reader < prices.desk.readers.size

  spec reach = expected.chance_to_reach(prices.desk, opinions)
  spec hours = prices.desk.readers[reader].hours
  claim prices.in_hours(prices.cost_of_time(reader, opinions))
    .is_exactly(reach.times(hours.value()))

  books_are_chances(prices, opinions)
  books = prices.books(:strong, opinions) + prices.books(:weak, opinions)
  spending(prices, books, reach, prices.reading_ticks[reader], hours)
}

pub proof fn reading_is_hours(prices: Prices, plan: Plan, opinions: [Opinion]) {
  require opinions.size == prices.desk.readers.size
  claim prices.in_hours(prices.cost_of_reading(plan, opinions))
    .is_exactly(expected.reading_hours(prices.desk, plan, opinions))

  if plan is :ask(reader, if_liked, if_disliked) and reader < opinions.size {
    liked = opinions.with_item_at(reader, :liked)
    disliked = opinions.with_item_at(reader, :disliked)
    time_is_hours(prices, reader, opinions)
    reading_is_hours(prices, if_liked.value, liked)
    reading_is_hours(prices, if_disliked.value, disliked)
    three_parts_add(
      prices,
      prices.cost_of_time(reader, opinions),
      prices.cost_of_reading(if_liked.value, liked),
      prices.cost_of_reading(if_disliked.value, disliked),
      expected.chance_to_reach(prices.desk, opinions)
        .times(prices.desk.readers[reader].hours.value()),
      expected.reading_hours(prices.desk, if_liked.value, liked),
      expected.reading_hours(prices.desk, if_disliked.value, disliked),
    )
  }
}

proof fn three_parts_add(prices: Prices, x: Int, y: Int, z: Int, a: Ratio, b: Ratio, c: Ratio) {
  require prices.in_hours(x).is_exactly(a)
  require prices.in_hours(y).is_exactly(b)
  require prices.in_hours(z).is_exactly(c)
  claim prices.in_hours(x + y + z).is_exactly(a.plus(b).plus(c))

  // The first two parts are added first.
  exact.counts_add(x, y, prices.one_hour_each(), a, b)

  // The third part is added to the sum of the first two.
  exact.counts_add(x + y, z, prices.one_hour_each(), a.plus(b), c)
}

// The books of one kind in the stock that get this decision.
spec fn Prices.decided(
  self,
  decision: Decision,
  kind: Kind,
  plan: Plan,
  opinions: [Opinion],
) -> Int {
  @copies(kind) * ways_to(decision, plan, @desk.readers, kind, opinions)
}

proof fn cost_has_three_parts(prices: Prices, plan: Plan, opinions: [Opinion]) {
  claim prices.cost(plan, opinions)
    == prices.cost_of_reading(plan, opinions)
      + prices.decided(:reject, :strong, plan, opinions) * prices.lose_ticks.value()
      + prices.decided(:advance, :weak, plan, opinions) * prices.advance_ticks.value()

  if plan is :ask(reader, if_liked, if_disliked) and reader < opinions.size {
    cost_has_three_parts(prices, if_liked.value, opinions.with_item_at(reader, :liked))
    cost_has_three_parts(prices, if_disliked.value, opinions.with_item_at(reader, :disliked))
  }
}

// The cost that the planner makes least is the plan's expected hours, in another unit.
pub proof fn cost_is_hours(prices: Prices, plan: Plan, start: [Opinion]) {
  require start.size == prices.desk.readers.size
  claim prices.in_hours(prices.cost(plan, start))
    .is_exactly(expected.hours_from(prices.desk, plan, start))

  desk = prices.desk
  lost = prices.decided(:reject, :strong, plan, start)
  lost_ways = ways_to(:reject, plan, desk.readers, :strong, start)
  lost_share = expected.share(desk, :strong).times(expected.as_chance(desk, :strong, lost_ways))
  books_are_share(prices, :strong, lost_ways)
  spending(prices, lost, lost_share, prices.lose_ticks, desk.lose_hours)

  advanced = prices.decided(:advance, :weak, plan, start)
  advanced_ways = ways_to(:advance, plan, desk.readers, :weak, start)
  advanced_share = expected.share(desk, :weak).times(expected.as_chance(desk, :weak, advanced_ways))
  books_are_share(prices, :weak, advanced_ways)
  spending(prices, advanced, advanced_share, prices.advance_ticks, desk.advance_hours)

  reading_is_hours(prices, plan, start)
  cost_has_three_parts(prices, plan, start)
  three_parts_add(
    prices,
    prices.cost_of_reading(plan, start),
    lost * prices.lose_ticks.value(),
    advanced * prices.advance_ticks.value(),
    expected.reading_hours(desk, plan, start),
    lost_share.times(desk.lose_hours.value()),
    advanced_share.times(desk.advance_hours.value()),
  )
}
