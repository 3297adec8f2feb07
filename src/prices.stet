// Expected costs as whole numbers, so that they add and compare exactly.
//
// Picture a stock of equally likely books, in which every kind and set of opinions turns up exactly
// as often as it should. It's only imagined, and has nothing to do with the agency's manuscripts.
// Time is counted in ticks, which divide all of the desk's hours evenly. A cost is the ticks that
// are spent on the whole stock.
part proofs/prices

import big { Integer }
import ./chance { Chance }
import ./desk { Desk, Kind, Opinion, unread_has_ways, ways }
import ./exact { Ratio, over }
import ./expected
import ./fraction { Fraction, is_same_number, over_one_denominator, sign_follows_value }
import ./plan { Decision, Plan, asks_each_once, ways_to, with_opinion }

pub type Prices {
  pub readonly desk: Desk,
  ticks_per_hour: Integer,
  reading_ticks: List<Integer>,
  lose_ticks: Integer,
  advance_ticks: Integer,
  strong_copies: Integer,  // how many stock books each way of reading a strong one stands for
  weak_copies: Integer,
}
  // The ticks are exactly the desk's hours.
  claim @ticks_per_hour.value() > 0, @reading_ticks.size == @desk.readers.size
  claim every i in 0..@desk.readers.size {
    is_same_number(@reading_ticks[i], @ticks_per_hour, @desk.readers[i].hours)
  }
  claim is_same_number(@lose_ticks, @ticks_per_hour, @desk.lose_hours)
  claim is_same_number(@advance_ticks, @ticks_per_hour, @desk.advance_hours)
  // The stock has exactly the desk's share of strong books.
  claim @strong_copies.value() >= 0, @weak_copies.value() >= 0
  claim has_share(
    @strong_copies.value() * ways(@desk.readers, :strong, @desk.no_opinions()),
    @weak_copies.value() * ways(@desk.readers, :weak, @desk.no_opinions()),
    @desk.strong_share.fraction.numerator.value(),
    @desk.strong_share.fraction.denominator.value(),
  )

// Whether there are any books, and exactly `part` in `whole` of them are strong.
spec fn has_share(strong: Int, weak: Int, part: Int, whole: Int) -> Bool {
  strong + weak > 0 and strong * whole == (strong + weak) * part
}

proof fn copies_keep_share(part: Int, whole: Int, strong_ways: Int, weak_ways: Int) {
  require whole > 0, strong_ways > 0, weak_ways > 0
  claim has_share(
    part * weak_ways * strong_ways,
    (whole - part) * strong_ways * weak_ways,
    part,
    whole,
  )
}

pub fn Prices.new(take desk: Desk) -> Prices {
  claim result.desk == old desk

  ticks = over_one_denominator(
    desk.readers.map(reader => reader.hours) + [desk.lose_hours, desk.advance_hours]
  )
  count = desk.readers.size
  strong_ways = desk.chance_of(:strong, desk.no_opinions()).fraction.denominator
  weak_ways = desk.chance_of(:weak, desk.no_opinions()).fraction.denominator
  share = desk.strong_share.fraction
  proof copies_keep_share(
    share.numerator.value(),
    share.denominator.value(),
    strong_ways.value(),
    weak_ways.value(),
  )
  Prices {
    ticks_per_hour: ticks.denominator,
    reading_ticks: ticks.numerators[..count],
    lose_ticks: ticks.numerators[count],
    advance_ticks: ticks.numerators[count + 1],
    strong_copies: share.numerator.mul(weak_ways),
    weak_copies: desk.strong_share.opposite().fraction.numerator.mul(strong_ways),
    desk,
  }
}

// What it costs to follow a plan for the books that have these opinions.
pub spec fn Prices.cost(self, plan: Plan, opinions: [Opinion]) -> Int {
  claim result >= 0

  match plan {
    :decide(decision) => @cost_of_mistakes(decision, opinions)
    :ask(reader, if_liked, if_disliked) => {
      if reader >= opinions.size { return 0 }
      @cost_of_time(reader, opinions)
        + @cost(if_liked.value, opinions.with_item_at(reader, :liked))
        + @cost(if_disliked.value, opinions.with_item_at(reader, :disliked))
    }
  }
}

// The part of that cost that's spent on reading.
pub spec fn Prices.cost_of_reading(self, plan: Plan, opinions: [Opinion]) -> Int {
  claim result >= 0

  :ask(reader, if_liked, if_disliked) = plan else return 0
  if reader >= opinions.size { return 0 }
  @cost_of_time(reader, opinions)
    + @cost_of_reading(if_liked.value, opinions.with_item_at(reader, :liked))
    + @cost_of_reading(if_disliked.value, opinions.with_item_at(reader, :disliked))
}

pub spec fn Prices.cost_of_mistakes(self, decision: Decision, opinions: [Opinion]) -> Int {
  opaque

  claim result >= 0

  match decision {
    :advance => @books(:weak, opinions) * @advance_ticks.value()
    :reject => @books(:strong, opinions) * @lose_ticks.value()
  }
}

pub spec fn Prices.cost_of_time(self, reader: Size, opinions: [Opinion]) -> Int {
  opaque

  claim result >= 0

  if reader >= @reading_ticks.size { return 0 }
  (@books(:strong, opinions) + @books(:weak, opinions)) * @reading_ticks[reader].value()
}

spec fn Prices.books(self, kind: Kind, opinions: [Opinion]) -> Int {
  @copies(kind) * ways(@desk.readers, kind, opinions)
}

spec fn Prices.copies(self, kind: Kind) -> Int {
  if kind == :strong { @strong_copies.value() } else { @weak_copies.value() }
}

spec fn Prices.stock_size(self) -> Int {
  @books(:strong, @desk.no_opinions()) + @books(:weak, @desk.no_opinions())
}

// What it costs to spend an hour on every book.
pub spec fn Prices.one_hour_each(self) -> Int {
  claim result > 0

  @stock_size() * @ticks_per_hour.value()
}

pub spec fn Prices.in_hours(self, cost: Int) -> Ratio { over(cost, @one_hour_each()) }

// What each possible next step costs by itself, for the books that have one set of opinions.
pub data Quote { advance: Integer, reject: Integer, readings: List<Integer> }

pub fn Prices.quote(self, opinions: [Opinion]) -> Quote {
  require opinions.size == @desk.readers.size
  claim result.advance.value() == @cost_of_mistakes(:advance, opinions)
  claim result.reject.value() == @cost_of_mistakes(:reject, opinions)
  claim result.readings.size == opinions.size
  claim every i in 0..opinions.size { result.readings[i].value() == @cost_of_time(i, opinions) }

  strong = @count_books(:strong, opinions)
  weak = @count_books(:weak, opinions)
  books = strong.add(weak)
  Quote {
    advance: weak.mul(@advance_ticks),
    reject: strong.mul(@lose_ticks),
    readings: @reading_ticks.map(ticks => books.mul(ticks)),
  }
}

// What all of a plan's readings cost, for the books that have these opinions.
pub fn Prices.price_reading(self, plan: Plan, opinions: [Opinion]) -> Integer {
  require opinions.size == @desk.readers.size
  proved require asks_each_once(plan, opinions)
  claim result.value() == @cost_of_reading(plan, opinions)

  :ask(reader, if_liked, if_disliked) = plan else return Integer.from_int(0)
  @quote(opinions).readings[reader]
    .add(@price_reading(if_liked.value, with_opinion(opinions, reader, :liked)))
    .add(@price_reading(if_disliked.value, with_opinion(opinions, reader, :disliked)))
}

// A cost for the whole stock, as hours for each manuscript.
pub fn Prices.hours_each(self, cost: Integer) -> Fraction {
  proved require cost.value() >= 0
  claim result.value() == @in_hours(cost.value())

  books = @count_in_stock(@desk.no_opinions())
  proof sign_follows_value(cost)
  Fraction { numerator: cost, denominator: books.mul(@ticks_per_hour) }
}

// The chance that a book with these opinions is strong, or none if no book could get them.
pub fn Prices.chance_strong(self, opinions: [Opinion]) -> Chance? {
  require opinions.size == @desk.readers.size
  claim (result is none) == expected.is_ruled_out(@desk, opinions)
  claim if result is some(chance) {
    chance.fraction.value().is_exactly(expected.chance_strong(@desk, opinions))
  }

  proof books_follow_bayes(self, opinions)
  books = @count_in_stock(opinions)
  if books.is_zero() { return none }
  Chance { fraction: Fraction { numerator: @count_books(:strong, opinions), denominator: books } }
}

// The stock's books of either kind that have these opinions.
pub fn Prices.count_in_stock(self, opinions: [Opinion]) -> Integer {
  require opinions.size == @desk.readers.size

  @count_books(:strong, opinions).add(@count_books(:weak, opinions))
}

fn Prices.count_books(self, kind: Kind, opinions: [Opinion]) -> Integer {
  require opinions.size == @desk.readers.size
  claim result.value() == @books(kind, opinions)

  copies = if kind == :strong { @strong_copies } else { @weak_copies }
  copies.mul(@desk.count_ways(kind, opinions))
}
