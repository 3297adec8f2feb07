import ./samples { desk_of, two_readers }

// The hours for each manuscript of advancing, of rejecting, and then of each reading.
fn quoted_hours(desk: Desk, opinions: [Opinion]) -> List<Text> {
  prices = Prices.new(desk)
  quote = prices.quote(opinions)
  ([quote.advance, quote.reject] + quote.readings).map(
    cost => prices.hours_each(cost).lowest_terms()
  )
}

test "before any reading, a step is priced for every book" {
  expect quoted_hours(two_readers(), [:unread, :unread]) == ["18/1", "20/1", "1/2", "2/1"]
}

test "after a reading, a step is priced only for the books that get there" {
  // Of 100 books, Ana likes 9 strong ones and 27 weak ones.
  expect quoted_hours(two_readers(), [:liked, :unread]) == ["27/5", "18/1", "9/50", "18/25"]
}

test "thirds and sevenths are priced exactly" {
  desk = desk_of(["Ana 1/3 2/3 1/7"], "1/5", "2.5", "7/9")
  expect quoted_hours(desk, [:liked]) == ["4/45", "1/3", "26/315"]
}

test "each verdict moves the chance that a book is strong" {
  prices = Prices.new(two_readers())
  expect prices.chance_strong([:unread, :unread])?.text() == "10%"
  expect prices.chance_strong([:disliked, :unread])?.text() == "1.5625%"
  expect prices.chance_strong([:liked, :liked])?.text() == "8/11"
}
