import ./samples { number }

type Bottom = Int where 1 <= it <= 10

test "a total is exact" (terms: List<(u8, Bottom)>) {
  var total = Total.new()
  for (top, bottom) in terms { total.add(number("{top}/{bottom}")) }

  // Every bottom divides 2,520.
  parts = terms.sum(((top, bottom)) => Int(top) * 2520 / bottom)
  expect total.sum().lowest_terms() == number("{parts}/2520").lowest_terms()
}
