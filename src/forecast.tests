import ./samples { desk_of }

test "rates from counts give exact odds and hours" {
  forecast = Forecast.new(desk_of(["Ana 1.5 14/19 7/29"], "1/4", "60", "20"))
  expect (forecast.lost.text(), forecast.advanced.text()) == ("5/19", "7/29")
  expect forecast.reading.text() == "1.5"
  expect forecast.losing.text() == "75/19"      // 1/4 of 5/19 of 60
  expect forecast.advancing.text() == "105/29"  // 3/4 of 7/29 of 20
  expect forecast.total.text() == "9993/1102"
  expect (forecast.rejecting_all.text(), forecast.advancing_all.text()) == ("15", "15")
}
