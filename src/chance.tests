import ./samples { percent }

test "a chance may be a percentage, a decimal or a fraction" {
  expect percent(each("85%", "85 %", "85.0%", "0.85", "17/20")).text() == "85%"
  expect percent(each("100%", "1", "9/9")).text() == "100%"
  expect percent(each("0%", "0", "0/9")).text() == "0%"
}

test "a chance is from 0 to 1, so a bare 85 isn't taken for a percentage" {
  expect Chance.read(each("85", "100.01%", "3/2", "-1%", "%", "5%%", "", "often")) is none
}

test "a chance is never shown only rounded" {
  expect percent("1/64").describe() == "1.5625%"
  expect percent("4/6").describe() == "2/3 (about 66.67%)"
  expect percent("4/6").opposite().describe() == "1/3 (about 33.33%)"
}
