import ./samples { desk_of, two_readers }

test "independent verdicts multiply" {
  desk = two_readers()
  expect desk.chance_of(:strong, [:liked, :liked]).text() == "72%"
  expect desk.chance_of(:strong, [:liked, :disliked]).text() == "18%"
  expect desk.chance_of(:weak, [:disliked, :liked]).text() == "7%"
}

test "a reader who hasn't read changes nothing" {
  expect two_readers().chance_of(:weak, [:unread, :disliked]).text() == "90%"
  expect two_readers().chance_of(each(Kind.all), [:unread, :unread]).text() == "100%"
}

test "readers' rates needn't share a denominator" {
  desk = desk_of(["Ana 1 2/3 1/7", "Ben 1 0.8 0%"], "50%", "1", "1")
  expect desk.chance_of(:strong, [:liked, :disliked]).text() == "2/15"
  expect desk.chance_of(:weak, [:disliked, :liked]).text() == "0%"
}
