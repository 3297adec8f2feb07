import ./desk { Desk }
import ./prices { Prices }
import ./samples { desk_of, two_readers }

fn step_for(desk: Desk, readings: [Reading]) -> Step {
  var planner = Planner.new(Prices.new(desk))
  next_step(edit planner, readings)
}

fn without(take desk: Desk, reader: Size) -> Desk {
  desk.readers[reader].is_away = true
  desk
}

test "verdicts that followed the chart get the chart's step" {
  expect step_for(two_readers(), [:not_sent, :not_sent]) == :send(0)
  expect step_for(two_readers(), [:liked, :not_sent]) == :send(1)
  expect step_for(two_readers(), [:liked, :liked]) == :decide(:advance)
  expect step_for(two_readers(), [:disliked, :not_sent]) == :decide(:reject)
}

test "a verdict counts even if the chart wouldn't have asked, or its reader is away" {
  desk = each(two_readers(), without(two_readers(), 1))
  expect step_for(desk, [:disliked, :liked]) == :decide(:advance)
}

test "a reading in hand is waited for, even if it isn't needed" {
  expect step_for(two_readers(), [:disliked, :in_hand]) == :wait([1])
  expect step_for(two_readers(), [:in_hand, :in_hand]) == :wait([0, 1])
}

test "a reader who's away is neither asked nor waited for" {
  desk = without(two_readers(), 0)
  expect step_for(desk, [each(Reading.not_sent, Reading.in_hand), :not_sent]) == :send(1)
  expect step_for(desk, [:in_hand, :in_hand]) == :wait([1])
  expect step_for(without(desk, 1), [:in_hand, :in_hand]) == :decide(:advance)
}

test "verdicts that the desk's numbers rule out come before anything else" {
  sure = desk_of(["Ana 1 100% 50%", "Ben 2 50% 0%", "Cy 0 50% 50%"], "50%", "20", "20")
  expect step_for(sure, [:disliked, :liked, each(Reading.all)]) == :check
  expect step_for(desk_of(["Ben 2 50% 0%"], "0%", "20", "20"), [:liked]) == :check
}
