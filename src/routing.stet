// What happens next to a manuscript, wherever it has got to.
import ./desk { Opinion, Reader }
import ./plan { Decision }
import ./planner { Planner }
import ./reading_log { Reading }

// A reader is a position in the desk's list.
pub type Step = check | wait(holders: List<Size>) | send(reader: Size) | decide(Decision)

pub fn next_step(edit planner: Planner, readings: [Reading]) -> Step {
  require readings.size == planner.prices.desk.readers.size

  opinions = verdicts(readings)
  if planner.prices.chance_strong(opinions) is none { return :check }

  holding = holders(planner.prices.desk.readers, readings)
  if not holding.is_empty() { return :wait(holding) }

  match planner.cheapest_from(opinions).value {
    :ask(reader, _, _) => :send(reader)
    :decide(decision) => :decide(decision)
  }
}

pub fn verdicts(readings: [Reading]) -> List<Opinion> { readings.map(it => verdict(it)) }

table verdict(reading: Reading) -> Opinion {
  :not_sent or :in_hand => :unread
  :liked                => :liked
  :disliked             => :disliked
}

// What anyone who's away had in hand is taken back.
fn holders(readers: [Reader], readings: [Reading]) -> List<Size> {
  require readings.size == readers.size

  var holding = List<Size>()
  for at, reader in readers {
    if readings[at] == :in_hand and not reader.is_away { holding.push(at) }
  }

  holding
}
