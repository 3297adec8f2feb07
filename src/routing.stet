// What happens next to a manuscript, wherever it has got to.
part proofs/routing

import ./desk { Desk, Opinion, Reader }
import ./exact
import ./expected { hours_from, is_ruled_out }
import ./manuscript { Manuscript, Reading }
import ./plan { Decision, Plan, can_follow }
import ./planner { Planner, cheapest }
import ./prices { Prices, cost_is_hours }
import ./ranking { could_read_next, is_best_at_every_step, is_best_from_here, is_unbeaten }

// A reader is a position in the desk's list.
pub type Step = check | wait(holders: List<Size>) | send(reader: Size) | decide(Decision)

pub fn next_steps(edit planner: Planner, manuscripts: [Manuscript]) -> List<Step> {
  claim planner.prices == old planner.prices
  claim are_next_steps(result, planner.prices, manuscripts)

  var steps = List<Step>()
  for manuscript in manuscripts { steps.push(next_step(edit planner, manuscript.readings)) }

  steps
}

pub fn next_step(edit planner: Planner, readings: [Reading]) -> Step {
  require readings.size == planner.prices.desk.readers.size
  claim planner.prices == old planner.prices
  claim is_next_step(result, planner.prices, readings)

  // Nobody is sent a manuscript that they've read or have in hand, or while they're away.
  claim if result is :send(reader) {
    reader < readings.size
      and readings[reader] == :not_sent
      and not planner.prices.desk.readers[reader].is_away
  }

  opinions = to_opinions(readings)
  if planner.prices.chance_strong(opinions) is none { return :check }

  holding = holders(planner.prices.desk.readers, readings)
  if not holding.is_empty() { return :wait(holding) }

  match planner.cheapest_from(opinions).value {
    :ask(reader, _, _) => :send(reader)
    :decide(decision) => :decide(decision)
  }
}

pub fn to_opinions(readings: [Reading]) -> List<Opinion> {
  claim result == opinions_in(readings)

  readings.map(it => to_opinion(it))
}

table to_opinion(reading: Reading) -> Opinion {
  :not_sent or :in_hand => :unread
  :liked                => :liked
  :disliked             => :disliked
}

// What anyone who's away had in hand is taken back.
fn holders(readers: [Reader], readings: [Reading]) -> List<Size> {
  require readings.size == readers.size
  claim are_holders(result, readers, readings)

  var holding = List<Size>()
  for at, reader in readers {
    if readings[at] == :in_hand and not reader.is_away { holding.push(at) }
  }

  holding
}

pub spec fn are_next_steps(steps: [Step], prices: Prices, manuscripts: [Manuscript]) -> Bool {
  steps.size == manuscripts.size
    and every i in 0..steps.size { is_next_step(steps[i], prices, manuscripts[i].readings) }
}

// The step is the first of these that applies: checking, waiting, and the best plan's first.
pub spec fn is_next_step(step: Step, prices: Prices, readings: [Reading]) -> Bool {
  (desk, opinions) = (prices.desk, opinions_in(readings))
  if is_ruled_out(desk, opinions) { return step is :check }
  if any reader in 0..readings.size { is_holder(reader, desk.readers, readings) } {
    return step is :wait(holding) and are_holders(holding, desk.readers, readings)
  }

  any plan: Plan {
    can_follow(desk, plan, opinions)
      and is_best_from_here(prices, opinions, plan)
      and begins(step, plan)
  }
}

pub spec fn opinions_in(readings: [Reading]) -> [Opinion] {
  readings.map(reading => match reading {
    :liked => Opinion.liked
    :disliked => Opinion.disliked
    else => Opinion.unread
  })
}

spec fn is_holder(reader: Int, readers: [Reader], readings: [Reading]) -> Bool {
  0 <= reader < min(readers.size, readings.size)
    and readings[reader] == :in_hand
    and not readers[reader].is_away
}

// Each comes once, in the list's order.
spec fn are_holders(holding: [Size], readers: [Reader], readings: [Reading]) -> Bool {
  every reader in holding { is_holder(reader, readers, readings) }
    and every reader in 0..readers.size {
      if is_holder(reader, readers, readings) {
        any it in holding { it == reader }
      }
    }
    and every i in 1..holding.size { holding[i - 1] < holding[i] }
}

spec fn begins(step: Step, plan: Plan) -> Bool {
  match plan {
    :ask(reader, _, _) => step is :send(sent_to) and sent_to == reader
    :decide(decision) => step == :decide(decision)
  }
}
