// What a plan is expected to cost, in hours for each manuscript. Claims measure the program against
// these definitions, which use only the desk's own numbers.
import ./desk { Desk, Kind, Opinion, ways }
import ./exact { Ratio, over }
import ./plan { Decision, Plan, ways_to }

pub spec fn total_hours(desk: Desk, plan: Plan) -> Ratio {
  reading_hours(desk, plan, desk.no_opinions())
    .plus(losing_hours(desk, plan))
    .plus(advancing_hours(desk, plan))
}

// The part of that total that's still to come, for the books that have got these opinions.
pub spec fn hours_from(desk: Desk, plan: Plan, opinions: [Opinion]) -> Ratio {
  lost = as_chance(desk, :strong, ways_to(:reject, plan, desk.readers, :strong, opinions))
  advanced = as_chance(desk, :weak, ways_to(:advance, plan, desk.readers, :weak, opinions))
  reading_hours(desk, plan, opinions)
    .plus(share(desk, :strong).times(lost).times(desk.lose_hours.value()))
    .plus(share(desk, :weak).times(advanced).times(desk.advance_hours.value()))
}

// Each reading's hours, times the chance that a manuscript gets there.
pub spec fn reading_hours(desk: Desk, plan: Plan, opinions: [Opinion]) -> Ratio {
  :ask(reader, if_liked, if_disliked) = plan else return over(0, 1)
  if reader >= opinions.size or reader >= desk.readers.size { return over(0, 1) }
  chance_to_reach(desk, opinions)
    .times(desk.readers[reader].hours.value())
    .plus(reading_hours(desk, if_liked.value, opinions.with_item_at(reader, :liked)))
    .plus(reading_hours(desk, if_disliked.value, opinions.with_item_at(reader, :disliked)))
}

pub spec fn losing_hours(desk: Desk, plan: Plan) -> Ratio {
  share(desk, :strong).times(odds(desk, plan, :reject, :strong)).times(desk.lose_hours.value())
}

pub spec fn advancing_hours(desk: Desk, plan: Plan) -> Ratio {
  share(desk, :weak).times(odds(desk, plan, :advance, :weak)).times(desk.advance_hours.value())
}

// The chance that the plan makes this decision about a book of this kind.
pub spec fn odds(desk: Desk, plan: Plan, decision: Decision, kind: Kind) -> Ratio {
  as_chance(desk, kind, ways_to(decision, plan, desk.readers, kind, desk.no_opinions()))
}

// The chance that a submission of either kind gets these opinions.
pub spec fn chance_to_reach(desk: Desk, opinions: [Opinion]) -> Ratio {
  strong = as_chance(desk, :strong, ways(desk.readers, :strong, opinions))
  weak = as_chance(desk, :weak, ways(desk.readers, :weak, opinions))
  share(desk, :strong).times(strong).plus(share(desk, :weak).times(weak))
}

// Bayes' rule: of the submissions that get these opinions, the share that's strong.
pub spec fn chance_strong(desk: Desk, opinions: [Opinion]) -> Ratio {
  if_strong = as_chance(desk, :strong, ways(desk.readers, :strong, opinions))
  reach = chance_to_reach(desk, opinions)
  share(desk, :strong).times(if_strong).times(over(reach.bottom, reach.top))
}

pub spec fn is_ruled_out(desk: Desk, opinions: [Opinion]) -> Bool {
  chance_to_reach(desk, opinions).top == 0
}

// So many ways, out of all the ways to read a book of this kind.
pub spec fn as_chance(desk: Desk, kind: Kind, count: Int) -> Ratio {
  over(count, ways(desk.readers, kind, desk.no_opinions()))
}

// Exactly one: all the ways, out of all the ways.
pub spec fn certainty(desk: Desk, kind: Kind) -> Ratio {
  as_chance(desk, kind, ways(desk.readers, kind, desk.no_opinions()))
}

// The share of submissions that are of this kind.
pub spec fn share(desk: Desk, kind: Kind) -> Ratio {
  strong = desk.strong_share.fraction.value()
  if kind == :strong { strong } else { over(strong.bottom - strong.top, strong.bottom) }
}
