// A plan for one manuscript, and the odds of how it ends.
import big { Integer }
import ./chance { Chance }
import ./desk { Desk, Kind, Opinion, Reader, reading_splits_ways, unread_has_ways, ways }
import ./fraction { Fraction, sign_follows_value }

pub type Decision = advance | reject

// Every route ends in a decision, since a plan has no other way to end. A reader is a position in
// the desk's list.
pub type Plan =
  | decide(Decision)
  | ask(reader: Size, if_liked: Frozen<Plan>, if_disliked: Frozen<Plan>)

// Whether the plan, starting from these opinions, only ever asks readers who haven't read yet.
pub spec fn asks_each_once(plan: Plan, opinions: [Opinion]) -> Bool {
  match plan {
    :decide(_) => true
    :ask(reader, if_liked, if_disliked) => reader < opinions.size
      and opinions[reader] == :unread
      and asks_each_once(if_liked.value, opinions.with_item_at(reader, :liked))
      and asks_each_once(if_disliked.value, opinions.with_item_at(reader, :disliked))
  }
}

pub spec fn asks_nobody_away(plan: Plan, readers: [Reader]) -> Bool {
  :ask(reader, if_liked, if_disliked) = plan else return true
  reader < readers.size
    and not readers[reader].is_away
    and asks_nobody_away(if_liked.value, readers)
    and asks_nobody_away(if_disliked.value, readers)
}

// Whether the desk could carry the plan out, for a book that has these opinions.
pub spec fn can_follow(desk: Desk, plan: Plan, opinions: [Opinion]) -> Bool {
  asks_each_once(plan, opinions) and asks_nobody_away(plan, desk.readers)
}

// The opinions once `reader` has given one.
pub fn with_opinion(opinions: [Opinion], reader: Size, opinion: Opinion) -> List<Opinion> {
  require reader < opinions.size
  claim result == opinions.with_item_at(reader, opinion)

  var after = copy opinions
  after[reader] = opinion
  after
}

// The ways of all the endings that make this decision, added up.
pub spec fn ways_to(
  decision: Decision,
  plan: Plan,
  readers: [Reader],
  kind: Kind,
  opinions: [Opinion],
) -> Int {
  claim result >= 0

  match plan {
    :decide(made) => if made == decision { ways(readers, kind, opinions) } else { 0 }
    :ask(reader, if_liked, if_disliked) => {
      if reader >= opinions.size { return 0 }
      liked = opinions.with_item_at(reader, :liked)
      disliked = opinions.with_item_at(reader, :disliked)
      ways_to(decision, if_liked.value, readers, kind, liked)
        + ways_to(decision, if_disliked.value, readers, kind, disliked)
    }
  }
}

fn Plan.count_ways_to(
  self,
  decision: Decision,
  desk: Desk,
  kind: Kind,
  opinions: [Opinion],
) -> Integer {
  require opinions.size == desk.readers.size
  proved require asks_each_once(self, opinions)
  claim result.value() == ways_to(decision, self, desk.readers, kind, opinions)

  match self {
    :decide(made) => if made == decision {
      desk.count_ways(kind, opinions)
    } else {
      Integer.from_int(0)
    }
    :ask(reader, if_liked, if_disliked) => {
      liked = with_opinion(opinions, reader, :liked)
      disliked = with_opinion(opinions, reader, :disliked)
      if_liked.value.count_ways_to(decision, desk, kind, liked)
        .add(if_disliked.value.count_ways_to(decision, desk, kind, disliked))
    }
  }
}

// The chance that the plan makes this decision about a book of this kind.
pub fn Plan.chance_to(self, decision: Decision, desk: Desk, kind: Kind) -> Chance {
  proved require asks_each_once(self, desk.no_opinions())
  claim result.fraction.numerator.value()
    == ways_to(decision, self, desk.readers, kind, desk.no_opinions())
  claim result.fraction.denominator.value() == ways(desk.readers, kind, desk.no_opinions())

  numerator = @count_ways_to(decision, desk, kind, desk.no_opinions())
  proof endings_add_to_one(self, desk.readers, kind, desk.no_opinions())
  proof unread_has_ways(desk.readers, kind, desk.no_opinions())
  proof sign_follows_value(numerator)
  Chance {
    fraction: Fraction { numerator, denominator: desk.count_ways(kind, desk.no_opinions()) },
  }
}

// The chances of all the endings, added up.
pub fn Plan.chance_to_end(self, desk: Desk, kind: Kind) -> Chance {
  proved require asks_each_once(self, desk.no_opinions())

  // They add to exactly one, for either kind of book.
  claim result.fraction.numerator.value() == result.fraction.denominator.value()

  advanced = @chance_to(:advance, desk, kind).fraction
  rejected = @chance_to(:reject, desk, kind).fraction
  proof endings_add_to_one(self, desk.readers, kind, desk.no_opinions())
  Chance {
    fraction: Fraction { ..advanced, numerator: advanced.numerator.add(rejected.numerator) },
  }
}

// Together, the endings have just as many ways as the plan began with.
pub proof fn endings_add_to_one(plan: Plan, readers: [Reader], kind: Kind, opinions: [Opinion]) {
  require opinions.size == readers.size, asks_each_once(plan, opinions)
  claim ways_to(:advance, plan, readers, kind, opinions)
      + ways_to(:reject, plan, readers, kind, opinions)
    == ways(readers, kind, opinions)

  if plan is :ask(reader, if_liked, if_disliked) {
    reading_splits_ways(readers, kind, opinions, reader)
    endings_add_to_one(if_liked.value, readers, kind, opinions.with_item_at(reader, :liked))
    endings_add_to_one(if_disliked.value, readers, kind, opinions.with_item_at(reader, :disliked))
  }
}
