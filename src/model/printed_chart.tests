// Checks the printed chart against SPEC.md and NOTES.md. It types a desk in, and follows the chart
// as a person would.
import ../away
import ../chart
import ../desk { Desk }
import ./agency {
  Agency, Book, Choices, FewReaders, MistakeHours, Person, RoundPerson, Tenths, all_books,
  described, has_bit, judged, names, of_kind, rate, real_agency, round_agency, squeezed,
  submissions, two_places, tying_kinds, typed_hours,
}

type Step = stop(advances: Bool, odds: Text) | read(who: Size, liked: Step, disliked: Step)

// What following every route has shown.
data Tally { mistakes: List<Book> = [], reading: i128 = 0, asked: List<Size> = [] }

fn Agency.following(self, step: Step, books: [Book]) -> i128 {
  match step {
    :stop(advances, _) => @stopping(books, advances)
    :read(who, liked, disliked) => @reading(books, who)
      + @following(liked, judged(books, who, true))
      + @following(disliked, judged(books, who, false))
  }
}

// Three people make 16,430 plans.
fn Agency.every_plans_cost(self, books: [Book], unread: [Size]) -> List<i128> {
  var costs: List<i128> = [@stopping(books, true), @stopping(books, false)]
  for who in unread {
    others = unread.filter(other => other != who)
    reading = @reading(books, who)
    after_dislike = @every_plans_cost(judged(books, who, false), others)
    for liked in @every_plans_cost(judged(books, who, true), others) {
      for disliked in after_dislike { costs.push(reading + liked + disliked) }
    }
  }

  costs
}

fn parse_step(lines: [Str], edit at: Int, lead: Str, indent: Str) -> Step {
  line = squeezed(lines[at].strip_prefix(lead) else panic("a branch is mislabeled"))
  at += 1
  match line.cut(' ') {
    ("ADVANCE", some(odds)) => :stop(true, odds)
    ("REJECT", some(odds)) => :stop(false, odds)
    (name, some("reads")) => {
      liked = parse_step(lines, edit at, "{indent}├─ {name} likes it: ", "{indent}│  ")
      disliked = parse_step(lines, edit at, "{indent}└─ {name} doesn't: ", "{indent}   ")
      :read(names.find(name) else panic("there's no such reader"), liked, disliked)
    }
    else => panic("a route has no decision")
  }
}

// These books' share of all those of one kind.
fn Agency.share(self, books: [Book], is_strong: Bool) -> Text {
  part = Int(of_kind(books, is_strong).sum(book => book.count))
  var whole = 1
  for person in @people { whole *= person.likes(is_strong).whole }

  described(part, whole)
}

fn Agency.hours_each(self, cost: i128) -> Text {
  one_hour_each = 60 * submissions(all_books(self))
  "{if 100 * cost % one_hour_each == 0 { "" } else { "~" }}{two_places(cost, one_hour_each)}"
}

fn Agency.check_routes(
  self,
  step: Step,
  books: [Book],
  unread: [Size],
  edit known: Choices,
  edit tally: Tally,
) {
  best = @best_choice(books, unread, edit known)
  cost = @following(step, books)
  expect cost == best.cost
  match step {
    :stop(advances, odds) => {
      expect best.first_step == if advances { "ADVANCE" } else { "REJECT" }
      expect odds == "{@share(books, true)} {@share(books, false)}"
      tally.mistakes += of_kind(books, not advances)
    }
    :read(who, liked, disliked) => {
      expect unread.has(who)
      expect best.first_step == names[who]
      expect cost < @stopping(books, true) and cost < @stopping(books, false)
      expect cost < @following(liked, books) and cost < @following(disliked, books)
      tally.reading += @reading(books, who)
      tally.asked.push(who)

      others = unread.filter(other => other != who)
      @check_routes(liked, judged(books, who, true), others, edit known, edit tally)
      @check_routes(disliked, judged(books, who, false), others, edit known, edit tally)
    }
  }
}

// Returns how many readings the chart has.
fn check(agency: Agency) -> Size {
  report = chart.report(agency.typed_in())
  lines = report.lines()
  expect lines[0]
    == "{agency.strong.typed()} of submissions are strong. "
      + "Losing one costs {typed_hours(agency.lose)} h, "
      + "and advancing a weak one {typed_hours(agency.advance)} h."
  expect squeezed(lines[2]) == "Route Of strong books Of weak books"
  var at = 3
  first_step = parse_step(lines, edit at, "", "")

  books = all_books(agency)
  everyone = List<Size>.filled_by(agency.people.size, who => who)
  cost = agency.following(first_step, books)
  if everyone.size <= 3 {
    expect agency.every_plans_cost(books, everyone).min() == cost
  }

  var known = Choices(), tally = Tally {}
  agency.check_routes(first_step, books, everyone, edit known, edit tally)
  var summary: List<Text> = [
    "All endings 100% 100%",
    "Chance of losing a strong book {agency.share(tally.mistakes, true)}",
    "Chance of advancing a weak one {agency.share(tally.mistakes, false)}",
    "Expected hours per manuscript {agency.hours_each(cost)}",
    "reading {agency.hours_each(tally.reading)}",
    "losing strong books {agency.hours_each(agency.stopping(tally.mistakes, false))}",
    "advancing weak ones {agency.hours_each(agency.stopping(tally.mistakes, true))}",
    "With no reading, rejecting all costs {agency.hours_each(agency.stopping(books, false))} h "
      + "and advancing all {agency.hours_each(agency.stopping(books, true))} h.",
  ]

  idle = everyone.filter(who => not tally.asked.has(who)).map(who => names[who])
  if not idle.is_empty() { summary.push("Never asked: {idle.join(", ")}") }
  expect lines[at..].filter(line => line != "").map(squeezed) == summary
  tally.asked.size
}

test "the printed chart is the cheapest of all plans, and its odds are right" (
  people: [RoundPerson; 3],
  strong: Tenths,
  lose: MistakeHours,
  advance: MistakeHours,
) {
  _ = check(round_agency(people, strong, lose, advance))
}

// Generated stakes are often so low that nobody reads.
test "the chart is right when the stakes make for long routes" (people: [RoundPerson; 3]) {
  _ = check(round_agency(people, 4, 100, 70))
}

test "the chart is right for rates from counts, and parts of an hour" (
  seed: u64,
  size: FewReaders,
) {
  _ = check(real_agency(seed, size))
}

test "the chart is right for seven and eight readers, with many readings" {
  set_time_limit(120s)
  expect check(real_agency(u64(each(0..3)), each(7, 8))) >= 10
}

test "every step of the chart breaks its ties by the rules" {
  kinds = tying_kinds()
  people: List<Person> = [each(kinds), each(kinds), each(kinds), kinds[0]]
  _ = check(Agency { people, strong: rate(1, 2), lose: 60 * 64, advance: 60 * 64 })
}

test "with readers away, the chart is that of the list without them" (seed: u64, gone: u8) {
  desk = real_agency(seed, 5).typed_in()
  absent = names[..5].filter(name => names.find(name) is some(who) and has_bit(gone, who))
  expect chart.report(Desk { ..desk, readers: away.mark(desk.readers, absent) })
    == chart.report(Desk { ..desk, readers: desk.readers.filter(it => not absent.has(it.name)) })
}
