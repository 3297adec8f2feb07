// Checks the printed chart against SPEC.md and NOTES.md. It types a desk in, follows the chart as a
// person would, and shares no arithmetic with the program. It does the same for the pile's tables.
import big { Integer }
import random
import ./away
import ./chart
import ./desk { Desk }
import ./pile
import ./reading_log
import ./roster
import ./samples { number, percent }

// So many out of so many, as in 14 of the 19 strong books that someone has read.
data Rate { part: Int, whole: Int }

// Times are in minutes.
data Person { time: Int, likes_strong: Rate, likes_weak: Rate }
data Agency { people: List<Person>, strong: Rate, lose: Int, advance: Int }

// A manuscript, with a bit for each person who would like it. Among books of its kind, `count` are
// like this one, and among all submissions, `submitted` are.
data Book { is_strong: Bool, liked_by: Int, count: i128, submitted: i128 }

type Step = stop(advances: Bool, odds: Text) | read(who: Size, liked: Step, disliked: Step)

const names: List<Text> = ["A", "B", "C", "D", "E", "F", "G", "H"]

fn Person.likes(self, is_strong: Bool) -> Rate {
  if is_strong { @likes_strong } else { @likes_weak }
}

fn Rate.cases(self, happens: Bool) -> Int {
  if happens { @part } else { @whole - @part }
}

fn has_bit(bits: Int, who: Size) -> Bool { ((bits >> who) & 1) == 1 }

fn all_books(agency: Agency) -> List<Book> {
  var books = List<Book>()
  for is_strong in [true, false] {
    for liked_by in 0..(1 << agency.people.size) {
      var count = i128(1), copies = i128(agency.strong.cases(is_strong))
      for who, person in agency.people {
        count *= person.likes(is_strong).cases(has_bit(liked_by, who))
        copies *= person.likes(not is_strong).whole
      }

      books.push(Book { is_strong, liked_by, count, submitted: count * copies })
    }
  }

  books
}

fn submissions(books: [Book]) -> i128 { books.sum(book => book.submitted) }

fn of_kind(books: [Book], is_strong: Bool) -> List<Book> {
  books.filter(book => book.is_strong == is_strong)
}

fn judged(books: [Book], who: Size, likes: Bool) -> List<Book> {
  books.filter(book => has_bit(book.liked_by, who) == likes)
}

// Costs are the minutes spent on all submissions.
fn Agency.stopping(self, books: [Book], advances: Bool) -> i128 {
  submissions(of_kind(books, not advances)) * if advances { @advance } else { @lose }
}

fn Agency.reading(self, books: [Book], who: Size) -> i128 { submissions(books) * @people[who].time }

fn Agency.following(self, step: Step, books: [Book]) -> i128 {
  match step {
    :stop(advances, _) => @stopping(books, advances)
    :read(who, liked, disliked) => @reading(books, who)
      + @following(liked, judged(books, who, true))
      + @following(disliked, judged(books, who, false))
  }
}

// Three people make 16,430 plans.
fn Agency.every_plans_cost(self, books: [Book], unread: [Size]) -> List<i128> {
  var costs: List<i128> = [@stopping(books, true), @stopping(books, false)]
  for who in unread {
    others = unread.filter(other => other != who)
    reading = @reading(books, who)
    after_dislike = @every_plans_cost(judged(books, who, false), others)
    for liked in @every_plans_cost(judged(books, who, true), others) {
      for disliked in after_dislike { costs.push(reading + liked + disliked) }
    }
  }

  costs
}

// A plan's first step, as the chart words it, with the cost and the readings of the whole plan.
// The best one also has everyone who could begin a plan with the same two.
data Choice { first_step: Text, cost: i128, readings: Int, tied: List<Size> = [] }

// The books on a route are told from those on any other by their least and greatest `liked_by`.
type Choices = Map<(Int, Int), Choice>

// Four people make too many plans to list, so this takes the best after each first step.
fn Agency.best_choice(self, books: [Book], unread: [Size], edit known: Choices) -> Choice {
  route = (books[0].liked_by, books[books.size - 1].liked_by)
  if known.get(route) is some(choice) { return choice }

  // These are in the order that wins a tie, and the sort is stable.
  var choices: List<Choice> = [
    Choice { first_step: "ADVANCE", cost: @stopping(books, true), readings: 0 },
    Choice { first_step: "REJECT", cost: @stopping(books, false), readings: 0 },
  ]

  for who in unread {
    others = unread.filter(other => other != who)
    liked = @best_choice(judged(books, who, true), others, edit known)
    disliked = @best_choice(judged(books, who, false), others, edit known)
    choices.push(Choice {
      first_step: names[who],
      cost: @reading(books, who) + liked.cost + disliked.cost,
      readings: 1 + liked.readings + disliked.readings,
    })
  }

  choices.sort_by(choice => (choice.cost, choice.readings))
  level = choices.filter(it => (it.cost, it.readings) == (choices[0].cost, choices[0].readings))
  best = Choice { ..choices[0], tied: level.filter_map(it => names.find(it.first_step)) }
  known[route] = best
  best
}

fn squeezed(line: Str) -> Text { line.words().list().join(" ") }

fn parse_step(lines: [Str], edit at: Int, lead: Str, indent: Str) -> Step {
  line = squeezed(lines[at].strip_prefix(lead) else panic("a branch is mislabeled"))
  at += 1
  match line.cut(' ') {
    ("ADVANCE", some(odds)) => :stop(true, odds)
    ("REJECT", some(odds)) => :stop(false, odds)
    (name, some("reads")) => {
      liked = parse_step(lines, edit at, "{indent}├─ {name} likes it: ", "{indent}│  ")
      disliked = parse_step(lines, edit at, "{indent}└─ {name} doesn't: ", "{indent}   ")
      :read(names.find(name) else panic("there's no such reader"), liked, disliked)
    }
    else => panic("a route has no decision")
  }
}

fn two_places(top: i128, bottom: i128) -> Text {
  hundredths = Int((200 * top + bottom) / (2 * bottom))
  "{hundredths / 100}.{(hundredths % 100).zero_pad(2)}"
}

// Long division. If an i128 divides it, a number whose digits end has fewer than 128 places.
fn all_places(top: i128, bottom: i128) -> Text? {
  var places = "", rest = top % bottom
  while rest != 0 {
    if places.size == 128 { return none }
    places.add_int(Int(rest * 10 / bottom))
    rest = rest * 10 % bottom
  }

  if places == "" { "{top / bottom}" } else { "{top / bottom}.{places}" }
}

fn gcd(a: i128, b: i128) -> i128 {
  if b == 0 { a } else { gcd(b, a % b) }
}

fn reduced(top: i128, bottom: i128) -> Text {
  "{top / gcd(top, bottom)}/{bottom / gcd(top, bottom)}"
}

// Whatever can be typed as a decimal or a percentage is.
fn typed_hours(minutes: Int) -> Text { all_places(minutes, 60) else reduced(minutes, 60) }

fn typed_chance(part: i128, whole: i128) -> Text {
  if all_places(100 * part, whole) is some(digits) { "{digits}%" } else { reduced(part, whole) }
}

fn Rate.typed(self) -> Text { typed_chance(@part, @whole) }

// These books' share of all those of one kind.
fn Agency.share(self, books: [Book], is_strong: Bool) -> Text {
  part = Int(of_kind(books, is_strong).sum(book => book.count))
  var whole = 1
  for person in @people { whole *= person.likes(is_strong).whole }

  described(part, whole)
}

fn described(part: i128, whole: i128) -> Text {
  exact = typed_chance(part, whole)
  if exact.ends_with("%") { exact } else { "{exact} (about {two_places(100 * part, whole)}%)" }
}

fn Agency.hours_each(self, cost: i128) -> Text {
  one_hour_each = 60 * submissions(all_books(self))
  "{if 100 * cost % one_hour_each == 0 { "" } else { "~" }}{two_places(cost, one_hour_each)}"
}

// What following every route has shown.
data Tally { mistakes: List<Book> = [], reading: i128 = 0, asked: List<Size> = [] }

fn Agency.check_routes(
  self,
  step: Step,
  books: [Book],
  unread: [Size],
  edit known: Choices,
  edit tally: Tally,
) {
  best = @best_choice(books, unread, edit known)
  cost = @following(step, books)
  expect cost == best.cost
  match step {
    :stop(advances, odds) => {
      expect best.first_step == if advances { "ADVANCE" } else { "REJECT" }
      expect odds == "{@share(books, true)} {@share(books, false)}"
      tally.mistakes += of_kind(books, not advances)
    }
    :read(who, liked, disliked) => {
      expect unread.has(who)
      expect best.first_step == names[who]
      expect cost < @stopping(books, true) and cost < @stopping(books, false)
      expect cost < @following(liked, books) and cost < @following(disliked, books)
      tally.reading += @reading(books, who)
      tally.asked.push(who)

      others = unread.filter(other => other != who)
      @check_routes(liked, judged(books, who, true), others, edit known, edit tally)
      @check_routes(disliked, judged(books, who, false), others, edit known, edit tally)
    }
  }
}

fn Agency.typed_in(self) -> Desk {
  var file = "name,hours,likes strong,likes weak\n"
  for who, Person { time, likes_strong, likes_weak } in @people {
    counted = "{likes_strong.part}/{likes_strong.whole}"
    file.add("{names[who]},{typed_hours(time)},{counted},{likes_weak.typed()}\n")
  }

  Desk {
    readers: roster.read_readers(file),
    strong_share: percent("{@strong.part}/{@strong.whole}"),
    lose_hours: number(typed_hours(@lose)),
    advance_hours: number(typed_hours(@advance)),
  }
}

// Returns how many readings the chart has.
fn check(agency: Agency) -> Size {
  report = chart.report(agency.typed_in())
  lines = report.lines()
  expect lines[0]
    == "{agency.strong.typed()} of submissions are strong. "
      + "Losing one costs {typed_hours(agency.lose)} h, "
      + "and advancing a weak one {typed_hours(agency.advance)} h."
  expect squeezed(lines[2]) == "Route Of strong books Of weak books"
  var at = 3
  first_step = parse_step(lines, edit at, "", "")

  books = all_books(agency)
  everyone = List<Size>.filled_by(agency.people.size, who => who)
  cost = agency.following(first_step, books)
  if everyone.size <= 3 {
    expect agency.every_plans_cost(books, everyone).min() == cost
  }

  var known = Choices(), tally = Tally {}
  agency.check_routes(first_step, books, everyone, edit known, edit tally)
  var summary: List<Text> = [
    "All endings 100% 100%",
    "Chance of losing a strong book {agency.share(tally.mistakes, true)}",
    "Chance of advancing a weak one {agency.share(tally.mistakes, false)}",
    "Expected hours per manuscript {agency.hours_each(cost)}",
    "reading {agency.hours_each(tally.reading)}",
    "losing strong books {agency.hours_each(agency.stopping(tally.mistakes, false))}",
    "advancing weak ones {agency.hours_each(agency.stopping(tally.mistakes, true))}",
    "With no reading, rejecting all costs {agency.hours_each(agency.stopping(books, false))} h "
      + "and advancing all {agency.hours_each(agency.stopping(books, true))} h.",
  ]

  idle = everyone.filter(who => not tally.asked.has(who)).map(who => names[who])
  if not idle.is_empty() { summary.push("Never asked: {idle.join(", ")}") }
  expect lines[at..].filter(line => line != "").map(squeezed) == summary
  tally.asked.size
}

type Tenths = Int where 0 <= it <= 10
type ReadingHours = Int where 0 <= it <= 3
type MistakeHours = Int where 0 <= it <= 100

data RoundPerson { hours: ReadingHours, likes_strong: Tenths, likes_weak: Tenths }

fn rate(part: Int, whole: Int) -> Rate { Rate { part, whole } }

fn round_agency(
  people: [RoundPerson],
  strong: Tenths,
  lose: MistakeHours,
  advance: MistakeHours,
) -> Agency {
  Agency {
    people: people.map(person => Person {
      time: 60 * person.hours,
      likes_strong: rate(person.likes_strong, 10),
      likes_weak: rate(person.likes_weak, 10),
    }),
    strong: rate(strong, 10),
    lose: 60 * lose,
    advance: 60 * advance,
  }
}

test "the printed chart is the cheapest of all plans, and its odds are right" (
  people: [RoundPerson; 3],
  strong: Tenths,
  lose: MistakeHours,
  advance: MistakeHours,
) {
  _ = check(round_agency(people, strong, lose, advance))
}

// Generated stakes are often so low that nobody reads.
test "the chart is right when the stakes make for long routes" (people: [RoundPerson; 3]) {
  _ = check(round_agency(people, 4, 100, 70))
}

// A rate from a count of up to 30 books, which is about `low` to `high` percent.
fn counted_rate(edit rng: random.Rng, low: Int, high: Int) -> Rate {
  whole = 7 + rng.below(24)
  rate((whole * (low + rng.below(high - low + 1)) + 50) / 100, whole)
}

// Its readers take up to three hours, to the nearest five minutes, and are mostly worth asking.
fn real_agency(seed: u64, size: Size) -> Agency {
  var rng = random.new(seed)
  people = List.filled_by(size, _ => Person {
    time: 5 * rng.below(37),
    likes_strong: counted_rate(edit rng, 50, 95),
    likes_weak: counted_rate(edit rng, 5, 55),
  })

  strong = counted_rate(edit rng, 10, 60)
  Agency {
    people,
    strong,
    lose: 30 * (200 + rng.below(1800)),
    advance: 30 * (100 + rng.below(900)),
  }
}

type FewReaders = Int where 0 <= it <= 6

test "the chart is right for rates from counts, and parts of an hour" (
  seed: u64,
  size: FewReaders,
) {
  _ = check(real_agency(seed, size))
}

test "the chart is right for seven and eight readers, with many readings" {
  set_time_limit(120s)
  expect check(real_agency(u64(each(0..3)), each(7, 8))) >= 10
}

// Readers who are alike, free, perfect or useless, with even stakes, tie at all depths of a chart.
fn tying_kinds() -> List<Person> {
  [
    Person { time: 60, likes_strong: rate(3, 4), likes_weak: rate(1, 4) },
    Person { time: 0, likes_strong: rate(3, 4), likes_weak: rate(1, 4) },
    Person { time: 60, likes_strong: rate(1, 4), likes_weak: rate(3, 4) },
    Person { time: 0, likes_strong: rate(1, 2), likes_weak: rate(1, 2) },
    Person { time: 60, likes_strong: rate(1, 2), likes_weak: rate(0, 1) },
    Person { time: 600, likes_strong: rate(1, 1), likes_weak: rate(0, 1) },
  ]
}

test "every step of the chart breaks its ties by the rules" {
  kinds = tying_kinds()
  people: List<Person> = [each(kinds), each(kinds), each(kinds), kinds[0]]
  _ = check(Agency { people, strong: rate(1, 2), lose: 60 * 64, advance: 60 * 64 })
}

test "with readers away, the chart is that of the list without them" (seed: u64, gone: u8) {
  desk = real_agency(seed, 5).typed_in()
  absent = names[..5].filter(name => names.find(name) is some(who) and has_bit(gone, who))
  expect chart.report(Desk { ..desk, readers: away.mark(desk.readers, absent) })
    == chart.report(Desk { ..desk, readers: desk.readers.filter(it => not absent.has(it.name)) })
}

// One row of a reading log.
data LogRow { title: Text, who: Size? = none, likes: Bool? = none }

// A person's part of the pile. They expect to read for `minutes` over `divisor`.
data Duty { new: Int = 0, in_hand: Int = 0, minutes: Integer, divisor: Integer }

// Everyone who'd be asked, if this book were the one among `books` and the best steps were taken.
fn Agency.asked_about(
  self,
  book: Book,
  books: [Book],
  unread: [Size],
  edit known: Choices,
) -> List<Size> {
  who = names.find(@best_choice(books, unread, edit known).first_step) else return []
  alike = judged(books, who, has_bit(book.liked_by, who))
  @asked_about(book, alike, unread.filter(other => other != who), edit known) + [who]
}

fn Agency.books_like(self, rows: [LogRow]) -> List<Book> {
  var books = all_books(self)
  for row in rows {
    if (row.who, row.likes) is (some(who), some(likes)) { books = judged(books, who, likes) }
  }

  books
}

// The step and the chance for one manuscript's rows. It adds the readings to `duties`.
fn Agency.route(
  self,
  rows: [LogRow],
  present: [Size],
  dealt_to: Size?,
  edit known: Choices,
  edit duties: List<Duty>,
) -> Text {
  books = @books_like(rows)
  (part, whole) = (submissions(of_kind(books, true)), submissions(books))
  if whole == 0 { return "CHECK impossible verdicts" }

  holding = present.filter(who => rows.any(row => row.who == who and row.likes is none))
  first = present.filter(who => holding.has(who) or dealt_to == who)
  unread = present.filter(who => not first.has(who) and not rows.any(row => row.who == who))
  var minutes = List.filled(@people.size, i128(0))
  for book in books {
    alike = books.filter(it => first.all(who => not has_bit(it.liked_by ^ book.liked_by, who)))
    for who in first + @asked_about(book, alike, unread, edit known) {
      minutes[who] += book.submitted * @people[who].time
    }
  }

  for who, extra in minutes {
    edit duty = duties[who]
    duty.minutes =
      duty.minutes.mul(Integer.from_i128(whole)).add(duty.divisor.mul(Integer.from_i128(extra)))
    duty.divisor = duty.divisor.mul(Integer.from_i128(whole))
    if holding.has(who) { duty.in_hand += 1 }
  }

  chance = described(part, whole)
  if not holding.is_empty() {
    return "with {holding.map(who => names[who]).join(" and ")} {chance}"
  }

  step = dealt_to.map(who => names[who]) else @best_choice(books, unread, edit known).first_step
  next = names.find(step) else return "{step} {chance}"
  duties[next].new += 1
  "{step} reads {chance}"
}

fn Agency.no_duties(self) -> List<Duty> {
  @people.map(_ => Duty { minutes: Integer.from_int(0), divisor: Integer.from_int(1) })
}

// Who is given each title that people tie for.
fn Agency.deal(self, log: [LogRow], present: [Size], edit known: Choices) -> Map<Text, Size> {
  var duties = @no_duties(), ties = Map<Text, List<Size>>()
  for title in Set.of(log.map(row => row.title)).keys().sorted() {
    rows = log.filter(row => row.title == title)
    unread = present.filter(who => not rows.any(row => row.who == who))
    var alone = copy duties
    if @route(rows, present, none, edit known, edit alone).contains(" reads ") {
      tied = @best_choice(@books_like(rows), unread, edit known).tied
      if tied.size > 1 { ties[title] = tied }
    }

    if not ties.has(title) { duties = alone }
  }

  var counts = duties.map(duty => duty.new + duty.in_hand), dealt = Map<Text, Size>()
  for title, tied in ties {
    next = tied.sorted_by(who => (counts[who] * @people[who].time, counts[who], who))[0]
    dealt[title] = next
    counts[next] += 1
  }

  dealt
}

fn rounded_hours(minutes: Integer, divisor: Integer) -> Text {
  halves = minutes.mul_int(200).div_rem_floor(divisor.mul_int(60)) else panic("it isn't 0")
  count = halves.quotient.to_int() else panic("the hours are few")
  "{if halves.remainder.is_zero() and count % 2 == 0 { "" } else { "~" }}{two_places(count, 200)}"
}

fn Agency.tables(self, log: [LogRow], present: [Size], is_spread: Bool) -> List<Text> {
  var titles = List<Text>(), known = Choices()
  for row in log { titles.push_unique(row.title) }

  dealt = if is_spread { @deal(log, present, edit known) } else { Map<Text, Size>() }
  var duties = @no_duties()
  var lines: List<Text> = ["", "Manuscript Next Chance it's strong"]
  for title in titles {
    rows = log.filter(row => row.title == title)
    lines.push("{title} {@route(rows, present, dealt.get(title), edit known, edit duties)}")
  }

  lines += ["", "Reader New In hand Hours now Expected hours in all"]
  for who, Duty { new, in_hand, minutes, divisor } in duties {
    now = rounded_hours(Integer.from_int((new + in_hand) * @people[who].time), Integer.from_int(1))
    lines.push("{names[who]} {new} {in_hand} {now} {rounded_hours(minutes, divisor)}")
  }

  lines
}

// What the program prints after its opening line.
fn Agency.printed_tables(self, log: [LogRow], absent: [Size], is_spread: Bool) -> List<Text> {
  var file = "manuscript,reader,verdict\n"
  for row in log {
    verdict = row.likes.map(likes => if likes { "yes" } else { "no" }) else ""
    file.add("{row.title},{row.who.map(who => names[who]) else ""},{verdict}\n")
  }

  var desk = @typed_in()
  desk.readers = away.mark(desk.readers, absent.map(who => names[who]))
  pile.report(desk, reading_log.read_manuscripts(file, desk.readers), is_spread)
    .lines()[1..]
    .map(squeezed)
}

// Returns how many manuscripts spreading gave to someone else.
fn check_pile(agency: Agency, seed: u64) -> Size {
  var rng = random.new(seed), log = List<LogRow>()
  everyone = List<Size>.filled_by(agency.people.size, who => who)
  for book in 0..rng.below(12) {
    if rng.below(2) == 0 { log.push(LogRow { title: "Book{book}" }) }
    for who in everyone.filter(_ => rng.below(5) < 2) {
      likes = if rng.below(3) == 0 { none } else { rng.below(2) == 0 }
      log.push(LogRow { title: "Book{book}", who, likes })
    }
  }

  absent = everyone.filter(_ => rng.below(4) == 0)
  present = everyone.filter(who => not absent.has(who))
  var shuffled = copy log
  rng.shuffle(edit shuffled)
  (plain, spread) =
    (agency.printed_tables(log, absent, false), agency.printed_tables(log, absent, true))
  for (is_spread, printed) in [(false, plain), (true, spread)] {
    reordered = agency.printed_tables(shuffled, absent, is_spread)
    expect reordered.sorted() == printed.sorted()
    expect reordered == agency.tables(shuffled, present, is_spread)
  }

  plain.count(line => line.starts_with("Book") and not spread.has(line))
}

test "the pile's tables are right, in any order of the log" (seed: u64, size: FewReaders) {
  _ = check_pile(real_agency(seed, size), seed)
}

test "the pile's tables are right for eight readers" {
  set_time_limit(120s)
  seed = u64(each(0..3))
  _ = check_pile(real_agency(seed, 8), seed)
}

test "the pile's tables are right with ties, and verdicts that can't happen" (
  people: [RoundPerson; 4],
  strong: Tenths,
  seed: u64,
) {
  _ = check_pile(round_agency(people, strong, 60, 60), seed)
}

test "the pile's tables are right where spreading moves many manuscripts" {
  set_time_limit(120s)
  kinds = tying_kinds()
  var moved = 0
  for seed in 0..200 {
    var rng = random.new(u64(seed))
    people = List.filled_by(5, _ => kinds[rng.below(kinds.size)])
    agency = Agency { people, strong: rate(1, 2), lose: 60 * 64, advance: 60 * 64 }
    moved += check_pile(agency, u64(seed))
  }

  expect moved >= 30
}

test "the pile's tables are right where people who take different times tie" (seed: u64) {
  // By itself, any of these readings brings the cost down to five hours.
  people: List<Person> = [
    Person { time: 180, likes_strong: rate(9, 10), likes_weak: rate(1, 10) },
    Person { time: 120, likes_strong: rate(17, 20), likes_weak: rate(3, 20) },
    Person { time: 300, likes_strong: rate(1, 1), likes_weak: rate(0, 1) },
    Person { time: 120, likes_strong: rate(3, 20), likes_weak: rate(17, 20) },
  ]

  _ = check_pile(Agency { people, strong: rate(1, 2), lose: 60 * 20, advance: 60 * 20 }, seed)
}
