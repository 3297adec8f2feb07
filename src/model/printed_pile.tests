// Checks the pile's printed tables against README.md and NOTES.md, with and without --spread.
import big { Integer }
import random
import ../away
import ../pile
import ../reading_log
import ../samples { log_header }
import ./agency {
  Agency, Book, Choice, Choices, FewReaders, Person, RoundPerson, Tenths, all_books, described,
  has_bit, judged, names, of_kind, rate, real_agency, round_agency, squeezed, submissions,
  two_places, tying_kinds,
}

// One row of a reading log.
data LogRow { title: Text, who: Size? = none, likes: Bool? = none }

// A person's part of the pile. They expect to read for `minutes` over `divisor`.
data Duty { new: Int = 0, in_hand: Int = 0, minutes: Integer, divisor: Integer }

// Everyone who'd be asked, if this book were the one among `books` and the best steps were taken.
fn Agency.asked_about(
  self,
  book: Book,
  books: [Book],
  unread: [Size],
  edit known: Choices,
) -> List<Size> {
  who = names.find(@best_choice(books, unread, edit known).first_step) else return []
  alike = judged(books, who, has_bit(book.liked_by, who))
  @asked_about(book, alike, unread.filter(other => other != who), edit known) + [who]
}

fn Agency.books_like(self, rows: [LogRow]) -> List<Book> {
  var books = all_books(self)
  for row in rows {
    if (row.who, row.likes) is (some(who), some(likes)) { books = judged(books, who, likes) }
  }

  books
}

// Where a manuscript stands, before any tie is dealt.
type Standing = impossible | held(List<Size>) | free(Choice)

fn yet_to_read(rows: [LogRow], present: [Size]) -> List<Size> {
  present.filter(who => not rows.any(row => row.who == who))
}

// `rows` are those of one manuscript.
fn Agency.standing(self, rows: [LogRow], present: [Size], edit known: Choices) -> Standing {
  books = @books_like(rows)
  if submissions(books) == 0 { return :impossible }

  holding = present.filter(who => rows.any(row => row.who == who and row.likes is none))
  if not holding.is_empty() { return :held(holding) }
  :free(@best_choice(books, yet_to_read(rows, present), edit known))
}

// Adds what each person can expect to spend on one manuscript. Those in `first` are sure to read
// it.
fn Agency.add_minutes(
  self,
  rows: [LogRow],
  present: [Size],
  first: [Size],
  edit known: Choices,
  edit duties: List<Duty>,
) {
  books = @books_like(rows)
  unread = yet_to_read(rows, present).filter(who => not first.has(who))
  var minutes = List.filled(@people.size, i128(0))
  for book in books {
    alike = books.filter(it => first.all(who => not has_bit(it.liked_by ^ book.liked_by, who)))
    for who in first + @asked_about(book, alike, unread, edit known) {
      minutes[who] += book.submitted * @people[who].time
    }
  }

  whole = Integer.from_i128(submissions(books))
  for who, extra in minutes {
    edit duty = duties[who]
    duty.minutes = duty.minutes.mul(whole).add(duty.divisor.mul(Integer.from_i128(extra)))
    duty.divisor = duty.divisor.mul(whole)
  }
}

// The step and the chance for one manuscript's rows. It adds the readings to `duties`.
fn Agency.route(
  self,
  rows: [LogRow],
  present: [Size],
  dealt_to: Size?,
  edit known: Choices,
  edit duties: List<Duty>,
) -> Text {
  step = match @standing(rows, present, edit known) {
    :impossible => return "CHECK impossible verdicts"
    :held(holding) => {
      for who in holding { duties[who].in_hand += 1 }
      @add_minutes(rows, present, holding, edit known, edit duties)
      "with {holding.map(who => names[who]).join(" and ")}"
    }
    :free(best) => if (dealt_to else names.find(best.first_step)) is some(next) {
      duties[next].new += 1
      @add_minutes(rows, present, [next], edit known, edit duties)
      "{names[next]} reads"
    } else {
      best.first_step
    }
  }

  books = @books_like(rows)
  "{step} {described(submissions(of_kind(books, true)), submissions(books))}"
}

// Who is given each title that people tie for.
fn Agency.deal(self, log: [LogRow], present: [Size], edit known: Choices) -> Map<Text, Size> {
  var counts = List.filled(@people.size, 0), ties = Map<Text, List<Size>>()
  for title in Set.of(log.map(row => row.title)).keys().sorted() {
    match @standing(log.filter(row => row.title == title), present, edit known) {
      :impossible => {}
      :held(holding) => for who in holding { counts[who] += 1 }
      :free(best) if best.tied.size > 1 => ties[title] = best.tied
      :free(best) => if names.find(best.first_step) is some(who) { counts[who] += 1 }
    }
  }

  var dealt = Map<Text, Size>()
  for title, tied in ties {
    next = tied.sorted_by(who => (counts[who] * @people[who].time, counts[who], who))[0]
    dealt[title] = next
    counts[next] += 1
  }

  dealt
}

fn rounded_hours(minutes: Integer, divisor: Integer) -> Text {
  halves = minutes.mul_int(200).div_rem_floor(divisor.mul_int(60)) else panic("it isn't 0")
  count = halves.quotient.to_int() else panic("the hours are few")
  "{if halves.remainder.is_zero() and count % 2 == 0 { "" } else { "~" }}{two_places(count, 200)}"
}

fn Agency.tables(self, log: [LogRow], present: [Size], is_spread: Bool) -> List<Text> {
  var titles = List<Text>(), known = Choices()
  for row in log { titles.push_unique(row.title) }

  dealt = if is_spread { @deal(log, present, edit known) } else { Map<Text, Size>() }
  var duties = @people.map(_ => Duty { minutes: Integer.from_int(0), divisor: Integer.from_int(1) })
  var lines: List<Text> = ["", "Manuscript Next Chance it's strong"]
  for title in titles {
    rows = log.filter(row => row.title == title)
    lines.push("{title} {@route(rows, present, dealt.get(title), edit known, edit duties)}")
  }

  lines += ["", "Reader New In hand Hours now Expected hours in all"]
  for who, Duty { new, in_hand, minutes, divisor } in duties {
    now = rounded_hours(Integer.from_int((new + in_hand) * @people[who].time), Integer.from_int(1))
    lines.push("{names[who]} {new} {in_hand} {now} {rounded_hours(minutes, divisor)}")
  }

  lines
}

// What the program prints after its opening line.
fn Agency.printed_tables(self, log: [LogRow], absent: [Size], is_spread: Bool) -> List<Text> {
  var file: Text = log_header
  for row in log {
    verdict = row.likes.map(likes => if likes { "yes" } else { "no" }) else ""
    file.add("{row.title},{row.who.map(who => names[who]) else ""},{verdict}\n")
  }

  var desk = @typed_in()
  desk.readers = away.mark(desk.readers, absent.map(who => names[who]))
  pile.report(desk, reading_log.read_manuscripts(file, desk.readers), is_spread)
    .lines()[1..]
    .map(squeezed)
}

// Returns how many manuscripts spreading gave to someone else.
fn check_pile(agency: Agency, seed: u64) -> Size {
  var rng = random.new(seed), log = List<LogRow>()
  everyone = List<Size>.filled_by(agency.people.size, who => who)
  for book in 0..rng.below(12) {
    if rng.below(2) == 0 { log.push(LogRow { title: "Book{book}" }) }
    for who in everyone.filter(_ => rng.below(5) < 2) {
      likes = if rng.below(3) == 0 { none } else { rng.below(2) == 0 }
      log.push(LogRow { title: "Book{book}", who, likes })
    }
  }

  absent = everyone.filter(_ => rng.below(4) == 0)
  present = everyone.filter(who => not absent.has(who))
  var shuffled = copy log
  rng.shuffle(edit shuffled)
  (plain, spread) =
    (agency.printed_tables(log, absent, false), agency.printed_tables(log, absent, true))
  for (is_spread, printed) in [(false, plain), (true, spread)] {
    reordered = agency.printed_tables(shuffled, absent, is_spread)
    expect reordered.sorted() == printed.sorted()
    expect reordered == agency.tables(shuffled, present, is_spread)
  }

  plain.count(line => line.starts_with("Book") and not spread.has(line))
}

test "the pile's tables are right, in any order of the log" (seed: u64, size: FewReaders) {
  _ = check_pile(real_agency(seed, size), seed)
}

test "the pile's tables are right for eight readers" {
  set_time_limit(120s)
  seed = u64(each(0..3))
  _ = check_pile(real_agency(seed, 8), seed)
}

test "the pile's tables are right with ties, and verdicts that can't happen" (
  people: [RoundPerson; 4],
  strong: Tenths,
  seed: u64,
) {
  _ = check_pile(round_agency(people, strong, 60, 60), seed)
}

test "the pile's tables are right where spreading moves many manuscripts" {
  set_time_limit(120s)
  kinds = tying_kinds()
  var moved = 0
  for seed in 0..200 {
    var rng = random.new(u64(seed))
    people = List.filled_by(5, _ => kinds[rng.below(kinds.size)])
    agency = Agency { people, strong: rate(1, 2), lose: 60 * 64, advance: 60 * 64 }
    moved += check_pile(agency, u64(seed))
  }

  expect moved >= 30
}

test "the pile's tables are right where people who take different times tie" (seed: u64) {
  // By itself, any of these readings brings the cost down to five hours.
  people: List<Person> = [
    Person { time: 180, likes_strong: rate(9, 10), likes_weak: rate(1, 10) },
    Person { time: 120, likes_strong: rate(17, 20), likes_weak: rate(3, 20) },
    Person { time: 300, likes_strong: rate(1, 1), likes_weak: rate(0, 1) },
    Person { time: 120, likes_strong: rate(3, 20), likes_weak: rate(17, 20) },
  ]

  _ = check_pile(Agency { people, strong: rate(1, 2), lose: 60 * 20, advance: 60 * 20 }, seed)
}
