// A slow, plain model of an agency, which the chart's and the pile's models both build on. It lists
// every kind of book that there could be, and shares no arithmetic with the program.
import random
import ../desk { Desk }
import ../roster
import ../samples { list_header, number, percent }

// So many out of so many, as in 14 of the 19 strong books that someone has read.
pub data Rate { part: Int, whole: Int }

// Times are in minutes.
pub data Person { time: Int, likes_strong: Rate, likes_weak: Rate }
pub data Agency { people: List<Person>, strong: Rate, lose: Int, advance: Int }

// A manuscript, with a bit for each person who would like it. Among books of its kind, `count` are
// like this one, and among all submissions, `submitted` are.
pub data Book { is_strong: Bool, liked_by: Int, count: i128, submitted: i128 }

pub const names: List<Text> = ["A", "B", "C", "D", "E", "F", "G", "H"]

pub fn Person.likes(self, is_strong: Bool) -> Rate {
  if is_strong { @likes_strong } else { @likes_weak }
}

pub fn Rate.cases(self, happens: Bool) -> Int {
  if happens { @part } else { @whole - @part }
}

pub fn has_bit(bits: Int, who: Size) -> Bool { ((bits >> who) & 1) == 1 }

pub fn all_books(agency: Agency) -> List<Book> {
  var books = List<Book>()
  for is_strong in [true, false] {
    for liked_by in 0..(1 << agency.people.size) {
      var count = i128(1), copies = i128(agency.strong.cases(is_strong))
      for who, person in agency.people {
        count *= person.likes(is_strong).cases(has_bit(liked_by, who))
        copies *= person.likes(not is_strong).whole
      }

      books.push(Book { is_strong, liked_by, count, submitted: count * copies })
    }
  }

  books
}

pub fn submissions(books: [Book]) -> i128 { books.sum(book => book.submitted) }

pub fn of_kind(books: [Book], is_strong: Bool) -> List<Book> {
  books.filter(book => book.is_strong == is_strong)
}

pub fn judged(books: [Book], who: Size, likes: Bool) -> List<Book> {
  books.filter(book => has_bit(book.liked_by, who) == likes)
}

// Costs are the minutes spent on all submissions.
pub fn Agency.stopping(self, books: [Book], advances: Bool) -> i128 {
  submissions(of_kind(books, not advances)) * if advances { @advance } else { @lose }
}

pub fn Agency.reading(self, books: [Book], who: Size) -> i128 {
  submissions(books) * @people[who].time
}

// A plan's first step, as the chart words it, with the cost and the readings of the whole plan.
// The best one also has everyone who could begin a plan with the same two.
pub data Choice { first_step: Text, cost: i128, readings: Int, tied: List<Size> = [] }

// The books on a route are told from those on any other by their least and greatest `liked_by`.
pub type Choices = Map<(Int, Int), Choice>

// Four people make too many plans to list, so this takes the best after each first step.
pub fn Agency.best_choice(self, books: [Book], unread: [Size], edit known: Choices) -> Choice {
  route = (books[0].liked_by, books[books.size - 1].liked_by)
  if known.get(route) is some(choice) { return choice }

  // These are in the order that wins a tie, and the sort is stable.
  var choices: List<Choice> = [
    Choice { first_step: "ADVANCE", cost: @stopping(books, true), readings: 0 },
    Choice { first_step: "REJECT", cost: @stopping(books, false), readings: 0 },
  ]

  for who in unread {
    others = unread.filter(other => other != who)
    liked = @best_choice(judged(books, who, true), others, edit known)
    disliked = @best_choice(judged(books, who, false), others, edit known)
    choices.push(Choice {
      first_step: names[who],
      cost: @reading(books, who) + liked.cost + disliked.cost,
      readings: 1 + liked.readings + disliked.readings,
    })
  }

  choices.sort_by(choice => (choice.cost, choice.readings))
  level = choices.filter(it => (it.cost, it.readings) == (choices[0].cost, choices[0].readings))
  best = Choice { ..choices[0], tied: level.filter_map(it => names.find(it.first_step)) }
  known[route] = best
  best
}

pub fn squeezed(line: Str) -> Text { line.words().list().join(" ") }

pub fn two_places(top: i128, bottom: i128) -> Text {
  hundredths = Int((200 * top + bottom) / (2 * bottom))
  "{hundredths / 100}.{(hundredths % 100).zero_pad(2)}"
}

// Long division. If an i128 divides it, a number whose digits end has fewer than 128 places.
fn all_places(top: i128, bottom: i128) -> Text? {
  var places = "", rest = top % bottom
  while rest != 0 {
    if places.size == 128 { return none }
    places.add_int(Int(rest * 10 / bottom))
    rest = rest * 10 % bottom
  }

  if places == "" { "{top / bottom}" } else { "{top / bottom}.{places}" }
}

fn gcd(a: i128, b: i128) -> i128 {
  if b == 0 { a } else { gcd(b, a % b) }
}

fn reduced(top: i128, bottom: i128) -> Text {
  "{top / gcd(top, bottom)}/{bottom / gcd(top, bottom)}"
}

// Whatever can be typed as a decimal or a percentage is.
pub fn typed_hours(minutes: Int) -> Text { all_places(minutes, 60) else reduced(minutes, 60) }

pub fn typed_chance(part: i128, whole: i128) -> Text {
  if all_places(100 * part, whole) is some(digits) { "{digits}%" } else { reduced(part, whole) }
}

pub fn Rate.typed(self) -> Text { typed_chance(@part, @whole) }

pub fn described(part: i128, whole: i128) -> Text {
  exact = typed_chance(part, whole)
  if exact.ends_with("%") { exact } else { "{exact} (about {two_places(100 * part, whole)}%)" }
}

pub fn Agency.typed_in(self) -> Desk {
  var file: Text = list_header
  for who, Person { time, likes_strong, likes_weak } in @people {
    counted = "{likes_strong.part}/{likes_strong.whole}"
    file.add("{names[who]},{typed_hours(time)},{counted},{likes_weak.typed()}\n")
  }

  Desk {
    readers: roster.read_readers(file),
    strong_share: percent("{@strong.part}/{@strong.whole}"),
    lose_hours: number(typed_hours(@lose)),
    advance_hours: number(typed_hours(@advance)),
  }
}

pub type Tenths = Int where 0 <= it <= 10
pub type ReadingHours = Int where 0 <= it <= 3
pub type MistakeHours = Int where 0 <= it <= 100

pub data RoundPerson { hours: ReadingHours, likes_strong: Tenths, likes_weak: Tenths }

pub fn rate(part: Int, whole: Int) -> Rate { Rate { part, whole } }

pub fn round_agency(
  people: [RoundPerson],
  strong: Tenths,
  lose: MistakeHours,
  advance: MistakeHours,
) -> Agency {
  Agency {
    people: people.map(person => Person {
      time: 60 * person.hours,
      likes_strong: rate(person.likes_strong, 10),
      likes_weak: rate(person.likes_weak, 10),
    }),
    strong: rate(strong, 10),
    lose: 60 * lose,
    advance: 60 * advance,
  }
}

// A rate from a count of up to 30 books, which is about `low` to `high` percent.
fn counted_rate(edit rng: random.Rng, low: Int, high: Int) -> Rate {
  whole = 7 + rng.below(24)
  rate((whole * (low + rng.below(high - low + 1)) + 50) / 100, whole)
}

// Its readers take up to three hours, to the nearest five minutes, and are mostly worth asking.
pub fn real_agency(seed: u64, size: Size) -> Agency {
  var rng = random.new(seed)
  people = List.filled_by(size, _ => Person {
    time: 5 * rng.below(37),
    likes_strong: counted_rate(edit rng, 50, 95),
    likes_weak: counted_rate(edit rng, 5, 55),
  })

  strong = counted_rate(edit rng, 10, 60)
  Agency {
    people,
    strong,
    lose: 30 * (200 + rng.below(1800)),
    advance: 30 * (100 + rng.below(900)),
  }
}

pub type FewReaders = Int where 0 <= it <= 6

// Readers who are alike, free, perfect or useless, with even stakes, tie at all depths of a chart.
pub fn tying_kinds() -> List<Person> {
  [
    Person { time: 60, likes_strong: rate(3, 4), likes_weak: rate(1, 4) },
    Person { time: 0, likes_strong: rate(3, 4), likes_weak: rate(1, 4) },
    Person { time: 60, likes_strong: rate(1, 4), likes_weak: rate(3, 4) },
    Person { time: 0, likes_strong: rate(1, 2), likes_weak: rate(1, 2) },
    Person { time: 60, likes_strong: rate(1, 2), likes_weak: rate(0, 1) },
    Person { time: 600, likes_strong: rate(1, 1), likes_weak: rate(0, 1) },
  ]
}
