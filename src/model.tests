// Checks the printed chart against SPEC.md on small desks, by trying every plan there is. It
// follows the chart as a person would, and shares no arithmetic with the program.
import ./chart
import ./samples { desk_of }

type Tenths = Int where 0 <= it <= 10
type ReadingHours = Int where 0 <= it <= 3
type MistakeHours = Int where 0 <= it <= 100

data Person { hours: ReadingHours, likes_strong: Tenths, likes_weak: Tenths }
data Agency { people: [Person; 3], strong: Tenths, lose: MistakeHours, advance: MistakeHours }

// A manuscript, with the verdict that each person would give. Of 1,000 of its kind, `count` are so.
data Book { is_strong: Bool, liked_by: List<Bool>, count: Int }

type Step = stop(advances: Bool, odds: List<Text>) | read(who: Size, liked: Step, disliked: Step)

const names: List<Text> = ["A", "B", "C"]

fn all_books(agency: Agency) -> List<Book> {
  var books = List<Book>()
  for is_strong in [true, false] {
    for verdicts in 0..8 {
      liked_by = List.filled_by(3, who => ((verdicts >> who) & 1) == 1)
      var count = 1
      for who, person in agency.people {
        likes = if is_strong { person.likes_strong } else { person.likes_weak }
        count *= if liked_by[who] { likes } else { 10 - likes }
      }

      books.push(Book { is_strong, liked_by, count })
    }
  }

  books
}

// Costs are the hours spent on 10,000 submissions.
fn Agency.submissions(self, book: Book) -> Int {
  book.count * if book.is_strong { @strong } else { 10 - @strong }
}

fn Agency.stopping(self, books: [Book], advances: Bool) -> Int {
  wronged = books.filter(book => book.is_strong != advances)
  wronged.sum(book => @submissions(book)) * if advances { @advance } else { @lose }
}

fn Agency.reading(self, books: [Book], who: Size) -> Int {
  books.sum(book => @submissions(book)) * @people[who].hours
}

fn judged(books: [Book], who: Size, likes: Bool) -> List<Book> {
  books.filter(book => book.liked_by[who] == likes)
}

fn Agency.following(self, step: Step, books: [Book]) -> Int {
  match step {
    :stop(advances, _) => @stopping(books, advances)
    :read(who, liked, disliked) => @reading(books, who)
      + @following(liked, judged(books, who, true))
      + @following(disliked, judged(books, who, false))
  }
}

// Three people make 16,430 plans.
fn Agency.every_plans_cost(self, books: [Book], unread: [Size]) -> List<Int> {
  var costs: List<Int> = [@stopping(books, true), @stopping(books, false)]
  for who in unread {
    others = unread.filter(other => other != who)
    reading = @reading(books, who)
    after_dislike = @every_plans_cost(judged(books, who, false), others)
    for liked in @every_plans_cost(judged(books, who, true), others) {
      for disliked in after_dislike { costs.push(reading + liked + disliked) }
    }
  }

  costs
}

fn parse_step(lines: [Str], edit at: Int, lead: Str, indent: Str) -> Step {
  words = (lines[at].strip_prefix(lead) else panic("a branch is mislabeled")).words().list()
  at += 1
  match words {
    ["ADVANCE", strong, weak] => :stop(true, [strong, weak])
    ["REJECT", strong, weak] => :stop(false, [strong, weak])
    [name, "reads"] => {
      liked = parse_step(lines, edit at, "{indent}├─ {name} likes it: ", "{indent}│  ")
      disliked = parse_step(lines, edit at, "{indent}└─ {name} doesn't: ", "{indent}   ")
      :read(names.find(name) else panic("there's no such reader"), liked, disliked)
    }
    else => panic("a route has no decision")
  }
}

fn share(books: [Book], is_strong: Bool) -> Text {
  count = books.filter(book => book.is_strong == is_strong).sum(book => book.count)
  if count % 10 == 0 { "{count / 10}%" } else { "{count / 10}.{count % 10}%" }
}

// Checks each route from this step, and returns the books that are decided wrongly.
fn Agency.check_routes(self, step: Step, books: [Book], have_read: [Size]) -> List<Book> {
  match step {
    :stop(advances, odds) => {
      expect odds == [share(books, true), share(books, false)]
      books.filter(book => book.is_strong != advances)
    }
    :read(who, liked, disliked) => {
      expect not have_read.has(who)
      cost = @following(step, books)
      expect cost < @stopping(books, true) and cost < @stopping(books, false)
      expect cost < @following(liked, books) and cost < @following(disliked, books)
      @check_routes(liked, judged(books, who, true), have_read + [who])
        + @check_routes(disliked, judged(books, who, false), have_read + [who])
    }
  }
}

fn hours_text(cost: Int) -> Text {
  hundredths = (cost + 50) / 100
  "{if cost % 100 == 0 { "" } else { "~" }}{hundredths / 100}.{(hundredths % 100).zero_pad(2)}"
}

fn check(agency: Agency) {
  readers = List.filled_by(3, who => {
    person = agency.people[who]
    "{names[who]} {person.hours} {person.likes_strong}/10 {person.likes_weak * 10}%"
  })

  desk = desk_of(
    readers.map(line => line[..]),
    "{agency.strong}/10",
    "{agency.lose}",
    "{agency.advance}",
  )
  report = chart.report(desk)
  lines = report.lines()
  var at = 3
  first_step = parse_step(lines, edit at, "", "")

  books = all_books(agency)
  cost = agency.following(first_step, books)
  expect agency.every_plans_cost(books, [0, 1, 2]).min() == cost

  mistakes = agency.check_routes(first_step, books, [])
  losing = agency.stopping(mistakes, false)
  advancing = agency.stopping(mistakes, true)
  summary = lines[at..].filter(line => line != "").map(line => line.words().list().join(" "))
  expect summary[..7] == [
    "All endings 100% 100%",
    "Chance of losing a strong book {share(mistakes, true)}",
    "Chance of advancing a weak one {share(mistakes, false)}",
    "Expected hours per manuscript {hours_text(cost)}",
    "reading {hours_text(cost - losing - advancing)}",
    "losing strong books {hours_text(losing)}",
    "advancing weak ones {hours_text(advancing)}",
  ]
}

test "the printed chart is the cheapest of all plans, and its odds are right" (agency: Agency) {
  check(agency)
}

// Generated stakes are often so low that nobody reads.
test "the same holds when the stakes make for long routes" (people: [Person; 3]) {
  check(Agency { people, strong: 4, lose: 100, advance: 70 })
}
