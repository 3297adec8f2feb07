// The readers and costs that the agency's submissions desk enters, which together are a Desk, and
// how likely each set of opinions is.
import big { Integer }
import ./chance { Chance }
import ./exact { over }
import ./fraction { Fraction }

pub const max_readers = 8

pub type Kind = strong | weak

pub data Reader {
  name: Text,
  hours: Fraction,
  likes_strong: Chance,
  likes_weak: Chance,
  is_away: Bool = false,  // can't be asked, though any verdicts still count
}

pub data Desk {
  readers: List<Reader>,
  strong_share: Chance,     // of all submissions
  lose_hours: Fraction,     // what it costs to reject a strong book
  advance_hours: Fraction,  // what it costs to advance a weak one
} where readers.size <= max_readers

// What one reader has said. A list of these, in the readers' order, is all that's known of a book.
pub type Opinion = unread | liked | disliked

pub fn Desk.no_opinions(self) -> List<Opinion> {
  claim result.size == @readers.size, every opinion in result { opinion == :unread }

  List.filled(@readers.size, Opinion.unread)
}

pub fn Reader.likes(self, kind: Kind) -> Chance {
  match kind {
    :strong => @likes_strong
    :weak => @likes_weak
  }
}

pub fn Reader.hours_for(self, manuscripts: Size) -> Fraction {
  claim result.value() == over(manuscripts, 1).times(@hours.value())

  Fraction.whole(manuscripts).times(@hours)
}

// Chances are counted in equally likely ways. A reader who likes 17/20 of strong books has 20 ways
// to read one, and likes it in 17. Verdicts are independent, so the readers' ways multiply.
pub spec fn ways(readers: [Reader], kind: Kind, opinions: [Opinion]) -> Int {
  claim result >= 0

  if readers.is_empty() or opinions.size != readers.size { return 1 }
  last = readers.size - 1
  ways(readers[..last], kind, opinions[..last]) * reader_ways(readers[last], kind, opinions[last])
}

spec fn reader_ways(reader: Reader, kind: Kind, opinion: Opinion) -> Int {
  likes = if kind == :strong { reader.likes_strong.fraction } else { reader.likes_weak.fraction }
  match opinion {
    :unread => likes.denominator.value()
    :liked => likes.numerator.value()
    :disliked => likes.denominator.value() - likes.numerator.value()
  }
}

// The number of ways in which a book of this kind gets these opinions.
pub fn Desk.count_ways(self, kind: Kind, opinions: [Opinion]) -> Integer {
  require opinions.size == @readers.size
  claim result.value() == ways(@readers, kind, opinions)

  var count = Integer.from_int(1)
  for at, reader in @readers {
    invariant count.value() == ways(@readers[..at], kind, opinions[..at])

    likes = reader.likes(kind)
    count = count.mul(match opinions[at] {
      :unread => likes.fraction.denominator
      :liked => likes.fraction.numerator
      :disliked => likes.opposite().fraction.numerator
    })
  }

  count
}

// The chance that a book of this kind gets these opinions, if those readers are asked.
pub fn Desk.chance_of(self, kind: Kind, opinions: [Opinion]) -> Chance {
  require opinions.size == @readers.size
  claim result.fraction.numerator.value() == ways(@readers, kind, opinions)
  claim result.fraction.denominator.value() == ways(@readers, kind, @no_opinions())

  numerator = @count_ways(kind, opinions)
  proof unread_has_ways(@readers, kind, @no_opinions())
  proof unread_has_most_ways(@readers, kind, @no_opinions(), opinions)
  Chance { fraction: Fraction { numerator, denominator: @count_ways(kind, @no_opinions()) } }
}

// A reading splits the ways in two, and neither loses nor adds any.
pub proof fn reading_splits_ways(readers: [Reader], kind: Kind, opinions: [Opinion], at: Int) {
  require opinions.size == readers.size, 0 <= at < opinions.size, opinions[at] == :unread
  claim ways(readers, kind, opinions)
    == ways(readers, kind, opinions.with_item_at(at, :liked))
      + ways(readers, kind, opinions.with_item_at(at, :disliked))

  last = readers.size - 1
  if at < last {
    reading_splits_ways(readers[..last], kind, opinions[..last], at)
  }
}

// There's always some way to read a book.
pub proof fn unread_has_ways(readers: [Reader], kind: Kind, opinions: [Opinion]) {
  require every opinion in opinions { opinion == :unread }
  claim ways(readers, kind, opinions) > 0

  if readers.size == opinions.size and readers.size > 0 {
    unread_has_ways(readers[..readers.size - 1], kind, opinions[..readers.size - 1])
  }
}

proof fn unread_has_most_ways(readers: [Reader], kind: Kind, start: [Opinion], later: [Opinion]) {
  require start.size == later.size, every opinion in start { opinion == :unread }
  claim ways(readers, kind, later) <= ways(readers, kind, start)

  last = readers.size - 1
  if readers.size == start.size and last >= 0 {
    unread_has_most_ways(readers[..last], kind, start[..last], later[..last])
  }
}
