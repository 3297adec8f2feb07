// Files what the reading log says about each manuscript, and refuses a row that contradicts it.
import ./manuscript { Manuscript, Reading }
import ./sheet { problem }
import ./spelling { Name, identity }

// Who wrote a manuscript, according to one row. The author may be blank.
pub data Byline { title: Name, author: Name }

// All that's known of one title. `byline` is the first that named an author.
data Card { manuscript: Manuscript, byline: Byline? }

// The cards are filed by their titles' identities, in order of first mention.
pub type Catalog { pub readonly reader_count: Size, cards: Map<Text, Card> }
  claim every key, card in @cards { card.is_filed_under(key, @reader_count) }

pub fn Catalog.new(reader_count: Size) -> Catalog { Catalog { reader_count, cards: Map() } }

// Lists the title if it's new, and notes its author. Two books with one title would share their
// verdicts, so one could be rejected unread.
pub fn Catalog.add(edit self, line: Int, byline: Byline) {
  spec key = byline.title.identity

  // Only a second author is refused.
  claim fails == ((old self).byline_of(key) is some(first) and byline.contradicts(first))

  // Its author is known from now on, and none is forgotten.
  claim if succeeds { @knows(byline) }
  claim every title: Text {
    if (old self).byline_of(title) is some(first) { @byline_of(title) == first }
  }

  // A new manuscript goes last, and no reading changes.
  claim @cards.keys()
    == if (old @cards).has(key) { (old @cards).keys() } else { (old @cards).keys() + [key] }
  claim every title: Text {
    every who in 0..@reader_count { @reading_of(title, who) == (old self).reading_of(title, who) }
  }

  edit card = @cards.get_or_insert(byline.title.identity, Card {
    manuscript: Manuscript {
      title: byline.title.text,
      readings: List.filled(@reader_count, Reading.not_sent),
    },
    byline: none,
  })

  if byline.author.is_blank() { return }
  first = card.byline else {
    card.byline = byline
    return
  }

  if first.author.identity != byline.author.identity {
    fail problem(
      line,
      "{first.title.text} is by {byline.author.text} here, "
        + "but by {first.author.text} on an earlier row, so retitle one",
    )
  }
}

// Notes how far a reader has got with a title that has been added.
pub fn Catalog.record(edit self, line: Int, title: Name, reader: Size, reading: Reading) {
  proved require @has(title), reader < @reader_count, reading != :not_sent

  // Only a second row for a manuscript and a reader is refused.
  claim fails == ((old self).reading_of(title.identity, reader) != :not_sent)

  // The row changes no reading but its own, and no title or author.
  claim if succeeds {
    every key: Text {
      every who in 0..@reader_count {
        @reading_of(key, who)
          == if key == title.identity and who == reader {
            reading
          } else {
            (old self).reading_of(key, who)
          }
      }
    }
  }

  claim @cards.keys() == (old @cards).keys()
  claim every key: Text { @byline_of(key) == (old self).byline_of(key) }

  edit manuscript = @cards[title.identity].manuscript
  if manuscript.readings[reader] != :not_sent {
    fail problem(line, "{manuscript.title} already has a row for this reader")
  }

  manuscript.readings[reader] = reading
}

pub fn Catalog.manuscripts(self) -> List<Manuscript> { @cards.map((_, card) => card.manuscript) }

spec fn Card.is_filed_under(self, key: Text, reader_count: Int) -> Bool {
  key == identity(@manuscript.title)
    and @manuscript.readings.size == reader_count
    and if @byline is some(first) { key == first.title.identity and first.names_an_author() }
}

pub spec fn Catalog.has(self, title: Name) -> Bool { @cards.has(title.identity) }

spec fn Catalog.reading_of(self, key: Text, reader: Int) -> Reading {
  card = @cards.get(key) else return :not_sent
  card.manuscript.readings.get(reader) else :not_sent
}

spec fn Catalog.byline_of(self, key: Text) -> Byline? {
  card = try @cards.get(key)
  card.byline
}

// Whether the byline's author, if it names one, is the one on file for its title.
pub spec fn Catalog.knows(self, byline: Byline) -> Bool {
  not byline.names_an_author()
    or (@byline_of(byline.title.identity) is some(first)
      and first.author.identity == byline.author.identity)
}

spec fn Byline.names_an_author(self) -> Bool { not @author.identity.is_empty() }

pub spec fn Byline.contradicts(self, other: Byline) -> Bool {
  @title.identity == other.title.identity
    and @names_an_author()
    and other.names_an_author()
    and @author.identity != other.author.identity
}
