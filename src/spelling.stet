// Tidies what people type, and says which spellings are the same.
import unicode

// These all match one another.
const apostrophes: List<Char> = [
  '\'',
  '`',
  '\u{b4}',    // ´ acute accent
  '\u{2bb}',   // ʻ turned comma, as in Hawaiʻi
  '\u{2bc}',   // ʼ apostrophe as a letter
  '\u{1ffd}',  // the Greek form of the acute accent
  '\u{2018}',  // ‘ left single quote
  '\u{2019}',  // ’ right single quote
]

// So do these.
const double_quotes: List<Char> = [
  '"',
  '\u{201c}',  // “ left double quote
  '\u{201d}',  // ” right double quote
  '\u{201e}',  // „ low double quote
]

// Every language's quote marks, such as « and 「, as the first and last codes of each range. Any of
// them may be typed for "as above", so they're all refused as a ditto. Fewer marks match one
// another, since a wrong match would silently give two books the same verdicts.
const quote_ranges =
  unicode.property_ranges("Quotation_Mark") else panic("Unicode has that property")

const ditto_sign: Char = '\u{3003}'
const braille_blank: Char = '\u{2800}'
const dot_above = "\u{307}"

// A reader's name, a title or an author: as it's shown, and as it's matched.
pub type Name { pub readonly text: Text, pub readonly identity: Text }
  claim @identity == identity(@text)

pub fn Name.new(typed: Str) -> Name {
  claim result.text == with_single_spaces(typed)

  text = with_single_spaces(typed)
  Name { identity: identity(text), text }
}

// Whether it has nothing that can be seen.
pub fn Name.is_blank(self) -> Bool { @identity.is_empty() }

// Whether it has marks that stand for "as above", and nothing else.
pub fn Name.is_ditto(self) -> Bool {
  not @is_blank()
    and @identity.char_list().all(char => char == ' ' or char == ditto_sign or is_quote_mark(char))
}

// Pasted text may have a double or a no-break space, or be wrapped, and still says the same.
pub fn with_single_spaces(text: Str) -> Text { unicode.words(text).join(" ") }

// Two spellings are the same if their identities are. An identity leaves out case, width, invisible
// characters, and how an accent, an apostrophe, a double quote or a dash was typed. It keeps the
// breaks between words, so "Dan A" isn't "Dana".
pub fn identity(text: Str) -> Text {
  unicode.words(text).map(word => word_identity(word)).filter(word => not word.is_empty()).join(" ")
}

fn word_identity(word: Str) -> Text {
  // Most words are ASCII, which needs none of Unicode's tables to fold.
  folded = if word.is_ascii() { word.lower_ascii() } else { fold(word) }

  // This comes after folding, which brings out the marks in characters such as ŉ.
  var plain = ""
  for char in folded.chars { plain.push_char(with_plain_punctuation(char)) }
  plain
}

fn with_plain_punctuation(char: Char) -> Char {
  if apostrophes.has(char) { return '\'' }
  if double_quotes.has(char) { return '"' }
  if unicode.category(char) == :dash_punctuation { '-' } else { char }
}

// Folds what lies between the word's apostrophes, since folding ´ would put its accent on a space.
fn fold(word: Str) -> Text {
  var folded = "", letters = ""
  for char in word.chars {
    if apostrophes.has(char) {
      folded.add(fold_letters(letters))
      folded.push_char(char)
      letters.clear()
    } else if not is_ignored(char) {
      letters.push_char(char)
    }
  }

  folded + fold_letters(letters)
}

// Leaves out case, width and how an accent was typed.
fn fold_letters(letters: Str) -> Text {
  // Turkish pairs i with İ and ı with I, which case folding doesn't. NFKD parts letters from their
  // accents, so that this also finds an i that has one.
  folded = unicode.nfkd(unicode.fold_full(unicode.nfkd(letters))).replace("ı", "i")
  unicode.graphemes(folded).map(letter => without_dot_on_i(letter)).join("")
}

fn without_dot_on_i(letter: Str) -> Text {
  if letter.starts_with("i") { letter.replace(dot_above, "") } else { letter }
}

// Whether the character can't be seen, and isn't a break between words either.
fn is_ignored(char: Char) -> Bool {
  unicode.is_default_ignorable(char) or unicode.category(char) == :format or char == braille_blank
}

fn is_quote_mark(char: Char) -> Bool {
  quote_ranges.chunks(2).any(range => range[0] <= Int(char) <= range[1])
}
