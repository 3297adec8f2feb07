// Tidies what people type, and says which spellings are the same.
import unicode

const apostrophes: List<Char> = ['`', '\u{2bb}', '\u{2bc}', '\u{2018}', '\u{2019}']
const double_quotes: List<Char> = ['"', '\u{201c}', '\u{201d}', '\u{201e}']
const acute_accents: List<Char> = ['\u{b4}', '\u{1ffd}']
const braille_blank: Char = '\u{2800}'
const ditto_sign: Char = '\u{3003}'

// Every language's quote marks, with ' and " among them, as the first and last codes of each range.
const quote_ranges =
  unicode.property_ranges("Quotation_Mark") else panic("Unicode has that property")

// What's the same however a name or a title is typed. The breaks between words count, so "Dan A"
// isn't "Dana".
pub fn identity(text: Str) -> Text {
  unicode.words(text).map(word => word_identity(word)).filter(word => not word.is_empty()).join(" ")
}

fn word_identity(word: Str) -> Text {
  // Most words are ASCII, which needs none of Unicode's tables to fold.
  folded = if word.is_ascii() { word.lower_ascii() } else { fold(word) }

  // This comes after folding, which brings out the marks in characters such as ŉ.
  var plain = ""
  for char in folded.chars { plain.push_char(with_plain_punctuation(char)) }
  plain
}

// Leaves out case, width, invisible characters and how an accent was typed.
fn fold(word: Str) -> Text {
  var seen = ""
  for char in word.chars {
    // An accent by itself stands for an apostrophe, but NFKD would put it on a space.
    if is_visible(char) {
      seen.push_char(if acute_accents.has(char) { '\'' } else { char })
    }
  }

  // Turkish pairs i with İ and ı with I, which case folding doesn't. NFKD parts letters from their
  // accents, so that this also finds an i that has one.
  folded = unicode.nfkd(unicode.fold_full(unicode.nfkd(seen))).replace("ı", "i")
  unicode.graphemes(folded).map(letter => without_dot_on_i(letter)).join("")
}

fn is_visible(char: Char) -> Bool {
  not unicode.is_default_ignorable(char)
    and unicode.category(char) != :format
    and char != braille_blank
}

fn with_plain_punctuation(char: Char) -> Char {
  if apostrophes.has(char) { return '\'' }
  if double_quotes.has(char) { return '"' }
  if unicode.category(char) == :dash_punctuation { '-' } else { char }
}

fn without_dot_on_i(letter: Str) -> Text {
  if letter.starts_with("i") { letter.replace("\u{307}", "") } else { letter }
}

// Whether a text, given by its identity, has nothing but the marks that stand for "as above".
pub fn is_ditto(key: Str) -> Bool {
  key.char_list().all(char => char == ' ' or char == ditto_sign or is_quote_mark(char))
}

fn is_quote_mark(char: Char) -> Bool {
  quote_ranges.chunks(2).any(range => range[0] <= Int(char) <= range[1])
}

// Pasted text may have a double or a no-break space, or be wrapped, and still says the same.
pub fn with_single_spaces(text: Str) -> Text { unicode.words(text).join(" ") }
