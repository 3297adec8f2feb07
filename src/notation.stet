// What a written number means. Claims hold both what's typed and what's printed to this.
part proofs/notation

import big { power }
import ./exact { Ratio, over }

pub spec fn all_digits(text: [u8]) -> Bool {
  every byte in text { '0' <= byte <= '9' }
}

// As in "3", "1.5" or ".5".
pub spec fn decimal_in(text: [u8]) -> Ratio? {
  (whole, after_point) = text.cut('.')
  places = after_point else []
  if not all_digits(whole) or not all_digits(places) or whole.size + places.size == 0 {
    return none
  }

  over(value_of_digits(whole, 10), 1)
    .plus(over(value_of_digits(places, 10), power(10, places.size)))
}

// The same, or as in "2/3" or "2 / 3".
pub spec fn number_in(text: [u8]) -> Ratio? {
  (before, some(after)) = text.cut('/') else return decimal_in(text)
  (top, bottom) = (before.trim(), after.trim())
  if top.size == 0 or not all_digits(top) or not all_digits(bottom) { return none }
  if value_of_digits(bottom, 10) == 0 { return none }
  over(value_of_digits(top, 10), value_of_digits(bottom, 10))
}

// A number or a percentage that's no more than one.
pub spec fn chance_in(text: [u8]) -> Ratio? {
  number = if text.last() == '%' {
    (try number_in(text[..text.size - 1].trim_end())).times(over(1, 100))
  } else {
    try number_in(text)
  }

  if number.is_at_most(over(1, 1)) { number } else { none }
}

// Whether there was a number, and it's this one.
pub spec fn says(written: Ratio?, value: Ratio) -> Bool {
  written is some(number) and number.is_exactly(value)
}

// Whether it has this many places, and is as near to `value` as they allow. A half goes up.
pub spec fn is_rounded(text: [u8], value: Ratio, places: Int) -> Bool {
  shown = decimal_in(text) else return false
  excess = shown.top * value.bottom - value.top * shown.bottom
  shown.bottom == power(10, places) and -value.bottom < 2 * excess <= value.bottom
}

// Whether this many places hold `value` exactly.
pub spec fn fits(value: Ratio, places: Int) -> Bool {
  value.bottom > 0 and value.top * power(10, places) % value.bottom == 0
}

// Whether it has no spaces and no percent sign.
pub spec fn is_bare_number(text: [u8]) -> Bool {
  every byte in text { byte is '0'..='9' | '.' | '/' }
}

// Whether it gives the chance exactly, as in "12.5%", "2/3" or "2/3 (about 66.67%)".
pub spec fn states_chance(text: [u8], value: Ratio) -> Bool {
  (figure, after) = text.cut(' ')
  if not says(chance_in(figure), value) { return false }
  aside = after else return true
  aside.size >= 9
    and aside[..7] == "(about "
    and is_rounded(aside[7..aside.size - 2], value.times(over(100, 1)), 2)
    and aside[aside.size - 2..] == "%)"
}

// Whether it gives the hours to two places, after a ~ if and only if those aren't exact.
pub spec fn states_hours(text: [u8], value: Ratio) -> Bool {
  is_marked = text.first() == '~'
  figure = if is_marked { text[1..] } else { text }
  is_rounded(figure, value, 2) and is_marked != says(decimal_in(figure), value)
}
