// What a written number means. Claims hold both what's typed and what's printed to this.
import big { power }
import ./exact { Ratio, over }

pub spec fn all_digits(text: [u8]) -> Bool {
  every byte in text { '0' <= byte <= '9' }
}

// As in "3", "1.5" or ".5".
pub spec fn decimal_in(text: [u8]) -> Ratio? {
  (whole, after_point) = text.cut('.')
  places = after_point else []
  if not all_digits(whole) or not all_digits(places) or whole.size + places.size == 0 {
    return none
  }

  over(value_of_digits(whole, 10), 1)
    .plus(over(value_of_digits(places, 10), power(10, places.size)))
}

// The same, or as in "2/3" or "2 / 3".
pub spec fn number_in(text: [u8]) -> Ratio? {
  (before, some(after)) = text.cut('/') else return decimal_in(text)
  (top, bottom) = (before.trim(), after.trim())
  if top.size == 0 or not all_digits(top) or not all_digits(bottom) { return none }
  if value_of_digits(bottom, 10) == 0 { return none }
  over(value_of_digits(top, 10), value_of_digits(bottom, 10))
}

// A number or a percentage that's no more than one.
pub spec fn chance_in(text: [u8]) -> Ratio? {
  number = if text.last() == '%' {
    (try number_in(text[..text.size - 1].trim_end())).times(over(1, 100))
  } else {
    try number_in(text)
  }

  if number.is_at_most(over(1, 1)) { number } else { none }
}

pub proof fn digits_join(front: [u8], back: [u8]) {
  claim value_of_digits(front + back, 10)
    == value_of_digits(front, 10) * power(10, back.size) + value_of_digits(back, 10)
  claim all_digits(front + back) == (all_digits(front) and all_digits(back))

  if back.size > 0 { digits_join(front, back[..back.size - 1]) }
}
