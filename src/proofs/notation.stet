// What digits mean once they're joined, padded or trimmed.
part of notation

pub proof fn digits_join(front: [u8], back: [u8]) {
  claim value_of_digits(front + back, 10)
    == value_of_digits(front, 10) * power(10, back.size) + value_of_digits(back, 10)
  claim all_digits(front + back) == (all_digits(front) and all_digits(back))

  if back.size > 0 { digits_join(front, back[..back.size - 1]) }
}

pub proof fn zeros_are_nothing(zeros: [u8]) {
  require every byte in zeros { byte == '0' }
  claim value_of_digits(zeros, 10) == 0

  if zeros.size > 0 { zeros_are_nothing(zeros[..zeros.size - 1]) }
}

pub proof fn padding_keeps_value(number: Int, width: Int) {
  require number >= 0

  spec padded = decimal(number).pad_start(width, '0')
  claim all_digits(padded), value_of_digits(padded, 10) == number

  zeros = repeated_byte('0', width - decimal(number).char_count())
  zeros_are_nothing(zeros)
  digits_join(zeros, decimal(number))
}

pub proof fn point_divides(whole: [u8], places: [u8]) {
  require whole.size > 0, all_digits(whole + places)
  claim decimal_in(whole + ['.'] + places)
    == over(value_of_digits(whole + places, 10), power(10, places.size))

  digits_join(whole, places)
}

pub proof fn cuts_at(before: [u8], mark: u8, after: [u8]) {
  require not before.has(mark)
  claim (before + [mark] + after).cut(mark) == (before, some(after))
}

// Zeros after the last place add nothing, and nor does a point with no places.
pub proof fn trimming_keeps_value(whole: [u8], places: [u8], kept: Int, value: Ratio) {
  require whole.size > 0, all_digits(whole), all_digits(places)
  require 0 <= kept <= places.size, every i in kept..places.size { places[i] == '0' }
  require says(decimal_in(whole + ['.'] + places), value)
  claim says(decimal_in(whole + ['.'] + places[..kept]), value)
  claim if kept == 0 { says(decimal_in(whole), value) }

  (front, zeros) = (places[..kept], places[kept..])
  point_divides(whole, places)
  zeros_are_nothing(zeros)
  digits_join(whole + front, zeros)
  big.exponents_add(10, kept, zeros.size)
  exact.factor_cancels(
    value_of_digits(whole + front, 10),
    power(10, kept),
    power(10, zeros.size),
    value,
  )
}

pub proof fn decimal_is_number(text: [u8]) {
  require decimal_in(text) is not none
  claim number_in(text) == decimal_in(text), is_bare_number(text)
}

pub proof fn slash_divides(top: Int, bottom: Int) {
  require top >= 0, bottom > 0

  spec text = decimal(top) + ['/'] + decimal(bottom)
  claim number_in(text) == over(top, bottom), is_bare_number(text)

  decimal_back(top)
  decimal_back(bottom)  // Each side of the slash reads back as its number.
  cuts_at(decimal(top), '/', decimal(bottom))
}

pub proof fn number_is_chance(text: [u8], value: Ratio) {
  require is_bare_number(text), value.is_at_most(over(1, 1))
  claim if says(number_in(text), value) { says(chance_in(text), value) }
  claim if says(number_in(text), value.times(over(100, 1))) { says(chance_in(text + ['%']), value) }

  prove (text + ['%'])[..text.size] == text, text.trim_end() == text
}

pub proof fn spare_zeros_can_go(text: [u8], value: Ratio) {
  require says(decimal_in(text), value), text.find('.') is some(at) and at > 0

  spec trimmed = text.trim_end_chars("0")
  spec short = if trimmed.last() == '.' { trimmed[..trimmed.size - 1] } else { trimmed }
  claim says(number_in(short), value), is_bare_number(short)

  point = text.find('.') else 0
  (whole, places) = (text[..point], text[point + 1..])
  kept = trimmed.size - point - 1
  trimming_keeps_value(whole, places, kept, value)
  prove short == if kept == 0 { whole } else { trimmed }
  decimal_is_number(short)
}
