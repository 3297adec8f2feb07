// Exact numbers, as the desk types them and as the chart prints them.
import big { Integer, power }
import ./exact { Ratio, over }
import ./notation { all_digits, decimal_in, fits, is_bare_number, is_rounded, number_in, says }

// A number that's 0 or more. It isn't kept in lowest terms, so `==` doesn't compare values.
pub data Fraction { numerator: Integer, denominator: Integer }
  where numerator.sign() >= 0, denominator.sign() > 0

pub spec fn Fraction.value(self) -> Ratio { over(@numerator.value(), @denominator.value()) }

// The library claims nothing about `sign`.
pub proof fn sign_follows_value(number: Integer) {
  claim if number.value() >= 0 { number.sign() >= 0 }

  number.magnitude.equals_by_value(big.Nat.zero())
}

pub Fraction is Shown, FromText {
  misfit = "must be a number that's 0 or more, as in 2, 1.5 or 1/3"

  fn text(self) -> Text {
    claim says(number_in(result), @value())

    @exact_decimal() else @lowest_terms()
  }

  // Reads "3", "1.5", ".5" or "2/3".
  fn read(text: Str) -> Fraction? {
    // Every number is accepted, with exactly its value, and nothing else is.
    claim (result is none) == (number_in(text) is none)
    claim if result is some(fraction) { number_in(text) == fraction.value() }

    if text.cut('/') is (top, some(bottom)) {
      denominator = try read_digits(bottom.trim())
      if denominator.is_zero() { return none }
      return Fraction { numerator: try read_digits(top.trim()), denominator }
    }

    (whole, after_point) = text.cut('.')
    decimals = after_point else ""
    proof notation.digits_join(whole, decimals)
    Fraction { numerator: try read_digits(whole + decimals), denominator: ten_to(decimals.size) }
  }
}

fn read_digits(text: Str) -> Integer? {
  claim (result is not none) == (text.size > 0 and all_digits(text))
  claim if result is some(number) { number.value() == value_of_digits(text, 10) }

  (try big.Nat.parse_decimal(text, max_digits: text.size)).to_integer()
}

fn ten_to(places: Size) -> Integer {
  claim result.value() == power(10, places)

  Integer.from_int(10).pow(places)
}

pub fn Fraction.whole(number: Size) -> Fraction {
  Fraction { numerator: Integer.from_int(number), denominator: Integer.from_int(1) }
}

pub fn Fraction.plus(self, other: Fraction) -> Fraction {
  claim result.value() == @value().plus(other.value())

  Fraction {
    numerator: @numerator.mul(other.denominator).add(other.numerator.mul(@denominator)),
    denominator: @denominator.mul(other.denominator),
  }
}

pub fn Fraction.times(self, other: Fraction) -> Fraction {
  claim result.value() == @value().times(other.value())

  Fraction {
    numerator: @numerator.mul(other.numerator),
    denominator: @denominator.mul(other.denominator),
  }
}

// Below 0 if this is the smaller number, and 0 if they're the same.
pub fn Fraction.compare(self, other: Fraction) -> Int {
  claim (result < 0) == @value().is_below(other.value())
  claim (result == 0) == @value().is_exactly(other.value())

  @numerator.mul(other.denominator).compare(other.numerator.mul(@denominator))
}

// As in "2/3".
pub fn Fraction.lowest_terms(self) -> Text {
  claim says(number_in(result), @value()), is_bare_number(result)

  common = checked_gcd(@numerator, @denominator)
  (top, bottom) = (divide(@numerator, common), divide(@denominator, common))
  proof notation.slash_divides(top.value(), bottom.value())
  "{top}/{bottom}"
}

// The library doesn't prove its gcd.
pub fn checked_gcd(a: Integer, b: Integer) -> Integer {
  claim result.value() > 0, a.value() % result.value() == 0, b.value() % result.value() == 0

  common = a.magnitude.gcd(b.magnitude).to_integer()
  if divide(a, common).mul(common) != a or divide(b, common).mul(common) != b {
    panic("a common divisor divides both")
  }

  common
}

// Every digit of the number, as in "0.125", or none if they never end.
pub fn Fraction.exact_decimal(self) -> Text? {
  claim if result is some(text) { says(number_in(text), @value()) and is_bare_number(text) }

  // Each place clears a 2 and a 5 from the denominator, which has fewer of either than it has bits.
  places = @denominator.magnitude.bit_length()
  if not @fits_in(places) { return none }
  digits = @rounded(places)
  proof notation.spare_zeros_can_go(digits, @value())
  digits.trim_end_chars("0").trim_suffix(".")
}

// Whether this many decimal places hold the number exactly.
pub fn Fraction.fits_in(self, places: Size) -> Bool {
  claim result == fits(@value(), places)

  scaled = @numerator.mul(ten_to(places))
  divide(scaled, @denominator).mul(@denominator).compare(scaled) == 0
}

// The number to this many decimal places, with a half rounded up.
pub fn Fraction.rounded(self, places: Size) -> Text {
  require places > 0
  claim is_rounded(result, @value(), places)
  claim says(decimal_in(result), @value()) == fits(@value(), places)
  claim result.bytes.find('.') is some(point) and point > 0

  units = divide(@numerator.mul(ten_to(places)), @denominator)
  digits = units.decimal().pad_start(places + 1, '0')
  point = digits.size - places
  proof {
    notation.padding_keeps_value(units.value(), places + 1)
    prove digits.bytes[..point] + digits.bytes[point..] == digits.bytes
    notation.point_divides(digits.bytes[..point], digits.bytes[point..])
  }

  "{digits[..point]}.{digits[point..]}"
}

fn divide(dividend: Integer, divisor: Integer) -> Integer {
  require divisor.sign() > 0
  claim if dividend.value() >= 0 {
    (result.value() * divisor.value() == dividend.value())
      == (dividend.value() % divisor.value() == 0)
  }

  dividend.div_rounded(divisor, :half_up) else panic("a denominator is never 0")
}

// Whether `numerator` over `denominator` is the same number as `fraction`.
pub spec fn is_same_number(numerator: Integer, denominator: Integer, fraction: Fraction) -> Bool {
  numerator.value() * fraction.denominator.value()
    == fraction.numerator.value() * denominator.value()
}

pub data Common { numerators: List<Integer>, denominator: Integer }

// The same numbers, all over one denominator.
pub fn over_one_denominator(fractions: [Fraction]) -> Common {
  claim result.denominator.value() > 0, result.numerators.size == fractions.size
  claim every i in 0..fractions.size {
    is_same_number(result.numerators[i], result.denominator, fractions[i])
  }

  var numerators = List<Integer>(), denominator = Integer.from_int(1)
  for at, fraction in fractions {
    invariant denominator.value() > 0, numerators.size == at
    invariant every i in 0..at { is_same_number(numerators[i], denominator, fractions[i]) }

    numerators = numerators.map(numerator => numerator.mul(fraction.denominator))
    numerators.push(fraction.numerator.mul(denominator))
    denominator = denominator.mul(fraction.denominator)
  }

  Common { numerators, denominator }
}
