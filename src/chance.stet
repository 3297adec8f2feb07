// Probabilities, held exactly.
import big { Integer }
import ./fraction { Fraction }
import ./notation { chance_in, says, states_chance }

pub data Chance { fraction: Fraction } where fraction.numerator.compare(fraction.denominator) <= 0

pub Chance is Shown, FromText {
  misfit = "must be from 0% to 100%, as in 85%, 0.85 or 17/20"

  // The exact chance: a percentage if its digits end, and otherwise a fraction.
  fn text(self) -> Text {
    claim says(chance_in(result), @fraction.value()), not result.has(' ')

    if @percent().exact_decimal() is some(digits) {
      proof notation.number_is_chance(digits, @fraction.value())
      return "{digits}%"
    }

    terms = @fraction.lowest_terms()
    proof notation.number_is_chance(terms, @fraction.value())
    terms
  }

  // Reads "85%", "0.85" or "17/20".
  fn read(text: Str) -> Chance? {
    // Every chance is accepted, with exactly its value, and nothing else is.
    claim (result is none) == (chance_in(text) is none)
    claim if result is some(chance) { chance_in(text) == chance.fraction.value() }

    fraction = if text.strip_suffix("%") is some(percent) {
      (try Fraction.read(percent.trim_end())).times(ratio(1, 100))
    } else {
      try Fraction.read(text)
    }

    if fraction.numerator.compare(fraction.denominator) > 0 { return none }
    Chance { fraction }
  }
}

pub fn Chance.even() -> Chance { Chance { fraction: ratio(1, 2) } }

// The chance that it doesn't happen, over the same denominator.
pub fn Chance.opposite(self) -> Chance {
  Fraction { numerator, denominator } = @fraction
  Chance { fraction: Fraction { numerator: denominator.sub(numerator), denominator } }
}

// Like `text`, but a fraction has a rounded percentage beside it.
pub fn Chance.describe(self) -> Text {
  claim states_chance(result, @fraction.value())

  if @percent().exact_decimal() is not none { return @text() }
  "{@text()} (about {@percent().rounded(2)}%)"
}

fn Chance.percent(self) -> Fraction { @fraction.times(ratio(100, 1)) }

fn ratio(top: Size, bottom: Size) -> Fraction {
  Fraction { numerator: Integer.from_int(top), denominator: Integer.from_int(bottom) }
}
