// Adds up many fractions exactly.
import big { Integer }
import ./fraction { Fraction }

// A sum's denominator is the product of its terms', and a pile may have thousands of different
// ones. So terms are kept by denominator, and only multiplied out at the end.
pub type Total { numerators: Map<Integer, Integer> }

pub fn Total.new() -> Total { Total { numerators: Map() } }

pub fn Total.add(edit self, term: Fraction) {
  if term.numerator.is_zero() { return }
  edit numerator = @numerators.get_or_insert(term.denominator, Integer.from_int(0))
  numerator = numerator.add(term.numerator)
}

pub fn Total.sum(self) -> Fraction {
  sum_by_halves(@numerators.map((denominator, numerator) => Fraction { numerator, denominator }))
}

// Adding one at a time would go over the whole of a long denominator for each term.
fn sum_by_halves(terms: [Fraction]) -> Fraction {
  match terms {
    [] => Fraction.whole(0)
    [only] => only
    else => sum_by_halves(terms[..terms.size / 2]).plus(sum_by_halves(terms[terms.size / 2..]))
  }
}
