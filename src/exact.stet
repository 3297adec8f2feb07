// Rational numbers for claims to use. Nothing here is built into the program.

pub spec data Ratio { top: Int, bottom: Int }

pub spec fn over(top: Int, bottom: Int) -> Ratio { Ratio { top, bottom } }

pub spec fn Ratio.plus(self, other: Ratio) -> Ratio {
  over(@top * other.bottom + other.top * @bottom, @bottom * other.bottom)
}

pub spec fn Ratio.times(self, other: Ratio) -> Ratio {
  over(@top * other.top, @bottom * other.bottom)
}

// Each comparison asks for positive bottoms, or else 0/0 would equal everything.
pub spec fn Ratio.is_exactly(self, other: Ratio) -> Bool {
  @bottom > 0 and other.bottom > 0 and @top * other.bottom == other.top * @bottom
}

pub spec fn Ratio.is_below(self, other: Ratio) -> Bool {
  @bottom > 0 and other.bottom > 0 and @top * other.bottom < other.top * @bottom
}

pub spec fn Ratio.is_at_most(self, other: Ratio) -> Bool { @is_below(other) or @is_exactly(other) }

pub proof fn products_agree(a: Ratio, same_a: Ratio, b: Ratio, same_b: Ratio) {
  require a.is_exactly(same_a), b.is_exactly(same_b)
  claim a.times(b).is_exactly(same_a.times(same_b))
}

// Numbers that are counted in one unit add as their counts do.
pub proof fn counts_add(count_a: Int, count_b: Int, unit: Int, a: Ratio, b: Ratio) {
  require over(count_a, unit).is_exactly(a), over(count_b, unit).is_exactly(b)
  claim over(count_a + count_b, unit).is_exactly(a.plus(b))
}

// And they compare as their counts do.
pub proof fn counts_compare(count_a: Int, count_b: Int, unit: Int, a: Ratio, b: Ratio) {
  require over(count_a, unit).is_exactly(a), over(count_b, unit).is_exactly(b)
  claim if count_a < count_b { a.is_below(b) }
  claim if count_a == count_b { a.is_exactly(b) }
}

// And they divide as their counts do.
pub proof fn counts_divide(count_a: Int, count_b: Int, unit: Int, a: Ratio, b: Ratio) {
  require over(count_a, unit).is_exactly(a), over(count_b, unit).is_exactly(b)
  claim (count_b == 0) == (b.top == 0)
  claim if count_b > 0 {
    over(count_a, count_b).is_exactly(a.times(over(b.bottom, b.top)))
  }
}

pub proof fn factor_cancels(top: Int, bottom: Int, factor: Int, value: Ratio) {
  require factor > 0, over(top * factor, bottom * factor).is_exactly(value)
  claim over(top, bottom).is_exactly(value)
}
