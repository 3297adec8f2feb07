// What the chart and the pile's tables word in the same way.
import ./desk { Desk }
import ./fraction { Fraction }
import ./notation { states_hours }

// One row of a printed table.
pub type TableRow = List<Text>

// The line that opens either report.
pub fn stakes(desk: Desk) -> Text {
  "{desk.strong_share} of submissions are strong. "
    + "Losing one costs {desk.lose_hours} h, and advancing a weak one {desk.advance_hours} h.\n"
}

// Two places are enough for an average, and a ~ marks one that's been rounded.
pub fn hours(amount: Fraction) -> Text {
  claim states_hours(result, amount.value())

  if amount.fits_in(2) { amount.rounded(2) } else { "~{amount.rounded(2)}" }
}
