import ./samples { number }

test "whole numbers, decimals and fractions are read exactly" {
  expect number("3").lowest_terms() == "3/1"
  expect number("0").lowest_terms() == "0/1"
  expect number("1.50").lowest_terms() == "3/2"
  expect number(".1").lowest_terms() == "1/10"
  expect number("4 / 6").lowest_terms() == "2/3"
  expect number("0.{"0".repeat(29)}1").lowest_terms() == "1/1{"0".repeat(30)}"
}

test "text that isn't a whole number, a decimal or a fraction is refused" {
  text = each("", ".", "/", "-1", "+1", "1/0", "1/", "/2", "1/2/3", "1.2.3", "1,5", "1e3", "1 1/2")
  expect Fraction.read(text) is none
}

test "products are exact" {
  expect number("2/3").times(number("0.3")).lowest_terms() == "1/5"
}

test "a decimal has every digit, and no spare zeros" {
  expect number("100").exact_decimal() == "100"
  expect number("0/7").exact_decimal() == "0"
  expect number("3/6").exact_decimal() == "0.5"
  expect number("1/1024").exact_decimal() == "0.0009765625"
  expect number("1/3").exact_decimal() is none
}

test "a half is rounded up" {
  expect number("0.125").rounded(2) == "0.13"
  expect number("0.1249").rounded(2) == "0.12"
  expect number("99.999").rounded(2) == "100.00"
  expect number("0").rounded(2) == "0.00"
  expect number("0.12").fits_in(2) and not number("0.125").fits_in(2)
}

test "an exact decimal reads back as the same number" (top: u32, twos: u8, fives: u8) {
  denominator = Integer.from_int(2).pow(twos).mul(Integer.from_int(5).pow(fives))
  fraction = Fraction { numerator: Integer.from_int(top), denominator }
  decimal = fraction.exact_decimal() else panic("its digits end")
  expect number(decimal).lowest_terms() == fraction.lowest_terms()
}
