// Shares of a week's reports, to a tenth of a percent.

pub type Percent = Decimal(1)

pub fn of(part: Int, whole: Int, rounding: Round) -> Percent {
  require 0 <= part <= whole and whole > 0

  Percent.units(1000.mul_div(part, whole, rounding) else never)
}

// Reads a number from 0 to 100 that's spelled as a Percent prints, with or without its ".0".
pub fn parse(text: Str) -> Percent? {
  number = try Percent.read(text)
  is_plain = "{number}" == text or "{number}" == "{text}.0"
  if is_plain and 0 <= number <= 100 { number } else { none }
}
