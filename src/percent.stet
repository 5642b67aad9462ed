// Shares of a week's reports, to a tenth of a percent.

pub type Percent = Decimal(1)

pub fn of(part: Int, whole: Int, rounding: Round) -> Percent {
  require 0 <= part <= whole and whole > 0

  Percent.units(1000.mul_div(part, whole, rounding) else never)
}
