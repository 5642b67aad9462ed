// Weeks as ISO 8601 numbers them. Each one begins on a Monday at 00:00 UTC.
import time

pub type WeekNumber = Int where 1 <= it <= 53

pub data Week { year: Int, number: WeekNumber }

pub Week is Ordered

pub fn Week.name(self) -> Text { "{@year.zero_pad(4)}-W{@number.zero_pad(2)}" }

pub fn Week.at(moment: Moment) -> Week {
  (year, number) = time.date(moment).iso_week()
  Week { year, number }
}

// Reads a week such as "2027-W01".
pub fn Week.parse(text: Str) -> Week? {
  (year, rest) = text.cut_text("-W")
  number = try rest
  if year.size != 4 or number.size != 2 { return none }
  Week { year: try year.parse_digits(10), number: try WeekNumber.of(try number.parse_digits(10)) }
}
