// Weeks as ISO 8601 numbers them. Each one begins on a Monday at 00:00 UTC.
import time

pub type WeekNumber = Int where 1 <= it <= 53

pub data Week { year: Int, number: WeekNumber }

pub Week is Ordered

pub fn Week.name(self) -> Text { "{@year.zero_pad(4)}-W{@number.zero_pad(2)}" }

pub fn Week.at(moment: Moment) -> Week {
  (year, number) = time.date(moment).iso_week()
  Week { year, number }
}

// Reads a week such as "2027-W01".
pub fn Week.parse(text: Str) -> Week? {
  (year, rest) = text.cut_text("-W")
  number = try rest
  if year.size != 4 or number.size != 2 { return none }
  Week { year: try year.parse_digits(10), number: try WeekNumber.of(try number.parse_digits(10)) }
}

// The weeks from the first to the last, inclusive.
pub data WeekRange { first: Week, last: Week }

const max_range_weeks = 53

// Returns none if the range is backward or too long. Either end may be the W53 of a year that has
// only 52 weeks, and then it isn't counted.
pub fn WeekRange.parse(first_name: Str, last_name: Str) -> WeekRange? {
  (first, last) = (try Week.parse(first_name), try Week.parse(last_name))

  // January 4 is always in its year's first week, and December 28 in its last.
  start = weeks_since_epoch(try time.Date.of(first.year, 1, 4)) + first.number - 1
  end = min(
    weeks_since_epoch(try time.Date.of(last.year, 1, 4)) + last.number - 1,
    weeks_since_epoch(try time.Date.of(last.year, 12, 28)),
  )
  if first <= last and end - start < max_range_weeks { WeekRange { first, last } } else { none }
}

// Day 0 was a Thursday.
fn weeks_since_epoch(date: time.Date) -> Int { (date.day_number() + 3).floor_div(7) }
