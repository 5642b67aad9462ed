fn week_at(timestamp: Str) -> Text {
  Week.at(time.parse(timestamp) else panic("not a time")).name()
}

test "a week ends as Monday begins in UTC, even across a new year" {
  expect week_at("2027-01-03T23:59:59.999Z") == "2026-W53"
  expect week_at("2027-01-04T00:00:00Z") == "2027-W01"
  expect week_at("2024-12-30T00:00:00Z") == "2025-W01"
}

test "a later moment is never in an earlier week" (hour: u16, hours_later: u8) {
  moment = Moment.epoch() + 1h * Int(hour)
  expect Week.at(moment) <= Week.at(moment + 1h * Int(hours_later))
}

test "a week reads back as it's written" (year: time.Year, number: WeekNumber) {
  week = Week { year, number }
  expect Week.parse(week.name()) == week
}

test "other spellings aren't weeks" {
  text = each("", "2027", "2027-W1", "2027-W00", "2027-W54", "27-W01", "2027-w01", "+027-W01")
  expect Week.parse(text) is none
}

fn is_range(first: Str, last: Str) -> Bool { WeekRange.parse(first, last) is not none }

// 2026 has 53 weeks, and the years around it have 52.
test is_range {
  "2026-W50", "2026-W50" => true
  "2026-W53", "2026-W50" => false
  "2026-W01", "2026-W53" => true
  "2026-W01", "2027-W01" => false
  "2027-W01", "2028-W01" => true
  "2027-W01", "2028-W02" => false
  "2025-W53", "2025-W53" => true
  "2026-W01", "2025-W53" => false
  "2025-W53", "2026-W53" => true
  "2025-W53", "2027-W01" => false
  "2026-W53", "2027-W53" => true
  "2026-W52", "2027-W53" => false
  "0000-W01", "0000-W53" => true
  "9999-W01", "9999-W53" => true
  "0000-W01", "9999-W53" => false
}

test "a range may have 53 calendar weeks, wherever it starts" (day: u16) {
  start = Moment.epoch() + 24h * (Int(day) - 1000)
  first = Week.at(start).name()
  expect is_range(first, Week.at(start + 24h * 7 * 52).name())
  expect not is_range(first, Week.at(start + 24h * 7 * 53).name())
}
