import time
import ./samples { flood_report }

const first_week = Week { year: 2027, number: 1 }
const second_week = Week { year: 2027, number: 2 }
const phone = Report { app: "7.3", os: "ios.18", device: "phone.arm64" }

fn end_of_first_week() -> Moment { time.Date { year: 2027, month: 1, day: 11 }.start_of_day() }

fn with_reports() -> State {
  var state = State {}
  expect state.count(first_week, phone, 4) and state.count(first_week, phone, 8)
  expect state.count(second_week, phone, 20)
  state
}

test "a week closes once it's over, with only its own reports" {
  var state = with_reports()
  expect state.close_week(end_of_first_week() - 1ms, 10) is none
  expect state.close_week(end_of_first_week(), 10) == first_week
  expect state.close_week(end_of_first_week(), 10) is none
  expect state.closed.get(first_week) is some(tables) and tables.text.contains("reports: 12\n")
  expect state.open.all().keys() == [(second_week, phone)]
}

test "a saved report from a device that doesn't exist counts as other" {
  var state = with_reports()
  state.open.put((first_week, Report { ..phone, device: "desktop.x64" }), 11)
  _ = state.close_week(end_of_first_week(), 10)
  expect state.closed.get(first_week) is some(tables)
    and tables.text.contains("reports: 23\nmerged reports: 0 by app, 0 by os, 11 by device\n")
    and tables.text.contains("\nmismatched reports: 11\n")
}

test "a closed week takes no more reports" {
  var state = with_reports()
  _ = state.close_week(end_of_first_week(), 10)
  expect not state.count(first_week, phone, 1)
  expect state.week_to_close(end_of_first_week()) is none
}

test "a full week still counts the reports that it knows, and leaves room for the next" {
  set_time_limit(120s)
  var state = with_reports()
  for number in 1..max_kinds { expect state.count(first_week, flood_report(number), 1) }

  unseen = Report { ..phone, os: "ios.17" }
  expect not state.count(first_week, unseen, 1)
  expect state.count(first_week, phone, 1) and state.count(second_week, unseen, 1)
}

// Saves one report each from this many versions.
fn with_versions(versions: Int) -> State {
  var state = State {}
  for number in 0..versions { expect state.count(first_week, flood_report(number), 1) }

  state
}

// Saves those, has any from iPhones refused, and closes the week.
fn closed_lines(versions: Int, iphones: Size, min_crowd: MinCrowd = 10) -> List<Text> {
  var state = with_versions(versions)
  if iphones > 0 { expect not state.count(first_week, phone, iphones) }
  _ = state.close_week(end_of_first_week(), min_crowd)
  tables = state.closed.get(first_week) else panic("the week didn't close")
  tables.text.lines().map(line => "{line}")
}

test "a full week says that it may be incomplete, whether or not it dropped any" {
  set_time_limit(120s)
  lines = closed_lines(100_000, iphones: each(500, 0))
  expect lines[2] == "reports: 100000" and lines[3].starts_with("merged reports: ")
  expect lines[4..7] == [
    "mismatched reports: 0",
    "incomplete: this week was full, so some reports may not have been counted",
    "",
  ]
}

// readers.tests asks CUTOFF about a week with these same reports.
test "a dropped report isn't a mismatched one" {
  set_time_limit(120s)
  var state = with_versions(100_000)
  expect not state.count(
    first_week,
    Report { app: "7.3", os: "android.14", device: "desktop.x64" },
    50,
  )
  _ = state.close_week(end_of_first_week(), 10)
  expect state.closed.get(first_week) is some(tables)
    and tables.text.contains(" by device\nmismatched reports: 0\nincomplete: ")
}

test "a week with room for one more report doesn't" {
  set_time_limit(120s)
  lines = closed_lines(99_999, iphones: 0)
  expect lines[2] == "reports: 99999" and not lines.any(line => line.contains("incomplete"))
}

test "a full week that's withheld says nothing more" {
  set_time_limit(120s)
  expect closed_lines(100_000, iphones: 500, min_crowd: 100_001)[2..]
    == ["withheld: everything, as there were too few reports"]
}

// ## These break each rule on purpose, which the methods never do.

// Returns whether the rules allow this edit just after the first week has closed.
fn is_allowed(make_edit: fn(edit State), later: Duration = 0s) -> Bool {
  var before = with_reports()
  _ = before.close_week(end_of_first_week(), 10)
  var after = copy before, tx = saved_state.fake_tx("", end_of_first_week() + later)
  make_edit(edit after)
  saved_state.run_rules(before, after, edit tx)
  tx.broken_rule is none
}

const week_long = 24h * 7

test "a closed week can't be replaced or removed" {
  expect not is_allowed(
    state => state.closed.put(first_week, publication.publish(first_week, [], 10, is_full: false))
  )
  expect not is_allowed(state => state.closed.remove(first_week))
}

test "a week can't be published early" {
  next_monday = end_of_first_week() + week_long
  expect is_allowed(state => { _ = state.close_week(next_monday, 10) }, later: week_long)
  expect not is_allowed(state => { _ = state.close_week(next_monday, 10) }, later: week_long - 1ms)
}

test "a closed week can't have reports" {
  expect not is_allowed(state => state.open.put((first_week, phone), 1))
  expect not is_allowed(
    state => state.closed.put(
      second_week,
      publication.publish(second_week, [], 10, is_full: false),
    ),
    later: week_long,
  )
}
