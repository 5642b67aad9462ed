import server/store
import ./publication
import ./report { Group }
import ./samples { group, header }

test "closed weeks are listed in order, and each can be fetched" {
  var closed: ClosedWeeks = store.Table()
  for week in [Week { year: 2027, number: 1 }, Week { year: 2026, number: 53 }] {
    closed.insert(week, publication.publish(week, [], 10))
  }

  expect reply(closed, :list_weeks) == "OK 2\n2026-W53\n2027-W01\n"
  expect reply(closed, :get(Week { year: 2027, number: 1 }))
    == "OK 3\nweek: 2027-W01\nminimum crowd: 10\nwithheld: everything, as there were too few reports\n"
  expect reply(closed, :get(Week { year: 2027, number: 2 })) == "ERR unpublished\n"
}

// ## SHARE and CUTOFF

// Closes a week for each list that has any reports, from 2026-W50 on.
fn closed_weeks(weeks: [List<Group>]) -> ClosedWeeks {
  var closed: ClosedWeeks = store.Table()
  for at, groups in weeks {
    week = Week { year: 2026, number: 50 + at }
    if not groups.is_empty() { closed.insert(week, publication.publish(week, groups, 10)) }
  }

  closed
}

fn ask(closed: ClosedWeeks, line: Str) -> Text {
  reply(closed, parse_request(line) else panic("not a request"))
}

test "SHARE counts a merged category in most if it could fit, and in least if it must" {
  (selection, rest) = each(
    ("os=android", "238,250,79.3,83.4,"),
    ("os=android.14", "200,224,66.6,74.7,"),
    ("os=macos", "0,12,0.0,4.0,"),
    ("app<7.10", "88,100,29.3,33.4,"),
    ("app<7.0", "12,24,4.0,8.0,"),
    ("app=6.1", "0,24,0.0,8.0,"),
    ("device=arm32", "38,50,12.6,16.7,"),
    ("device=tablet", "50,50,16.6,16.7,"),
    ("device=phone.arm32", "38,38,12.6,12.7,"),
  )
  expect ask(closed_weeks(samples.weeks()), "SHARE {selection} 2026-W50 2026-W50")
    == "OK 2\n{header}2026-W50,300,{rest}\n"
}

test "a full week's figures are marked as incomplete" {
  set_time_limit(120s)
  week = Week { year: 2026, number: 50 }
  groups =
    List.filled_by(100_000, at => group(1, "{100 + at / 1000}.{at % 1000} android.14 phone.arm64"))
  var closed: ClosedWeeks = store.Table()
  closed.insert(week, publication.publish(week, groups, 10, is_full: true))
  expect ask(closed, "SHARE os=android 2026-W50 2026-W50")
    == "OK 2\n{header}2026-W50,100000,100000,100000,100.0,100.0,incomplete\n"
  expect ask(closed, "CUTOFF android 5 2026-W50 2026-W50") == "OK 1\nunknown: incomplete\n"

  // One such week is enough, even with no candidate, but only if it's in the range.
  next_week = Week { ..week, number: 51 }
  closed.insert(next_week, publication.publish(next_week, samples.merged_week(), 10))
  expect ask(closed, "CUTOFF macos 100 2026-W50 2026-W51") == "OK 1\nunknown: incomplete\n"
  expect ask(closed, "CUTOFF android 8 2026-W51 2026-W51") == "OK 1\nandroid.9\n"
}

test "CUTOFF names the newest listed version that passes in every week" {
  (question, version) = each(
    ("android 7.9 2026-W50", "none"),
    ("android 8 2026-W50", "android.9"),
    ("android 16.6 2026-W50", "android.9"),
    ("android 16.7 2026-W50", "android.14"),
    ("app 33.3 2026-W50", "7.9"),
    ("app 33.4 2026-W50", "7.10"),
    ("ios 4 2026-W50", "ios.18"),
    ("macos 100 2026-W50", "none"),
    ("android 5 2026-W53", "android.10"),
  )
  expect ask(closed_weeks(samples.weeks()), "CUTOFF {question} 2026-W53") == "OK 1\n{version}\n"
}
