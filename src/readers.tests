import random
import server/store
import ./publication
import ./report { Group }
import ./samples { group, header }
import ./table_reader { read_tables }

test "closed weeks are listed in order, and each can be fetched" {
  var closed: ClosedWeeks = store.Table()
  for week in [Week { year: 2027, number: 1 }, Week { year: 2026, number: 53 }] {
    closed.insert(week, publication.publish(week, [], 10, is_full: false))
  }

  expect reply(closed, :list_weeks) == "OK 2\n2026-W53\n2027-W01\n"
  expect reply(closed, :get(Week { year: 2027, number: 1 }))
    == "OK 3\nweek: 2027-W01\nminimum crowd: 10\nwithheld: everything, as there were too few reports\n"
  expect reply(closed, :get(Week { year: 2027, number: 2 })) == "ERR unpublished\n"
}

// ## SHARE and CUTOFF

// Closes a week for each list that has any reports, from 2026-W50 on.
fn closed_weeks(weeks: [List<Group>]) -> ClosedWeeks {
  var closed: ClosedWeeks = store.Table()
  for at, groups in weeks {
    week = Week { year: 2026, number: 50 + at }
    if not groups.is_empty() {
      closed.insert(week, publication.publish(week, groups, 10, is_full: false))
    }
  }

  closed
}

fn ask(closed: ClosedWeeks, line: Str) -> Text {
  reply(closed, parse_request(line) else panic("not a request"))
}

test "SHARE counts a merged category in most if it could fit, and in least if it must" {
  (selection, rest) = each(
    ("os=android", "238,250,79.3,83.4,"),
    ("os=android.14", "200,224,66.6,74.7,"),
    ("os=macos", "0,12,0.0,4.0,"),
    ("app<7.10", "88,100,29.3,33.4,"),
    ("app<7.0", "12,24,4.0,8.0,"),
    ("app=6.1", "0,24,0.0,8.0,"),
    ("device=arm32", "38,50,12.6,16.7,"),
    ("device=tablet", "50,50,16.6,16.7,"),
    ("device=phone.arm32", "38,38,12.6,12.7,"),
  )
  expect ask(closed_weeks(samples.weeks()), "SHARE {selection} 2026-W50 2026-W50")
    == "OK 2\n{header}2026-W50,300,{rest}\n"
}

test "a full week's figures are marked as incomplete" {
  set_time_limit(120s)
  week = Week { year: 2026, number: 50 }
  groups = List.filled_by(100_000, at => Group { report: samples.flood_report(at), size: 1 })
  var closed: ClosedWeeks = store.Table()
  closed.insert(week, publication.publish(week, groups, 10, is_full: true))
  expect ask(closed, "SHARE os=android 2026-W50 2026-W50")
    == "OK 2\n{header}2026-W50,100000,100000,100000,100.0,100.0,incomplete\n"
  expect ask(closed, "CUTOFF android 5 2026-W50 2026-W50") == "OK 1\nunknown: incomplete\n"

  // One such week is enough, even with no candidate, but only if it's in the range.
  next_week = Week { ..week, number: 51 }
  closed.insert(
    next_week,
    publication.publish(next_week, samples.merged_week(), 10, is_full: false),
  )
  expect ask(closed, "CUTOFF macos 100 2026-W50 2026-W51") == "OK 1\nunknown: incomplete\n"
  expect ask(closed, "CUTOFF android 8 2026-W51 2026-W51") == "OK 1\nandroid.9\n"
}

test "CUTOFF names the newest listed version that passes in every week" {
  (question, version) = each(
    ("android 7.9 2026-W50", "none"),
    ("android 8 2026-W50", "android.9"),
    ("android 16.6 2026-W50", "android.9"),
    ("android 16.7 2026-W50", "android.14"),
    ("app 33.3 2026-W50", "7.9"),
    ("app 33.4 2026-W50", "7.10"),
    ("ios 4 2026-W50", "ios.18"),
    ("macos 100 2026-W50", "none"),
    ("android 5 2026-W53", "android.10"),
  )
  expect ask(closed_weeks(samples.weeks()), "CUTOFF {question} 2026-W53") == "OK 1\n{version}\n"
}

// ## Both, compared with the truth and with a reader who adds up GET's totals by hand

// The families and details that apps have here. The last of each is never selected, so that a
// merged category always stands for more than was asked about.
fn vocabulary(attribute: Str) -> (List<Text>, List<Text>) {
  match attribute {
    "app" => (["0", "9", "10", "999"], ["0", "9", "10", "999"])
    "os" => (["android", "ios", "windows"], ["0", "9", "10", "999"])
    else => (["phone", "desktop", "tablet"], ["arm32", "x64", "x86"])
  }
}

fn all_values(families: [Text], details: [Text]) -> List<Text> {
  families.flat_map(family => details.map(detail => "{family}.{detail}"))
}

fn selections(attribute: Str) -> List<Text> {
  (all_families, all_details) = vocabulary(attribute)
  families = all_families[..all_families.size - 1]
  details = all_details[..all_details.size - 1]
  values = all_values(families, details)
  equal = (values + families).map(name => "{attribute}={name}")
  if attribute == "device" {
    return equal + details.map(processor => "device={processor}")
  }

  equal + values.map(version => "{attribute}<{version}")
}

// A system's name counts as 0.
fn version_numbers(value: Str) -> List<Int> { value.split('.').map(part => part.to_int() else 0) }

fn is_selected(selection: Str, value: Str) -> Bool {
  if selection.cut('=').1 is some(name) {
    (family, detail) = value.cut('.')
    return value == name or family == name or (selection.starts_with("device") and detail == name)
  }

  version = selection.cut('<').1 else panic("not a selection")
  (selection.starts_with("app") or value.cut('.').0 == version.cut('.').0)
    and version_numbers(value) < version_numbers(version)
}

// What some apps really have, by attribute, and what they send, which may have less detail.
data Senders { truth: Map<Text, Text>, sent: Group }

fn draw_senders(edit rng: random.Rng) -> Senders {
  var truth = Map<Text, Text>(), sent = ""
  for attribute in ["app", "os", "device"] {
    (families, details) = vocabulary(attribute)
    family = families[rng.below(families.size)]
    value = "{family}.{details[rng.below(details.size)]}"
    truth[attribute] = value
    sent += match rng.below(12) {
      0 => "other "
      1 => "{family}.other "
      else => "{value} "
    }
  }

  Senders { truth, sent: group([1, 3, 6, 10, 40, 200][rng.below(6)], sent) }
}

fn draw_week(edit rng: random.Rng) -> List<Senders> {
  List.filled_by(rng.below(20), _ => draw_senders(edit rng))
}

// Returns an attribute's categories and their totals, or nothing if the week has no tables.
fn totals_by_hand(text: Str, attribute: Str) -> List<(Text, Int)> {
  tables = read_tables(text)
  table = tables.get(if attribute == "app" { 0 } else { 1 }) else return []
  names = if attribute == "os" { table.columns } else { table.rows }
  counts = if attribute == "os" { table.column_totals } else { table.row_totals }
  List.filled_by(names.size, at => (names[at], counts[at]))
}

// Returns the week's reports, and the least and most of them that fit.
fn share_by_hand(listed: [(Text, Int)], attribute: Str, selection: Str) -> (Int, Int, Int) {
  var least = 0, most = 0
  for (name, total) in listed {
    values = vocabulary(attribute).1.map(detail => name.replace(".other", ".{detail}"))
    if name != "other" and values.all(value => is_selected(selection, value)) { least += total }
    if name == "other" or values.any(value => is_selected(selection, value)) { most += total }
  }

  (listed.sum(pair => pair.1), least, most)
}

fn with_decimal(tenths: Int) -> Text { "{tenths / 10}.{tenths % 10}" }

test "SHARE gives what GET's totals add up to, and the truth is within it" (seed: Int) {
  var rng = random.new(seed)
  week = draw_week(edit rng)
  closed = closed_weeks([week.map(senders => senders.sent)])
  for attribute in ["app", "os", "device"] {
    listed = totals_by_hand(ask(closed, "GET 2026-W50"), attribute)
    if listed.is_empty() { return }

    for selection in selections(attribute) {
      (reports, least, most) = share_by_hand(listed, attribute, selection)
      low = with_decimal(least * 1000 / reports)
      high = with_decimal((most * 1000).ceil_div(reports))
      expect ask(closed, "SHARE {selection} 2026-W50 2026-W50")
        == "OK 2\n{header}2026-W50,{reports},{least},{most},{low},{high},\n"

      fitting = week.filter(senders => is_selected(selection, senders.truth[attribute]))
      expect least <= fitting.sum(senders => senders.sent.size) <= most
      expect [least, most, most - least, reports - most].all(count => count == 0 or count >= 10)
    }
  }
}

test "CUTOFF agrees with trying every candidate, and loses no more than it may" (seed: Int) {
  var rng = random.new(seed)
  weeks = List.filled_by(4, _ => draw_week(edit rng))
  closed = closed_weeks(weeks.map(week => week.map(senders => senders.sent)))
  for (what, attribute) in [("app", "app"), ("android", "os"), ("ios", "os")] {
    tenths = rng.below(1001)
    answer = ask(closed, "CUTOFF {what} {with_decimal(tenths)} 2026-W50 2026-W53")
    remaining = List
      .filled_by(4, at => totals_by_hand(ask(closed, "GET 2026-W{50 + at}"), attribute))
      .filter(listed => not listed.is_empty())
    candidates = remaining
      .flat_map(listed => listed.map(pair => pair.0))
      .filter(name => not name.contains("other") and (what == "app" or name.starts_with(what)))
    passing = candidates.filter(name => remaining.all(listed => {
      (reports, _, most) = share_by_hand(listed, attribute, "{attribute}<{name}")
      most * 1000 <= tenths * reports
    }))

    newest = passing.max_by(name => version_numbers(name)) else {
      expect answer
        == if remaining.is_empty() { "OK 1\nunknown: no figures\n" } else { "OK 1\nnone\n" }
      continue
    }

    expect answer == "OK 1\n{newest}\n"
    for week in weeks {
      reports = week.sum(senders => senders.sent.size)
      lost = week.filter(senders => is_selected("{attribute}<{newest}", senders.truth[attribute]))
      expect reports < 10 or lost.sum(senders => senders.sent.size) * 1000 <= tenths * reports
    }
  }
}
