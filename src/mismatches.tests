import random
import ./by_hand { count_where, counted_device, is_listed_pair, label_for, true_cells }
import ./crowd { MinCrowd }
import ./reader_model
import ./samples { group, published }
import ./table_reader { PrintedTable, read_tables }

const phones = group(100, "7.3 android.14 phone.arm64")

// The `merged reports` line and the next.
fn summary(groups: [Group]) -> Text { published(groups).lines()[3..5].join("\n") }

fn told(groups: [Group]) -> Text {
  published(groups).lines()[4].strip_prefix("mismatched reports: ") else panic("no line")
}

test "it counts reports, by what the app sent" {
  expect summary([
    phones,
    group(15, "7.3 android.14 desktop.x64"),
    group(10, "7.3 ios.other desktop.other"),
    group(20, "7.3 windows.11 phone.arm64"),
    group(11, "7.3 macos.15 tablet.arm64"),
  ]) == "merged reports: 0 by app, 10 by os, 56 by device\nmismatched reports: 56"
}

test "a value that's just other is never mismatched" {
  expect summary([
    phones,
    group(25, "7.3 android.14 desktop.x64"),
    group(40, "7.3 android.14 other"),
    group(30, "7.3 other desktop.x64"),
  ]) == "merged reports: 0 by app, 30 by os, 65 by device\nmismatched reports: 25"
}

test "a report is still mismatched if its system is merged into other" {
  expect summary([phones, group(6, "7.3 ios.18 desktop.x64"), group(6, "7.3 windows.11 phone.x64")])
    == "merged reports: 0 by app, 12 by os, 12 by device\nmismatched reports: 12"
}

test "a week with none says 0 beside hidden cells that have room" {
  expect told([phones, group(20, "7.3 linux.6 desktop.x64"), group(1, "7.3 linux.6 phone.arm64")])
    == "0"
}

// ## Where the number would give away a small group

test "it's withheld if it's less than a crowd" {
  (size, word) = each((1, "withheld"), (9, "withheld"), (10, "10"))
  expect told([
    phones,
    group(40, "7.3 android.14 other"),
    group(size, "7.3 android.14 desktop.x64"),
  ]) == word
}

test "it's withheld if the rest of other is less than a crowd" {
  (size, word) = each((1, "withheld"), (9, "withheld"), (10, "12"))
  device = each("other", "tablet.x86")
  expect told([
    phones,
    group(12, "7.3 android.14 desktop.x64"),
    group(size, "7.3 android.14 {device}"),
  ]) == word
}

test "it's withheld if the rest is less than a crowd without Linux, which is never mismatched" {
  expect told([
    phones,
    group(12, "7.3 android.14 desktop.x64"),
    group(3, "7.3 android.14 other"),
    group(20, "7.3 linux.6 other"),
  ]) == "withheld"
}

test "the column for other systems only counts if a mismatched report could be in it" {
  groups: List<Group> = [
    phones,
    group(12, "7.3 android.other desktop.x64"),
    group(3, "7.3 android.other other"),
    group(20, "7.3 other other"),
  ]
  families: List<Group> = [
    group(10, "7.3 ios.other phone.x64"),
    group(10, "7.3 macos.other desktop.x64"),
  ]
  expect told(groups + families + [group(10, "7.3 windows.11 desktop.x64")]) == "12"
  expect told(groups + families + [group(10, "7.3 windows.other desktop.x64")]) == "withheld"
}

test "it's withheld if it would show that a hidden cell is small" {
  // All four cells are hidden. But if 30 of the 33 Androids are in other, at most 3 are tablets.
  groups: List<Group> = [
    group(3, "7.3 android.14 tablet.arm64"),
    group(20, "7.3 linux.6 tablet.arm64"),
    group(20, "7.3 linux.6 other"),
  ]
  expect told(groups + [group(30, "7.3 android.14 desktop.x64")]) == "withheld"
  expect told(groups + [group(20, "7.3 android.14 desktop.x64"), group(10, "7.3 android.14 other")])
    == "20"
}

test "it's given beside hidden cells that keep their room" {
  groups: List<Group> = [
    phones,
    group(1, "7.3 linux.6 phone.arm64"),
    group(20, "7.3 linux.6 other"),
    group(12, "7.3 android.14 desktop.x64"),
  ]
  expect published(groups).ends_with("hidden: 133 reports, in 4 of 4 cells\n")
  expect told(groups) == "12"
}

// ## Where knowing of at least one would give too much away

test "a week with none reads the same as one whose mismatches would expose a hidden cell" {
  groups: List<Group> = [
    phones,
    group(3, "7.3 linux.6 other"),
    group(50, "7.3 linux.6 phone.arm64"),
  ]
  with_some = groups + [group(7, "7.3 android.14 desktop.x64")]
  expect told(with_some) == "withheld"
  expect published(groups + [group(7, "7.3 android.14 other")]) == published(with_some)

  with_room = groups + [group(40, "7.3 android.14 other")]
  expect told(with_room) == "0" and published(with_room).ends_with(" in 4 of 4 cells\n")
}

test "none is withheld if one would leave less than a crowd in other" {
  (rest, word) = each(
    (group(10, "7.3 android.14 other"), "withheld"),
    (group(11, "7.3 android.14 other"), "0"),
    (group(10, "7.3 linux.6 other"), "0"),
    (group(10, "7.3 android.14 desktop.x64"), "10"),
  )
  expect told([phones, rest]) == word
}

test "with a crowd of 2, withheld doesn't mean exactly one" {
  expect published([phones, group(2, "7.3 android.14 other")], min_crowd: 2)
    .contains("\nmismatched reports: withheld\n")
}

// ## A reader who's told how many reports were mismatched

// Makes a week that's small enough for every table to be tried, with a minimum crowd of 2 or 3.
fn tiny_week(seed: Int) -> List<Group> {
  var rng = random.new(seed), groups: List<Group> = [group(3, "7.3 android.14 phone.arm64")]
  systems = ["android.14", "android.14", "linux.6", "linux.6", "windows.11", "other"]
  devices = ["phone.arm64", "tablet.arm64", "desktop.x64", "other"]
  for _ in 0..rng.below(12) {
    groups.push(group(1 + rng.below(4), "7.3 {systems[rng.below(6)]} {devices[rng.below(4)]}"))
  }

  groups
}

// The same week, but each app with a pair that doesn't exist sends `other` as its device.
fn without_mismatches(groups: [Group]) -> List<Group> {
  groups.map(
    sent => group(sent.size, "{sent.report.app} {sent.report.os} {counted_device(sent.report)}")
  )
}

// A device table's true counts and hidden cells, and the columns that could have a mismatch.
data DeviceTable { truth: reader_model.Grid, hidden: List<(Int, Int)>, places: List<Int> }

fn DeviceTable.could_mismatch(self, guess: reader_model.Grid) -> Int {
  @places.sum(column => guess[guess.size - 1][column])
}

fn device_table_by_hand(text: Str, groups: [Group]) -> DeviceTable {
  table = read_tables(text)[1]
  PrintedTable { rows, columns, .. } = table
  truth = true_cells(table, groups, counted_device)
  hidden = table.hidden_spots()
  if not rows.has("other") { return DeviceTable { truth, hidden, places: [] } }

  // They're all in the last row, where a reader would look for these systems.
  places = Set.of(
    (columns + ["android.other", "ios.other", "macos.other", "windows.other"])
      .filter(os => is_listed_pair(os, "phone") or is_listed_pair(os, "desktop"))
      .map(os => columns.find(label_for(os, columns)))
  ).filter_map(place => place)
  DeviceTable { truth, hidden, places }
}

fn DeviceTable.can_tell_of(self, mismatched: Int, min_crowd: MinCrowd) -> Bool {
  reader_model.keeps_rule_3(
    @truth,
    @hidden,
    min_crowd,
    guess => @could_mismatch(guess) - mismatched,
  )
}

// What the line should say beside this device table, by the rules in NOTES.md.
fn mismatched_by_hand(table: DeviceTable, groups: [Group], min_crowd: MinCrowd) -> Text {
  mismatched = count_where(groups, report => is_listed_pair(report.os, report.device))
  is_withheld = if mismatched == 0 {
    reader_model.learns_too_much_from_one(
      table.truth,
      table.hidden,
      min_crowd,
      guess => table.could_mismatch(guess),
    )
  } else {
    mismatched < min_crowd or not table.can_tell_of(mismatched, min_crowd)
  }

  if is_withheld { "withheld" } else { "{mismatched}" }
}

test "the count of mismatched reports is withheld just where it would break a rule" (seed: Int) {
  min_crowd = each(2, 3)
  for offset in 0..20 {
    week = tiny_week(seed +% offset)
    for groups in [without_mismatches(week), week] {
      text = published(groups, min_crowd)
      word = mismatched_by_hand(device_table_by_hand(text, groups), groups, min_crowd)
      expect text.lines()[4] == "mismatched reports: {word}"
    }
  }
}

test "withheld only shows that there was a mismatch where knowing so exposes nobody" (seed: Int) {
  min_crowd = each(2, 3)
  for offset in 0..20 {
    groups = tiny_week(seed +% offset)
    text = published(groups, min_crowd)
    if not text.contains("mismatched reports: withheld") { continue }

    could_be_none = published(without_mismatches(groups), min_crowd) == text
    expect could_be_none or device_table_by_hand(text, groups).can_tell_of(1, min_crowd)
  }
}
