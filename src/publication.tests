import random
import ./by_hand { count_where, counted_device, is_listed_pair, label_for, true_cells }
import ./reader_model { subsets }
import ./report { Report }
import ./samples { group, published }
import ./table_reader { PrintedTable, read_tables }

test "a week's tables have totals, and say what was withheld" {
  groups = [
    group(120, "7.3 android.14 phone.arm64"),
    group(15, "7.3 android.14 tablet.arm64"),
    group(30, "7.3 android.9 phone.arm32"),
    group(80, "7.3 ios.18 phone.arm64"),
    group(25, "7.2 android.14 phone.arm64"),
    group(3, "7.2 android.9 phone.arm32"),
    group(40, "7.2 ios.18 tablet.arm64"),
    group(6, "6.8 android.9 phone.arm32"),
    group(5, "6.1 android.9 phone.arm32"),
  ]
  expect published(groups) == """
    week: 2027-W01
    minimum crowd: 10
    reports: 324
    merged reports: 11 by app, 0 by os, 0 by device
    mismatched reports: 0

    app/os   android.9  android.14  ios.18  total
    6.other         11           0       0     11
    7.2              *          25       *     68
    7.3              *         135       *    245
    total           44         160     120    324
    hidden: 153 reports, in 4 of 9 cells

    device/os     android.9  android.14  ios.18  total
    phone.arm32          44           0       0     44
    phone.arm64           0         145      80    225
    tablet.arm64          0          15      40     55
    total                44         160     120    324
    hidden: 0 reports, in 0 of 9 cells

    """
}

test "a week with less than a crowd doesn't even give its total" {
  device = each("phone.arm64", "desktop.x64")
  expect published([group(each(1, 3, 9), "7.3 ios.18 {device}")])
    == "week: 2027-W01\nminimum crowd: 10\nwithheld: everything, as there were too few reports\n"
}

test "a week with exactly a crowd is published" {
  expect published([group(10, "7.3 ios.18 phone.arm64")]).contains("reports: 10\n")
}

// A week's lines with a minimum crowd of 10, and one space between words.
fn published_lines(groups: [Group]) -> List<Text> {
  published(groups).lines().map(line => line.words().list().join(" "))
}

test "extra cover stops as soon as each small cell has room for a crowd" {
  sizes = [[5, 5, 2, 20], [5, 5, 3, 20], [20, 20, 5, 5], [20, 20, 5, 5]]
  groups = List.filled_by(
    16,
    at => group(sizes[at / 4][at % 4], "7.{at / 4} android.{11 + at % 4} phone.arm64"),
  )
  expect published_lines(groups)[7..13] == [
    "7.0 * * * 20 32",
    "7.1 * * * 20 33",
    "7.2 * 20 * * 50",
    "7.3 20 20 * * 50",
    "total 50 50 15 50 165",
    "hidden: 65 reports, in 11 of 16 cells",
  ]
}

// ## Devices that don't exist

// The device table's rows and its note.
fn device_rows(lines: [Text]) -> List<Text> {
  top = lines.find_where(line => line.starts_with("device/os")) else panic("there's no such table")
  lines[top + 1..].filter(line => not line.starts_with("total"))
}

test "a cell that everyone knows is empty isn't used as cover" {
  // No desktop runs Android, so if that cell were cover, 51 phones less 50 Androids would give
  // the 1.
  lines = published_lines([
    group(50, "7.3 android.14 phone.arm64"),
    group(20, "7.3 linux.6 desktop.x64"),
    group(1, "7.3 linux.6 phone.arm64"),
  ])
  expect device_rows(lines)
    == ["phone.arm64 * * 51", "other * * 20", "hidden: 71 reports, in 4 of 4 cells"]
  expect lines[3] == "merged reports: 0 by app, 0 by os, 20 by device"
  expect lines[7] == "7.3 50 21 71"
}

test "a small cell in other can be merged away" {
  lines = published_lines([
    group(500, "7.3 android.14 phone.arm64"),
    group(12, "7.3 android.14 phone.arm32"),
    group(300, "7.3 ios.18 phone.arm64"),
    group(200, "7.3 windows.11 desktop.x64"),
    group(1, "7.3 windows.11 desktop.x86"),
  ])
  expect device_rows(lines)
    == ["phone.arm64 500 300 0 800", "other 12 0 201 213", "hidden: 0 reports, in 0 of 6 cells"]
  expect lines[3] == "merged reports: 0 by app, 0 by os, 213 by device"
}

test "devices are merged until there's cover, and no further" {
  lines = published_lines([
    group(500, "7.3 android.14 phone.arm64"),
    group(60, "7.3 android.14 phone.arm32"),
    group(15, "7.3 android.14 tablet.arm64"),
    group(200, "7.3 linux.6 desktop.x64"),
    group(12, "7.3 linux.6 desktop.arm64"),
    group(1, "7.3 linux.6 phone.arm64"),
  ])
  expect device_rows(lines) == [
    "desktop.x64 0 200 200",
    "phone.arm32 60 0 60",
    "phone.arm64 * * 501",
    "tablet.arm64 15 0 15",
    "other * * 12",
    "hidden: 513 reports, in 4 of 10 cells",
  ]
  expect lines[3] == "merged reports: 0 by app, 0 by os, 12 by device"
}

test "devices that bring no cover join other too, if they're smaller than one that does" {
  lines = published_lines([
    group(500, "7.3 android.14 phone.arm64"),
    group(15, "7.3 android.14 phone.arm32"),
    group(60, "7.3 android.14 tablet.arm64"),
    group(30, "7.3 linux.6 desktop.x64"),
    group(1, "7.3 linux.6 phone.arm64"),
  ])
  expect device_rows(lines) == [
    "phone.arm64 * * 501",
    "tablet.arm64 60 0 60",
    "other * * 45",
    "hidden: 546 reports, in 4 of 6 cells",
  ]
}

test "no device is merged if there's cover among the pairs that exist" {
  lines = published_lines([
    group(50, "7.3 android.14 phone.arm64"),
    group(3, "7.3 android.14 tablet.arm64"),
    group(40, "7.3 ios.18 phone.arm64"),
    group(20, "7.3 ios.18 tablet.arm64"),
    group(25, "7.3 windows.11 desktop.x64"),
  ])
  expect device_rows(lines) == [
    "desktop.x64 0 0 25 25",
    "phone.arm64 * * 0 90",
    "tablet.arm64 * * 0 23",
    "hidden: 113 reports, in 4 of 9 cells",
  ]
  expect lines[3] == "merged reports: 0 by app, 0 by os, 0 by device"
}

test "a report from a device that doesn't exist counts as other" {
  lines = published_lines([
    group(30, "7.3 android.14 phone.arm64"),
    group(12, "7.3 android.14 desktop.x64"),
  ])
  expect device_rows(lines)
    == ["phone.arm64 30 30", "other 12 12", "hidden: 0 reports, in 0 of 2 cells"]
  expect lines[2..4] == ["reports: 42", "merged reports: 0 by app, 0 by os, 12 by device"]
}

// ## The spec's rules, checked on the text alone

type Pick = Int where 0 <= it <= 4
type GroupSize = Int where 1 <= it <= 20
type SmallCrowd = Int where 2 <= it <= 12

fn sample_group(app: Pick, os: Pick, device: Pick, size: GroupSize) -> Group {
  apps = ["7.3", "7.2", "7.other", "6.0", "5.0"]
  systems = ["android.14", "android.9", "ios.18", "ios.17", "other"]
  devices = ["phone.arm64", "phone.arm32", "tablet.arm64", "tablet.x64", "desktop.x64"]
  group(size, "{apps[app]} {systems[os]} {devices[device]}")
}

fn check_line(cells: [Int?], total: Int, min_crowd: Int) {
  hidden_cells = cells.count(cell => cell is none)
  remainder = total - cells.sum(cell => cell else 0)
  expect total >= min_crowd
  expect cells.all(cell => cell is not some(count) or count == 0 or count >= min_crowd)
  expect if hidden_cells == 0 {
    remainder == 0
  } else {
    hidden_cells > 1 and remainder >= min_crowd
  }
}

test "the published text obeys the rules" (
  samples: List<(Pick, Pick, Pick, GroupSize)>,
  min_crowd: SmallCrowd,
) {
  groups = samples.map(((app, os, device, size)) => sample_group(app, os, device, size))
  check_rules(groups, min_crowd)
}

fn check_rules(groups: [Group], min_crowd: MinCrowd) {
  total = groups.sum(group => group.size)
  text = published(groups, min_crowd)
  tables = read_tables(text)
  expect tables.size == if total < min_crowd { 0 } else { 2 }
  for table in tables {
    expect table.total == total
    for row, row_total in table.row_totals { check_line(table.cells[row], row_total, min_crowd) }

    for column, column_total in table.column_totals {
      check_line(table.column(column), column_total, min_crowd)
    }

    for totals in [table.row_totals, table.column_totals] {
      check_line(totals.map(count => some(count)), total, min_crowd)
    }
  }

  // Nor does it show in which order the reports came.
  expect published(groups.reversed(), min_crowd) == text
}

// ## The text, compared with the reports

// Checks every figure in a table, and its note. Returns how many reports are in merged rows, and
// how many in merged columns.
fn check_table(table: PrintedTable, groups: [Group], row_value: fn(Report) -> Text) -> (Int, Int) {
  PrintedTable { rows, columns, .. } = table
  truth = true_cells(table, groups, row_value)
  for row, line in table.cells {
    for column, cell in line { expect cell is none or cell == truth[row][column] }
  }

  expect table.row_totals
    == rows.map(row => count_where(groups, report => label_for(row_value(report), rows) == row))
  expect table.column_totals
    == columns.map(column => count_where(groups, report => label_for(report.os, columns) == column))
  expect table.total == count_where(groups, _ => true)

  hidden = table.hidden_spots()
  hidden_reports = hidden.sum(((row, column)) => truth[row][column])
  expect table.note
    == "hidden: {hidden_reports} reports, in {hidden.size} of {rows.size * columns.size} cells"
  (
    count_where(groups, report => label_for(row_value(report), rows).contains("other")),
    count_where(groups, report => label_for(report.os, columns).contains("other")),
  )
}

test "every figure in the text is what the reports add up to" (
  samples: List<(Pick, Pick, Pick, GroupSize)>,
  min_crowd: SmallCrowd,
) {
  groups = samples.map(((app, os, device, size)) => sample_group(app, os, device, size))
  check_figures(groups, min_crowd)
}

fn check_figures(groups: [Group], min_crowd: MinCrowd) {
  total = count_where(groups, _ => true)
  if total < min_crowd { return }

  text = published(groups, min_crowd)
  tables = read_tables(text)
  expect tables.map(table => table.name) == ["app/os", "device/os"]
  (by_app, by_os) = check_table(tables[0], groups, report => report.app)
  (by_device, by_os_again) = check_table(tables[1], groups, counted_device)
  expect by_os_again == by_os
  mismatched = count_where(groups, report => is_listed_pair(report.os, report.device))

  // When it may be withheld is tested in mismatches.tests, on weeks that are small enough for that.
  is_withheld = (mismatched > 0 or tables[1].rows.has("other"))
    and text.contains("mismatched reports: withheld")
  expect text.cut_text("\n\n").0 == """
    week: 2027-W01
    minimum crowd: {min_crowd}
    reports: {total}
    merged reports: {by_app} by app, {by_os} by os, {by_device} by device
    mismatched reports: {if is_withheld { "withheld" } else { "{mismatched}" }}
    """
}

// ## A reader who knows which pairs don't exist

// Makes a week with small groups and crowds, on every kind of system and device. A few of its
// reports have a pair that doesn't exist.
fn mixed_week(seed: Int) -> List<Group> {
  var rng = random.new(seed), groups: List<Group> = [group(20, "7.3 android.14 phone.arm64")]
  systems = ["android.14", "ios.other", "linux.6", "macos.15", "windows.11", "other"]
  devices = ["phone.arm64", "phone.x64", "tablet.arm64", "desktop.x64", "desktop.other", "other"]
  for _ in 0..rng.below(20) {
    (os, device) = (systems[rng.below(6)], devices[rng.below(6)])
    if is_listed_pair(os, device) and rng.below(8) > 0 { continue }
    groups.push(group([1, 2, 6, 10, 12, 40][rng.below(6)], "7.3 {os} {device}"))
  }

  groups
}

test "a week with every kind of device obeys the rules, and adds up" (seed: Int) {
  min_crowd = each(3, 10)
  check_rules(mixed_week(seed), min_crowd)
  check_figures(mixed_week(seed), min_crowd)
}

test "knowing which pairs don't exist doesn't let subtraction find a small group" (seed: Int) {
  table = read_tables(published(mixed_week(seed)))[1]

  // The table already shows all that those pairs could tell a reader.
  for row, device in table.rows {
    for column, os in table.columns {
      if is_listed_pair(os, device) { expect table.cells[row][column] == 0 }
    }
  }

  columns = List.filled_by(table.columns.size, column => column)
  left_in_row = List.filled_by(
    table.rows.size,
    row => table.row_totals[row] - table.cells[row].sum(cell => cell else 0),
  )
  left_in_column = columns.map(
    column => table.column_totals[column] - table.column(column).sum(cell => cell else 0)
  )
  hidden = table.hidden_spots()
  for rows in subsets(table.rows.size) {
    // A column can be subtracted if all of its hidden cells are in these rows.
    inside = columns.filter(column => hidden.all(spot => spot.1 != column or rows.has(spot.0)))
    for chosen in subsets(inside.size) {
      left = rows.sum(row => left_in_row[row]) - chosen.sum(at => left_in_column[inside[at]])
      expect left == 0 or left >= 10
    }
  }
}
