// Turns a week's reports into the text that readers get.
import unicode
import server/store
import ./axes { Axis }
import ./crowd { MinCrowd, is_safe, is_small }
import ./mismatches
import ./report { Group }
import ./tables { Cell, Table }
import ./week { Week }

const hidden_mark = "*"

const incomplete_line =
  "incomplete: this week was full, so some reports may not have been counted\n"

// All that readers may see of a week. It's saved as the text that they get, so that neither a new
// setting nor a new release can change it.
pub type Publication { pub readonly text: Text }

pub Publication is store.Row

// The two tables have the same columns, and nothing else in common, so neither says anything about
// the other's hidden cells. A third table, of app by device, would.
pub fn publish(week: Week, groups: [Group], min_crowd: MinCrowd, is_full: Bool) -> Publication {
  spec reports = groups.sum(group => group.size)
  spec top = "week: {week.name()}\nminimum crowd: {min_crowd}\n"

  // With less than a crowd, the text doesn't depend on the reports.
  claim if reports < min_crowd {
    result.text == top + "withheld: everything, as there were too few reports\n"
  }

  // Otherwise it has their total, how many were merged, how many were mismatched, a warning if the
  // week was full, the two tables, and nothing else.
  claim if reports >= min_crowd {
    apps = Axis(:app, groups, min_crowd)
    systems = Axis(:os, groups, min_crowd)
    devices = Table(Axis(:device, groups, min_crowd), systems, groups, min_crowd)
    merged = merged_line(apps, systems, devices.rows, min_crowd)
    mismatched = mismatched_line(mismatches.publishable_count(groups, devices), min_crowd)
    first = table_text(Table(apps, systems, groups, min_crowd))
    second = table_text(devices)
    note = if is_full {
      "incomplete: this week was full, so some reports may not have been counted\n"
    } else {
      ""
    }

    result.text == "{top}reports: {reports}\n{merged}{mismatched}{note}\n{first}\n{second}"
  }

  heading = "week: {week.name()}\nminimum crowd: {min_crowd}\n"
  total = groups.sum(group => group.size)
  if total < min_crowd {
    return Publication { text: "{heading}withheld: everything, as there were too few reports\n" }
  }

  app = Axis(:app, groups, min_crowd)
  os = Axis(:os, groups, min_crowd)
  app_table = Table(app, os, groups, min_crowd)
  device_table = Table(Axis(:device, groups, min_crowd), os, groups, min_crowd)
  merged_counts = merged_line(app, os, device_table.rows, min_crowd)
  mismatched_count = mismatched_line(mismatches.publishable_count(groups, device_table), min_crowd)
  warning = if is_full { incomplete_line } else { "" }
  summary = "reports: {figure(total, min_crowd)}\n{merged_counts}{mismatched_count}{warning}"
  Publication { text: "{heading}{summary}\n{table_text(app_table)}\n{table_text(device_table)}" }
}

// Every count of reports is written by this function. The test is proved never to fail, and it
// still runs, since a count can't be taken back once it's published.
fn figure(count: Int, min_crowd: MinCrowd) -> Text {
  proved require is_safe(count, min_crowd)
  require not is_small(count, min_crowd)
  claim result == "{count}"

  "{count}"
}

fn merged_line(app: Axis, os: Axis, device: Axis, min_crowd: MinCrowd) -> Text {
  proved require every axis in [app, os, device] { is_safe(axis.merged_reports, min_crowd) }
  claim result
    == "merged reports: {app.merged_reports} by app, {os.merged_reports} by os, "
      + "{device.merged_reports} by device\n"

  by_app = figure(app.merged_reports, min_crowd)
  by_os = figure(os.merged_reports, min_crowd)
  by_device = figure(device.merged_reports, min_crowd)
  "merged reports: {by_app} by app, {by_os} by os, {by_device} by device\n"
}

fn mismatched_line(count: Int?, min_crowd: MinCrowd) -> Text {
  proved require is_safe(count else 0, min_crowd)
  claim if count is some(reports) {
    result == "mismatched reports: {reports}\n"
  } else {
    result == "mismatched reports: withheld\n"
  }

  reports = count else return "mismatched reports: withheld\n"
  "mismatched reports: {figure(reports, min_crowd)}\n"
}

fn table_text(table: Table) -> Text {
  claim result
    == aligned(words(table))
      + "hidden: {table.hidden_reports} reports, in {table.hidden_cells} of "
      + "{table.row_totals.size * table.column_totals.size} cells\n"

  hidden_reports = figure(table.hidden_reports, table.min_crowd)
  cells = table.rows.categories.size * table.columns.categories.size
  note = "hidden: {hidden_reports} reports, in {table.hidden_cells} of {cells} cells\n"
  aligned(words(table)) + note
}

// Returns the words on each of a table's lines.
fn words(table: Table) -> List<List<Text>> {
  spec height = table.rows.categories.size
  claim result.size == height + 2
  claim result[0]
    == ["{table.rows.attribute.name}/{table.columns.attribute.name}"]
      + table.columns.categories
      + ["total"]
  claim every row, label in table.rows.categories {
    spells(result[row + 1], label, table.cells[row], table.row_totals[row])
  }

  claim result[height + 1].size == table.column_totals.size + 2
    and result[height + 1][0] == "total"
    and (every column, total in table.column_totals { result[height + 1][column + 1] == "{total}" })
    and result[height + 1][table.column_totals.size + 1] == "{table.total}"

  Table { min_crowd, rows, columns, .. } = table
  top = ["{rows.attribute.name}/{columns.attribute.name}"] + columns.categories + ["total"]
  middle = List.filled_by(
    rows.categories.size,
    row => row_words(rows.categories[row], table.cells[row], table.row_totals[row], min_crowd),
  )
  totals = table.column_totals.map(total => figure(total, min_crowd))
  bottom = ["total"] + totals + [figure(table.total, min_crowd)]
  [top] + middle + [bottom]
}

fn row_words(label: Str, cells: [Cell], total: Int, min_crowd: MinCrowd) -> List<Text> {
  proved require tables.is_safe_line(cells, total, min_crowd)
  claim spells(result, label, cells, total)

  figures = cells.map(cell => cell.map(count => figure(count, min_crowd)) else hidden_mark)
  ["{label}"] + figures + [figure(total, min_crowd)]
}

// Whether a line is a label, then each cell's count or a star, and then a total.
spec fn spells(line: [Text], label: Str, cells: [Cell], total: Int) -> Bool {
  line.size == cells.size + 2
    and line[0] == label
    and line[cells.size + 1] == "{total}"
    and every column, cell in cells {
      if cell is some(count) { line[column + 1] == "{count}" } else { line[column + 1] == "*" }
    }
}

// The proofs stop here: that this only adds spaces and line ends is tested.
fn aligned(lines: [List<Text>]) -> Text {
  unicode.format_table(
    lines,
    [unicode.Align.left] + List.filled(lines[0].size - 1, unicode.Align.right),
  )
}
