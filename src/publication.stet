// Turns a week's reports into the text that readers get.
import unicode
import server/store
import ./category { Category }
import ./crowd { MinCrowd, is_small }
import ./hiding
import ./merging { Merging }
import ./report { Report }
import ./week { Week }

const hidden_mark = "*"

// All that readers may see of a week. It's saved as the text that they get, so that neither a new
// setting nor a new release can change it.
pub type Publication { pub readonly text: Text }

pub Publication is store.Row

// Identical reports, and how many of them came.
pub data Group { report: Report, size: Size }

// One attribute after merging, as the rows or the columns of a table.
type Axis {
  name: Text,
  value_of: fn(Report) -> Text,
  merging: Merging,
  categories: List<Category>,
  merged_reports: Int,
}

fn Axis.new(
  name: Str,
  take value_of: fn(Report) -> Text,
  groups: [Group],
  min_crowd: MinCrowd,
) -> Axis {
  var counts = merging.Tally()
  for group in groups {
    counts.get_or_insert(value_of(group.report), 0) += group.size
  }

  chosen = merging.choose(counts, min_crowd)
  totals = chosen.totals(counts)
  Axis {
    name,
    value_of,
    merging: chosen,
    categories: totals.keys().sorted_by(category.sort_key),
    merged_reports: totals.filter((label, _) => not category.is_exact(label)).values().sum(),
  }
}

fn Axis.position(self, report: Report) -> Int {
  @categories.find(@merging.category_of(@value_of(report)))
    else panic("the axis was made from these reports")
}

fn app_of(report: Report) -> Text { report.app }

fn os_of(report: Report) -> Text { report.os }

fn device_of(report: Report) -> Text { report.device }

// The two tables have the same columns, and nothing else in common, so neither says anything about
// the other's hidden cells. A third table, of app by device, would.
pub fn publish(week: Week, groups: [Group], min_crowd: MinCrowd) -> Publication {
  heading = "week: {week.name()}\nminimum crowd: {min_crowd}\n"
  total = groups.sum(group => group.size)
  if total < min_crowd {
    return Publication { text: "{heading}withheld: everything, as there were too few reports\n" }
  }

  app = Axis("app", app_of, groups, min_crowd)
  os = Axis("os", os_of, groups, min_crowd)
  device = Axis("device", device_of, groups, min_crowd)
  merged = [app, os, device].map(axis => "{figure(axis.merged_reports, min_crowd)} by {axis.name}")
  summary = "reports: {figure(total, min_crowd)}\nmerged reports: {merged.join(", ")}\n"
  tables = [app, device].map(rows => table_text(rows, os, groups, min_crowd))
  Publication { text: "{heading}{summary}\n{tables.join("\n")}" }
}

// Every count of reports is written by this function.
fn figure(count: Int, min_crowd: MinCrowd) -> Text {
  require not is_small(count, min_crowd)

  "{count}"
}

fn tabulate(rows: Axis, columns: Axis, groups: [Group]) -> hiding.Counts {
  var cells = Map<hiding.Spot, Size>()
  for group in groups {
    spot = (rows.position(group.report), columns.position(group.report))
    cells.get_or_insert(spot, 0) += group.size
  }

  hiding.Counts { height: rows.categories.size, width: columns.categories.size, cells }
}

// The note below the table has only what a reader could work out from it. In particular, it doesn't
// say how many of the hidden cells are small.
fn table_text(rows: Axis, columns: Axis, groups: [Group], min_crowd: MinCrowd) -> Text {
  table = hiding.protect(tabulate(rows, columns, groups), min_crowd)
  height = rows.categories.size
  width = columns.categories.size
  var lines: List<List<Text>> = [["{rows.name}/{columns.name}"] + columns.categories + ["total"]]
  var hidden_cells = 0, shown_reports = 0
  for row, label in rows.categories {
    cells = List.filled_by(width, column => table.cell(row, column))
    hidden_cells += cells.count(cell => cell is none)
    shown_reports += cells.sum(cell => cell else 0)
    figures = cells.map(cell => cell.map(count => figure(count, min_crowd)) else hidden_mark)
    lines.push([label] + figures + [figure(table.row_total(row), min_crowd)])
  }

  column_totals = List.filled_by(width, column => table.column_total(column))
  total = column_totals.sum()
  lines.push(["total"] + (column_totals + [total]).map(count => figure(count, min_crowd)))

  alignments = [unicode.Align.left] + List.filled(width + 1, unicode.Align.right)
  hidden_reports = figure(total - shown_reports, min_crowd)
  note = "hidden: {hidden_reports} reports, in {hidden_cells} of {height * width} cells\n"
  unicode.format_table(lines, alignments) + note
}
