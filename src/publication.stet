// Turns a week's reports into the text that readers get.
import unicode
import server/store
import ./axes { Axis }
import ./crowd { MinCrowd, is_small }
import ./hiding
import ./report { Group }
import ./week { Week }

const hidden_mark = "*"

// All that readers may see of a week. It's saved as the text that they get, so that neither a new
// setting nor a new release can change it.
pub type Publication { pub readonly text: Text }

pub Publication is store.Row

// The two tables have the same columns, and nothing else in common, so neither says anything about
// the other's hidden cells. A third table, of app by device, would.
pub fn publish(week: Week, groups: [Group], min_crowd: MinCrowd) -> Publication {
  heading = "week: {week.name()}\nminimum crowd: {min_crowd}\n"
  total = groups.sum(group => group.size)
  if total < min_crowd {
    return Publication { text: "{heading}withheld: everything, as there were too few reports\n" }
  }

  app = Axis(:app, groups, min_crowd)
  os = Axis(:os, groups, min_crowd)
  device = Axis(:device, groups, min_crowd)
  merged = [app, os, device].map(
    axis => "{figure(axis.merged_reports, min_crowd)} by {axis.attribute.name}"
  )
  summary = "reports: {figure(total, min_crowd)}\nmerged reports: {merged.join(", ")}\n"
  tables = [app, device].map(rows => table_text(rows, os, groups, min_crowd))
  Publication { text: "{heading}{summary}\n{tables.join("\n")}" }
}

// Every count of reports is written by this function.
fn figure(count: Int, min_crowd: MinCrowd) -> Text {
  require not is_small(count, min_crowd)

  "{count}"
}

fn tabulate(rows: Axis, columns: Axis, groups: [Group]) -> hiding.Counts {
  proved require every group in groups {
    rows.covers(group.report) and columns.covers(group.report)
  }

  var cells = Map<hiding.Spot, Size>()
  for group in groups {
    spot = (rows.position(group.report), columns.position(group.report))
    cells.get_or_insert(spot, 0) += group.size
  }

  hiding.Counts { height: rows.categories.size, width: columns.categories.size, cells }
}

// The note below the table has only what a reader could work out from it. In particular, it doesn't
// say how many of the hidden cells are small.
fn table_text(rows: Axis, columns: Axis, groups: [Group], min_crowd: MinCrowd) -> Text {
  proved require every group in groups {
    rows.covers(group.report) and columns.covers(group.report)
  }

  table = hiding.protect(tabulate(rows, columns, groups), min_crowd)
  height = rows.categories.size
  width = columns.categories.size
  var lines: List<List<Text>> = [
    ["{rows.attribute.name}/{columns.attribute.name}"] + columns.categories + ["total"],
  ]
  var hidden_cells = 0, shown_reports = 0
  for row, label in rows.categories {
    cells = List.filled_by(width, column => table.cell(row, column))
    hidden_cells += cells.count(cell => cell is none)
    shown_reports += cells.sum(cell => cell else 0)
    figures = cells.map(cell => cell.map(count => figure(count, min_crowd)) else hidden_mark)
    lines.push([label] + figures + [figure(table.row_total(row), min_crowd)])
  }

  column_totals = List.filled_by(width, column => table.column_total(column))
  total = column_totals.sum()
  lines.push(["total"] + (column_totals + [total]).map(count => figure(count, min_crowd)))

  alignments = [unicode.Align.left] + List.filled(width + 1, unicode.Align.right)
  hidden_reports = figure(total - shown_reports, min_crowd)
  note = "hidden: {hidden_reports} reports, in {hidden_cells} of {height * width} cells\n"
  unicode.format_table(lines, alignments) + note
}
