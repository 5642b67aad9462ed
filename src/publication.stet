// Turns a week's reports into the text that readers get.
import unicode
import server/store
import ./axes { Axis }
import ./crowd { MinCrowd, is_small }
import ./report { Group }
import ./tables { Table }
import ./week { Week }

const hidden_mark = "*"

// All that readers may see of a week. It's saved as the text that they get, so that neither a new
// setting nor a new release can change it.
pub type Publication { pub readonly text: Text }

pub Publication is store.Row

// The two tables have the same columns, and nothing else in common, so neither says anything about
// the other's hidden cells. A third table, of app by device, would.
pub fn publish(week: Week, groups: [Group], min_crowd: MinCrowd) -> Publication {
  heading = "week: {week.name()}\nminimum crowd: {min_crowd}\n"
  total = groups.sum(group => group.size)
  if total < min_crowd {
    return Publication { text: "{heading}withheld: everything, as there were too few reports\n" }
  }

  app = Axis(:app, groups, min_crowd)
  os = Axis(:os, groups, min_crowd)
  device = Axis(:device, groups, min_crowd)
  merged = [app, os, device].map(
    axis => "{figure(axis.merged_reports, min_crowd)} by {axis.attribute.name}"
  )
  summary = "reports: {figure(total, min_crowd)}\nmerged reports: {merged.join(", ")}\n"
  texts = [app, device].map(rows => table_text(Table(rows, os, groups, min_crowd), min_crowd))
  Publication { text: "{heading}{summary}\n{texts.join("\n")}" }
}

// Every count of reports is written by this function.
fn figure(count: Int, min_crowd: MinCrowd) -> Text {
  require not is_small(count, min_crowd)

  "{count}"
}

fn table_text(table: Table, min_crowd: MinCrowd) -> Text {
  Table { rows, columns, .. } = table
  corner = "{rows.attribute.name}/{columns.attribute.name}"
  var lines: List<List<Text>> = [[corner] + columns.categories + ["total"]]
  for row, label in rows.categories {
    figures =
      table.cells[row].map(cell => cell.map(count => figure(count, min_crowd)) else hidden_mark)
    lines.push([label] + figures + [figure(table.row_totals[row], min_crowd)])
  }

  lines.push(
    ["total"] + (table.column_totals + [table.total]).map(count => figure(count, min_crowd))
  )

  width = columns.categories.size
  alignments = [unicode.Align.left] + List.filled(width + 1, unicode.Align.right)
  hidden_reports = figure(table.hidden_reports, min_crowd)
  note = "hidden: {hidden_reports} reports, in {table.hidden_cells} of {rows.categories.size * width} cells\n"
  unicode.format_table(lines, alignments) + note
}
