// Counts reports as README.md describes, without the program's code, so that tests can compare.
import ./report { Group, Report }
import ./table_reader { PrintedTable }

// The row or column in which README.md tells a reader to look for a value.
pub fn label_for(value: Str, labels: [Text]) -> Text {
  family = "{value.cut('.').0}.other"
  if labels.has(value) { value } else if labels.has(family) { family } else { "other" }
}

// The pairs that README.md says don't exist.
pub fn is_listed_pair(os: Str, device: Str) -> Bool {
  "{os.cut('.').0} {device.cut('.').0}" is "android desktop" | "ios desktop" | "windows phone"
    | "macos phone" | "macos tablet"
}

pub fn counted_device(report: Report) -> Text {
  if is_listed_pair(report.os, report.device) { "other" } else { report.device }
}

pub fn count_where(groups: [Group], is_counted: fn(Report) -> Bool) -> Int {
  groups.filter(group => is_counted(group.report)).sum(group => group.size)
}

// Returns how many reports belong in each cell of a table, whether or not it shows them.
pub fn true_cells(
  table: PrintedTable,
  groups: [Group],
  row_value: fn(Report) -> Text,
) -> List<List<Int>> {
  table.rows.map(row => table.columns.map(column => count_where(groups, report => {
    label_for(row_value(report), table.rows) == row
      and label_for(report.os, table.columns) == column
  })))
}
