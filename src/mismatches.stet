// Counts the reports that named a pair that doesn't exist, and says whether readers may be told.
//
// They're all in the device table's row for "other", and in the columns of certain systems. So a
// reader can subtract their number from those cells, or use it to narrow down the hidden ones.
import ./category { Category, other }
import ./crowd { is_small }
import ./hiding { Floor, Spot }
import ./report { Group, can_mismatch, is_ruled_out }
import ./tables { Table }

// Returns none if the number would give away a small group beside this device table.
pub fn publishable_count(groups: [Group], table: Table) -> Int? {
  mismatched = groups.sum(group => if is_ruled_out(group.report.os, group.report.device) {
    group.size
  } else {
    0
  })

  if mismatched == 0 { return 0 }
  if is_small(mismatched, table.min_crowd) { return none }

  counts = tables.tabulate(table.rows, table.columns, groups)
  is_safe = hiding.can_bear(counts, hidden_spots(table), floor(table, mismatched), table.min_crowd)
  if is_safe { mismatched } else { none }
}

// Returns what the number tells a reader about the table's cells.
fn floor(table: Table, mismatched: Int) -> Floor {
  labels = table.columns.categories
  Floor {
    row: table.rows.categories.find(other) else panic("mismatched reports count as other"),
    columns: List.filled_by(labels.size, at => at).filter(at => could_have_any(labels[at], labels)),
    reports: mismatched,
  }
}

// Whether a reader would look for a mismatched report in this column. A system is only in "other"
// if the rest of its family has no column.
fn could_have_any(label: Str, labels: [Category]) -> Bool {
  if label != other { return can_mismatch(label) }
  report.systems.any(system => can_mismatch(system) and not labels.has("{system}.{other}"))
}

fn hidden_spots(table: Table) -> Set<Spot> {
  var spots = Set<Spot>()
  for row, line in table.cells {
    for column, cell in line {
      if cell is none { spots.add((row, column)) }
    }
  }

  spots
}
