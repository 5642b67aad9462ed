// Counts the reports that named a pair that doesn't exist, and says whether readers may be told.
//
// They're all in the device table's row for "other", and in the columns of certain systems. So a
// reader can subtract their number from those cells, or use it to narrow down the hidden ones.
import ./category { Category, other }
import ./crowd { is_safe, is_small }
import ./hiding { Pool, Spot }
import ./report { Group, can_mismatch, is_impossible, is_ruled_out }
import ./tables { Table }
import ./vocabulary

// Returns none if the number would give away a small group beside this device table. That would
// tell a reader of at least one, so where even that is too much, zero is withheld too.
pub fn publishable_count(groups: [Group], table: Table) -> Int? {
  proved require table.rows.divides(groups, table.min_crowd)
  proved require table.columns.divides(groups, table.min_crowd)

  // A number is the true count, and isn't a small group.
  spec truth = groups.sum(group => if is_impossible(group.report.os, group.report.device) {
    group.size
  } else {
    0
  })

  claim if result is some(number) { number == truth and is_safe(number, table.min_crowd) }

  // Zero is given unless the table has to leave open that there were none.
  claim if truth == 0 {
    (result is none)
      == (table.rows.categories.has("other")
        and not pool_of(groups, table).can_reveal_at_least_one(table.min_crowd))
  }

  // A number doesn't help a reader to find a small group in the table.
  claim if result is some(number) and number > 0 {
    pool_of(groups, table).leaves_room(number, table.min_crowd)
  }

  // If the table hides nothing, it's given unless it or what it leaves over is a small group.
  claim if result is none and truth >= table.min_crowd and hidden_spots(table).is_empty() {
    not is_safe(pool_of(groups, table).true_size() - truth, table.min_crowd)
  }

  mismatched = count(groups)
  if is_small(mismatched, table.min_crowd) { return none }

  // With no row for them, the table itself shows that there were none.
  if mismatched == 0 and not table.rows.categories.has(other) { return 0 }

  pool = pool_of(groups, table)
  can_reveal = if mismatched == 0 {
    pool.can_reveal_at_least_one(table.min_crowd)
  } else {
    pool.can_reveal(mismatched, table.min_crowd)
  }

  if can_reveal { mismatched } else { none }
}

fn count(groups: [Group]) -> Int {
  groups.sum(group => if is_ruled_out(group.report.os, group.report.device) {
    group.size
  } else {
    0
  })
}

// Returns the table's true counts and hidden cells, and where a mismatched report could be.
fn pool_of(groups: [Group], table: Table) -> Pool {
  proved require table.rows.divides(groups, table.min_crowd)
  proved require table.columns.divides(groups, table.min_crowd)
  claim identical(result.counts, tables.tabulate(table.rows, table.columns, groups))
  claim identical(result.hidden, hidden_spots(table))
  claim 0 <= result.row < table.rows.categories.size
    and table.rows.categories[result.row] == "other"

  labels = table.columns.categories
  Pool {
    counts: tables.tabulate(table.rows, table.columns, groups),
    hidden: hidden_spots(table),
    row: table.rows.categories.find(other) else panic("mismatched reports count as other"),
    columns: List.filled_by(labels.size, at => at).filter(at => could_have_any(labels[at], labels)),
  }
}

// Whether a reader would look for a mismatched report in this column. A system is only in "other"
// if the rest of its family has no column.
fn could_have_any(label: Str, labels: [Category]) -> Bool {
  if label != other { return can_mismatch(label) }
  vocabulary.systems.any(system => can_mismatch(system) and not labels.has("{system}.{other}"))
}

fn hidden_spots(table: Table) -> Set<Spot> {
  claim every spot: Spot { result.has(spot) == is_hidden(table, spot) }

  var spots = Set<Spot>()
  for row, line in table.cells {
    for column, cell in line {
      invariant every spot: Spot {
        spots.has(spot) == (spot < (row, column) and is_hidden(table, spot))
      }

      if cell is none { spots.add((row, column)) }
    }
  }

  spots
}

// ## Terms for claims

spec fn is_hidden(table: Table, spot: Spot) -> Bool {
  0 <= spot.0 < table.cells.size
    and 0 <= spot.1 < table.cells[spot.0].size
    and table.cells[spot.0][spot.1] is none
}
