// A slow, plain reader, who tries every way of filling in a table's hidden cells.

pub type Grid = List<List<Int>>

// Returns every choice among that many rows, or columns.
pub fn subsets(size: Int) -> List<List<Int>> {
  positions = List.filled_by(size, at => at)
  List.filled_by(1 << size, bits => positions.filter(at => ((bits >> at) & 1) == 1))
}

// Returns every table that has the truth's totals, and differs from it only in these cells, which
// are listed row by row.
pub fn fitting_tables(truth: Grid, hidden: [(Int, Int)]) -> List<Grid> {
  var blank = copy truth
  for (row, column) in hidden { blank[row][column] = 0 }

  var tables: List<Grid> = [blank]
  for at, (row, column) in hidden {
    ends_row = not hidden[at + 1..].any(spot => spot.0 == row)
    ends_column = not hidden[at + 1..].any(spot => spot.1 == column)
    var longer = List<Grid>()
    for table in tables {
      in_row = truth[row].sum() - table[row].sum()
      in_column = truth.sum(line => line[column]) - table.sum(line => line[column])
      for count in 0..=min(in_row, in_column) {
        if (ends_row and count != in_row) or (ends_column and count != in_column) { continue }
        longer.push(table)
        longer[longer.size - 1][row][column] = count
      }
    }

    tables = longer
  }

  tables
}

// Whether rule 3 in NOTES.md holds for a reader who learns that `spare` isn't negative, where it's
// the size of one more group.
pub fn keeps_rule_3(
  truth: Grid,
  hidden: [(Int, Int)],
  min_crowd: Int,
  spare: fn(Grid) -> Int,
) -> Bool {
  tables = fitting_tables(truth, hidden).filter(table => spare(table) >= 0)
  (spare(truth) == 0 or tables.any(table => spare(table) >= min_crowd))
    and hidden.all(((row, column)) => {
      count = truth[row][column]
      tables.any(table => table[row][column] != count)
        and (count == 0 or tables.any(table => table[row][column] >= min_crowd))
    })
}

// Whether learning that one of the reports in `pool` is set apart would leave a hidden cell with
// only one value, or take the room for a crowd from a hidden cell or from the rest of the pool.
pub fn learns_too_much_from_one(
  truth: Grid,
  hidden: [(Int, Int)],
  min_crowd: Int,
  pool: fn(Grid) -> Int,
) -> Bool {
  before = fitting_tables(truth, hidden)
  after = before.filter(table => pool(table) >= 1)
  if after.is_empty() { return false }

  rest_loses_room = before.any(table => pool(table) >= min_crowd)
    and not after.any(table => pool(table) - 1 >= min_crowd)
  rest_loses_room or hidden.any(((row, column)) => {
    after.all(table => table[row][column] == after[0][row][column])
      or (before.any(table => table[row][column] >= min_crowd)
        and not after.any(table => table[row][column] >= min_crowd))
  })
}
