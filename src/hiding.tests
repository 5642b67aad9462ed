import random
import ./reader_model { subsets }

fn counts_of(rows: [List<Int>], ruled_out: [Spot] = []) -> Counts {
  var counts = Counts {
    height: rows.size,
    width: rows[0].size,
    cells: Map(),
    ruled_out: Set.of(ruled_out),
  }

  for row, cells in rows {
    for column, count in cells { counts.cells[(row, column)] = count }
  }

  counts
}

fn protected(rows: [List<Int>], ruled_out: [Spot] = []) -> Protected {
  protect(counts_of(rows, ruled_out), 10)
}

fn picture(rows: [List<Int>], ruled_out: [Spot] = []) -> Text {
  protected(rows, ruled_out)
    .cells()
    .map(row => row.map(cell => cell.map(count => "{count}") else "*").join(" "))
    .join(" / ")
}

test "a table with no small cell is published whole" {
  expect picture([[10, 0], [25, 11]]) == "10 0 / 25 11"
  expect picture([[10, 12]]) == "10 12"
}

test "a small cell is hidden with the three that lose the fewest reports" {
  expect picture([[9, 50, 20], [60, 70, 80], [30, 90, 40]]) == "* 50 * / 60 70 80 / * 90 *"
}

test "small cells protect each other where they can" {
  expect picture([[5, 10, 6], [10, 10, 10], [7, 10, 900]]) == "* 10 * / 10 10 10 / * 10 *"
}

test "an empty cell is used as cover only if nothing else will do" {
  expect picture([[1, 20, 500], [20, 0, 500]]) == "* 20 * / * 0 *"
  expect picture([[1, 20], [20, 0]]) == "* * / * *"
}

test "hidden cells that add up to a small group get more cover" {
  // With only the small cells hidden, the first row's total would show that two cells share 2.
  expect picture([[1, 1, 30, 20], [9, 9, 30, 20]]) == "* * 30 * / * * 30 *"
  expect picture([[1, 9], [1, 9], [30, 30], [20, 20]]) == "* * / * * / 30 30 / * *"
}

test "a cell that links two hidden blocks can't be found by subtracting whole rows" {
  // If only the small cells were hidden, no row or column would have just one. But the first two
  // rows less the first two columns would give the 3.
  expect picture([[5, 5, 20, 20], [5, 5, 3, 20], [20, 20, 5, 5], [20, 20, 5, 5]])
    == "* * * 20 / * * * 20 / 20 20 * * / 20 20 * *"
}

test "a cell that's ruled out isn't cover, even if that would be cheapest" {
  rows: List<List<Int>> = [[1, 20, 500], [20, 0, 0]]
  expect picture(rows) == "* * 500 / * * 0"
  expect picture(rows, ruled_out: [(1, 1)]) == "* 20 * / * 0 *"
}

test "a row's cover passes over a cell that has no rectangle" {
  rows: List<List<Int>> = [[1, 1, 30, 20], [9, 9, 30, 0]]
  expect picture(rows, ruled_out: [(1, 3)]) == "* * * 20 / * * * 0"
}

test "there's no cover if a small cell has no rectangle, or no room for a crowd" {
  rows: List<List<Int>> = each([[1, 20], [20, 0]], [[1, 20], [20, 0], [0, 20]])
  expect protected(rows, ruled_out: [(1, 1)]) fails NoCover {}
}

// ## A reader who subtracts some columns from some rows

// If all the hidden cells of these columns are in these rows, returns how many reports are in the
// rows' other hidden cells. It uses only what's published.
fn found_by_subtracting(table: Protected, rows: [Int], columns: [Int]) -> Int? {
  cells = table.cells()
  for row, line in cells {
    if not rows.has(row) and columns.any(column => line[column] is none) { return none }
  }

  rows.sum(row => table.row_total(row) - cells[row].sum(cell => cell else 0))
    - columns.sum(column => table.column_total(column) - cells.sum(line => line[column] else 0))
}

test "two rows less two columns don't leave a small group" {
  // The 2 and the 3 are all that link the top left block to the bottom right one.
  rows: List<List<Int>> = [[5, 5, 2, 20], [5, 5, 3, 20], [20, 20, 5, 5], [20, 20, 5, 5]]
  expect found_by_subtracting(protected(rows), [0, 1], [0, 1]) is not some(1..=9)
  expect picture(rows) == "* * * 20 / * * * 20 / * 20 * * / 20 20 * *"
}

// ## A reader who tries to work out the hidden cells

type Side = Int where 1 <= it <= 5
type Sample = Int where 0 <= it <= 24

// Makes a table with many empty and small cells, whose rows and columns are all crowds.
fn sample_table(height: Side, width: Side, samples: [Sample; 25]) -> List<List<Int>> {
  var rows = List.filled_by(
    height,
    row => List.filled_by(width, column => max(samples[row * 5 + column] - 8, 0)),
  )
  for row in 0..height {
    if rows[row].sum() < 10 { rows[row][row % width] += 10 }
  }

  for column in 0..width {
    if rows.sum(cells => cells[column]) < 10 { rows[column % height][column] += 10 }
  }

  rows
}

// The published rows, and then the columns.
fn lines(table: Protected) -> List<List<Size?>> {
  rows = table.cells()
  rows + List.filled_by(rows[0].size, column => rows.map(cells => cells[column]))
}

// Whether another table fits the published numbers and differs at this hidden cell. That takes a
// loop through hidden cells that adds a report along a row, and takes one away along a column. The
// loop can be any shape, so this doesn't rely on how the cells were chosen.
fn could_differ(rows: [List<Int>], table: Protected, spot: Spot) -> Bool {
  start = (true, spot.0)
  end = (false, spot.1)
  reaches(rows, table, spot, end, start)
    or (rows[spot.0][spot.1] > 0 and reaches(rows, table, spot, start, end))
}

// A line is `(true, row)` or `(false, column)`.
fn reaches(
  rows: [List<Int>],
  table: Protected,
  avoided: Spot,
  from: (Bool, Int),
  to: (Bool, Int),
) -> Bool {
  var reached = Set.of([from])
  for _ in 0..rows.size + rows[0].size {
    for row, cells in rows {
      for column, count in cells {
        if (row, column) == avoided or table.cell(row, column) is not none { continue }
        if reached.has((true, row)) { reached.add((false, column)) }
        if reached.has((false, column)) and count > 0 { reached.add((true, row)) }
      }
    }
  }

  reached.has(to)
}

test "no small cell can be read or worked out" (height: Side, width: Side, samples: [Sample; 25]) {
  rows = sample_table(height, width, samples)
  table = protected(rows)
  for row, cells in rows {
    for column, count in cells {
      match table.cell(row, column) {
        some(shown) => expect shown == count and (count == 0 or count >= 10)
        none => expect could_differ(rows, table, (row, column))
      }
    }
  }

  totals = List.filled_by(height, row => table.row_total(row))
    + List.filled_by(width, column => table.column_total(column))
  for at, line in lines(table) {
    hidden_cells = line.count(cell => cell is none)
    remainder = totals[at] - line.sum(cell => cell else 0)
    expect if hidden_cells == 0 { remainder == 0 } else { hidden_cells >= 2 and remainder >= 10 }
  }
}

// Makes a table whose cells are empty, tiny or crowds, so that few reports may link hidden blocks.
fn uneven_table(height: Side, width: Side, seed: Int) -> List<List<Int>> {
  var rng = random.new(seed), samples: [Sample; 25] = [0; 25]
  for edit sample in samples { sample = [8, 9, 9, 10, 13, 18, 20, 24][rng.below(8)] }

  sample_table(height, width, samples)
}

fn exposes_a_small_group(table: Protected, height: Side, width: Side) -> Bool {
  subsets(height).any(rows => {
    subsets(width).any(columns => found_by_subtracting(table, rows, columns) is some(1..=9))
  })
}

test "no choice of rows and columns leaves a small group" (seed: Int) {
  (height, width) = each((3, 5), (4, 4), (5, 5))
  expect not exposes_a_small_group(protected(uneven_table(height, width, seed)), height, width)
}

test "ruling out empty cells changes nothing unless one was cover, and exposes nobody" (seed: Int) {
  (height, width) = each((3, 5), (4, 4), (5, 5))
  rows = uneven_table(height, width, seed)
  before = protected(rows)
  empty = before.counts.cells.keys().filter(spot => before.counts.at(spot) == 0)
  expect protected(rows, empty.filter(spot => not before.hidden.has(spot))).hidden == before.hidden

  after = protected(rows, empty) catch _ { return }
  expect not after.hidden.has_any(Set.of(empty)) and not exposes_a_small_group(after, height, width)
}

// ## A reader who wants to see as much as possible

type Place = Int where 0 <= it <= 3
type Small = Int where 1 <= it <= 9

test "a lone small cell costs three others, and no three would lose fewer reports" (
  samples: [Sample; 16],
  row: Place,
  column: Place,
  small: Small,
) {
  var rows = List.filled_by(4, down => List.filled_by(4, across => 10 + samples[down * 4 + across]))
  rows[row][column] = small
  shown = protected(rows).cells().flat_map(cells => cells)
  expect shown.count(cell => cell is none) == 4

  lost = rows.sum(cells => cells.sum()) - shown.sum(cell => cell else 0)
  for down in 0..4 {
    for across in 0..4 {
      if down == row or across == column { continue }
      expect lost <= small + rows[row][across] + rows[down][column] + rows[down][across]
    }
  }
}

test "once the rows and columns are covered, more is hidden only if subtraction calls for it" (
  seed: Int,
) {
  (height, width) = each((3, 5), (4, 4), (5, 5))
  table = protected(uneven_table(height, width, seed))
  hidden = cover_lines(table.counts, 10)
  expect table.hidden == hidden
    or exposes_a_small_group(Protected { counts: table.counts, hidden }, height, width)
}

// ## A reader who's also told that some cells of the first row hold at least so many

fn can_reveal(rows: [List<Int>], take columns: List<Int>, floor: Int) -> Bool {
  table = protected(rows)
  Pool { counts: table.counts, hidden: table.hidden, row: 0, columns }.can_reveal(floor, 10)
}

test "a floor may not leave a small group in the cells that are shown" {
  (reports, is_safe) = each((35, true), (34, false), (26, false), (25, true))
  expect can_reveal([[15, 20, 40]], [0, 1], reports) == is_safe
}

test "a floor may leave a small group that could be a crowd" {
  expect can_reveal([[15, 20], [50, 1]], [0], 12)
}

test "a floor may not take a small cell's room" {
  // The 3 can only grow as the 30 shrinks.
  rows: List<List<Int>> = [[30, 20], [3, 20]]
  expect can_reveal(rows, [0], 23) and not can_reveal(rows, [0], 24)

  // The 20 can make up for it, if that's under the floor too.
  expect can_reveal(rows, [0, 1], 50)
}

test "a floor may not show that a hidden cell is empty" {
  // The 5s have room among themselves, but the 0 has a report only if the 20 beside it loses one.
  counts = counts_of([[20, 0, 0], [20, 5, 5], [0, 5, 5]])
  hidden = Set.of([(0, 0), (0, 1), (1, 0), (1, 1), (1, 2), (2, 1), (2, 2)])
  pool = Pool { counts, hidden, row: 0, columns: [0] }
  expect pool.can_reveal(floor: 10, min_crowd: 10) and not pool.can_reveal(floor: 20, min_crowd: 10)
}

test "a floor of one may not take the room from a cell that really is a crowd" {
  // The true counts are below the floor, and the 10 has to shrink if the 0 above it grows.
  hidden = Set.of([(0, 0), (0, 1), (0, 2), (1, 0), (1, 1), (1, 2)])
  (size, is_safe) = each((10, false), (11, true))
  counts = counts_of([[0, 20, 20], [size, 20, 5]])
  expect Pool { counts, hidden, row: 0, columns: [0] }.can_reveal_at_least_one(10) == is_safe
}

test "a floor is refused just where trying every table shows that it gives too much away" (
  seed: Int,
) {
  var rng = random.new(seed)
  (height, width) = each((2, 4), (3, 3), (4, 3))
  rows = List.filled_by(height, _ => List.filled_by(width, _ => [0, 0, 1, 2, 3, 4][rng.below(6)]))
  counts = counts_of(rows)
  if rows.any(line => is_small(line.sum(), 3)) { return }
  for column in 0..width {
    if is_small(rows.sum(line => line[column]), 3) { return }
  }

  hidden = protect(counts, 3).hidden
  for columns in subsets(width) {
    pool = Pool { counts, hidden, row: 0, columns }
    expect pool.can_reveal_at_least_one(3) != reader_model.learns_too_much_from_one(
      rows,
      hidden.keys().sorted(),
      3,
      table => columns.sum(column => table[0][column]),
    )
    for reports in 1..=columns.sum(column => rows[0][column]) {
      expect pool.can_reveal(reports, 3) == reader_model.keeps_rule_3(
        rows,
        hidden.keys().sorted(),
        3,
        table => columns.sum(column => table[0][column]) - reports,
      )
    }
  }
}
