// Hides a table's small cells, and enough others that the totals don't give them away.
//
// Cells are always hidden four at a time, at the corners of a rectangle. Reports can be moved from
// one of its diagonals to the other without changing any total, so no amount of adding and
// subtracting rows and columns can work out a corner. More rectangles are hidden until it can't
// show that any cell is small either. A cell that readers know to be empty is never a corner.
part hiding_floors, hiding_guesses, hiding_proofs

import ./crowd { MinCrowd, is_safe, is_small }

// A cell's row and column.
pub type Spot = (Int, Int)

// A table's true counts. A cell with no reports needn't have an entry.
pub data Counts {
  height: Size,
  width: Size,
  cells: Map<Spot, Size>,
  // Readers know that these are empty, so hiding one would protect nothing.
  ruled_out: Set<Spot> = Set(),
}

// A small cell needs more cover, and each rectangle that would do has a corner that's ruled out.
pub type NoCover {}

fn Counts.at(self, spot: Spot) -> Size { @cells.get(spot) else 0 }

fn Counts.row(self, row: Int) -> List<Spot> {
  claim result == @row_spots(row)

  List.filled_by(@width, column => (row, column))
}

fn Counts.column(self, column: Int) -> List<Spot> {
  claim result == @column_spots(column)

  List.filled_by(@height, row => (row, column))
}

// A table that's safe to publish with all of its totals. Other modules can't read a hidden count.
pub type Protected { counts: Counts, hidden: Set<Spot> }

// Every row and every column has to add up to a crowd, as it does after merging.
pub fn protect(counts: Counts, min_crowd: MinCrowd) -> Protected {
  proved require counts.has_safe_totals(min_crowd)
  claim terminates
  claim succeeds or not counts.ruled_out.is_empty()
  claim fails or identical(result.counts, counts)

  // A published cell has its true count, which is zero or a crowd.
  claim fails or every row in 0..counts.height {
    every column in 0..counts.width {
      if result.cell(row, column) is some(shown) {
        shown == counts.true_count((row, column)) and (shown == 0 or shown >= min_crowd)
      }
    }
  }

  // A cell that's ruled out is never hidden.
  claim fails or every spot in counts.ruled_out { not result.hidden.has(spot) }

  // No row or column has exactly one hidden cell.
  claim fails or every row in 0..counts.height { result.hidden_cells(counts.row_spots(row)) != 1 }

  claim fails
    or every column in 0..counts.width { result.hidden_cells(counts.column_spots(column)) != 1 }

  // A total less its published cells never leaves a small group.
  claim fails
    or every row in 0..counts.height { is_safe(result.remainder(counts.row_spots(row)), min_crowd) }

  claim fails or every column in 0..counts.width {
    is_safe(result.remainder(counts.column_spots(column)), min_crowd)
  }

  // For all that the published numbers say, any one small cell could be a crowd. So no way of
  // adding and subtracting them shows that a cell, or a group of cells, is small.
  claim fails or every spot: Spot {
    if counts.is_inside(spot) and not is_safe(counts.true_count(spot), min_crowd) {
      could_be_a_crowd(counts, result.hidden, spot, min_crowd)
    }
  }

  // Each hidden cell is a corner of a hidden rectangle, around which a report could be moved.
  claim fails or is_all_rectangles(counts, result.hidden)

  // Nothing is hidden unless some cell is small.
  claim counts.has_small_cell(min_crowd) or (succeeds and result.hidden.is_empty())

  // Nothing is added to the cover for the rows and columns, unless that leaves a cell in doubt.
  claim if cover_lines(counts, min_crowd) returns line_cover {
    if is_all_covered(counts, min_crowd, line_cover) {
      succeeds and identical(result.hidden, line_cover)
    }
  }

  // The finished table has at most four hidden cells for each small one, four for each thin row or
  // column, and four for each report that a small cell lacks.
  claim fails
    or result.hidden.size
      <= 4 * (
        counts.small_cells(min_crowd) + counts.thin_lines(min_crowd)
          + counts.lacking_reports(min_crowd)
      )

  // That can be all of a small table. So each extra rectangle also has to be for a small cell that
  // was still in doubt, and none can follow once they all have room.
  claim fails or is_needed_cover(counts, cover_lines(counts, min_crowd), result.hidden, min_crowd)

  var hidden = cover_lines(counts, min_crowd)
  spec for_lines = hidden
  cover_small_cells(counts, min_crowd, edit hidden)
  proof hiding_more_exposes_no_line(counts, for_lines, hidden, min_crowd)

  table = Protected { counts, hidden }
  proof rectangles_leave_no_cell_alone(table)

  // `cover_remainders` added up a line's hidden cells, while a reader subtracts its shown cells
  // from its total. The lemma says that both give the same number, for a row or a column.
  prove every row in 0..counts.height {
    is_safe(table.remainder(counts.row_spots(row)), min_crowd)
  } by {
    remainder_is_hidden_reports(table, counts.row_spots(row))
  }

  prove every column in 0..counts.width {
    is_safe(table.remainder(counts.column_spots(column)), min_crowd)
  } by {
    remainder_is_hidden_reports(table, counts.column_spots(column))
  }

  table
}

// Hides the small cells, and enough others that no one row or column leaves a small group.
fn cover_lines(counts: Counts, min_crowd: MinCrowd) -> Set<Spot> {
  proved require counts.has_safe_totals(min_crowd)
  claim succeeds or not counts.ruled_out.is_empty()
  claim fails
    or (is_all_rectangles(counts, result) and hides_small_cells(counts, result, min_crowd))
  claim fails or exposes_no_line(counts, result, min_crowd)
  claim counts.has_small_cell(min_crowd) or (succeeds and result.is_empty())

  // It hides at most four cells for each small one, and four for each row or column whose small
  // cells may need more cover. A lone small cell with no empty one in line costs just the four.
  claim fails or result.size <= 4 * (counts.small_cells(min_crowd) + counts.thin_lines(min_crowd))

  var hidden = hide_small_cells(counts, min_crowd)
  proof exposed_lines_are_thin(counts, hidden, min_crowd)
  cover_remainders(counts, min_crowd, edit hidden)
  hidden
}

fn hide_small_cells(counts: Counts, min_crowd: MinCrowd) -> Set<Spot> {
  proved require counts.has_safe_totals(min_crowd)
  claim succeeds or not counts.ruled_out.is_empty()
  claim fails
    or (is_all_rectangles(counts, result) and hides_small_cells(counts, result, min_crowd))
  claim fails or result.size <= 4 * counts.small_cells(min_crowd)
  claim counts.has_small_cell(min_crowd) or (succeeds and result.is_empty())

  var hidden = Set<Spot>()
  for row in 0..counts.height {
    invariant hidden.size <= 4 * counts.small_cells_above(row, min_crowd)

    for column in 0..counts.width {
      invariant is_all_rectangles(counts, hidden)
        and (counts.has_small_cell(min_crowd) or hidden.is_empty())
      invariant hidden.size
        <= 4 * (
          counts.small_cells_above(row, min_crowd)
            + counts.small_cells_before(row, column, min_crowd)
        )
      invariant every spot: Spot {
        if counts.is_inside(spot) and spot < (row, column) {
          is_safe(counts.true_count(spot), min_crowd) or hidden.has(spot)
        }
      }

      if is_small(counts.at((row, column)), min_crowd) and not hidden.has((row, column)) {
        proof small_cell_has_a_rectangle(counts, (row, column), min_crowd)
        if not can_hide(counts, (row, column)) { fail NoCover {} }
        hide(counts, min_crowd, edit hidden, (row, column))
      }
    }
  }

  hidden
}

// Each round hides a crowd in a row or a column that was exposed, and exposes no other.
fn cover_remainders(counts: Counts, min_crowd: MinCrowd, edit hidden: Set<Spot>) {
  proved require counts.has_safe_totals(min_crowd)
  proved require is_all_rectangles(counts, hidden) and hides_small_cells(counts, hidden, min_crowd)
  claim succeeds or not counts.ruled_out.is_empty()
  claim is_all_rectangles(counts, hidden)
  claim fails or exposes_no_line(counts, hidden, min_crowd)
  claim hidden.size <= (old hidden).size + 4 * exposed_lines(counts, old hidden, min_crowd)
  claim if (old hidden).is_empty() { succeeds and hidden.is_empty() }

  spec most_hidden = hidden.size + 4 * exposed_lines(counts, hidden, min_crowd)
  while next_to_hide(counts, min_crowd, hidden) is some(spot) {
    invariant hidden.size + 4 * exposed_lines(counts, hidden, min_crowd) <= most_hidden
    decreases exposed_lines(counts, hidden, min_crowd)

    spec before = hidden
    hide(counts, min_crowd, edit hidden, spot)
    proof hiding_a_crowd_covers_a_line(counts, before, hidden, spot, min_crowd)
  }
}

// A total less its published cells gives the sum of the hidden ones. If that's a small group in
// some row or column, this returns another cell to hide there.
fn next_to_hide(counts: Counts, min_crowd: MinCrowd, hidden: Set<Spot>) -> Spot? {
  proved require counts.has_safe_totals(min_crowd)
  claim succeeds or not counts.ruled_out.is_empty()
  claim if succeeds and result is some(spot) { counts.is_inside(spot) and counts.at(spot) > 0 }
  claim if succeeds and result is some(spot) { is_next_cover(counts, hidden, spot, min_crowd) }
  claim if succeeds and result is none { exposes_no_line(counts, hidden, min_crowd) }
  claim if hidden.is_empty() { succeeds and result is none }

  for row in 0..counts.height {
    line = counts.row(row)
    if is_small(hidden_sum(counts, hidden, line), min_crowd) {
      proof exposed_row_has_rectangles(counts, hidden, row, min_crowd)
      return smallest_shown(counts, hidden, line)
    }
  }

  for column in 0..counts.width {
    line = counts.column(column)
    if is_small(hidden_sum(counts, hidden, line), min_crowd) {
      proof exposed_column_has_rectangles(counts, hidden, column, min_crowd)
      return smallest_shown(counts, hidden, line)
    }
  }

  none
}

fn hidden_sum(counts: Counts, hidden: Set<Spot>, line: [Spot]) -> Int {
  claim result == hidden_reports(counts, hidden, line)

  line.sum(spot => if hidden.has(spot) { counts.at(spot) } else { 0 })
}

// Returns the smallest cell in a line that has reports and can still be hidden.
fn smallest_shown(counts: Counts, hidden: Set<Spot>, line: [Spot]) -> Spot {
  proved require hidden_reports(counts, hidden, line) < counts.total(line)
  claim fails or (line.has(result) and is_smallest_shown(counts, hidden, line, result))
  claim succeeds or any spot in line {
    not hidden.has(spot) and counts.true_count(spot) > 0 and not has_a_rectangle(counts, spot)
  }

  shown = line.filter(spot => counts.at(spot) > 0 and not hidden.has(spot))
  shown.filter(spot => can_hide(counts, spot)).min_by(spot => counts.at(spot)) else fail NoCover {}
}

fn can_hide(counts: Counts, spot: Spot) -> Bool {
  claim result == has_a_rectangle(counts, spot)

  for row in 0..counts.height {
    for column in 0..counts.width {
      if is_ambiguous(counts, spot, (row, column)) { return true }
    }
  }

  false
}

// Hides a cell that has reports, along with the three others that cost the least to protect it.
fn hide(counts: Counts, min_crowd: MinCrowd, edit hidden: Set<Spot>, spot: Spot) {
  proved require counts.is_inside(spot)
  proved require not hidden.has(spot) and has_a_rectangle(counts, spot)
  proved require not is_safe(counts.true_count(spot), min_crowd)
    or is_next_cover(counts, hidden, spot, min_crowd)
  claim hidden.has(spot) and every earlier in old hidden { hidden.has(earlier) }
  claim if is_all_rectangles(counts, old hidden) { is_all_rectangles(counts, hidden) }
  claim hidden.size <= (old hidden).size + 4

  // It hides nothing but the corners of the cheapest rectangle.
  claim any far in hidden {
    is_cheapest(counts, old hidden, spot, far, min_crowd) and every cell in hidden {
      (old hidden).has(cell)
        or ((cell.0 == spot.0 or cell.0 == far.0) and (cell.1 == spot.1 or cell.1 == far.1))
    }
  }

  cheapest = cheapest_far_corner(counts, min_crowd, hidden, spot)

  // So the panic is never reached.
  prove cheapest is not none

  far_corner = cheapest else panic("the cell has a rectangle")
  hide_corners(counts, edit hidden, spot, far_corner)
}

fn hide_corners(counts: Counts, edit hidden: Set<Spot>, near: Spot, far: Spot) {
  proved require counts.is_inside(near)
    and counts.is_inside(far)
    and can_move_a_report(counts, near, far)
  claim if is_all_rectangles(counts, old hidden) { is_all_rectangles(counts, hidden) }
  claim every cell: Spot {
    hidden.has(cell)
      == ((old hidden).has(cell)
        or ((cell.0 == near.0 or cell.0 == far.0) and (cell.1 == near.1 or cell.1 == far.1)))
  }

  claim hidden.size <= (old hidden).size + 4
  claim hidden.size > (old hidden).size or identical(hidden, old hidden)

  hidden.add(near)
  hidden.add((near.0, far.1))
  hidden.add((far.0, near.1))
  hidden.add(far)
}

// What it costs to hide some cells. The fields are compared in order.
data Cost {
  // A reader may guess that a cell is empty, as for iOS on x86, so it's the worst cover.
  empty_cells: Int = 0,
  // These two count only what would otherwise be published.
  lost_cells: Int = 0,
  lost_reports: Int = 0,
}

Cost is Ordered

fn Cost.add_cell(edit self, count: Size, is_hidden_anyway: Bool) {
  if count == 0 { @empty_cells += 1 }
  if not is_hidden_anyway {
    @lost_cells += 1
    @lost_reports += count
  }
}

fn rectangle_cost(
  counts: Counts,
  min_crowd: MinCrowd,
  hidden: Set<Spot>,
  near: Spot,
  far: Spot,
) -> Cost {
  claim result.parts() == cost_of(counts, hidden, near, far, min_crowd)

  var cost = Cost {}
  for corner in [(near.0, far.1), (far.0, near.1), far] {
    count = counts.at(corner)
    cost.add_cell(count, is_small(count, min_crowd) or hidden.has(corner))
  }

  cost
}

fn cheapest_far_corner(
  counts: Counts,
  min_crowd: MinCrowd,
  hidden: Set<Spot>,
  spot: Spot,
) -> Spot? {
  claim if result is some(far) {
    counts.is_inside(far) and can_move_a_report(counts, spot, far)
  }

  claim if has_a_rectangle(counts, spot) { result is not none }
  claim if result is some(far) { is_cheapest(counts, hidden, spot, far, min_crowd) }

  var best: (Cost, Spot)? = none
  for far_row in 0..counts.height {
    for far_column in 0..counts.width {
      invariant is_best_before((far_row, far_column), best, counts, hidden, spot, min_crowd)

      far = (far_row, far_column)
      if not is_ambiguous(counts, spot, far) { continue }

      cost = rectangle_cost(counts, min_crowd, hidden, spot, far)
      if best is not some((least, _)) or cost < least { best = (cost, far) }
    }
  }

  (try best).1
}

// Whether two cells span a rectangle that could hold other counts with the same totals. Counts
// can't be negative, so that takes reports at both ends of a diagonal.
fn is_ambiguous(counts: Counts, near: Spot, far: Spot) -> Bool {
  near.0 != far.0
    and near.1 != far.1
    and ((counts.at(near) > 0 and counts.at(far) > 0)
      or (counts.at((near.0, far.1)) > 0 and counts.at((far.0, near.1)) > 0))
    and is_usable(counts, near, far)
}

fn is_usable(counts: Counts, near: Spot, far: Spot) -> Bool {
  claim result == not has_a_ruled_out_corner(counts, near, far)

  counts.ruled_out.is_empty()
    or [near, (near.0, far.1), (far.0, near.1), far].all(corner => not counts.ruled_out.has(corner))
}

// ## What may be published

// Returns none if the cell is hidden.
pub fn Protected.cell(self, row: Int, column: Int) -> Size? {
  claim (result is none) == @hidden.has((row, column))
  claim (result else 0) == @shown_count((row, column))

  if @hidden.has((row, column)) { none } else { @counts.at((row, column)) }
}

pub fn Protected.cells(self) -> List<List<Size?>> {
  claim result.size == @counts.height
  claim every row, line in result {
    line.size == @counts.width and every column, cell in line { cell == @cell(row, column) }
  }

  List.filled_by(@counts.height, row => List.filled_by(@counts.width, column => @cell(row, column)))
}

pub fn Protected.row_total(self, row: Int) -> Int {
  claim result == @counts.total(@counts.row_spots(row))

  @counts.row(row).sum(spot => @counts.at(spot))
}

pub fn Protected.column_total(self, column: Int) -> Int {
  claim result == @counts.total(@counts.column_spots(column))

  @counts.column(column).sum(spot => @counts.at(spot))
}
