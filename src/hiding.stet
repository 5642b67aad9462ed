// Hides a table's small cells, and enough others that the totals don't give them away.
//
// Cells are always hidden four at a time, at the corners of a rectangle. Reports can be moved from
// one of its diagonals to the other without changing any total, so no amount of adding and
// subtracting rows and columns can work out a corner.
import ./crowd { MinCrowd, is_small }

// A cell's row and column.
pub type Spot = (Int, Int)

// A table's true counts. A cell with no reports needn't have an entry.
pub data Counts { height: Size, width: Size, cells: Map<Spot, Size> }

fn Counts.at(self, spot: Spot) -> Size { @cells.get(spot) else 0 }

fn Counts.row(self, row: Int) -> List<Spot> { List.filled_by(@width, column => (row, column)) }

fn Counts.column(self, column: Int) -> List<Spot> { List.filled_by(@height, row => (row, column)) }

// A table that's safe to publish with all of its totals. Other modules can't read a hidden count.
pub type Protected { counts: Counts, min_crowd: MinCrowd, hidden: Set<Spot> }

// Every row and every column has to add up to a crowd, as it does after merging.
pub fn protect(take counts: Counts, min_crowd: MinCrowd) -> Protected {
  var hidden = Set<Spot>()
  for row in 0..counts.height {
    for column in 0..counts.width {
      if is_small(counts.at((row, column)), min_crowd) and not hidden.has((row, column)) {
        hide(counts, min_crowd, edit hidden, (row, column))
      }
    }
  }

  while next_to_hide(counts, min_crowd, hidden) is some(spot) {
    hide(counts, min_crowd, edit hidden, spot)
  }

  Protected { counts, min_crowd, hidden }
}

// A total less its published cells gives the sum of the hidden ones. If that's a small group in
// some row or column, this returns another cell to hide there.
fn next_to_hide(counts: Counts, min_crowd: MinCrowd, hidden: Set<Spot>) -> Spot? {
  for row in 0..counts.height {
    line = counts.row(row)
    if is_small(hidden_sum(counts, hidden, line), min_crowd) {
      return smallest_shown(counts, hidden, line)
    }
  }

  for column in 0..counts.width {
    line = counts.column(column)
    if is_small(hidden_sum(counts, hidden, line), min_crowd) {
      return smallest_shown(counts, hidden, line)
    }
  }

  none
}

fn hidden_sum(counts: Counts, hidden: Set<Spot>, line: [Spot]) -> Int {
  line.sum(spot => if hidden.has(spot) { counts.at(spot) } else { 0 })
}

fn smallest_shown(counts: Counts, hidden: Set<Spot>, line: [Spot]) -> Spot {
  shown = line.filter(spot => counts.at(spot) > 0 and not hidden.has(spot))
  shown.min_by(spot => counts.at(spot)) else panic("the whole row or column is a crowd")
}

// Hides a cell that has reports, along with the three others that cost the least to protect it.
fn hide(counts: Counts, min_crowd: MinCrowd, edit hidden: Set<Spot>, spot: Spot) {
  (row, column) = spot
  (far_row, far_column) = cheapest_far_corner(counts, min_crowd, hidden, spot)
    else panic("another row and another column have reports")
  hidden.add((row, column))
  hidden.add((row, far_column))
  hidden.add((far_row, column))
  hidden.add((far_row, far_column))
}

// What it costs to hide some cells. The fields are compared in order.
data Cost {
  // A reader may guess that a cell is empty, as for Windows on a phone, so it's the worst cover.
  empty_cells: Int = 0,
  // These two count only what would otherwise be published.
  lost_cells: Int = 0,
  lost_reports: Int = 0,
}

Cost is Ordered

fn Cost.add_cell(edit self, count: Size, is_hidden_anyway: Bool) {
  if count == 0 { @empty_cells += 1 }
  if not is_hidden_anyway {
    @lost_cells += 1
    @lost_reports += count
  }
}

fn cheapest_far_corner(
  counts: Counts,
  min_crowd: MinCrowd,
  hidden: Set<Spot>,
  spot: Spot,
) -> Spot? {
  (row, column) = spot
  var best: (Cost, Spot)? = none
  for far_row in 0..counts.height {
    for far_column in 0..counts.width {
      far = (far_row, far_column)
      if not is_ambiguous(counts, spot, far) { continue }

      var cost = Cost {}
      for corner in [(row, far_column), (far_row, column), far] {
        count = counts.at(corner)
        cost.add_cell(count, is_small(count, min_crowd) or hidden.has(corner))
      }

      if best is not some((least, _)) or cost < least { best = (cost, far) }
    }
  }

  (try best).1
}

// Whether two cells span a rectangle that could hold other counts with the same totals. Counts
// can't be negative, so that takes reports at both ends of a diagonal.
fn is_ambiguous(counts: Counts, near: Spot, far: Spot) -> Bool {
  near.0 != far.0
    and near.1 != far.1
    and ((counts.at(near) > 0 and counts.at(far) > 0)
      or (counts.at((near.0, far.1)) > 0 and counts.at((far.0, near.1)) > 0))
}

// ## What may be published

// Returns none if the cell is hidden.
pub fn Protected.cell(self, row: Int, column: Int) -> Size? {
  if @hidden.has((row, column)) { none } else { @counts.at((row, column)) }
}

pub fn Protected.row_total(self, row: Int) -> Int { @counts.row(row).sum(spot => @counts.at(spot)) }

pub fn Protected.column_total(self, column: Int) -> Int {
  @counts.column(column).sum(spot => @counts.at(spot))
}
