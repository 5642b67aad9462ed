// The terms that hiding's claims use, and its lemmas. The terms don't call the code that they
// judge.
part of hiding

spec fn Counts.is_inside(self, spot: Spot) -> Bool {
  0 <= spot.0 < @height and 0 <= spot.1 < @width
}

spec fn Counts.row_spots(self, row: Int) -> [Spot] {
  range_list(0, @width).map(column => (row, column))
}

spec fn Counts.column_spots(self, column: Int) -> [Spot] {
  range_list(0, @height).map(row => (row, column))
}

spec fn Counts.true_count(self, spot: Spot) -> Int { @cells.get(spot) else 0 }

spec fn Protected.shown_count(self, spot: Spot) -> Int {
  if @hidden.has(spot) { 0 } else { @counts.true_count(spot) }
}

spec fn Counts.total(self, line: [Spot]) -> Int { line.sum(spot => @true_count(spot)) }

spec fn Protected.hidden_cells(self, line: [Spot]) -> Int { line.count(spot => @hidden.has(spot)) }

// What a reader gets by subtracting a line's published cells from its total.
spec fn Protected.remainder(self, line: [Spot]) -> Int {
  @counts.total(line) - line.sum(spot => @shown_count(spot))
}

spec fn hidden_reports(counts: Counts, hidden: Set<Spot>, line: [Spot]) -> Int {
  line.sum(spot => if hidden.has(spot) { counts.true_count(spot) } else { 0 })
}

// Whether two cells span a rectangle, with a report to take from each end of one diagonal.
spec fn can_move_a_report(counts: Counts, near: Spot, far: Spot) -> Bool {
  diagonal = min(counts.true_count(near), counts.true_count(far))
  other_diagonal = min(counts.true_count((near.0, far.1)), counts.true_count((far.0, near.1)))
  near.0 != far.0 and near.1 != far.1 and max(diagonal, other_diagonal) >= 1
}

// Each hidden cell is a corner of such a rectangle, whose other corners are hidden too.
spec fn is_all_rectangles(counts: Counts, hidden: Set<Spot>) -> Bool {
  every near in hidden {
    counts.is_inside(near) and any far in hidden {
      can_move_a_report(counts, near, far)
        and hidden.has((near.0, far.1))
        and hidden.has((far.0, near.1))
    }
  }
}

proof fn partners_are_never_alone(table: Protected, line: [Spot]) {
  require every i in 0..line.size {
    if table.hidden.has(line[i]) {
      any j in 0..line.size { j != i and table.hidden.has(line[j]) }
    }
  }

  claim table.hidden_cells(line) != 1
}

proof fn rectangles_leave_no_cell_alone(table: Protected) {
  require is_all_rectangles(table.counts, table.hidden)
  claim every row in 0..table.counts.height {
    table.hidden_cells(table.counts.row_spots(row)) != 1
  } by {
    spec line = table.counts.row_spots(row)
    prove every near in table.hidden {
      if near.0 == row {
        any far in table.hidden { far.0 == row and far.1 != near.1 }
      }
    }

    prove every spot in table.hidden {
      if spot.0 == row { 0 <= spot.1 < line.size and line[spot.1] == spot }
    }

    partners_are_never_alone(table, line)
  }

  claim every column in 0..table.counts.width {
    table.hidden_cells(table.counts.column_spots(column)) != 1
  } by {
    spec line = table.counts.column_spots(column)
    prove every near in table.hidden {
      if near.1 == column {
        any far in table.hidden { far.1 == column and far.0 != near.0 }
      }
    }

    prove every spot in table.hidden {
      if spot.1 == column { 0 <= spot.0 < line.size and line[spot.0] == spot }
    }

    partners_are_never_alone(table, line)
  }
}

proof fn remainder_is_hidden_reports(table: Protected, line: [Spot]) {
  claim table.remainder(line) == hidden_reports(table.counts, table.hidden, line)
}
