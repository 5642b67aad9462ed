// The figures of one published table. The spec's rules are claims on its type, so that no code can
// make a table that breaks them.
part tables_proofs

import ./axes { Axis }
import ./crowd { MinCrowd, is_safe }
import ./hiding { Counts, NoCover, Protected, Spot }
import ./report { Group, is_impossible }
import ./sums

// A hidden cell is none.
pub type Cell = Size?

// It holds nothing that a reader may not see.
pub type Table {
  pub readonly min_crowd: MinCrowd,
  pub readonly rows: Axis,
  pub readonly columns: Axis,
  pub readonly cells: List<List<Cell>>,
  pub readonly row_totals: List<Int>,
  pub readonly column_totals: List<Int>,
  pub readonly total: Int,
  // The note has only what a reader could work out from the table. In particular, it doesn't say
  // how many of the hidden cells are small.
  pub readonly hidden_reports: Int,
  pub readonly hidden_cells: Int,
}
  claim @cells.size == @rows.categories.size and @row_totals.size == @rows.categories.size
  claim @column_totals.size == @columns.categories.size
  claim every line in @cells { line.size == @columns.categories.size }
  // Every row and every column follows the spec's rules.
  claim every row, line in @cells { is_safe_line(line, @row_totals[row], @min_crowd) }
  claim every column, total in @column_totals {
    is_safe_line(column_of(@cells, column), total, @min_crowd)
  }
  // A reader learns nothing from knowing which pairs don't exist, since the table says so too.
  claim every row, line in @cells {
    every column, cell in line {
      if is_known_empty((row, column), @rows, @columns) { cell == 0 }
    }
  }
  // The note agrees with the cells, and neither it nor the total is a small group.
  claim @hidden_reports == @total - @cells.sum(line => shown_reports(line))
  claim @hidden_cells == @cells.sum(line => line.count(cell => cell is none))
  claim is_safe(@total, @min_crowd) and is_safe(@hidden_reports, @min_crowd)

// No cell is small, and nor is the total or what's left of it once they're subtracted. No hidden
// cell is alone.
pub spec fn is_safe_line(line: [Cell], total: Int, min_crowd: Int) -> Bool {
  (every cell in line { is_safe(cell else 0, min_crowd) })
    and is_safe(total, min_crowd)
    and is_safe(total - shown_reports(line), min_crowd)
    and line.count(cell => cell is none) != 1
}

spec fn is_known_empty(spot: Spot, rows: Axis, columns: Axis) -> Bool {
  rows.attribute is :device
    and columns.attribute is :os
    and 0 <= spot.0 < rows.categories.size
    and 0 <= spot.1 < columns.categories.size
    and is_impossible(columns.categories[spot.1], rows.categories[spot.0])
}

spec fn shown_reports(line: [Cell]) -> Int { line.sum(cell => cell else 0) }

spec fn column_of(cells: [List<Cell>], column: Int) -> [Cell] {
  cells.map(line => line.get(column) else none)
}

// Whether each figure that's shown is the number of reports that its labels describe.
pub spec fn Table.adds_up(self, groups: [Group]) -> Bool {
  @total == groups.sum(group => group.size)
    and (every row, name in @rows.categories { @row_totals[row] == @rows.reports_in(name, groups) })
    and (every column, name in @columns.categories {
      @column_totals[column] == @columns.reports_in(name, groups)
    })
    and every row, line in @cells {
      every column, cell in line {
        if cell is some(count) { count == reports_at((row, column), @rows, @columns, groups) }
      }
    }
}

spec fn reports_at(spot: Spot, rows: Axis, columns: Axis, groups: [Group]) -> Int {
  groups.sum(group => if rows.is_at(spot.0, group.report) and columns.is_at(spot.1, group.report) {
    group.size
  } else {
    0
  })
}

// Merges the rows further for as long as there's no cover among the pairs that exist. At the
// latest, there is once "other" is the only row.
pub fn Table.new(rows: Axis, columns: Axis, groups: [Group], min_crowd: MinCrowd) -> Table {
  proved require groups.sum(group => group.size) >= min_crowd
  proved require rows.is_merging_of(groups, min_crowd) and columns.divides(groups, min_crowd)
  claim terminates
  claim result.rows.attribute == rows.attribute and result.rows.is_merging_of(groups, min_crowd)
  claim identical(result.columns, columns)
  claim result.min_crowd == min_crowd and result.adds_up(groups)

  // The cells are those that the hiding step gave, so its claims are about this table too.
  claim if tabulate(result.rows, columns, groups) returns counts {
    counts.has_safe_totals(min_crowd) and result.cells == hiding.protect(counts, min_crowd).cells()
  }

  // Only devices are merged for cover, and only while they have none.
  claim rows.attribute is :device or identical(result.rows, rows)
  claim if hiding.protect(tabulate(rows, columns, groups), min_crowd) returns _ {
    identical(result.rows, rows)
  }

  decreases rows.merges_left()

  Table.with_cover(rows, columns, groups, min_crowd) catch NoCover(_) {
    // allow(deep-input): each call has one category fewer, and an axis lists at most 100.
    Table(rows.coarser(groups, min_crowd), columns, groups, min_crowd)
  }
}

// Makes the table with just these rows, or fails if it has no cover.
fn Table.with_cover(rows: Axis, columns: Axis, groups: [Group], min_crowd: MinCrowd) -> Table {
  proved require groups.sum(group => group.size) >= min_crowd
  proved require rows.divides(groups, min_crowd) and columns.divides(groups, min_crowd)
  claim tabulate(rows, columns, groups).has_safe_totals(min_crowd)
  claim succeeds == (hiding.protect(tabulate(rows, columns, groups), min_crowd) returns _)
  claim succeeds or any spot: Spot { is_known_empty(spot, rows, columns) }
  claim fails or (identical(result.rows, rows) and identical(result.columns, columns))
  claim fails or (result.min_crowd == min_crowd and result.adds_up(groups))
  claim fails or result.cells == hiding.protect(tabulate(rows, columns, groups), min_crowd).cells()

  counts = tabulate(rows, columns, groups)
  proof lines_add_up(counts, rows, columns, groups, min_crowd)
  protected = hiding.protect(counts, min_crowd)
  cells = protected.cells()
  row_totals = List.filled_by(counts.height, row => protected.row_total(row))
  column_totals = List.filled_by(counts.width, column => protected.column_total(column))
  total = row_totals.sum()
  hidden_reports = total - cells.sum(line => line.sum(cell => cell else 0))
  hidden_cells = cells.sum(line => line.count(cell => cell is none))

  prove every row, name in rows.categories { row_totals[row] == rows.reports_in(name, groups) }
  prove every column, name in columns.categories {
    column_totals[column] == columns.reports_in(name, groups)
  }

  prove every row, line in cells { is_safe_line(line, row_totals[row], min_crowd) } by {
    line_matches(protected, counts.row_spots(row), line)
  }

  prove every column, column_total in column_totals {
    is_safe_line(column_of(cells, column), column_total, min_crowd)
  } by {
    line_matches(protected, counts.column_spots(column), column_of(cells, column))
  }

  proof totals_add_up(row_totals, rows, groups, min_crowd)
  proof remainders_add_up(cells, row_totals, min_crowd)

  // Without this, the note's claim needs the prover's longer search.
  prove is_safe(hidden_reports, min_crowd)

  proof known_empty_cells_have_no_reports(rows, columns, groups)
  Table {
    min_crowd,
    rows,
    columns,
    cells,
    row_totals,
    column_totals,
    total,
    hidden_reports,
    hidden_cells,
  }
}

// Returns the true counts, with nothing hidden.
pub fn tabulate(rows: Axis, columns: Axis, groups: [Group]) -> Counts {
  proved require rows.categories.all_distinct(name => name),
    columns.categories.all_distinct(name => name)
  proved require every group in groups {
    rows.covers(group.report) and columns.covers(group.report)
  }

  claim is_tabulation(result, rows, columns, groups)

  var cells = Map<Spot, Size>()
  for at, group in groups {
    invariant every spot: Spot {
      (cells.get(spot) else 0) == reports_at(spot, rows, columns, groups[..at])
    }

    spot = (rows.position(group.report), columns.position(group.report))
    cells.get_or_insert(spot, 0) += group.size
  }

  ruled_out = ruled_out_cells(rows, columns)
  Counts { height: rows.categories.size, width: columns.categories.size, cells, ruled_out }
}

fn ruled_out_cells(rows: Axis, columns: Axis) -> Set<Spot> {
  claim every spot: Spot { result.has(spot) == is_known_empty(spot, rows, columns) }

  var spots = Set<Spot>()
  if rows.attribute is not :device or columns.attribute is not :os { return spots }

  for row, device in rows.categories {
    for column, os in columns.categories {
      invariant every spot: Spot {
        spots.has(spot) == (spot < (row, column) and is_known_empty(spot, rows, columns))
      }

      if report.is_ruled_out(os, device) { spots.add((row, column)) }
    }
  }

  spots
}
