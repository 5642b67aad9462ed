// The lemmas that carry the claims about axes and about hiding over to a table's figures.
part of tables

spec fn is_tabulation(counts: Counts, rows: Axis, columns: Axis, groups: [Group]) -> Bool {
  counts.height == rows.categories.size
    and counts.width == columns.categories.size
    and every spot: Spot {
      counts.true_count(spot) == reports_at(spot, rows, columns, groups)
        and counts.ruled_out.has(spot) == is_known_empty(spot, rows, columns)
    }
}

proof fn lines_add_up(counts: Counts, rows: Axis, columns: Axis, groups: [Group], min_crowd: Int) {
  require is_tabulation(counts, rows, columns, groups)
  require rows.divides(groups, min_crowd), columns.divides(groups, min_crowd)
  claim every row, name in rows.categories {
    counts.total(counts.row_spots(row)) == rows.reports_in(name, groups)
  } by {
    prove every group in groups {
      any spot in counts.row_spots(row) { columns.is_at(spot.1, group.report) }
    } by {
      if columns.categories.find_where(label => label == columns.label(group.report))
          is some(column) {
        prove columns.is_at(counts.row_spots(row)[column].1, group.report)
      }
    }

    sums.sum_by_parts(
      groups,
      counts.row_spots(row),
      (group, spot) => columns.is_at(spot.1, group.report),
      group => if rows.label(group.report) == name { group.size } else { 0 },
      spot => counts.true_count(spot),
    )
  }

  claim every column, name in columns.categories {
    counts.total(counts.column_spots(column)) == columns.reports_in(name, groups)
  } by {
    prove every group in groups {
      any spot in counts.column_spots(column) { rows.is_at(spot.0, group.report) }
    } by {
      if rows.categories.find_where(label => label == rows.label(group.report)) is some(row) {
        prove rows.is_at(counts.column_spots(column)[row].0, group.report)
      }
    }

    sums.sum_by_parts(
      groups,
      counts.column_spots(column),
      (group, spot) => rows.is_at(spot.0, group.report),
      group => if columns.label(group.report) == name { group.size } else { 0 },
      spot => counts.true_count(spot),
    )
  }
}

// A report keeps its family in every category but "other", which goes with anything.
proof fn known_empty_cells_have_no_reports(rows: Axis, columns: Axis, groups: [Group]) {
  claim every spot: Spot {
    if is_known_empty(spot, rows, columns) { reports_at(spot, rows, columns, groups) == 0 }
  }
}

proof fn totals_add_up(totals: [Int], axis: Axis, groups: [Group], min_crowd: Int) {
  require axis.divides(groups, min_crowd), totals.size == axis.categories.size
  require every at, name in axis.categories { totals[at] == axis.reports_in(name, groups) }
  claim totals.sum() == groups.sum(group => group.size)

  sums.sum_by_parts(
    groups,
    axis.categories,
    (group, name) => axis.label(group.report) == name,
    group => group.size,
    name => axis.reports_in(name, groups),
  )
}

proof fn line_matches(protected: Protected, spots: [Spot], line: [Cell]) {
  require line.size == spots.size
  require every at, spot in spots { line[at] == protected.cell(spot.0, spot.1) }
  claim line.count(cell => cell is none) == protected.hidden_cells(spots)
  claim shown_reports(line) == spots.sum(spot => protected.shown_count(spot))
}

// The note's count is what's left over in each row, added up.
proof fn remainders_add_up(cells: [List<Cell>], totals: [Int], min_crowd: MinCrowd) {
  require cells.size == totals.size
  require every row, line in cells { is_safe(totals[row] - shown_reports(line), min_crowd) }
  claim is_safe(totals.sum() - cells.sum(line => shown_reports(line)), min_crowd)
}
