// The terms that hiding's claims use, and its lemmas. The terms don't call the code that they
// judge.
part of hiding

spec fn Counts.is_inside(self, spot: Spot) -> Bool {
  0 <= spot.0 < @height and 0 <= spot.1 < @width
}

pub spec fn Counts.row_spots(self, row: Int) -> [Spot] {
  range_list(0, @width).map(column => (row, column))
}

pub spec fn Counts.column_spots(self, column: Int) -> [Spot] {
  range_list(0, @height).map(row => (row, column))
}

pub spec fn Counts.true_count(self, spot: Spot) -> Int { @cells.get(spot) else 0 }

pub spec fn Protected.shown_count(self, spot: Spot) -> Int {
  if @hidden.has(spot) { 0 } else { @counts.true_count(spot) }
}

pub spec fn Counts.total(self, line: [Spot]) -> Int { line.sum(spot => @true_count(spot)) }

pub spec fn Counts.has_safe_totals(self, min_crowd: Int) -> Bool {
  (every row in 0..@height { is_safe(@total(@row_spots(row)), min_crowd) })
    and every column in 0..@width { is_safe(@total(@column_spots(column)), min_crowd) }
}

pub spec fn Counts.has_small_cell(self, min_crowd: Int) -> Bool {
  any spot: Spot { not is_safe(@true_count(spot), min_crowd) }
}

pub spec fn Protected.hidden_cells(self, line: [Spot]) -> Int {
  line.count(spot => @hidden.has(spot))
}

// What a reader gets by subtracting a line's published cells from its total.
pub spec fn Protected.remainder(self, line: [Spot]) -> Int {
  @counts.total(line) - line.sum(spot => @shown_count(spot))
}

spec fn hidden_reports(counts: Counts, hidden: Set<Spot>, line: [Spot]) -> Int {
  line.sum(spot => if hidden.has(spot) { counts.true_count(spot) } else { 0 })
}

spec fn has_a_ruled_out_corner(counts: Counts, near: Spot, far: Spot) -> Bool {
  counts.ruled_out.has(near)
    or counts.ruled_out.has((near.0, far.1))
    or counts.ruled_out.has((far.0, near.1))
    or counts.ruled_out.has(far)
}

// Whether two cells span a rectangle, with a report to take from each end of one diagonal, and no
// corner that's ruled out.
spec fn can_move_a_report(counts: Counts, near: Spot, far: Spot) -> Bool {
  diagonal = min(counts.true_count(near), counts.true_count(far))
  other_diagonal = min(counts.true_count((near.0, far.1)), counts.true_count((far.0, near.1)))
  near.0 != far.0
    and near.1 != far.1
    and max(diagonal, other_diagonal) >= 1
    and not has_a_ruled_out_corner(counts, near, far)
}

spec fn has_a_rectangle(counts: Counts, near: Spot) -> Bool {
  any far: Spot {
    counts.is_inside(far) and can_move_a_report(counts, near, far)
  }
}

// Each hidden cell is a corner of such a rectangle, whose other corners are hidden too.
spec fn is_all_rectangles(counts: Counts, hidden: Set<Spot>) -> Bool {
  every near in hidden {
    counts.is_inside(near) and any far in hidden {
      can_move_a_report(counts, near, far)
        and hidden.has((near.0, far.1))
        and hidden.has((far.0, near.1))
    }
  }
}

spec fn hides_small_cells(counts: Counts, hidden: Set<Spot>, min_crowd: Int) -> Bool {
  every spot: Spot {
    if counts.is_inside(spot) {
      is_safe(counts.true_count(spot), min_crowd) or hidden.has(spot)
    }
  }
}

// Whether a line's hidden cells add up to a small group.
spec fn is_exposed(counts: Counts, hidden: Set<Spot>, line: [Spot], min_crowd: Int) -> Bool {
  not is_safe(hidden_reports(counts, hidden, line), min_crowd)
}

spec fn exposes_no_line(counts: Counts, hidden: Set<Spot>, min_crowd: Int) -> Bool {
  (every row in 0..counts.height {
    not is_exposed(counts, hidden, counts.row_spots(row), min_crowd)
  })
    and every column in 0..counts.width {
      not is_exposed(counts, hidden, counts.column_spots(column), min_crowd)
    }
}

spec fn exposed_lines(counts: Counts, hidden: Set<Spot>, min_crowd: Int) -> Int {
  range_list(0, counts.height)
      .count(row => is_exposed(counts, hidden, counts.row_spots(row), min_crowd))
    + range_list(0, counts.width)
      .count(column => is_exposed(counts, hidden, counts.column_spots(column), min_crowd))
}

// ## What a reader can't rule out

spec fn change_at(changes: Map<Spot, Int>, spot: Spot) -> Int { changes.get(spot) else 0 }

spec fn change_along(changes: Map<Spot, Int>, line: [Spot]) -> Int {
  line.sum(spot => change_at(changes, spot))
}

spec fn keeps_totals(changes: Map<Spot, Int>, counts: Counts) -> Bool {
  (every row in 0..counts.height { change_along(changes, counts.row_spots(row)) == 0 })
    and every column in 0..counts.width { change_along(changes, counts.column_spots(column)) == 0 }
}

// Whether only hidden cells change, and none goes below zero.
spec fn is_out_of_sight(changes: Map<Spot, Int>, counts: Counts, hidden: Set<Spot>) -> Bool {
  every spot: Spot {
    change_at(changes, spot) == 0
      or (hidden.has(spot) and counts.true_count(spot) + change_at(changes, spot) >= 0)
  }
}

// Whether some table has the same totals and the same published cells, and a crowd in this cell.
spec fn could_be_a_crowd(counts: Counts, hidden: Set<Spot>, spot: Spot, min_crowd: Int) -> Bool {
  any changes: Map<Spot, Int> {
    keeps_totals(changes, counts)
      and is_out_of_sight(changes, counts, hidden)
      and counts.true_count(spot) + change_at(changes, spot) >= min_crowd
  }
}

spec fn is_move(
  before: Map<Spot, Int>,
  after: Map<Spot, Int>,
  near: Spot,
  far: Spot,
  reports: Int,
) -> Bool {
  every spot: Spot {
    change_at(after, spot)
      == change_at(before, spot)
        + share(spot, near, reports)
        + share(spot, far, reports)
        - share(spot, (near.0, far.1), reports)
        - share(spot, (far.0, near.1), reports)
  }
}

spec fn share(spot: Spot, corner: Spot, reports: Int) -> Int {
  if spot == corner { reports } else { 0 }
}

spec fn line_share(line: [Spot], corner: Spot, reports: Int) -> Int {
  if line.has(corner) { reports } else { 0 }
}

// Whether a rectangle's other diagonal still has reports at both ends.
spec fn can_bring_a_report(counts: Counts, changes: Map<Spot, Int>, near: Spot, far: Spot) -> Bool {
  near.0 != far.0
    and near.1 != far.1
    and counts.true_count((near.0, far.1)) + change_at(changes, (near.0, far.1)) > 0
    and counts.true_count((far.0, near.1)) + change_at(changes, (far.0, near.1)) > 0
    and not has_a_ruled_out_corner(counts, near, far)
}

// ## How much may be hidden

// Whether the search finds room for a crowd in every small cell. That it does so wherever there is
// room is only tested.
spec fn is_all_covered(counts: Counts, min_crowd: MinCrowd, hidden: Set<Spot>) -> Bool {
  every spot: Spot {
    if counts.is_inside(spot) and not is_safe(counts.true_count(spot), min_crowd) {
      is_covered(counts, min_crowd, hidden, spot)
    }
  }
}

spec fn Counts.small_cells_before(self, row: Int, end: Int, min_crowd: Int) -> Int {
  range_list(0, end).count(column => not is_safe(@true_count((row, column)), min_crowd))
}

spec fn Counts.small_cells_above(self, end: Int, min_crowd: Int) -> Int {
  range_list(0, end).sum(row => @small_cells_before(row, @width, min_crowd))
}

spec fn Counts.small_cells(self, min_crowd: Int) -> Int { @small_cells_above(@height, min_crowd) }

// How many more reports it would take to make a crowd of each small cell.
spec fn Counts.lacking_reports(self, min_crowd: Int) -> Int { @lacking_above(@height, min_crowd) }

spec fn Counts.lacking_above(self, end: Int, min_crowd: Int) -> Int {
  range_list(0, end).sum(row => @lacking_before(row, @width, min_crowd))
}

spec fn Counts.lacking_before(self, row: Int, end: Int, min_crowd: Int) -> Int {
  range_list(0, end).sum(column => {
    count = @true_count((row, column))
    if is_safe(count, min_crowd) { 0 } else { min_crowd - count }
  })
}

// Whether `hidden` comes from `start` by adding nothing but needed rectangles, one after another.
spec fn is_needed_cover(
  counts: Counts,
  start: Set<Spot>,
  hidden: Set<Spot>,
  min_crowd: MinCrowd,
) -> Bool {
  decreases hidden.size

  identical(hidden, start) or any before: Set<Spot> {
    before.size < hidden.size
      and is_needed_cover(counts, start, before, min_crowd)
      and any near: Spot {
        any far: Spot {
          adds_a_needed_rectangle(counts, before, hidden, near, far, min_crowd)
        }
      }
  }
}

// Whether just one rectangle is added, at a small cell in which the search found no room for a
// crowd.
spec fn adds_a_needed_rectangle(
  counts: Counts,
  before: Set<Spot>,
  after: Set<Spot>,
  near: Spot,
  far: Spot,
  min_crowd: MinCrowd,
) -> Bool {
  counts.is_inside(near)
    and not is_safe(counts.true_count(near), min_crowd)
    and not is_covered(counts, min_crowd, before, near)
    and every cell: Spot {
      after.has(cell)
        == (before.has(cell)
          or ((cell.0 == near.0 or cell.0 == far.0) and (cell.1 == near.1 or cell.1 == far.1)))
    }
}

// Whether a line has several cells below a crowd, and they add up to a small group.
spec fn Counts.is_thin(self, line: [Spot], min_crowd: Int) -> Bool {
  reports = line.sum(spot => if @true_count(spot) < min_crowd { @true_count(spot) } else { 0 })
  line.count(spot => @true_count(spot) < min_crowd) >= 2 and not is_safe(reports, min_crowd)
}

spec fn Counts.thin_lines(self, min_crowd: Int) -> Int {
  range_list(0, @height).count(row => @is_thin(@row_spots(row), min_crowd))
    + range_list(0, @width).count(column => @is_thin(@column_spots(column), min_crowd))
}

spec fn is_smallest_shown(counts: Counts, hidden: Set<Spot>, line: [Spot], spot: Spot) -> Bool {
  not hidden.has(spot)
    and counts.true_count(spot) > 0
    and has_a_rectangle(counts, spot)
    and every cell in line {
      hidden.has(cell)
        or not (0 < counts.true_count(cell) < counts.true_count(spot))
        or not has_a_rectangle(counts, cell)
    }
}

// Whether this is the smallest cell that's shown and can be hidden, in a row or a column that's
// exposed.
spec fn is_next_cover(counts: Counts, hidden: Set<Spot>, spot: Spot, min_crowd: Int) -> Bool {
  row = counts.row_spots(spot.0)
  column = counts.column_spots(spot.1)
  (is_exposed(counts, hidden, row, min_crowd) and is_smallest_shown(counts, hidden, row, spot))
    or (is_exposed(counts, hidden, column, min_crowd)
      and is_smallest_shown(counts, hidden, column, spot))
}

// The empty cells among a rectangle's other corners, and then the cells and the reports that would
// be published if it weren't hidden.
spec fn cost_of(
  counts: Counts,
  hidden: Set<Spot>,
  near: Spot,
  far: Spot,
  min_crowd: Int,
) -> (Int, Int, Int) {
  corners = [(near.0, far.1), (far.0, near.1), far]
  (
    corners.count(spot => counts.true_count(spot) == 0),
    corners.count(spot => is_safe(counts.true_count(spot), min_crowd) and not hidden.has(spot)),
    corners.sum(spot => if is_safe(counts.true_count(spot), min_crowd) and not hidden.has(spot) {
      counts.true_count(spot)
    } else {
      0
    }),
  )
}

spec fn is_cheapest(
  counts: Counts,
  hidden: Set<Spot>,
  near: Spot,
  far: Spot,
  min_crowd: Int,
) -> Bool {
  every rival: Spot {
    if counts.is_inside(rival) and can_move_a_report(counts, near, rival) {
      cost_of(counts, hidden, near, far, min_crowd)
        <= cost_of(counts, hidden, near, rival, min_crowd)
    }
  }
}

spec fn Cost.parts(self) -> (Int, Int, Int) { (@empty_cells, @lost_cells, @lost_reports) }

// What the search for the cheapest rectangle has found when it reaches `next`.
spec fn is_best_before(
  next: Spot,
  best: (Cost, Spot)?,
  counts: Counts,
  hidden: Set<Spot>,
  near: Spot,
  min_crowd: Int,
) -> Bool {
  is_real = if best is some((cost, far)) {
    counts.is_inside(far)
      and can_move_a_report(counts, near, far)
      and cost.parts() == cost_of(counts, hidden, near, far, min_crowd)
  } else {
    true
  }

  is_real and every rival: Spot {
    if rival < next and counts.is_inside(rival) and can_move_a_report(counts, near, rival) {
      best is some((cost, _)) and cost.parts() <= cost_of(counts, hidden, near, rival, min_crowd)
    }
  }
}

// ## Lemmas

proof fn partners_are_never_alone(table: Protected, line: [Spot]) {
  require every i in 0..line.size {
    if table.hidden.has(line[i]) {
      any j in 0..line.size { j != i and table.hidden.has(line[j]) }
    }
  }

  claim table.hidden_cells(line) != 1
}

proof fn rectangles_leave_no_cell_alone(table: Protected) {
  require is_all_rectangles(table.counts, table.hidden)
  claim every row in 0..table.counts.height {
    table.hidden_cells(table.counts.row_spots(row)) != 1
  } by {
    spec line = table.counts.row_spots(row)
    prove every near in table.hidden {
      if near.0 == row {
        any far in table.hidden { far.0 == row and far.1 != near.1 }
      }
    }

    prove every spot in table.hidden {
      if spot.0 == row { 0 <= spot.1 < line.size and line[spot.1] == spot }
    }

    partners_are_never_alone(table, line)
  }

  claim every column in 0..table.counts.width {
    table.hidden_cells(table.counts.column_spots(column)) != 1
  } by {
    spec line = table.counts.column_spots(column)
    prove every near in table.hidden {
      if near.1 == column {
        any far in table.hidden { far.1 == column and far.0 != near.0 }
      }
    }

    prove every spot in table.hidden {
      if spot.1 == column { 0 <= spot.0 < line.size and line[spot.0] == spot }
    }

    partners_are_never_alone(table, line)
  }
}

proof fn remainder_is_hidden_reports(table: Protected, line: [Spot]) {
  claim table.remainder(line) == hidden_reports(table.counts, table.hidden, line)
}

// An exposed line has no crowd among its hidden cells, and has at least two of them.
proof fn exposed_line_is_thin(table: Protected, line: [Spot], min_crowd: Int) {
  require every spot in line {
    is_safe(table.counts.true_count(spot), min_crowd) or table.hidden.has(spot)
  }

  require table.hidden_cells(line) != 1, is_exposed(table.counts, table.hidden, line, min_crowd)
  claim table.counts.is_thin(line, min_crowd)

  prove every spot in line {
    not table.hidden.has(spot) or table.counts.true_count(spot) < min_crowd
  }
}

proof fn exposed_lines_are_thin(counts: Counts, hidden: Set<Spot>, min_crowd: Int) {
  require is_all_rectangles(counts, hidden), hides_small_cells(counts, hidden, min_crowd)
  claim exposed_lines(counts, hidden, min_crowd) <= counts.thin_lines(min_crowd)

  table = Protected { counts, hidden }
  rectangles_leave_no_cell_alone(table)
  prove every row in 0..counts.height {
    if is_exposed(counts, hidden, counts.row_spots(row), min_crowd) {
      counts.is_thin(counts.row_spots(row), min_crowd)
    }
  } by {
    exposed_line_is_thin(table, counts.row_spots(row), min_crowd)
  }

  prove every column in 0..counts.width {
    if is_exposed(counts, hidden, counts.column_spots(column), min_crowd) {
      counts.is_thin(counts.column_spots(column), min_crowd)
    }
  } by {
    exposed_line_is_thin(table, counts.column_spots(column), min_crowd)
  }
}

// Once a line's small cells are hidden, any other that's hidden is empty or a crowd.
proof fn hiding_more_never_exposes(
  counts: Counts,
  before: Set<Spot>,
  after: Set<Spot>,
  line: [Spot],
  min_crowd: Int,
) {
  require every spot in line {
    is_safe(counts.true_count(spot), min_crowd) or before.has(spot)
  }

  require every spot in before { after.has(spot) }
  claim hidden_reports(counts, after, line) >= min_crowd
    or hidden_reports(counts, after, line) == hidden_reports(counts, before, line)
  claim every spot in line {
    not after.has(spot) or hidden_reports(counts, after, line) >= counts.true_count(spot)
  }
}

proof fn hiding_a_crowd_covers_a_line(
  counts: Counts,
  before: Set<Spot>,
  after: Set<Spot>,
  spot: Spot,
  min_crowd: Int,
) {
  require hides_small_cells(counts, before, min_crowd),
    every earlier in before { after.has(earlier) }
  require counts.is_inside(spot), is_next_cover(counts, before, spot, min_crowd), after.has(spot)
  claim exposed_lines(counts, after, min_crowd) < exposed_lines(counts, before, min_crowd)

  prove every row in 0..counts.height {
    if is_exposed(counts, after, counts.row_spots(row), min_crowd) {
      row != spot.0 and is_exposed(counts, before, counts.row_spots(row), min_crowd)
    }
  } by {
    hiding_more_never_exposes(counts, before, after, counts.row_spots(row), min_crowd)
    prove counts.row_spots(row)[spot.1] == (row, spot.1)
  }

  prove every column in 0..counts.width {
    if is_exposed(counts, after, counts.column_spots(column), min_crowd) {
      column != spot.1 and is_exposed(counts, before, counts.column_spots(column), min_crowd)
    }
  } by {
    hiding_more_never_exposes(counts, before, after, counts.column_spots(column), min_crowd)
    prove counts.column_spots(column)[spot.0] == (spot.0, column)
  }

  fewer_pass(
    counts.height,
    spot.0,
    row => is_exposed(counts, after, counts.row_spots(row), min_crowd),
    row => is_exposed(counts, before, counts.row_spots(row), min_crowd),
  )
  fewer_pass(
    counts.width,
    spot.1,
    column => is_exposed(counts, after, counts.column_spots(column), min_crowd),
    column => is_exposed(counts, before, counts.column_spots(column), min_crowd),
  )
}

proof fn fewer_pass(size: Int, lost: Int, now: fn(Int) -> Bool, earlier: fn(Int) -> Bool) {
  require 0 <= lost < size,
    every i in 0..size {
      if now(i) { i != lost and earlier(i) }
    }

  claim range_list(0, size).count(now) + Int(earlier(lost)) <= range_list(0, size).count(earlier)
}

// A small cell isn't the only one with reports in a line whose total is safe.
proof fn small_cell_has_company(counts: Counts, line: [Spot], at: Int, min_crowd: Int) {
  require 0 <= at < line.size, not is_safe(counts.true_count(line[at]), min_crowd)
  require is_safe(counts.total(line), min_crowd)
  claim any i in 0..line.size { i != at and counts.true_count(line[i]) > 0 }
}

// Its company in its row and in its column are the ends of a diagonal.
proof fn small_cell_has_a_rectangle(counts: Counts, spot: Spot, min_crowd: Int) {
  require counts.has_safe_totals(min_crowd), counts.is_inside(spot)
  require not is_safe(counts.true_count(spot), min_crowd)
  claim if counts.ruled_out.is_empty() { has_a_rectangle(counts, spot) }

  small_cell_has_company(counts, counts.row_spots(spot.0), spot.1, min_crowd)
  small_cell_has_company(counts, counts.column_spots(spot.1), spot.0, min_crowd)
  if counts.row_spots(spot.0).first_where(cell => cell != spot and counts.true_count(cell) > 0)
        is some(across)
      and counts.column_spots(spot.1)
          .first_where(cell => cell != spot and counts.true_count(cell) > 0)
        is some(down) {
    prove if counts.ruled_out.is_empty() { can_move_a_report(counts, spot, (down.0, across.1)) }
  }
}

proof fn exposed_line_has_a_small_cell(
  counts: Counts,
  hidden: Set<Spot>,
  line: [Spot],
  min_crowd: Int,
) {
  claim if is_exposed(counts, hidden, line, min_crowd) {
    any cell in line {
      hidden.has(cell) and not is_safe(counts.true_count(cell), min_crowd)
    }
  }
}

// An exposed line has a small cell. That has company in the line that crosses it, which makes a
// diagonal with the cover.
proof fn exposed_row_has_rectangles(counts: Counts, hidden: Set<Spot>, row: Int, min_crowd: Int) {
  require counts.has_safe_totals(min_crowd), 0 <= row < counts.height

  spec line = counts.row_spots(row)

  require is_exposed(counts, hidden, line, min_crowd)

  claim if counts.ruled_out.is_empty() {
    every spot in line {
      hidden.has(spot) or counts.true_count(spot) == 0 or has_a_rectangle(counts, spot)
    }
  }

  exposed_line_has_a_small_cell(counts, hidden, line, min_crowd)
  if line.first_where(cell => hidden.has(cell) and not is_safe(counts.true_count(cell), min_crowd))
      is some(small) {
    small_cell_has_company(counts, counts.column_spots(small.1), small.0, min_crowd)
  }
}

proof fn exposed_column_has_rectangles(
  counts: Counts,
  hidden: Set<Spot>,
  column: Int,
  min_crowd: Int,
) {
  require counts.has_safe_totals(min_crowd), 0 <= column < counts.width

  spec line = counts.column_spots(column)

  require is_exposed(counts, hidden, line, min_crowd)

  claim if counts.ruled_out.is_empty() {
    every spot in line {
      hidden.has(spot) or counts.true_count(spot) == 0 or has_a_rectangle(counts, spot)
    }
  }

  exposed_line_has_a_small_cell(counts, hidden, line, min_crowd)
  if line.first_where(cell => hidden.has(cell) and not is_safe(counts.true_count(cell), min_crowd))
      is some(small) {
    small_cell_has_company(counts, counts.row_spots(small.0), small.1, min_crowd)
  }
}

// Until a small cell has become a crowd, some other cell in its line has reports left.
proof fn crowded_line_has_a_giver(
  counts: Counts,
  changes: Map<Spot, Int>,
  line: [Spot],
  at: Int,
  min_crowd: Int,
) {
  require 0 <= at < line.size, not is_safe(counts.true_count(line[at]), min_crowd)
  require is_safe(counts.total(line), min_crowd), change_along(changes, line) == 0
  require counts.true_count(line[at]) + change_at(changes, line[at]) < min_crowd
  claim any i in 0..line.size {
    i != at and counts.true_count(line[i]) + change_at(changes, line[i]) > 0
  }

  prove line.sum(spot => counts.true_count(spot) + change_at(changes, spot)) == counts.total(line)
}

proof fn needed_rectangle_is_needed_cover(
  counts: Counts,
  before: Set<Spot>,
  after: Set<Spot>,
  near: Spot,
  far: Spot,
  min_crowd: MinCrowd,
) {
  require adds_a_needed_rectangle(counts, before, after, near, far, min_crowd)
  require after.size > before.size or identical(after, before)
  claim every start: Set<Spot> {
    if is_needed_cover(counts, start, before, min_crowd) {
      is_needed_cover(counts, start, after, min_crowd)
    }
  }
}

proof fn hiding_more_leaves_room(
  counts: Counts,
  before: Set<Spot>,
  after: Set<Spot>,
  min_crowd: Int,
) {
  require every spot in before { after.has(spot) }
  claim every spot: Spot {
    if could_be_a_crowd(counts, before, spot, min_crowd) {
      could_be_a_crowd(counts, after, spot, min_crowd)
    }
  }
}

proof fn hiding_more_exposes_no_line(
  counts: Counts,
  before: Set<Spot>,
  after: Set<Spot>,
  min_crowd: Int,
) {
  require hides_small_cells(counts, before, min_crowd), exposes_no_line(counts, before, min_crowd)
  require every spot in before { after.has(spot) }
  claim exposes_no_line(counts, after, min_crowd)

  prove every row in 0..counts.height {
    not is_exposed(counts, after, counts.row_spots(row), min_crowd)
  } by {
    hiding_more_never_exposes(counts, before, after, counts.row_spots(row), min_crowd)
  }

  prove every column in 0..counts.width {
    not is_exposed(counts, after, counts.column_spots(column), min_crowd)
  } by {
    hiding_more_never_exposes(counts, before, after, counts.column_spots(column), min_crowd)
  }
}

proof fn moving_changes_a_total(
  line: [Spot],
  before: Map<Spot, Int>,
  after: Map<Spot, Int>,
  near: Spot,
  far: Spot,
  reports: Int,
) {
  require is_move(before, after, near, far, reports), line.all_distinct(spot => spot)
  claim change_along(after, line)
    == change_along(before, line)
      + line_share(line, near, reports)
      + line_share(line, far, reports)
      - line_share(line, (near.0, far.1), reports)
      - line_share(line, (far.0, near.1), reports)

  if line.size > 0 {
    moving_changes_a_total(line[..line.size - 1], before, after, near, far, reports)
  }
}

// A line has a corner that gains and one that loses, or neither.
proof fn moving_keeps_totals(
  counts: Counts,
  before: Map<Spot, Int>,
  after: Map<Spot, Int>,
  near: Spot,
  far: Spot,
  reports: Int,
) {
  require is_move(before, after, near, far, reports), keeps_totals(before, counts)
  require counts.is_inside(near), counts.is_inside(far)
  claim keeps_totals(after, counts)

  prove every row in 0..counts.height { change_along(after, counts.row_spots(row)) == 0 } by {
    spec line = counts.row_spots(row)
    prove line[near.1] == (row, near.1) and line[far.1] == (row, far.1)
    moving_changes_a_total(line, before, after, near, far, reports)
  }

  prove every column in 0..counts.width {
    change_along(after, counts.column_spots(column)) == 0
  } by {
    spec line = counts.column_spots(column)
    prove line[near.0] == (near.0, column) and line[far.0] == (far.0, column)
    moving_changes_a_total(line, before, after, near, far, reports)
  }
}
