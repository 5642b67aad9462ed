// Makes sure that each small cell could be a crowd, as far as a reader can tell.
//
// It isn't enough that every row and column leaves a crowd. Subtracting some columns from some rows
// leaves just the cells that link them to the rest of the table, and those may be a small group.
part of hiding

// Another table with the same totals, as the reports that each cell gains or loses.
type Guess { changes: Map<Spot, Int> = Map() }

fn Guess.at(self, counts: Counts, spot: Spot) -> Int {
  claim result == counts.true_count(spot) + change_at(@changes, spot)

  counts.at(spot) + (@changes.get(spot) else 0)
}

// Moves reports to two opposite corners of a rectangle, from the other two.
fn Guess.move(edit self, near: Spot, far: Spot, reports: Int) {
  claim is_move(old @changes, @changes, near, far, reports)

  @changes.get_or_insert(near, 0) += reports
  @changes.get_or_insert(far, 0) += reports
  @changes.get_or_insert((near.0, far.1), 0) -= reports
  @changes.get_or_insert((far.0, near.1), 0) -= reports
}

fn cover_small_cells(counts: Counts, min_crowd: MinCrowd, edit hidden: Set<Spot>) {
  proved require counts.has_safe_totals(min_crowd) and is_all_rectangles(counts, hidden)
  claim is_all_rectangles(counts, hidden) and every earlier in old hidden { hidden.has(earlier) }
  claim succeeds or not counts.ruled_out.is_empty()
  claim fails or every spot: Spot {
    if counts.is_inside(spot) and not is_safe(counts.true_count(spot), min_crowd) {
      could_be_a_crowd(counts, hidden, spot, min_crowd)
    }
  }

  claim if is_all_covered(counts, min_crowd, old hidden) {
    succeeds and identical(hidden, old hidden)
  }

  claim fails or hidden.size <= (old hidden).size + 4 * counts.lacking_reports(min_crowd)
  claim is_needed_cover(counts, old hidden, hidden, min_crowd)

  for row in 0..counts.height {
    invariant hidden.size <= (old hidden).size + 4 * counts.lacking_above(row, min_crowd)

    for column in 0..counts.width {
      invariant hidden.size
        <= (old hidden).size + 4 * (
          counts.lacking_above(row, min_crowd) + counts.lacking_before(row, column, min_crowd)
        )
      invariant is_needed_cover(counts, old hidden, hidden, min_crowd)
      invariant is_all_rectangles(counts, hidden)
        and every earlier in old hidden { hidden.has(earlier) }
      invariant if is_all_covered(counts, min_crowd, old hidden) { identical(hidden, old hidden) }
      invariant every spot: Spot {
        if counts.is_inside(spot)
            and spot < (row, column)
            and not is_safe(counts.true_count(spot), min_crowd) {
          could_be_a_crowd(counts, hidden, spot, min_crowd)
        }
      }

      if is_small(counts.at((row, column)), min_crowd) {
        spec before = hidden
        cover_small_cell(counts, min_crowd, edit hidden, (row, column))
        proof hiding_more_leaves_room(counts, before, hidden, min_crowd)
      }
    }
  }
}

// Hides more rectangles until there's room for a crowd. At the latest, that's when they bring the
// cell enough of its row's reports and its column's.
fn cover_small_cell(counts: Counts, min_crowd: MinCrowd, edit hidden: Set<Spot>, spot: Spot) {
  proved require counts.has_safe_totals(min_crowd) and is_all_rectangles(counts, hidden)
  proved require counts.is_inside(spot) and not is_safe(counts.true_count(spot), min_crowd)
  claim is_all_rectangles(counts, hidden) and every earlier in old hidden { hidden.has(earlier) }
  claim succeeds or not counts.ruled_out.is_empty()
  claim fails or could_be_a_crowd(counts, hidden, spot, min_crowd)
  claim if is_covered(counts, min_crowd, old hidden, spot) {
    succeeds and identical(hidden, old hidden)
  }

  // Each rectangle brings the cell at least one report.
  claim hidden.size <= (old hidden).size + 4 * (min_crowd - counts.true_count(spot))

  claim every start: Set<Spot> {
    if is_needed_cover(counts, start, old hidden, min_crowd) {
      is_needed_cover(counts, start, hidden, min_crowd)
    }
  }

  (row, column) = spot
  var guess = Guess {}
  while guess.at(counts, spot) < min_crowd and not is_covered(counts, min_crowd, hidden, spot) {
    invariant keeps_totals(guess.changes, counts) and is_out_of_sight(guess.changes, counts, hidden)
    invariant every cell: Spot {
      if (cell.0 == row) != (cell.1 == column) { change_at(guess.changes, cell) <= 0 }
    }

    invariant hidden.size
      <= (old hidden).size
        + 4 * min(change_at(guess.changes, spot), min_crowd - counts.true_count(spot))
    decreases max(min_crowd - counts.true_count(spot) - change_at(guess.changes, spot), 0)

    far = cheapest_cover(counts, min_crowd, hidden, guess, spot)
    spec before = guess.changes
    reports = min(guess.at(counts, (row, far.1)), guess.at(counts, (far.0, column)))
    prove change_at(before, (row, far.1)) <= 0 and change_at(before, (far.0, column)) <= 0
    spec in_doubt = hidden
    hide_corners(counts, edit hidden, spot, far)
    proof needed_rectangle_is_needed_cover(counts, in_doubt, hidden, spot, far, min_crowd)
    guess.move(spot, far, reports)
    proof moving_keeps_totals(counts, before, guess.changes, spot, far, reports)
  }
}

// Returns the far corner of the cheapest rectangle that can bring a cell more reports.
fn cheapest_cover(
  counts: Counts,
  min_crowd: MinCrowd,
  hidden: Set<Spot>,
  guess: Guess,
  spot: Spot,
) -> Spot {
  proved require counts.has_safe_totals(min_crowd) and keeps_totals(guess.changes, counts)
  proved require counts.is_inside(spot) and not is_safe(counts.true_count(spot), min_crowd)
  proved require counts.true_count(spot) + change_at(guess.changes, spot) < min_crowd
  claim succeeds or not counts.ruled_out.is_empty()
  claim fails
    or (counts.is_inside(result) and can_bring_a_report(counts, guess.changes, spot, result))
  claim every rival: Spot {
    if counts.is_inside(rival) and can_bring_a_report(counts, guess.changes, spot, rival) {
      succeeds
        and cost_of(counts, hidden, spot, result, min_crowd)
          <= cost_of(counts, hidden, spot, rival, min_crowd)
    }
  }

  in_row = givers(counts, guess, counts.row(spot.0), spot)
  in_column = givers(counts, guess, counts.column(spot.1), spot)
  far_corners = in_column.flat_map(down => in_row.map(across => (down.0, across.1)))
  prove every cell in in_row {
    counts.is_inside(cell) and cell.0 == spot.0 and cell.1 != spot.1
  }

  prove every cell in in_column {
    counts.is_inside(cell) and cell.1 == spot.1 and cell.0 != spot.0
  }

  prove every far in far_corners {
    in_row.has((spot.0, far.1)) and in_column.has((far.0, spot.1))
  }

  prove every rival: Spot {
    if counts.is_inside(rival) and can_bring_a_report(counts, guess.changes, spot, rival) {
      far_corners.has(rival)
    }
  } by {
    prove counts.row_spots(spot.0)[rival.1] == (spot.0, rival.1)
      and counts.column_spots(spot.1)[rival.0] == (rival.0, spot.1)
    prove in_row.has((spot.0, rival.1)) and in_column.has((rival.0, spot.1))
  }

  usable = far_corners.filter(far => is_usable(counts, spot, far))
  cheapest = usable.min_by(far => rectangle_cost(counts, min_crowd, hidden, spot, far))

  // The whole row and the whole column are crowds, so each has a giver.
  prove if counts.ruled_out.is_empty() { cheapest is not none } by {
    crowded_line_has_a_giver(counts, guess.changes, counts.row_spots(spot.0), spot.1, min_crowd)
    crowded_line_has_a_giver(counts, guess.changes, counts.column_spots(spot.1), spot.0, min_crowd)
    prove in_row.size > 0 and in_column.size > 0
    prove far_corners.has((in_column[0].0, in_row[0].1))
  }

  cheapest else fail NoCover {}
}

// Returns the other cells in a line that still have reports.
fn givers(counts: Counts, guess: Guess, line: [Spot], taker: Spot) -> List<Spot> {
  claim every spot: Spot {
    result.has(spot)
      == (line.has(spot)
        and spot != taker
        and counts.true_count(spot) + change_at(guess.changes, spot) > 0)
  }

  line.filter(spot => spot != taker and guess.at(counts, spot) > 0)
}

// ## Looking for a crowd among the cells that are hidden already

// The search only proposes a table, and this checks it. So a slip in the search could hide too
// much, but never too little.
fn is_covered(counts: Counts, min_crowd: MinCrowd, hidden: Set<Spot>, spot: Spot) -> Bool {
  proved require counts.is_inside(spot)
  claim if result { could_be_a_crowd(counts, hidden, spot, min_crowd) }

  guess = fill_up(counts, hidden, spot, target: min_crowd)
  guess.at(counts, spot) >= min_crowd and guess.is_unseen(counts, hidden)
}

// Whether a guess changes only hidden cells, and takes none below zero.
fn Guess.is_unseen(self, counts: Counts, hidden: Set<Spot>) -> Bool {
  claim if result { is_out_of_sight(@changes, counts, hidden) }

  @changes.all((cell, change) => change == 0 or (hidden.has(cell) and @at(counts, cell) >= 0))
}

// Moves reports into a cell until it has at least the target, or no more can come. This is the
// Edmonds-Karp method for a maximum flow.
fn fill_up(counts: Counts, hidden: Set<Spot>, spot: Spot, target: Int) -> Guess {
  proved require counts.is_inside(spot)
  claim keeps_totals(result.changes, counts)

  var guess = Guess {}

  // Each route brings at least one report.
  for _ in 0..target {
    invariant keeps_totals(guess.changes, counts)

    if guess.at(counts, spot) >= target { break }
    route = shortest_route(counts, hidden, guess, spot) else break
    var near = spot
    for far in route.gainers {
      spec before = guess.changes
      guess.move(near, far, route.reports)
      proof moving_keeps_totals(counts, before, guess.changes, near, far, route.reports)
      near = (spot.0, far.1)
    }
  }

  guess
}

// A cell gains some reports, so another in its column loses them, so another in that one's row
// gains them, and so on, until one in the first cell's row loses them. `gainers` omits the first
// cell.
data Route { gainers: List<Spot>, reports: Int }

// Returns a route that's all hidden cells, and brings some reports.
fn shortest_route(counts: Counts, hidden: Set<Spot>, guess: Guess, spot: Spot) -> Route? {
  proved require counts.is_inside(spot)
  claim if result is some(route) {
    every cell in route.gainers { counts.is_inside(cell) }
  }

  var routes: List<Route> = [Route { gainers: [], reports: Int.max_value() }]
  var has_row = List.filled(counts.height, false), has_column = List.filled(counts.width, false)

  // So marking the cell's own row and column can't panic.
  prove 0 <= spot.0 < has_row.size and 0 <= spot.1 < has_column.size

  has_row[spot.0] = true
  has_column[spot.1] = true

  // Each route ends in a different column.
  for at in 0..counts.width {
    invariant every known in routes {
      every cell in known.gainers { counts.is_inside(cell) }
    }

    route = copy try routes.get(at)
    end = route.gainers.last() else spot
    for row in 0..counts.height {
      if has_row[row] { continue }
      reports = min(route.reports, movable_reports(counts, hidden, guess, (row, end.1)))
      if reports == 0 { continue }

      has_row[row] = true
      for column in 0..counts.width {
        if has_column[column] or not hidden.has((row, column)) { continue }

        has_column[column] = true
        gainers = route.gainers + [(row, column)]
        movable = movable_reports(counts, hidden, guess, (spot.0, column))
        if movable > 0 { return Route { gainers, reports: min(reports, movable) } }
        routes.push(Route { gainers, reports })
      }
    }
  }

  none
}

// Only a hidden cell can give up reports unnoticed.
fn movable_reports(counts: Counts, hidden: Set<Spot>, guess: Guess, spot: Spot) -> Int {
  if hidden.has(spot) { guess.at(counts, spot) } else { 0 }
}
