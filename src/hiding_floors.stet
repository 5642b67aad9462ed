// Says whether a finished table stays safe beside one more number, which counts some of the reports
// in one row. That tells a reader that the cells they could be in hold at least so many.
part of hiding

// These cells of one row hold at least this many reports between them.
pub data Floor { row: Int, columns: List<Int>, reports: Int }

// Returns how many reports the floor's cells have beyond it, which a reader may get by subtracting.
fn Floor.spare(self, counts: Counts, guess: Guess) -> Int {
  claim result == @spare_with(counts, guess.changes)

  @columns.sum(column => guess.at(counts, (@row, column))) - @reports
}

// Returns whether each small cell could still be a crowd, and so could the spare reports if they're
// few, and whether each hidden cell that's empty could still have a report.
//
// That leaves no hidden cell with just one value. A floor can only fix a cell by being the most
// that the other numbers allow, and what stops its cells from having more is one that's empty.
pub fn can_bear(counts: Counts, hidden: Set<Spot>, floor: Floor, min_crowd: MinCrowd) -> Bool {
  proved require 0 <= floor.row < counts.height and every spot in hidden { counts.is_inside(spot) }
  claim if result { floor.leaves_room(counts, hidden, min_crowd) }

  // With nothing hidden, only the spare reports can stand in its way.
  claim if hidden.is_empty() and is_safe(floor.spare_in(counts), min_crowd) { result }

  split = Split(counts, hidden, floor)
  if is_small(floor.spare(counts, Guess {}), min_crowd) {
    guess = split.fill_up((counts.height, counts.width), min_crowd)
    if not fits(counts, hidden, floor, guess) or floor.spare(counts, guess) < min_crowd {
      return false
    }
  }

  hidden.all(spot => {
    if counts.at(spot) >= min_crowd { return true }
    guess = split.fill_up(split.place(spot), min_crowd)
    wanted = if counts.at(spot) == 0 { 1 } else { min_crowd }
    fits(counts, hidden, floor, guess) and guess.at(counts, spot) >= wanted
  })
}

// Returns whether a floor of one report would leave a hidden cell with just one value, or take the
// room for a crowd from a hidden cell or from the spare reports. The true counts are only where the
// search starts, so every table that looks the same to a reader gets the same answer.
pub fn is_cramped_by(counts: Counts, hidden: Set<Spot>, floor: Floor, min_crowd: MinCrowd) -> Bool {
  proved require floor.reports == 1
  proved require 0 <= floor.row < counts.height and every spot in hidden { counts.is_inside(spot) }

  without_floor = Split(counts, hidden, Floor { ..floor, reports: 0 })
  fullest = without_floor.fill_up((counts.height, counts.width), min_crowd + 1)
  most_spare = floor.spare(counts, fullest)

  // The table shows that there can't be such a report.
  if most_spare < 0 { return false }

  // As above, a floor fixes a cell just when it's the most that the other numbers allow.
  if most_spare == 0 { return true }

  // Its cells had room for a crowd, and no more.
  if most_spare == min_crowd - 1 { return true }

  // The true counts may be below the floor, so this search starts from some that aren't.
  filled = fullest.applied_to(counts)
  split = Split(filled, hidden, floor)
  hidden.any(spot => {
    split.fill_up(split.place(spot), min_crowd).at(filled, spot) < min_crowd
      and is_covered(counts, min_crowd, hidden, spot)
  })
}

fn Guess.applied_to(self, counts: Counts) -> Counts {
  var cells = counts.cells
  for spot, _ in @changes { cells[spot] = @at(counts, spot) }

  Counts { ..counts, cells }
}

// Whether a guess agrees with all that a reader is told. The search only proposes one, so a slip
// there could withhold too much, but never too little.
fn fits(counts: Counts, hidden: Set<Spot>, floor: Floor, guess: Guess) -> Bool {
  claim if result { floor.allows(counts, hidden, guess.changes) }

  for row in 0..counts.height {
    if guess.change_in(counts.row(row)) != 0 { return false }
  }

  for column in 0..counts.width {
    if guess.change_in(counts.column(column)) != 0 { return false }
  }

  floor.spare(counts, guess) >= 0
    and guess.changes.all(
      (cell, change) => change == 0 or (hidden.has(cell) and guess.at(counts, cell) >= 0)
    )
}

fn Guess.change_in(self, line: [Spot]) -> Int {
  claim result == change_along(@changes, line)

  line.sum(spot => @changes.get(spot) else 0)
}

// A table in which the floor is just a cell that can't go below zero, so that the usual search
// respects it. The rest of the floor's row moves to a new last row, and a new last column lets
// reports pass between the two:
//
//     floor's row    its cells   .          what the rest hold
//     new row        .           the rest   the spare reports
type Split { floor: Floor, counts: Counts, hidden: Set<Spot> }

fn Split.new(counts: Counts, hidden: Set<Spot>, floor: Floor) -> Split {
  claim result.counts.height == counts.height + 1 and result.counts.width == counts.width + 1

  Counts { height, width, .. } = counts
  var split = Split {
    floor,
    counts: Counts { height: height + 1, width: width + 1, cells: Map() },
    hidden: Set.of([(floor.row, width), (height, width)]),
  }

  for spot in hidden { split.hidden.add(split.place(spot)) }

  for spot, count in counts.cells {
    place = split.place(spot)
    split.counts.cells[place] = count
    if place != spot {
      split.counts.cells.get_or_insert((floor.row, width), 0) += count
    }
  }

  split.counts.cells[(height, width)] = floor.spare(counts, Guess {})
  split
}

// Returns where one of the real table's cells is.
fn Split.place(self, spot: Spot) -> Spot {
  is_moved = spot.0 == @floor.row and not @floor.columns.has(spot.1)
  if is_moved { (@counts.height - 1, spot.1) } else { spot }
}

// Moves reports into a place, and returns that as a guess about the real table.
fn Split.fill_up(self, place: Spot, min_crowd: MinCrowd) -> Guess {
  proved require @counts.is_inside(place)

  var guess = Guess {}
  for (row, column), change in fill_up(@counts, min_crowd, @hidden, place).changes {
    if column == @counts.width - 1 { continue }
    real_row = if row == @counts.height - 1 { @floor.row } else { row }
    guess.changes.get_or_insert((real_row, column), 0) += change
  }

  guess
}

// ## Terms for claims

pub spec fn Floor.spare_in(self, counts: Counts) -> Int {
  @columns.sum(column => counts.true_count((@row, column))) - @reports
}

spec fn Floor.spare_with(self, counts: Counts, changes: Map<Spot, Int>) -> Int {
  @columns.sum(column => counts.true_count((@row, column)) + change_at(changes, (@row, column)))
    - @reports
}

// Whether the changed table has the same totals, shows the same cells, and reaches the floor.
spec fn Floor.allows(self, counts: Counts, hidden: Set<Spot>, changes: Map<Spot, Int>) -> Bool {
  keeps_totals(changes, counts)
    and is_out_of_sight(changes, counts, hidden)
    and @spare_with(counts, changes) >= 0
}

// Whether a reader who knows the floor can't rule out a crowd in any small group, or a report in
// any hidden cell.
pub spec fn Floor.leaves_room(self, counts: Counts, hidden: Set<Spot>, min_crowd: Int) -> Bool {
  (not (0 < @spare_in(counts) < min_crowd) or any changes: Map<Spot, Int> {
    @allows(counts, hidden, changes) and @spare_with(counts, changes) >= min_crowd
  })
    and every spot in hidden {
      count = counts.true_count(spot)
      count >= min_crowd or any changes: Map<Spot, Int> {
        @allows(counts, hidden, changes)
          and count + change_at(changes, spot) >= if count == 0 { 1 } else { min_crowd }
      }
    }
}
