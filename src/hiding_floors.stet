// Says whether a finished table stays safe beside one more number, which counts some of the reports
// in one row. That gives a reader a floor: the cells they could be in hold at least so many. What
// those cells hold beyond the floor is spare, and a reader may get that group by subtracting.
part of hiding

// A finished table, and the cells of one row that the number's reports could be in.
pub data Pool { counts: Counts, hidden: Set<Spot>, row: Int, columns: List<Int> }

// Returns how many reports a guess puts in the pool's cells.
fn Pool.size(self, guess: Guess = Guess {}) -> Int {
  claim result == @size_with(guess.changes)

  @columns.sum(column => guess.at(@counts, (@row, column)))
}

// Returns whether a reader may be told the number itself. Each small cell must still have room for
// a crowd, and so must the spare reports if they're few, and each hidden cell that's empty must
// have room for a report.
//
// That leaves no hidden cell with just one value. A floor can only fix a cell by being the most
// that the other numbers allow, and what stops its cells from having more is one that's empty.
pub fn Pool.can_reveal(self, floor: Int, min_crowd: MinCrowd) -> Bool {
  proved require @is_inside_table()
  claim if result { @leaves_room(floor, min_crowd) }

  // With nothing hidden, only the spare reports can stand in its way.
  claim if @hidden.is_empty() and is_safe(@true_size() - floor, min_crowd) { result }

  split = Split(self, floor)
  if is_small(@size() - floor, min_crowd) {
    guess = split.fill_up(split.spare_cell(), target: min_crowd)
    if not @fits(floor, guess) or @size(guess) - floor < min_crowd { return false }
  }

  @hidden.all(spot => {
    if @counts.at(spot) >= min_crowd { return true }
    guess = split.fill_up(split.place(spot), target: min_crowd)
    wanted = if @counts.at(spot) == 0 { 1 } else { min_crowd }
    @fits(floor, guess) and guess.at(@counts, spot) >= wanted
  })
}

// Returns whether a reader may learn just that the number isn't zero. That floor of one mustn't
// leave a hidden cell with just one value, or take the room for a crowd from a hidden cell or from
// the spare reports. The true counts are only where the search starts, so every table that looks
// the same to a reader gets the same answer.
pub fn Pool.can_reveal_at_least_one(self, min_crowd: MinCrowd) -> Bool {
  proved require @is_inside_table()

  // It's enough to know whether the pool could hold one report and a crowd beside it.
  without_floor = Split(self, floor: 0)
  fullest = without_floor.fill_up(without_floor.spare_cell(), target: 1 + min_crowd)
  most = @size(fullest)

  // The table shows that there can't be such a report, so there's nothing to learn.
  if most < 1 { return true }

  // As above, a floor fixes a cell just when it's the most that the other numbers allow.
  if most == 1 { return false }

  // The pool had room for a crowd, and no more.
  if most == min_crowd { return false }

  // The true counts may be below the floor, so this search starts from some that aren't.
  filled = Pool { ..self, counts: fullest.applied_to(@counts) }
  split = Split(filled, floor: 1)
  @hidden.all(spot => {
    guess = split.fill_up(split.place(spot), target: min_crowd)
    has_room = guess.at(filled.counts, spot) >= min_crowd
    has_room or not is_covered(@counts, min_crowd, @hidden, spot)
  })
}

fn Guess.applied_to(self, counts: Counts) -> Counts {
  var cells = counts.cells
  for spot, _ in @changes { cells[spot] = @at(counts, spot) }

  Counts { ..counts, cells }
}

// Whether a guess agrees with all that a reader is told. The search only proposes one, so a slip
// there could withhold too much, but never too little.
fn Pool.fits(self, floor: Int, guess: Guess) -> Bool {
  claim if result { @allows(floor, guess.changes) }

  for row in 0..@counts.height {
    if guess.change_in(@counts.row(row)) != 0 { return false }
  }

  for column in 0..@counts.width {
    if guess.change_in(@counts.column(column)) != 0 { return false }
  }

  @size(guess) >= floor and guess.is_unseen(@counts, @hidden)
}

fn Guess.change_in(self, line: [Spot]) -> Int {
  claim result == change_along(@changes, line)

  line.sum(spot => @changes.get(spot) else 0)
}

// A table in which the spare reports are just a cell that can't go below zero, so that the usual
// search respects the floor. The rest of the pool's row moves to a new last row, and a new last
// column lets reports pass between the two:
//
//     pool's row     its cells   .          what the rest hold
//     new row        .           the rest   the spare reports
type Split { pool_row: Int, pool_columns: List<Int>, counts: Counts, hidden: Set<Spot> }

fn Split.new(pool: Pool, floor: Int) -> Split {
  claim result.counts.height == pool.counts.height + 1
    and result.counts.width == pool.counts.width + 1

  Counts { height, width, .. } = pool.counts
  var split = Split {
    pool_row: pool.row,
    pool_columns: pool.columns,
    counts: Counts { height: height + 1, width: width + 1, cells: Map() },
    hidden: Set(),
  }

  rest_cell = (pool.row, width)
  spare_cell = split.spare_cell()
  split.hidden.extend([rest_cell, spare_cell])
  for spot in pool.hidden { split.hidden.add(split.place(spot)) }

  for spot, count in pool.counts.cells {
    place = split.place(spot)
    split.counts.cells[place] = count
    if place != spot { split.counts.cells.get_or_insert(rest_cell, 0) += count }
  }

  split.counts.cells[spare_cell] = pool.size() - floor
  split
}

// Returns where the spare reports are.
fn Split.spare_cell(self) -> Spot { (@counts.height - 1, @counts.width - 1) }

// Returns where one of the real table's cells is.
fn Split.place(self, spot: Spot) -> Spot {
  is_moved = spot.0 == @pool_row and not @pool_columns.has(spot.1)
  if is_moved { (@counts.height - 1, spot.1) } else { spot }
}

// Moves reports into a place, and returns that as a guess about the real table.
fn Split.fill_up(self, place: Spot, target: Int) -> Guess {
  proved require @counts.is_inside(place)

  var guess = Guess {}
  for (row, column), change in fill_up(@counts, @hidden, place, target).changes {
    if column == @counts.width - 1 { continue }
    real_row = if row == @counts.height - 1 { @pool_row } else { row }
    guess.changes.get_or_insert((real_row, column), 0) += change
  }

  guess
}

// ## Terms for claims

pub spec fn Pool.is_inside_table(self) -> Bool {
  0 <= @row < @counts.height and every spot in @hidden { @counts.is_inside(spot) }
}

pub spec fn Pool.true_size(self) -> Int {
  @columns.sum(column => @counts.true_count((@row, column)))
}

spec fn Pool.size_with(self, changes: Map<Spot, Int>) -> Int {
  @columns.sum(column => @counts.true_count((@row, column)) + change_at(changes, (@row, column)))
}

// Whether the changed table has the same totals, shows the same cells, and reaches the floor.
spec fn Pool.allows(self, floor: Int, changes: Map<Spot, Int>) -> Bool {
  keeps_totals(changes, @counts)
    and is_out_of_sight(changes, @counts, @hidden)
    and @size_with(changes) >= floor
}

// Whether a reader who knows the floor can't rule out a crowd in any small group, or a report in
// any hidden cell.
pub spec fn Pool.leaves_room(self, floor: Int, min_crowd: Int) -> Bool {
  (not (0 < @true_size() - floor < min_crowd) or any changes: Map<Spot, Int> {
    @allows(floor, changes) and @size_with(changes) - floor >= min_crowd
  })
    and every spot in @hidden {
      count = @counts.true_count(spot)
      count >= min_crowd or any changes: Map<Spot, Int> {
        @allows(floor, changes)
          and count + change_at(changes, spot) >= if count == 0 { 1 } else { min_crowd }
      }
    }
}
