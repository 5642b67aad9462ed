// The stored data, and the rules that every change to it has to follow.
import server/saved_state
import server/store
import ./crowd { MinCrowd }
import ./publication { Publication }
import ./report { Group, Report }
import ./week { Week }

// Identical reports are of one kind. Any number of apps may send each of a week's kinds.
pub const max_kinds = 100_000

// How many reports of each kind came in each week.
pub type KindCounts = Map<(Week, Report), Size>

pub type ClosedWeeks = store.Table<Week, Publication>

pub type State {
  // How many times each report came, in the weeks that haven't closed.
  open: store.Table<(Week, Report), Size> = store.Table(),
  pub readonly closed: ClosedWeeks = store.Table(),
}

pub fn State.new() -> State { State {} }

pub State is store.Tables

pub const database = saved_state.Database<State>.new()

pub State is saved_state.Stored {
  fn rules(before: State, after: State, edit tx: saved_state.Tx) {
    closed_are_fixed = after.closed.all_old_rows(before.closed, _ => false)
    kept_closed_are_fixed = tx.keeps_rule("a closed week never changes", closed_are_fixed)
    proved require kept_closed_are_fixed

    closed_are_over =
      after.closed.all_changes(before.closed, (week, _, _) => week < Week.at(tx.now))
    kept_closed_are_over = tx.keeps_rule("a week isn't published until it's over", closed_are_over)
    proved require kept_closed_are_over

    none_are_left =
      after.closed.all_changes(before.closed, (week, _, _) => after.open.count_under(week) == 0)
    none_are_added = after.open.all_changes(
      before.open,
      (key, _, count) => count is none or not after.closed.has(key.0),
    )
    kept_reports_are_gone =
      tx.keeps_rule("a closed week's reports aren't kept", none_are_left and none_are_added)
    proved require kept_reports_are_gone
  }
}

// Returns whether an open week has counted that report before.
pub fn State.holds(self, key: (Week, Report)) -> Bool { @open.has(key) }

// Returns how many kinds of report an open week has.
pub fn State.kinds(self, week: Week) -> Int { @open.count_under(week) }

// Returns false, and counts nothing, if the week has no room for another kind, or has closed. It
// can only have closed if the clock was set back.
fn State.count(edit self, week: Week, report: Report, times: Size) -> Bool {
  // It adds to that one kind's count, by exactly `times`.
  spec was = (old self).open.row((week, report)) else 0
  claim (@open.row((week, report)) else 0) == if result { was + times } else { was }
  claim @open.differs_only_at(old @open, (week, report))

  // It only refuses for those two reasons.
  spec has_room = (old self).open.row((week, report)) is not none
    or (old self).open.count_in(:under(week)) < max_kinds
  claim result == (has_room and @closed.row(week) is none)

  if @closed.has(week) { return false }
  earlier = @open.get((week, report))
  if earlier is none and @open.count_under(week) >= max_kinds { return false }
  @open.put((week, report), (earlier else 0) + times)
  true
}

// Returns how many reports were refused.
pub fn State.count_all(edit self, counts: KindCounts) -> Int {
  claim @only_counted_since(old self)

  // Each kind is counted once or not at all, and nothing else is.
  claim every key: (Week, Report) {
    @size_of(key) == (old self).size_of(key)
      or @size_of(key) == (old self).size_of(key) + (counts.get(key) else 0)
  }

  // A kind is only left out if its week is closed or full.
  claim every key, times in counts {
    @size_of(key) == (old self).size_of(key) + times or @is_closed_or_full(key.0)
  }

  // A week that's full stays so, and so is still full when it closes.
  claim every week: Week {
    if (old self).is_full(week) { @is_full(week) }
  }

  var refused = 0
  for (week, report), times in counts {
    invariant @only_counted_since(old self)

    if not @count(week, report, times) { refused += times }
  }

  refused
}

// Saves the first count again, as it is, so that erasing has a change to rewrite the files for.
// Without one the store skips the rewrite, and the files' dates show when the last report came.
pub fn State.touch(edit self) {
  claim every key: (Week, Report) { @open.row(key) == (old self).open.row(key) }

  key = @open.all().limit(1).keys().first() else return
  if @open.get(key) is some(size) { @open.put(key, size) }
}

spec fn State.size_of(self, key: (Week, Report)) -> Int { @open.row(key) else 0 }

spec fn State.is_full(self, week: Week) -> Bool { @open.count_in(:under(week)) >= max_kinds }

spec fn State.is_closed_or_full(self, week: Week) -> Bool {
  @closed.row(week) is not none or @is_full(week)
}

// Nothing has changed but the counts of weeks that aren't closed.
spec fn State.only_counted_since(self, before: State) -> Bool {
  identical(@closed, before.closed) and every key: (Week, Report) {
    @open.row(key) == before.open.row(key) or not @closed.has(key.0)
  }
}

// Returns the earliest week that's over and still has to be published.
pub fn State.week_to_close(self, now: Moment) -> Week? {
  claim if result is some(week) { week < Week.at(now) }
  claim if result is none {
    every key: (Week, Report) { @open.row(key) is none or key.0 >= Week.at(now) }
  }

  (week, _) = try @open.all().limit(1).keys().first()
  if week < Week.at(now) { week } else { none }
}

// Replaces that week's reports with its tables, and returns which week it was.
pub fn State.close_week(edit self, now: Moment, min_crowd: MinCrowd) -> Week? {
  claim result == (old self).week_to_close(now)

  // The week's tables are made from its own reports, with each counted once. If it may have refused
  // some for being full, they say so.
  claim if result is some(week) {
    tables = publication.publish(week, (old self).groups(week), min_crowd, (old self).is_full(week))
    @closed.row(week)?.text == tables.text
  }

  // The other weeks keep theirs.
  claim every key: (Week, Report) { result == key.0 or @size_of(key) == (old self).size_of(key) }

  week = try @week_to_close(now)
  is_full = @open.count_under(week) >= max_kinds
  @closed.insert(week, publication.publish(week, @groups(week), min_crowd, is_full))
  _ = @open.remove_range(:under(week))
  week
}

fn State.groups(self, week: Week) -> List<Group> {
  // Each of the week's reports is listed once, with its count, and nothing else is.
  claim result.all_distinct(group => group.report)
  claim every group in result { @open.row((week, group.report)) == group.size }
  claim every report: Report {
    @open.row((week, report)) is none or any group in result { group.report == report }
  }

  @open.all().under(week).to_list().map(((key, size)) => Group { report: key.1, size })
}
