// Until they're rewritten, the store's files keep each save in the order that it was made, along
// with the reports of weeks that have closed since.
import error
import tasks
import server/rules
import ./state { database }

// README.md promises an hour, which leaves time for a slow disk.
const interval = 30m

const timeout_at_stop = 20s

// When the files were last rewritten. It has both clocks, since the date can be set back, and the
// steady one stops while the machine sleeps.
type Erasure { closed_weeks: Int, date: Moment, steady_time: MonotonicTime }

pub type Schedule { last: Erasure? }

// An erasure is due at the start of a run, since the one before may have been killed.
pub fn Schedule.new() -> Schedule { Schedule { last: none } }

// Runs the work, and erases meanwhile if that's due. Returns once both are done.
pub fn Schedule.erase_during<E>(edit self, work: fn() fails E) fails E {
  (_, latest) = tasks.all(work, () => erase_if_due(@last))
  @last = latest
}

pub fn erase_at_stop() { _ = tasks.uncanceled(timeout_at_stop, erase) }

// Returns the latest erasure.
fn erase_if_due(last: Erasure?) -> Erasure? {
  if last is some(erasure) and erasure.is_recent() { last } else { erase() }
}

fn Erasure.is_recent(self) -> Bool {
  @closed_weeks == database.state().closed.size()
    and Clock.now() - @date < interval
    and Clock.monotonic() - @steady_time < interval
}

// Leaves only the closed weeks and each open kind's count in the files, or returns none.
fn erase() -> Erasure? {
  erasure = Erasure {
    closed_weeks: database.state().closed.size(),
    date: Clock.now(),
    steady_time: Clock.monotonic(),
  }

  // The store skips the rewrite if nothing was saved since the last one.
  was_touched = attempt(
    () => tasks.isolated(() => database.change(rules.no_caller(), (draft, _) => draft.touch()))
  )
  was_rewritten = attempt(() => database.erase_removed_data())
  if was_touched and was_rewritten { erasure } else { none }
}

fn attempt(step: fn() fails error.Error | tasks.StopReport) -> Bool {
  step() catch e {
    Log.line("couldn't erase the order of reports, or a closed week's, from the files: {e}")
    return false
  }

  true
}
