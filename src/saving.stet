// Moves reports from the backlog to the saved data, and never counts one twice.
import error
import tasks
import server/rules
import ./backlog { Backlog }
import ./losses { Losses }
import ./state { KindCounts, database }

const save_timeout = 10s

// A change takes about 400 bytes of memory for each kind, so a flood is saved in parts.
const kinds_per_change = 10_000

// Empties the backlog, unless a part fails. The rest then waits for the next call.
pub fn save(edit backlog: Backlog) -> Losses {
  var losses = Losses {}
  while not backlog.is_empty() {
    tasks.uncanceled(save_timeout, () => save_part(edit backlog, edit losses)) catch e {
      if e.had_no_effect() {
        Log.line("couldn't save reports, and will try again while running: {e}")
      } else {
        Log.line("{losses.in_doubt} reports may not have been saved: {e}")
      }

      break
    }
  }

  losses
}

// The part leaves the backlog, unless it certainly wasn't saved. If that's in doubt, it's better to
// lose the reports than to count them twice, which could make a small group look like a crowd.
fn save_part(edit backlog: Backlog, edit losses: Losses) {
  spec next = (old backlog).next_part(kinds_per_change)
  claim count_all.calls.size == 1
  claim before count_all(counts) { counts == next }
  claim (every key, _ in next { backlog.waiting(key) == 0 })
    or any count_all failed error.Error(e) { e.had_no_effect() }

  part = backlog.next_part(kinds_per_change)
  dropped = count_all(part) catch e {
    if not e.had_no_effect() {
      backlog.remove(part)
      losses.in_doubt += part.values().sum()
    }

    fail e
  }

  backlog.remove(part)
  dropped.log_dropped()
  losses.add(dropped)
}

fn count_all(part: KindCounts) -> Losses {
  // A full week that has dropped every report since the last save leaves a batch with none. That
  // needs no change, so a failing disk can't hold it up.
  if part.is_empty() { return Losses {} }

  // It's isolated because a change that runs out of memory stops its caller too.
  refused = tasks.isolated(() => {
    database.change(rules.no_caller(), (draft, _) => draft.count_all(part))
  }) catch tasks.StopReport(stop) {
    if stop.had_side_effect {
      fail error.outcome_unknown("the change was stopped", :app, :store)
    }

    fail error.failed("the change was stopped", :app, :store)
  }

  Losses { without_room: refused }
}
