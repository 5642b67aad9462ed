// Publishes the weeks that are over.
import tasks
import server/rules
import ./crowd { MinCrowd }
import ./state { database }

// If this fails, the collector's next turn tries again. It's isolated so that a panic, such as for
// a count that's unsafe to publish, doesn't take the earlier weeks away from readers.
pub fn close_finished_weeks(min_crowd: MinCrowd) {
  while database.state().week_to_close(Clock.now()) is not none {
    tasks.isolated(() => close_week(min_crowd)) catch e {
      return Log.line("couldn't finish closing a week: {e}")
    }
  }
}

fn close_week(min_crowd: MinCrowd) {
  closed = database.change(rules.no_caller(), (draft, tx) => draft.close_week(tx.now, min_crowd))
  if closed is some(week) { Log.line("closed week {week.name()}") }
}
