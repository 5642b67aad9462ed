// The stored data, and the rules that every change to it has to follow.
import server/saved_state
import server/store
import ./publication { Publication }
import ./week { Week }

pub type ClosedWeeks = store.Table<Week, Publication>

pub type State { pub readonly closed: ClosedWeeks = store.Table() }

pub State is store.Tables

pub const database = saved_state.Database<State>.new()

pub State is saved_state.Stored {
  fn rules(before: State, after: State, edit tx: saved_state.Tx) {
    closed_are_fixed = after.closed.all_old_rows(before.closed, _ => false)
    tx.guard_rule("a closed week never changes", closed_are_fixed)
  }
}
