// Saves what's waiting when the server stops, and judges whether the run lost anything.
import ./backlog { Backlog }
import ./erasing
import ./losses { Losses }
import ./saving

// Returns false if any of the run's reports may not have been saved, however long ago.
pub fn finish(edit backlog: Backlog, edit losses: Losses) -> Bool {
  var last_save = saving.save(edit backlog)
  last_save.unsaved = backlog.reports()
  losses.add(last_save)
  losses.log_at_stop()

  // A disk that has just failed may be stalled, and would hold up the stop until it's killed.
  if last_save.has_failed_saves() {
    Log.line("couldn't erase the order of reports from the files, so the next start will")
  } else {
    erasing.erase_at_stop()
  }

  not losses.has_failed_saves()
}
