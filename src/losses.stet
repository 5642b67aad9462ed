// What became of the datagrams that weren't counted, in one step of the collector or a whole run.

pub data Losses {
  // They weren't reports.
  malformed: Size = 0,
  // They were dropped, as their week was full or closed.
  without_room: Size = 0,
  // They were dropped, as there was no memory for them to wait in.
  without_memory: Size = 0,
  // Their save failed in a way that may have saved them all the same.
  in_doubt: Size = 0,
  // They were still waiting when the server stopped.
  unsaved: Size = 0,
}

pub fn Losses.add(edit self, more: Losses) {
  @malformed += more.malformed
  @without_room += more.without_room
  @without_memory += more.without_memory
  @in_doubt += more.in_doubt
  @unsaved += more.unsaved
}

// Only these make a run fail, and not the reports that it dropped on purpose.
pub fn Losses.has_failed_saves(self) -> Bool { @in_doubt > 0 or @unsaved > 0 }

pub fn Losses.log_dropped(self) {
  if @without_room > 0 {
    Log.line("dropped {@without_room} reports, as their week is full or closed")
  }

  if @without_memory > 0 {
    Log.line("dropped {@without_memory} reports, as there's no memory for them to wait in")
  }

  if @malformed > 0 {
    Log.line("ignored {@malformed} datagrams that weren't reports")
  }
}

pub fn Losses.log_at_stop(self) {
  if @unsaved > 0 { Log.line("stopping, but {@unsaved} reports weren't saved") }
  if @in_doubt > 0 {
    Log.line("stopping, but {@in_doubt} reports may not have been saved")
  }
}
