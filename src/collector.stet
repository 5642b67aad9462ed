// Receives reports, saves their counts, and closes each week. One loop does all three in turn, so a
// report that was received in a week has been saved by the time that the week closes.
import error
import net
import tasks
import server/config
import server/rules
import ./backlog { Backlog, Part }
import ./crowd { MinCrowd }
import ./erasing { Erasure }
import ./report
import ./state { database }
import ./week { Week }

// Reports are saved in batches, since no sender waits to hear of it. A crash loses the last batch.
const save_interval = 5s
const save_timeout = 10s
const max_datagram_size = 512

// At a stop, this is long enough to take what's waiting at the socket.
const last_receive_time = 100ms
const last_erase_timeout = 20s

// A change takes about 400 bytes of memory for each kind, so a flood is saved in parts.
const kinds_per_change = 10_000

// How many datagrams weren't added to the backlog, for each reason.
data Uncounted { malformed: Size = 0, without_room: Size = 0, without_memory: Size = 0 }

type SocketFailed {}

// Runs until it's canceled, and then saves what it has. Returns false if any reports may not have
// been saved, or if it had to stop early.
pub fn run(socket: net.Socket, min_crowd: MinCrowd) -> Bool {
  // A sender's address may be forged, so a reply could be aimed at anyone.
  claim never uses Udp except [Udp.receive]

  var backlog = Backlog(), in_doubt = 0, has_socket_failed = false
  collect(socket, min_crowd, edit backlog, edit in_doubt) catch SocketFailed(_) {
    Log.line("the socket for reports has failed")
    has_socket_failed = true
  }

  newly_in_doubt = save(edit backlog)
  in_doubt += newly_in_doubt
  unsaved = backlog.reports()
  if unsaved > 0 { Log.line("stopping, but {unsaved} reports weren't saved") }
  if in_doubt > 0 {
    Log.line("stopping, but {in_doubt} reports may not have been saved")
  }

  // A disk that has just failed may be stalled, and would hold up the stop until it's killed.
  if unsaved + newly_in_doubt == 0 {
    _ = tasks.uncanceled(last_erase_timeout, erasing.erase)
  } else {
    Log.line("couldn't erase the order of reports from the files, so the next start will")
  }

  unsaved == 0 and in_doubt == 0 and not has_socket_failed
}

fn collect(socket: net.Socket, min_crowd: MinCrowd, edit backlog: Backlog, edit in_doubt: Int) {
  var erasure: Erasure? = none
  while not tasks.is_canceled() {
    in_doubt += save(edit backlog)
    if backlog.weeks() == 0 { close_finished_weeks(min_crowd) }

    // Erasing rewrites every closed week, so reports would overflow their socket if they waited.
    (_, latest) = tasks.all(
      () => tasks.limit_waits(save_interval, () => receive(socket, edit backlog)),
      () => erasing.erase_if_due(erasure),
    )
    erasure = latest
  }

  tasks.uncanceled(last_receive_time, () => receive(socket, edit backlog))
}

// The sender's address is discarded here, and nothing is sent back.
fn receive(socket: net.Socket, edit backlog: Backlog) {
  var uncounted = Uncounted {}
  loop {
    var datagram = List<u8>()
    match Udp.receive(socket, edit datagram, max_datagram_size) {
      :ok(_, _) => admit(datagram, Clock.now(), edit backlog, edit uncounted)
      :timed_out | :canceled => return uncounted.log()
      :refused | :closed | :malformed => fail SocketFailed {}
    }
  }
}

fn admit(datagram: [u8], now: Moment, edit backlog: Backlog, edit uncounted: Uncounted) {
  // A datagram adds at most one report, which is the one that it holds, in the week that it came.
  claim every key: (Week, report.Report) {
    is_its_own = key.0 == Week.at(now) and report.parse(datagram) == key.1
    backlog.waiting(key)
      == (old backlog).waiting(key) + Int(is_its_own and uncounted == old uncounted)
  }

  parsed = report.parse(datagram) else {
    uncounted.malformed += 1
    return
  }

  if not has_memory_for_more(backlog) {
    uncounted.without_memory += 1
  } else if not backlog.add(Week.at(now), parsed, database.state()) {
    uncounted.without_room += 1
  }
}

// Two weeks can always wait. Any more pile up only behind a disk that keeps refusing them, and they
// have to leave enough memory to be saved in once it works again.
fn has_memory_for_more(backlog: Backlog) -> Bool {
  backlog.weeks() <= 2 or config.has_memory_for_growth(24 << 20)
}

fn Uncounted.log(self) {
  log_dropped(@without_room)
  if @without_memory > 0 {
    Log.line("dropped {@without_memory} reports, as there's no memory for them to wait in")
  }

  if @malformed > 0 {
    Log.line("ignored {@malformed} datagrams that weren't reports")
  }
}

fn log_dropped(reports: Int) {
  if reports > 0 {
    Log.line("dropped {reports} reports, as their week is full or closed")
  }
}

// After a failure, the rest waits for the next turn. Returns how many reports that left in doubt.
fn save(edit backlog: Backlog) -> Int {
  while backlog.weeks() > 0 {
    waiting = backlog.reports()
    tasks.uncanceled(save_timeout, () => save_part(edit backlog)) catch e {
      in_doubt = waiting - backlog.reports()
      if e.had_no_effect() {
        Log.line("couldn't save reports, and will try again while running: {e}")
      } else {
        Log.line("{in_doubt} reports may not have been saved: {e}")
      }

      return in_doubt
    }
  }

  0
}

// The part leaves the backlog, unless it certainly wasn't saved. If that's in doubt, it's better to
// lose the reports than to count them twice, which could make a small group look like a crowd.
fn save_part(edit backlog: Backlog) {
  spec next = (old backlog).next_part(kinds_per_change)
  claim count_all.calls.size == 1
  claim before count_all(counts) { counts == next }
  claim (every key, _ in next { backlog.waiting(key) == 0 })
    or any count_all failed error.Error(e) { e.had_no_effect() }

  part = backlog.next_part(kinds_per_change)
  refused = count_all(part) catch e {
    if not e.had_no_effect() { backlog.remove(part) }
    fail e
  }

  backlog.remove(part)
  log_dropped(refused)
}

// Returns how many reports were refused. It's isolated because a change that runs out of memory
// stops its caller too.
fn count_all(part: Part) -> Int {
  if part.is_empty() { return 0 }

  tasks.isolated(() => {
    database.change(rules.no_caller(), (draft, _) => draft.count_all(part))
  }) catch tasks.StopReport(stop) {
    if stop.had_side_effect {
      fail error.outcome_unknown("the change was stopped", :app, :store)
    }

    fail error.failed("the change was stopped", :app, :store)
  }
}

// If this fails, the next turn of the loop tries again. It's isolated so that a panic, such as for
// a count that's unsafe to publish, doesn't take the earlier weeks away from readers.
fn close_finished_weeks(min_crowd: MinCrowd) {
  while database.state().week_to_close(Clock.now()) is not none {
    tasks.isolated(() => close_week(min_crowd)) catch e {
      return Log.line("couldn't finish closing a week: {e}")
    }
  }
}

fn close_week(min_crowd: MinCrowd) {
  closed = database.change(rules.no_caller(), (draft, tx) => draft.close_week(tx.now, min_crowd))
  if closed is some(week) { Log.line("closed week {week.name()}") }
}
