// Receives reports, saves their counts, and closes each week. One loop does all three in turn, so a
// report that was received in a week has been saved by the time that the week closes.
import error
import net
import tasks
import server/rules
import ./crowd { MinCrowd }
import ./report { Report }
import ./state { State, database }
import ./week { Week }

// Reports are saved in batches, since no sender waits to hear of it. A crash loses the last batch.
const save_interval = 5s
const save_timeout = 10s
const max_datagram_size = 512

// What has arrived since the last save.
type Batch {
  counts: Map<(Week, Report), Size> = Map(),
  // How many different reports each of those weeks has, including the ones that are saved.
  kinds: Map<Week, Int> = Map(),
  malformed: Size = 0,
  overflowed: Size = 0,
}

spec fn Batch.all_kinds(self, saved: State, week: Week) -> Int {
  saved.kinds(week) + @counts.keys().count(key => key.0 == week and not saved.holds(key))
}

spec fn Batch.agrees_with(self, saved: State) -> Bool {
  every week: Week {
    (@kinds.get(week) else saved.kinds(week)) == @all_kinds(saved, week)
  }
}

fn Batch.add(edit self, datagram: [u8], now: Moment, saved: State) {
  // A datagram adds at most one report, which is the one that it holds, in the week that it came.
  claim every key: (Week, Report) {
    was = (old @counts).get(key) else 0
    is_its_own = key.0 == Week.at(now) and report.parse(datagram) == key.1
    (@counts.get(key) else 0) == was + Int(is_its_own and @overflowed == old @overflowed)
  }

  // It's only dropped if that very week is full, which it will then say.
  claim if (old self).agrees_with(saved) {
    @agrees_with(saved)
      and (@overflowed == old @overflowed or @all_kinds(saved, Week.at(now)) >= state.max_groups)
  }

  // A kind that the week already holds is never dropped, whether that's saved or still waiting.
  claim if report.parse(datagram) is some(sent) {
    key = (Week.at(now), sent)
    if saved.holds(key) or (old @counts).has(key) { @overflowed == old @overflowed }
  }

  parsed = report.parse(datagram) else {
    @malformed += 1
    return
  }

  week = Week.at(now)
  if edit @counts.get((week, parsed)) is some(count) {
    count += 1
  } else if saved.holds((week, parsed)) {
    @counts[(week, parsed)] = 1
  } else if @kinds.get_or_insert(week, saved.kinds(week)) < state.max_groups {
    @counts[(week, parsed)] = 1
    @kinds[week] += 1
  } else {
    @overflowed += 1
  }
}

// Runs until it's canceled, and then saves what it has.
pub fn run(socket: net.Socket, min_crowd: MinCrowd) {
  // A sender's address may be forged, so a reply could be aimed at anyone.
  claim never uses Udp except [Udp.receive]

  var batch = Batch {}, erased_weeks = 0
  while not tasks.is_canceled() {
    if batch.counts.is_empty() { close_finished_weeks(min_crowd) }
    erase_closed_reports(edit erased_weeks)
    tasks.limit_waits(save_interval, () => receive(socket, edit batch))
    tasks.uncanceled(save_timeout, () => save(edit batch))
  }
}

// The sender's address is discarded here, and nothing is sent back.
fn receive(socket: net.Socket, edit batch: Batch) {
  loop {
    var datagram = List<u8>()
    match Udp.receive(socket, edit datagram, max_datagram_size) {
      :ok(_, _) => batch.add(datagram, Clock.now(), database.state())
      :timed_out | :canceled => return
      :refused | :closed | :malformed => {
        Log.line("the socket for reports has failed")
        tasks.quit(1)
      }
    }
  }
}

// Empties the batch, unless it certainly wasn't saved. If that's in doubt, it's better to lose the
// reports than to count them twice, which could make a small group look like a crowd.
fn save(edit batch: Batch) {
  claim count_all.calls.size == 1
  claim batch.counts.is_empty() or any count_all failed error.Error(e) { e.had_no_effect() }

  refused = count_all(batch.counts) catch e {
    if e.had_no_effect() {
      return Log.line("couldn't save reports, and will try again: {e}")
    }

    Log.line("some reports may not have been saved: {e}")
    0
  }

  dropped = batch.overflowed + refused
  if dropped > 0 {
    Log.line("dropped {dropped} reports, as their week is full or closed")
  }

  if batch.malformed > 0 {
    Log.line("ignored {batch.malformed} datagrams that weren't reports")
  }

  batch = Batch {}
}

// Returns how many reports were refused.
fn count_all(counts: Map<(Week, Report), Size>) -> Int {
  if counts.is_empty() { return 0 }
  database.change(rules.no_caller(), (draft, _) => draft.count_all(counts))
}

// If this fails, the next turn of the loop tries again. It's isolated so that a panic, such as for
// a count that's unsafe to publish, doesn't take the earlier weeks away from readers.
fn close_finished_weeks(min_crowd: MinCrowd) {
  while database.state().week_to_close(Clock.now()) is not none {
    tasks.isolated(() => close_week(min_crowd)) catch e {
      return Log.line("couldn't finish closing a week: {e}")
    }
  }
}

fn close_week(min_crowd: MinCrowd) {
  closed = database.change(rules.no_caller(), (draft, tx) => draft.close_week(tx.now, min_crowd))
  if closed is some(week) { Log.line("closed week {week.name()}") }
}

// Closing a week leaves its reports in the store's files until they're rewritten. `erased_weeks` is
// how many weeks that's known to have been done for. It starts at 0 in each run, since the last one
// may have crashed just after closing a week.
fn erase_closed_reports(edit erased_weeks: Int) {
  closed_weeks = database.state().closed.size()
  if closed_weeks == erased_weeks { return }

  database.erase_removed_data() catch e {
    return Log.line("couldn't erase a closed week's reports, and will try again: {e}")
  }

  erased_weeks = closed_weeks
}
