// The reports that have been received, and are waiting to be saved.
import ./report { Report }
import ./state { KindCounts, State }
import ./week { Week }

// Each week has its own batch, so that its memory is freed as soon as that's saved.
pub type Backlog { batches: Map<Week, Batch> = Map() }

data Batch {
  counts: Map<Report, Size> = Map(),
  // How many kinds of report the week has, including the ones that are saved.
  kinds: Int,
}

pub fn Backlog.new() -> Backlog { Backlog {} }

// A batch stays until `remove` is next called, even if its week had no room for any report.
pub fn Backlog.is_empty(self) -> Bool { @batches.is_empty() }

pub fn Backlog.weeks(self) -> Size { @batches.size }

pub fn Backlog.reports(self) -> Int {
  @batches.map((_, batch) => batch.counts.values().sum()).sum()
}

// Returns false, and adds nothing, if the week has no room for the report. Since that's decided as
// each one arrives, it doesn't matter when or in what order they're saved.
pub fn Backlog.add(edit self, week: Week, report: Report, saved: State) -> Bool {
  // It adds that one report, or nothing.
  claim every key: (Week, Report) {
    @waiting(key) == (old self).waiting(key) + Int(result and key == (week, report))
  }

  // A kind that the week already holds is never dropped, whether that's saved or still waiting.
  claim if saved.holds((week, report)) or (old self).waiting((week, report)) > 0 { result }

  // Any other is only dropped if that very week is full, which it will then say.
  claim if (old self).agrees_with(saved) {
    @agrees_with(saved) and (result or @all_kinds(saved, week) >= state.max_kinds)
  }

  edit batch = @batches.get_or_insert_by(week, () => Batch { kinds: saved.kinds(week) })
  if not batch.counts.has(report) and not saved.holds((week, report)) {
    if batch.kinds >= state.max_kinds { return false }
    batch.kinds += 1
  }

  batch.counts.get_or_insert(report, 0) += 1
  true
}

// Returns up to that many of the waiting kinds.
pub fn Backlog.next_part(self, limit: Int) -> KindCounts {
  claim every key, times in result { times == @waiting(key) }

  var part = KindCounts()
  for week, batch in @batches {
    for report, times in batch.counts {
      if part.size >= limit { return part }
      part[(week, report)] = times
    }
  }

  part
}

pub fn Backlog.remove(edit self, part: KindCounts) {
  claim every key: (Week, Report) {
    @waiting(key) == if part.has(key) { 0 } else { (old self).waiting(key) }
  }

  for (week, report), _ in part {
    if edit @batches.get(week) is some(batch) { batch.counts.swap_remove(report) }
  }

  @batches.retain((_, batch) => not batch.counts.is_empty())
}

// ## Terms for claims

pub spec fn Backlog.waiting(self, key: (Week, Report)) -> Int {
  @batches.get(key.0)?.counts.get(key.1) else 0
}

spec fn Backlog.all_kinds(self, saved: State, week: Week) -> Int {
  batch = @batches.get(week) else return saved.kinds(week)
  saved.kinds(week) + batch.counts.keys().count(report => not saved.holds((week, report)))
}

spec fn Backlog.agrees_with(self, saved: State) -> Bool {
  every week, batch in @batches { batch.kinds == @all_kinds(saved, week) }
}
