// SHARE: how many of each week's reports fit a selection, as far as its published totals say.
import ./percent { Percent }
import ./selection { Selection }
import ./totals { Sender, Totals, WeekTotals }

const header = "week,reports,least,most,least_percent,most_percent,note\n"

fn least(selection: Selection, totals: Totals) -> Int {
  claim result == lower_bound(selection, totals)

  totals.categories.sum(total => if selection.must_fit(total.scope) { total.reports } else { 0 })
}

fn most(selection: Selection, totals: Totals) -> Int {
  claim result == upper_bound(selection, totals)

  totals.categories.sum(total => if selection.could_fit(total.scope) { total.reports } else { 0 })
}

fn least_percent(selection: Selection, totals: Totals) -> Percent {
  // It's rounded down, by less than a tenth.
  claim 0 <= least(selection, totals) * 1000 - result.units * totals.reports < totals.reports

  percent.of(least(selection, totals), totals.reports, :floor)
}

pub fn most_percent(selection: Selection, totals: Totals) -> Percent {
  // It's rounded up, by less than a tenth.
  claim 0 <= result.units * totals.reports - most(selection, totals) * 1000 < totals.reports

  percent.of(most(selection, totals), totals.reports, :ceiling)
}

pub fn spreadsheet(selection: Selection, weeks: [WeekTotals]) -> Text {
  header + weeks.map(closed => line(selection, closed)).join("")
}

fn line(selection: Selection, closed: WeekTotals) -> Text {
  week = closed.week.name()
  totals = closed.totals else return "{week},,,,,,withheld\n"
  counts = "{least(selection, totals)},{most(selection, totals)}"
  percents = "{least_percent(selection, totals)},{most_percent(selection, totals)}"
  note = if totals.is_incomplete { "incomplete" } else { "" }
  "{week},{totals.reports},{counts},{percents},{note}\n"
}

// ## Terms for claims, and lemmas

pub spec fn lower_bound(selection: Selection, week: Totals) -> Int {
  week.categories.sum(total => if selection.must_fit(total.scope) { total.reports } else { 0 })
}

pub spec fn upper_bound(selection: Selection, week: Totals) -> Int {
  week.categories.sum(total => if selection.could_fit(total.scope) { total.reports } else { 0 })
}

// Whatever the apps behind a week's totals really had, the number that fit is within the bounds.
pub proof fn truth_is_within_bounds(selection: Selection, week: Totals, senders: [Sender]) {
  require week.counts(senders)

  spec fitting = senders.count(sender => selection.fits(sender.value))
  claim lower_bound(selection, week) <= fitting <= upper_bound(selection, week)
  claim week.reports == senders.size

  totals.chosen_totals_add_up(week, senders, scope => selection.must_fit(scope))
  totals.chosen_totals_add_up(week, senders, scope => selection.could_fit(scope))
  totals.chosen_totals_add_up(week, senders, _ => true)
}
