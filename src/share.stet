// SHARE: how many of each week's reports fit a selection, as far as its published totals say.
import ./percent { Percent }
import ./selection { Selection }
import ./totals { Totals, WeekTotals }

const header = "week,reports,least,most,least_percent,most_percent,note\n"

fn least(selection: Selection, totals: Totals) -> Int {
  totals.categories.sum(total => if selection.must_fit(total.scope) { total.reports } else { 0 })
}

fn most(selection: Selection, totals: Totals) -> Int {
  totals.categories.sum(total => if selection.could_fit(total.scope) { total.reports } else { 0 })
}

fn least_percent(selection: Selection, totals: Totals) -> Percent {
  percent.of(least(selection, totals), totals.reports, :floor)
}

pub fn most_percent(selection: Selection, totals: Totals) -> Percent {
  percent.of(most(selection, totals), totals.reports, :ceiling)
}

pub fn spreadsheet(selection: Selection, weeks: [WeekTotals]) -> Text {
  header + weeks.map(closed => line(selection, closed)).join("")
}

fn line(selection: Selection, closed: WeekTotals) -> Text {
  week = closed.week.name()
  totals = closed.totals else return "{week},,,,,,withheld\n"
  counts = "{least(selection, totals)},{most(selection, totals)}"
  percents = "{least_percent(selection, totals)},{most_percent(selection, totals)}"
  note = if totals.is_incomplete { "incomplete" } else { "" }
  "{week},{totals.reports},{counts},{percents},{note}\n"
}
