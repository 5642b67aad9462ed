// SHARE: how many of each week's reports fit a selection, as far as its published totals say.
import ./percent
import ./selection { Selection }
import ./totals { Totals, WeekTotals }

const header = "week,reports,least,most,least_percent,most_percent,note\n"

pub fn least(selection: Selection, totals: Totals) -> Int {
  totals.categories.sum(total => if selection.must_fit(total.scope) { total.reports } else { 0 })
}

pub fn most(selection: Selection, totals: Totals) -> Int {
  totals.categories.sum(total => if selection.could_fit(total.scope) { total.reports } else { 0 })
}

pub fn spreadsheet(selection: Selection, weeks: [WeekTotals]) -> Text {
  header + weeks.map(closed => line(selection, closed)).join("")
}

fn line(selection: Selection, closed: WeekTotals) -> Text {
  week = closed.week.name()
  totals = closed.totals else return "{week},,,,,,withheld\n"
  (low, high) = (least(selection, totals), most(selection, totals))
  low_percent = percent.of(low, totals.reports, :floor)
  high_percent = percent.of(high, totals.reports, :ceiling)
  note = if totals.is_incomplete { "incomplete" } else { "" }
  "{week},{totals.reports},{low},{high},{low_percent},{high_percent},{note}\n"
}
