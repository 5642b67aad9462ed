// Reads one attribute's totals back from a closed week's text. That's all that's kept of the week,
// and every version has written it the same way.
import ./category { Category }
import ./vocabulary { Attribute }
import ./scope { Scope, Value }
import ./state { ClosedWeeks }
import ./sums
import ./week { Week, WeekRange }

pub data Total { category: Category, scope: Scope, reports: Size }

// A week's reports, divided among an attribute's categories.
pub data Totals { reports: Size, is_incomplete: Bool, categories: List<Total> }
  where @reports > 0 and @reports == @categories.sum(total => total.reports)

// A withheld week has no totals.
pub data WeekTotals { week: Week, totals: Totals? }

// Returns the totals of each closed week in the range, oldest first.
pub fn read_range(closed: ClosedWeeks, range: WeekRange, attribute: Attribute) -> List<WeekTotals> {
  claim every week: Week {
    (any each in result { each.week == week })
      == (closed.row(week) is not none and range.first <= week <= range.last)
  }

  claim every at in 1..result.size { result[at - 1].week < result[at].week }

  // They come from nothing but the text that GET sends.
  claim every each in result {
    closed.row(each.week) is some(saved) and each.totals == read(saved.text, attribute)
  }

  weeks = closed.all().from(range.first).through(range.last).keys()
  weeks.map(week => {
    totals =
      closed.read(week, saved => read(saved.text, attribute)) else panic("it was just listed")
    WeekTotals { week, totals }
  })
}

// Returns none if the week is withheld.
pub fn read(text: Str, attribute: Attribute) -> Totals? {
  lines = text.lines()
  if lines.any(line => line.starts_with("withheld: ")) { return none }

  reports =
    lines.first_where(line => line.starts_with("reports: ")) else panic("a week has a total")
  Totals {
    reports: parse_count(last_word(reports)),
    is_incomplete: lines.any(line => line.starts_with("incomplete: ")),
    categories: match attribute {
      :app => row_totals(table_lines(lines, "app/os "), attribute)
      :os => column_totals(table_lines(lines, "app/os "), attribute)
      :device => row_totals(table_lines(lines, "device/os "), attribute)
    },
  }
}

// Returns a table's heading, its rows and its line of totals.
fn table_lines(lines: [Str], corner: Str) -> [Str] {
  top = lines.find_where(line => line.starts_with(corner)) else panic("a week has both tables")
  size =
    lines[top..].find_where(line => line.starts_with("hidden: ")) else panic("a table has a note")
  lines[top..top + size]
}

fn row_totals(lines: [Str], attribute: Attribute) -> List<Total> {
  lines[1..lines.size - 1].map(row => parse_total(attribute, row.cut(' ').0, last_word(row)))
}

fn column_totals(lines: [Str], attribute: Attribute) -> List<Total> {
  names = lines[0].words().list()
  counts = lines[lines.size - 1].words().list()
  List.filled_by(
    names.size - 2,
    column => parse_total(attribute, names[column + 1], counts[column + 1]),
  )
}

fn parse_total(attribute: Attribute, category: Str, count: Str) -> Total {
  scope = Scope.parse(attribute, category) else panic("a table's labels are categories")
  Total { category, scope, reports: parse_count(count) }
}

fn parse_count(word: Str) -> Size { Size(word.to_int() else panic("a total is never hidden")) }

fn last_word(line: Str) -> Str { line.cut_last(' ').1 else line }

// ## Terms for claims

// The truth behind one report: its app's real value, and the category that it was counted in.
pub data Sender { value: Value, counted_in: Scope }

// Whether these totals could have come from just these senders.
pub spec fn Totals.counts(self, senders: [Sender]) -> Bool {
  @categories.all_distinct(total => total.scope)
    and (every sender in senders {
      sender.counted_in.has(sender.value)
        and any total in @categories { total.scope == sender.counted_in }
    })
    and every total in @categories {
      total.reports == senders.count(sender => sender.counted_in == total.scope)
    }
}

// The totals of some categories add up to the senders who were counted in them.
pub proof fn chosen_totals_add_up(totals: Totals, senders: [Sender], is_chosen: fn(Scope) -> Bool) {
  require totals.counts(senders)
  claim totals.categories.sum(total => if is_chosen(total.scope) { total.reports } else { 0 })
    == senders.count(sender => is_chosen(sender.counted_in))

  sums.sum_by_parts(
    senders,
    totals.categories,
    (sender, total) => sender.counted_in == total.scope,
    sender => if is_chosen(sender.counted_in) { 1 } else { 0 },
    total => if is_chosen(total.scope) { total.reports } else { 0 },
  )
}
