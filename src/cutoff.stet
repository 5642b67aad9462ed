// CUTOFF: the newest version that can be required without losing too many reports in any week.
import ./category { Category }
import ./percent { Percent }
import ./report { Attribute, Part }
import ./scope { Value }
import ./selection { Selection }
import ./share
import ./totals { Total, Totals, WeekTotals }

// Whose version would be required.
pub type Software = app | system(Part)

pub fn Software.parse(word: Str) -> Software? {
  if word == "app" { :app } else { :system(try Attribute.os.parse_family(word)) }
}

pub table Software.attribute(self) -> Attribute {
  :app       => :app
  :system(_) => :os
}

data Candidate { name: Category, version: Value }

pub fn answer(software: Software, bearable: Percent, weeks: [WeekTotals]) -> Text {
  remaining = weeks.filter_map(closed => closed.totals)
  if remaining.is_empty() { return "unknown: no figures" }
  if remaining.any(totals => totals.is_incomplete) { return "unknown: incomplete" }
  newest_passing(software, bearable, remaining)?.name else "none"
}

// Requiring a newer version never loses fewer reports. So a binary search will do, where trying
// each of thousands of candidates would hold up the server.
fn newest_passing(software: Software, bearable: Percent, weeks: [Totals]) -> Candidate? {
  oldest_first = candidates(software, weeks).sorted_by(candidate => candidate.version)
  passing =
    oldest_first.partition_point(candidate => passes(software, candidate.version, bearable, weeks))
  oldest_first[..passing].last()
}

// A version is repeated for each week that lists it.
fn candidates(software: Software, weeks: [Totals]) -> List<Candidate> {
  weeks.flat_map(totals => totals.categories.filter_map(total => as_candidate(software, total)))
}

fn as_candidate(software: Software, total: Total) -> Candidate? {
  :one(version) = total.scope else return none
  if software is :system(system) and version.family != system { return none }
  Candidate { name: total.category, version }
}

fn passes(software: Software, version: Value, bearable: Percent, weeks: [Totals]) -> Bool {
  lost = Selection { attribute: software.attribute(), condition: :older_than(version) }
  weeks.all(totals => share.most_percent(lost, totals) <= bearable)
}
