// CUTOFF: the newest version that can be required without losing too many reports in any week.
import ./category { Category }
import ./percent { Percent }
import ./vocabulary { Attribute, Code }
import ./scope { Value }
import ./selection { Selection }
import ./share
import ./totals { Sender, Total, Totals, WeekTotals }

// Whose version would be required.
pub type Software = app | system(Code)

pub fn Software.parse(word: Str) -> Software? {
  if word == "app" { :app } else { :system(try Attribute.os.parse_family(word)) }
}

pub table Software.attribute(self) -> Attribute {
  :app       => :app
  :system(_) => :os
}

data Candidate { name: Category, version: Value }

pub fn answer(software: Software, bearable: Percent, weeks: [WeekTotals]) -> Text {
  spec used = weeks.filter_map(closed => closed.totals)
  claim if every closed in weeks { closed.totals is none } {
    result == "unknown: no figures"
  } else if any closed in weeks { closed.totals?.is_incomplete == true } {
    result == "unknown: incomplete"
  } else if newest_passing(software, bearable, used) is some(newest) {
    result == newest.name
  } else {
    result == "none"
  }

  remaining = weeks.filter_map(closed => closed.totals)
  if remaining.is_empty() { return "unknown: no figures" }
  if remaining.any(totals => totals.is_incomplete) { return "unknown: incomplete" }
  newest_passing(software, bearable, remaining)?.name else "none"
}

// Requiring a newer version never loses fewer reports. So a binary search will do, where trying
// each of thousands of candidates would hold up the server.
fn newest_passing(software: Software, bearable: Percent, weeks: [Totals]) -> Candidate? {
  claim if result is some(newest) {
    candidates(software, weeks).has(newest)
      and is_bearable(software, newest.version, bearable, weeks)
  }

  // No newer candidate passes, and there's only no result if none does.
  claim every candidate in candidates(software, weeks) {
    if is_bearable(software, candidate.version, bearable, weeks) {
      result is some(newest) and candidate.version <= newest.version
    }
  }

  oldest_first = candidates(software, weeks).sorted_by(candidate => candidate.version)
  var passing = 0, first_failure = oldest_first.size
  while passing < first_failure {
    // What's left to search lies between a candidate that passes and one that fails.
    invariant passing == 0
      or is_bearable(software, oldest_first[passing - 1].version, bearable, weeks)
    invariant first_failure == oldest_first.size
      or not is_bearable(software, oldest_first[first_failure].version, bearable, weeks)

    middle = (passing + first_failure) / 2
    if passes(software, oldest_first[middle].version, bearable, weeks) {
      passing = middle + 1
    } else {
      first_failure = middle
    }
  }

  // They're all versions of the same software, so once one fails, so do all that are newer.
  prove every candidate in oldest_first {
    software is :app or software == :system(candidate.version.family)
  }

  prove every at in passing..oldest_first.size {
    not is_bearable(software, oldest_first[at].version, bearable, weeks)
  } by {
    older_is_bearable_too(
      software,
      oldest_first[passing].version,
      oldest_first[at].version,
      bearable,
      weeks,
    )
  }

  oldest_first[..passing].last()
}

// A version is repeated for each week that lists it.
fn candidates(software: Software, weeks: [Totals]) -> List<Candidate> {
  claim every candidate: Candidate {
    result.has(candidate)
      == ((software is :app or software == :system(candidate.version.family))
        and any totals in weeks {
          any total in totals.categories {
            total.category == candidate.name and total.scope == :one(candidate.version)
          }
        })
  }

  weeks.flat_map(totals => totals.categories.filter_map(total => as_candidate(software, total)))
}

fn as_candidate(software: Software, total: Total) -> Candidate? {
  :one(version) = total.scope else return none
  if software is :system(system) and version.family != system { return none }
  Candidate { name: total.category, version }
}

fn passes(software: Software, version: Value, bearable: Percent, weeks: [Totals]) -> Bool {
  claim result == is_bearable(software, version, bearable, weeks)

  lost = Selection { attribute: software.attribute(), condition: :older_than(version) }
  weeks.all(totals => share.most_percent(lost, totals) <= bearable)
}

// ## Terms for claims, and lemmas

spec fn older_than(software: Software, version: Value) -> Selection {
  Selection {
    attribute: if software is :app { :app } else { :os },
    condition: :older_than(version),
  }
}

// This compares exactly. That's the same as rounding up first, as `bearable` is whole tenths.
spec fn is_bearable(
  software: Software,
  version: Value,
  bearable: Percent,
  weeks: [Totals],
) -> Bool {
  every week in weeks {
    share.upper_bound(older_than(software, version), week) * 1000 <= bearable.units * week.reports
  }
}

// This is why the search can halve the candidates: none that's newer than a failure can pass.
proof fn older_is_bearable_too(
  software: Software,
  older: Value,
  newer: Value,
  bearable: Percent,
  weeks: [Totals],
) {
  require older <= newer and (software is :app or older.family == newer.family)
  claim if is_bearable(software, newer, bearable, weeks) {
    is_bearable(software, older, bearable, weeks)
  }
}

// Whether an app with this value would stop working, once that version is required.
spec fn is_shut_out(value: Value, software: Software, required: Value) -> Bool {
  match software {
    :app => value < required
    :system(system) => value.family == system and value.detail < required.detail
  }
}

// Whatever the apps behind a week's totals really had, no more of them are lost than was bearable.
pub proof fn loses_no_more_than_bearable(
  software: Software,
  bearable: Percent,
  weeks: [Totals],
  at: Size,
  senders: [Sender],
) {
  require at < weeks.size and weeks[at].counts(senders)
  claim if newest_passing(software, bearable, weeks) returns some(required) {
    lost = senders.count(sender => is_shut_out(sender.value, software, required.version))
    lost * 1000 <= bearable.units * senders.size
  }

  if newest_passing(software, bearable, weeks) returns some(required) {
    share.truth_is_within_bounds(older_than(software, required.version), weeks[at], senders)
  }
}
