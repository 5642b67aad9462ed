import ./samples { flood_report }

const first_week = Week { year: 2027, number: 1 }
const second_week = Week { year: 2027, number: 2 }

fn with_kinds(kinds: Int) -> Backlog {
  saved = State()
  var backlog = Backlog()
  for number in 0..kinds { expect backlog.add(first_week, flood_report(number), saved) }

  backlog
}

test "a full week still counts the kinds that are waiting" {
  set_time_limit(120s)
  var backlog = with_kinds(state.max_kinds)
  expect not backlog.add(first_week, flood_report(state.max_kinds), State())
  expect backlog.add(first_week, flood_report(0), State())
  counts = backlog.batches[first_week].counts
  expect counts.size == state.max_kinds and counts[flood_report(0)] == 2
}

test "reports that wait across the end of a week don't crowd out the next week's" {
  set_time_limit(120s)
  var backlog = with_kinds(each(state.max_kinds - 1, state.max_kinds))

  // That week won't be full, so nothing would tell its readers of a report that was dropped.
  for number in [7_003, 987_654] {
    expect backlog.add(second_week, flood_report(number), State())
  }
}

test "the kinds that are saved take up their week's room, and still count" {
  set_time_limit(120s)
  var saved = State(), backlog = with_kinds(state.max_kinds - 1)
  part = backlog.next_part(each(10, state.max_kinds))
  expect saved.count_all(part) == 0
  backlog.remove(part)
  for (number, fits) in [
    (1, true),
    (999_001, true),
    (999_002, false),
    (50, true),
    (999_001, true),
  ] {
    expect backlog.add(first_week, flood_report(number), saved) == fits
  }
}

type PartSize = Int where 1 <= it <= 5

test "parts of any size add up to the reports that came" (sent: List<(Bool, u8)>, size: PartSize) {
  var backlog = Backlog(), expected = KindCounts(), taken = KindCounts()
  for (is_first, number) in sent {
    key = (if is_first { first_week } else { second_week }, flood_report(number % 8))
    expect backlog.add(key.0, key.1, State())
    expected.get_or_insert(key, 0) += 1
  }

  while not backlog.is_empty() {
    part = backlog.next_part(size)
    expect 1 <= part.size <= size
    backlog.remove(part)
    for key, times in part { taken.get_or_insert(key, 0) += times }
  }

  expect taken == expected
}
