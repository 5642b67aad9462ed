test "a full batch still counts the reports that it knows" {
  set_time_limit(120s)
  now = Moment.epoch()
  saved = State()
  var batch = Batch {}
  for number in 0..=state.max_groups {
    batch.add("crowd1 app={number / 1000}.{number % 1000} os=other device=other", now, saved)
  }

  batch.add("crowd1 app=0.0 os=other device=other", now, saved)
  expect batch.counts.size == state.max_groups and batch.overflowed == 1
  expect batch.counts[(Week.at(now), Report { app: "0.0", os: "other", device: "other" })] == 2
}

test "reports that wait across the end of a week don't crowd out the next week's" {
  set_time_limit(120s)
  now = Moment.epoch()
  saved = State()
  var batch = Batch {}
  for number in 0..each(state.max_groups - 1, state.max_groups) {
    batch.add("crowd1 app={number / 1000}.{number % 1000} os=other device=other", now, saved)
  }

  // That week won't be full, so nothing would tell its readers of a report that was dropped.
  batch.add("crowd1 app=7.3 os=android.14 device=phone.arm64", now + 24h * 7, saved)
  batch.add("crowd1 app=7.3 os=ios.18 device=phone.arm64", now + 24h * 7, saved)
  expect batch.overflowed == 0
}

test "the kinds that are saved take up their week's room, and still count" {
  set_time_limit(120s)
  now = Moment.epoch()
  var saved = State(), batch = Batch {}
  for number in 1..state.max_groups {
    batch.add("crowd1 app={number / 1000}.{number % 1000} os=other device=other", now, saved)
  }

  _ = saved.count_all(batch.counts)
  batch = Batch {}
  for app in ["0.1", "999.1", "999.2", "0.2", "999.1"] {
    batch.add("crowd1 app={app} os=other device=other", now, saved)
  }

  expect batch.counts.map((key, times) => "{times} of {key.1.app}")
    == ["1 of 0.1", "2 of 999.1", "1 of 0.2"]
  expect batch.overflowed == 1
}
