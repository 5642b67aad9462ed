test "a full batch still counts the reports that it knows" {
  set_time_limit(120s)
  now = Moment.epoch()
  var batch = Batch {}
  for number in 0..=state.max_groups {
    batch.add("crowd1 app={number / 1000}.{number % 1000} os=other device=other", now)
  }

  batch.add("crowd1 app=0.0 os=other device=other", now)
  expect batch.counts.size == state.max_groups and batch.overflowed == 1
  expect batch.counts[(Week.at(now), Report { app: "0.0", os: "other", device: "other" })] == 2
}
