// Merges with a minimum crowd of 10, and lists the categories in their published order.
fn merged(pairs: [(Text, Size)]) -> Text {
  counts = Map.of_pairs(copy pairs)
  totals = choose(counts, 10).totals(counts)
  totals.keys().sorted_by(category.sort_key).map(name => "{name}={totals[name]}").join(" ")
}

test "values that are crowds are listed, in the order of their versions" {
  expect merged([("7.10", 10), ("10.0", 11), ("7.9", 12)]) == "7.9=12 7.10=10 10.0=11"
}

test "rare values join the rest of their family, and rare families join other" {
  expect merged([("7.3", 20), ("7.2", 9), ("7.1", 1), ("6.0", 5), ("5.0", 5)])
    == "7.3=20 7.other=10 other=10"
}

test "reports that came with less detail are merged with the rest" {
  expect merged([("7.other", 6), ("7.1", 4), ("other", 9), ("6.other", 1)]) == "7.other=10 other=10"
}

test "the smallest category joins an other that would be small" {
  expect merged([("7.3", 50), ("7.2", 12), ("5.0", 1)]) == "7.3=50 other=13"
  expect merged([("7.3", 50), ("5.0", 1)]) == "other=51"
}

test "a value doesn't join other while the rest of its family is listed" {
  expect merged([("7.3", 10), ("7.2", 9), ("7.1", 9), ("5.0", 1)]) == "7.3=10 other=19"
}

test "a tie doesn't depend on the order of the reports" {
  expect merged([("7.3", 10), ("7.2", 10), ("5.0", 1)]) == "7.3=10 other=11"
  expect merged([("5.0", 1), ("7.2", 10), ("7.3", 10)]) == "7.3=10 other=11"
}

test "further categories join other in the same order, until none is left" {
  counts: Tally =
    Map.of_pairs([("7.3", 10), ("7.2", 15), ("7.1", 9), ("7.0", 9), ("6.1", 12), ("6.0", 12)])
  var merging = choose(counts, 10)
  for joins in ["6.0", "6.1", "7.other", "7.3", "7.2"] {
    before = merging.listed
    merging.merge_smallest(counts, 10)
    expect before.difference(merging.listed).keys() == [joins]
  }

  expect merging.totals(counts).keys() == [other]
}

test "only the largest values and families are listed" {
  counts = Map.of(List.filled_by(200, major => major), major => ("{major}.0", Size(10 + major)))
  merging = choose(counts, 10)
  expect ["150.0", "149.0", "100.0", "99.0"].map(value => merging.category_of(value))
    == ["150.0", "149.other", "100.other", "other"]
}

type Digit = Int where 0 <= it <= 3
type GroupSize = Int where 1 <= it <= 15

test "every category is a crowd, and no report is lost" (groups: List<(Digit, Digit, GroupSize)>) {
  var counts = Tally()
  for (major, minor, size) in groups {
    value = if major == 0 {
      "other"
    } else if minor == 0 {
      "{major}.other"
    } else {
      "{major}.{minor}"
    }

    counts.get_or_insert(value, 0) += size
  }

  reports = counts.values().sum()
  totals = choose(counts, 10).totals(counts).values()
  expect totals.sum() == reports
  if reports >= 10 { expect totals.all(total => total >= 10) }
}
