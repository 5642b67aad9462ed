// Merges an attribute's rare values into broader categories, until each category is a crowd.
part merging_proofs

import ./category { Category, is_mix, other, parent }
import ./crowd { MinCrowd, is_safe, is_small }

// A table lists at most this many exact values, and as many families. Without a limit, a flood of
// made-up versions could give it millions of cells.
const max_listed = 50

// A number of reports for each value, or for each category.
pub type Tally = Map<Category, Size>

// The categories that are listed by name. A value belongs to the narrowest one that covers it.
pub type Merging { listed: Set<Category> }

pub fn Merging.category_of(self, value: Str) -> Category {
  claim result == @label(value)

  if @listed.has(value) { return value }
  family = category.broader(value)
  if @listed.has(family) { family } else { other }
}

pub fn choose(counts: Tally, min_crowd: MinCrowd) -> Merging {
  claim result.lists_only_crowds(counts, min_crowd)

  // If the reports add up to a crowd, then so does every category that has any.
  claim if counts.values().sum() >= min_crowd {
    every name: Category { is_safe(result.reports_in(name, counts), min_crowd) }
  }

  // Of the values that are crowds, at most one is merged, unless there are too many to list.
  spec exact_counts = counts.entry_list().filter(entry => not is_mix(entry.key))
  spec crowds = exact_counts.filter(entry => entry.value >= min_crowd)
  claim if crowds.size <= 50 {
    every one in crowds {
      every another in crowds {
        one.key == another.key or result.listed.has(one.key) or result.listed.has(another.key)
      }
    }
  }

  exact = counts.filter((value, _) => category.is_exact(value))
  values = largest_crowds(exact, min_crowd)
  prove identical(exact.entry_list(), exact_counts)
  prove exact.entry_list().count(entry => entry.value >= min_crowd) == crowds.size
  prove if crowds.size <= 50 {
    every entry in crowds { values.has(entry.key) }
  }

  spec listed_values = values
  families = largest_crowds(rest_of_families(counts, values), min_crowd)
  var merging = Merging { listed: values.union(families) }
  prove every name in listed_values { merging.reports_in(name, counts) >= min_crowd } by {
    listed_value_keeps_its_reports(merging, counts, name)
  }

  prove every name in families {
    not listed_values.has(name)
      and is_mix(name)
      and name != other
      and unlisted_in(name, counts, listed_values) >= min_crowd
  }

  prove every name in families { merging.reports_in(name, counts) >= min_crowd } by {
    listed_family_keeps_its_reports(merging, counts, listed_values, name)
  }

  merging.fill_other(counts, min_crowd)
  merging
}

// Returns how many reports each family has, apart from those of the listed values.
fn rest_of_families(counts: Tally, listed_values: Set<Category>) -> Tally {
  claim every family, _ in result { is_mix(family) and family != other }
  claim every family: Category {
    family == other or (result.get(family) else 0) == unlisted_in(family, counts, listed_values)
  }

  var rest = Tally()
  for value, count in counts {
    invariant every family, _ in rest { is_mix(family) and family != other }

    family = if category.is_exact(value) { category.broader(value) } else { value }
    if not listed_values.has(value) and family != other { rest.get_or_insert(family, 0) += count }
  }

  rest
}

fn largest_crowds(counts: Tally, min_crowd: MinCrowd) -> Set<Category> {
  claim every name in result { counts.get(name) is some(count) and count >= min_crowd }
  claim if counts.entry_list().count(entry => entry.value >= min_crowd) <= max_listed {
    every name, count in counts { count < min_crowd or result.has(name) }
  }

  crowds = counts.entry_list().filter(entry => entry.value >= min_crowd)
  largest_first = crowds.sorted_by(entry => (-entry.value, entry.key[..]))
  Set.of(largest_first.first_items(max_listed).map(entry => entry.key))
}

// A small "other" can't just be left out, since the remaining totals would give it away. So the
// smallest category that can join it does.
fn Merging.fill_other(edit self, counts: Tally, min_crowd: MinCrowd) {
  proved require @lists_only_crowds(counts, min_crowd)
  claim @lists_only_crowds(counts, min_crowd)
  claim if counts.values().sum() >= min_crowd {
    every name: Category { is_safe(@reports_in(name, counts), min_crowd) }
  }

  claim every one in old @listed {
    every another in old @listed { one == another or @listed.has(one) or @listed.has(another) }
  }

  if is_small(@totals(counts).get(other) else 0, min_crowd) { @merge_smallest(counts, min_crowd) }
}

// Moves the smallest category that can join "other" there, if there's any left.
pub fn Merging.merge_smallest(edit self, counts: Tally, min_crowd: MinCrowd) {
  proved require @lists_only_crowds(counts, min_crowd)
  claim @lists_only_crowds(counts, min_crowd)
  claim if counts.values().sum() >= min_crowd {
    every name: Category { is_safe(@reports_in(name, counts), min_crowd) }
  }

  claim every one in old @listed {
    every another in old @listed { one == another or @listed.has(one) or @listed.has(another) }
  }

  claim @size() == max((old self).size() - 1, 0)

  totals = @totals(counts)
  candidates = @listed.keys().filter(name => not @listed.has(category.broader(name)))

  // So looking one up can't panic.
  prove every name in candidates { totals.has(name) }

  if candidates.min_by(name => (totals[name], name[..])) is some(smallest) {
    @listed.swap_remove(smallest)
    proof unlisting_fills_other(old self, self, counts, smallest)
  } else {
    proof only_other_is_left(self, counts)
  }
}

// Returns the number of reports in each category that has any.
pub fn Merging.totals(self, counts: Tally) -> Tally {
  claim every name: Category { (result.get(name) else 0) == @reports_in(name, counts) }
  claim every value, _ in counts {
    any name, _ in result { name == @label(value) }
  }

  claim every name, _ in result { @lists(name) or name == other }

  var totals = Tally()
  for value, count in counts { totals.get_or_insert(@category_of(value), 0) += count }

  totals
}
