// Merges an attribute's rare values into broader categories, until each category is a crowd.
import ./category { Category, other }
import ./crowd { MinCrowd, is_small }

// A table lists at most this many exact values, and as many families. Without a limit, a flood of
// made-up versions could give it millions of cells.
const max_listed = 50

// The categories that are listed by name. A value belongs to the narrowest one that covers it.
pub type Merging { listed: Set<Category> }

pub fn Merging.category_of(self, value: Str) -> Category {
  if @listed.has(value) { return value }
  family = category.broader(value)
  if @listed.has(family) { family } else { other }
}

// `counts` has the number of reports for each value. If they add up to a crowd, then so does every
// category that has any.
pub fn choose(counts: Map<Category, Int>, min_crowd: MinCrowd) -> Merging {
  values = largest_crowds(counts.filter((value, _) => category.is_exact(value)), min_crowd)

  var rest_of_family = Map<Category, Int>()
  for value, count in counts {
    family = if category.is_exact(value) { category.broader(value) } else { value }
    if not values.has(value) and family != other {
      rest_of_family.get_or_insert(family, 0) += count
    }
  }

  var merging = Merging { listed: values.union(largest_crowds(rest_of_family, min_crowd)) }
  merging.fill_other(counts, min_crowd)
  merging
}

fn largest_crowds(counts: Map<Category, Int>, min_crowd: MinCrowd) -> Set<Category> {
  crowds = counts.entry_list().filter(entry => entry.value >= min_crowd)
  largest_first = crowds.sorted_by(entry => (-entry.value, entry.key[..]))
  Set.of(largest_first.first_items(max_listed).map(entry => entry.key))
}

// A small "other" can't just be left out, since the remaining totals would give it away. So the
// smallest category that can join it does.
fn Merging.fill_other(edit self, counts: Map<Category, Int>, min_crowd: MinCrowd) {
  totals = @totals(counts)
  if not is_small(totals.get(other) else 0, min_crowd) { return }

  candidates = @listed.keys().filter(name => not @listed.has(category.broader(name)))
  if candidates.min_by(name => (totals[name], name[..])) is some(smallest) {
    @listed.swap_remove(smallest)
  }
}

// Returns the number of reports in each category that has any.
pub fn Merging.totals(self, counts: Map<Category, Int>) -> Map<Category, Int> {
  var totals = Map<Category, Int>()
  for value, count in counts { totals.get_or_insert(@category_of(value), 0) += count }

  totals
}
