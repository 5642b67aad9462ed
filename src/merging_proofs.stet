// The terms that merging's claims use, and its lemmas.
part of merging

pub spec fn Merging.lists(self, name: [u8]) -> Bool {
  any listed in @listed { listed == name }
}

pub spec fn Merging.label(self, value: [u8]) -> [u8] {
  if @lists(value) { value } else if @lists(parent(value)) { parent(value) } else { "other" }
}

pub spec fn Merging.reports_in(self, name: [u8], counts: Tally) -> Int {
  counts.entry_list().sum(entry => if @label(entry.key) == name { entry.value } else { 0 })
}

pub spec fn Merging.size(self) -> Int { @listed.size }

pub spec fn Merging.lists_only_crowds(self, counts: Tally, min_crowd: Int) -> Bool {
  not @listed.has(other) and every name in @listed { @reports_in(name, counts) >= min_crowd }
}

spec fn is_unlisted_in(family: [u8], value: Str, listed_values: Set<Category>) -> Bool {
  not listed_values.has(value)
    and if is_mix(value) { value == family } else { parent(value) == family }
}

spec fn unlisted_in(family: [u8], counts: Tally, listed_values: Set<Category>) -> Int {
  counts.entry_list()
    .sum(entry => if is_unlisted_in(family, entry.key, listed_values) { entry.value } else { 0 })
}

proof fn listed_value_keeps_its_reports(merging: Merging, counts: Tally, value: Category) {
  require merging.listed.has(value)
  claim merging.reports_in(value, counts) >= (counts.get(value) else 0)
}

proof fn listed_family_keeps_its_reports(
  merging: Merging,
  counts: Tally,
  values: Set<Category>,
  family: Category,
) {
  require merging.listed.has(family)
  require every name in merging.listed { values.has(name) or is_mix(name) }
  claim merging.reports_in(family, counts) >= unlisted_in(family, counts, values)
}

proof fn unlisting_fills_other(before: Merging, after: Merging, counts: Tally, unlisted: Category) {
  require before.listed.has(unlisted), not before.lists(parent(unlisted))
  require every name: Category {
    after.listed.has(name) == (before.listed.has(name) and name != unlisted)
  }

  claim after.reports_in(other, counts) >= before.reports_in(unlisted, counts)
  claim every name in after.listed {
    after.reports_in(name, counts) >= before.reports_in(name, counts)
  }
}

proof fn only_other_is_left(merging: Merging, counts: Tally) {
  require not merging.listed.has(other)
  require every name in merging.listed { merging.lists(parent(name)) }
  claim merging.listed.is_empty()
  claim merging.reports_in(other, counts) == counts.values().sum()
}
