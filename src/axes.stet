// One attribute of a week's reports after merging, as the rows or the columns of a table.
import ./category { Category, is_among, is_mix, label_for }
import ./crowd { MinCrowd, is_safe }
import ./merging { Merging, Tally }
import ./report { Group, Report }
import ./vocabulary { Attribute }
import ./sums

pub type Axis {
  pub readonly attribute: Attribute,
  pub readonly categories: List<Category>,
  // How many reports are in a category that mixes several values.
  pub readonly merged_reports: Int,
  merging: Merging,
}

// Where a reader would look for a report. It goes by the published categories alone.
pub spec fn Axis.label(self, report: Report) -> [u8] {
  label_for(report.value(@attribute), @categories)
}

pub spec fn Axis.is_at(self, position: Int, report: Report) -> Bool {
  0 <= position < @categories.size and @categories[position] == @label(report)
}

pub spec fn Axis.reports_in(self, name: [u8], groups: [Group]) -> Int {
  groups.sum(group => if @label(group.report) == name { group.size } else { 0 })
}

pub spec fn Axis.covers(self, report: Report) -> Bool {
  is_among(@label(report), @categories)
    and @label(report) == @merging.label(report.value(@attribute))
}

// Each report is in just one category, and no category is a small group.
pub spec fn Axis.divides(self, groups: [Group], min_crowd: Int) -> Bool {
  @categories.all_distinct(name => name)
    and (every group in groups { @covers(group.report) })
    and every name in @categories { is_safe(@reports_in(name, groups), min_crowd) }
}

// Whether this is how those reports might be merged, with each listed category a crowd.
pub spec fn Axis.is_merging_of(self, groups: [Group], min_crowd: Int) -> Bool {
  @divides(groups, min_crowd)
    and @merging.lists_only_crowds(tally(@attribute, groups), min_crowd)
    and (every name in @categories { @merging.lists(name) or name == "other" })
    and @merged_reports
      == groups.sum(group => if is_mix(@label(group.report)) { group.size } else { 0 })
    and is_safe(@merged_reports, min_crowd)
}

// How many more categories could join "other".
pub spec fn Axis.merges_left(self) -> Int { @merging.size() }

pub fn Axis.new(attribute: Attribute, groups: [Group], min_crowd: MinCrowd) -> Axis {
  proved require groups.sum(group => group.size) >= min_crowd
  claim result.attribute == attribute and result.is_merging_of(groups, min_crowd)

  // It merges what the merging step chose, so that step's claims are about this axis too.
  claim identical(result.merging, merging.choose(tally(attribute, groups), min_crowd))

  counts = tally(attribute, groups)
  Axis.of(attribute, groups, counts, merging.choose(counts, min_crowd), min_crowd)
}

// Returns the axis once the smallest category that can join "other" has.
pub fn Axis.coarser(self, groups: [Group], min_crowd: MinCrowd) -> Axis {
  proved require groups.sum(group => group.size) >= min_crowd and @is_merging_of(groups, min_crowd)
  claim result.attribute == @attribute and result.is_merging_of(groups, min_crowd)
  claim result.merges_left() == max(@merges_left() - 1, 0)

  counts = tally(@attribute, groups)
  var chosen = @merging
  chosen.merge_smallest(counts, min_crowd)
  Axis.of(@attribute, groups, counts, chosen, min_crowd)
}

fn Axis.of(
  attribute: Attribute,
  groups: [Group],
  counts: Tally,
  take chosen: Merging,
  min_crowd: MinCrowd,
) -> Axis {
  proved require identical(counts, tally(attribute, groups)) and is_tally(counts, attribute, groups)
  proved require chosen.lists_only_crowds(counts, min_crowd)
  proved require every name: Category { is_safe(chosen.reports_in(name, counts), min_crowd) }
  claim result.attribute == attribute and result.is_merging_of(groups, min_crowd)
  claim identical(result.merging, chosen)

  totals = chosen.totals(counts)
  categories = totals.keys().sorted_by(category.sort_key)

  // So looking one up can't panic.
  prove every name in categories { totals.has(name) }

  merged_reports = categories.sum(name => if category.is_exact(name) { 0 } else { totals[name] })
  axis = Axis { attribute, categories, merged_reports, merging: chosen }
  prove axis.categories.all_distinct(name => name)
  prove every name, _ in totals { axis.categories.has(name) }
  prove every group in groups { axis.covers(group.report) } by {
    prove counts.has(group.report.value(attribute))
    labels_agree(axis, group.report)
  }

  prove every name in axis.categories { totals[name] == axis.reports_in(name, groups) }
  prove axis.divides(groups, min_crowd)
  proof merged_reports_add_up(axis, groups, min_crowd)
  axis
}

spec fn is_tally(counts: Tally, attribute: Attribute, groups: [Group]) -> Bool {
  (every group in groups { counts.has(group.report.value(attribute)) })
    and counts.values().sum() == groups.sum(group => group.size)
    and every chosen: Merging {
      every name: Category {
        chosen.reports_in(name, counts)
          == groups.sum(group => if chosen.label(group.report.value(attribute)) == name {
            group.size
          } else {
            0
          })
      }
    }
}

// Returns how many reports have each value.
fn tally(attribute: Attribute, groups: [Group]) -> Tally {
  claim is_tally(result, attribute, groups)

  var counts = Tally()
  for group in groups {
    counts.get_or_insert(group.report.value(attribute), 0) += group.size
  }

  counts
}

pub fn Axis.position(self, report: Report) -> Int {
  proved require @covers(report)
  claim @is_at(result, report)

  found = @categories.find(@merging.category_of(report.value(@attribute)))

  // So the panic is never reached.
  prove found is not none

  found else panic("the axis was made from these reports")
}

// ## Lemmas

// A listed name with no reports isn't published, but that makes no difference to any report.
proof fn labels_agree(axis: Axis, report: Report) {
  require every name in axis.categories { axis.merging.lists(name) or name == "other" }
  require is_among(axis.merging.label(report.value(axis.attribute)), axis.categories)
  claim axis.covers(report)
}

proof fn merged_reports_add_up(axis: Axis, groups: [Group], min_crowd: MinCrowd) {
  require axis.divides(groups, min_crowd)

  spec merged =
    axis.categories.sum(name => if is_mix(name) { axis.reports_in(name, groups) } else { 0 })
  claim merged == groups.sum(group => if is_mix(axis.label(group.report)) { group.size } else { 0 })
  claim is_safe(merged, min_crowd)

  sums.sum_by_parts(
    groups,
    axis.categories,
    (group, name) => axis.label(group.report) == name,
    group => if is_mix(axis.label(group.report)) { group.size } else { 0 },
    name => if is_mix(name) { axis.reports_in(name, groups) } else { 0 },
  )
}
