// One attribute of a week's reports after merging, as the rows or the columns of a table.
import ./category { Category, is_among, is_mix, label_for }
import ./crowd { MinCrowd, is_safe }
import ./merging { Merging, Tally }
import ./report { Attribute, Group, Report }
import ./sums

pub type Axis {
  pub readonly attribute: Attribute,
  pub readonly categories: List<Category>,
  // How many reports are in a category that mixes several values.
  pub readonly merged_reports: Int,
  merging: Merging,
}

// Where a reader would look for a report. It goes by the published categories alone.
pub spec fn Axis.label(self, report: Report) -> [u8] {
  label_for(report.value(@attribute), @categories)
}

pub spec fn Axis.is_at(self, position: Int, report: Report) -> Bool {
  0 <= position < @categories.size and @categories[position] == @label(report)
}

pub spec fn Axis.reports_in(self, name: [u8], groups: [Group]) -> Int {
  groups.sum(group => if @label(group.report) == name { group.size } else { 0 })
}

pub spec fn Axis.covers(self, report: Report) -> Bool {
  is_among(@label(report), @categories)
    and @label(report) == @merging.label(report.value(@attribute))
}

// Each report is in just one category, and no category is a small group.
pub spec fn Axis.divides(self, groups: [Group], min_crowd: Int) -> Bool {
  @categories.all_distinct(name => name)
    and (every group in groups { @covers(group.report) })
    and every name in @categories { is_safe(@reports_in(name, groups), min_crowd) }
}

pub fn Axis.new(attribute: Attribute, groups: [Group], min_crowd: MinCrowd) -> Axis {
  proved require groups.sum(group => group.size) >= min_crowd
  claim result.attribute == attribute and result.divides(groups, min_crowd)
  claim result.merged_reports
    == groups.sum(group => if is_mix(result.label(group.report)) { group.size } else { 0 })
  claim is_safe(result.merged_reports, min_crowd)

  // It merges what the merging step chose, so that step's claims are about this axis too.
  claim identical(result.merging, merging.choose(tally(attribute, groups), min_crowd))

  counts = tally(attribute, groups)
  chosen = merging.choose(counts, min_crowd)
  totals = chosen.totals(counts)
  categories = totals.keys().sorted_by(category.sort_key)

  // So looking one up can't panic.
  prove every name in categories { totals.has(name) }

  merged_reports = categories.sum(name => if category.is_exact(name) { 0 } else { totals[name] })
  axis = Axis { attribute, categories, merged_reports, merging: chosen }
  prove axis.categories.all_distinct(name => name)
  prove every name, _ in totals { axis.categories.has(name) }
  prove every group in groups { axis.covers(group.report) } by {
    prove counts.has(group.report.value(attribute))
    labels_agree(axis, group.report)
  }

  prove every name in axis.categories { totals[name] == axis.reports_in(name, groups) }
  prove axis.divides(groups, min_crowd)
  proof merged_reports_add_up(axis, groups, min_crowd)
  axis
}

// Returns how many reports have each value.
fn tally(attribute: Attribute, groups: [Group]) -> Tally {
  claim every group in groups { result.has(group.report.value(attribute)) }
  claim result.values().sum() == groups.sum(group => group.size)
  claim every chosen: Merging {
    every name: Category {
      chosen.reports_in(name, result)
        == groups.sum(group => if chosen.label(group.report.value(attribute)) == name {
          group.size
        } else {
          0
        })
    }
  }

  var counts = Tally()
  for group in groups {
    counts.get_or_insert(group.report.value(attribute), 0) += group.size
  }

  counts
}

pub fn Axis.position(self, report: Report) -> Int {
  proved require @covers(report)
  claim @is_at(result, report)

  found = @categories.find(@merging.category_of(report.value(@attribute)))

  // So the panic is never reached.
  prove found is not none

  found else panic("the axis was made from these reports")
}

// ## Lemmas

// A listed name with no reports isn't published, but that makes no difference to any report.
proof fn labels_agree(axis: Axis, report: Report) {
  require every name in axis.categories { axis.merging.lists(name) or name == "other" }
  require is_among(axis.merging.label(report.value(axis.attribute)), axis.categories)
  claim axis.covers(report)
}

proof fn merged_reports_add_up(axis: Axis, groups: [Group], min_crowd: MinCrowd) {
  require axis.divides(groups, min_crowd)

  spec merged =
    axis.categories.sum(name => if is_mix(name) { axis.reports_in(name, groups) } else { 0 })
  claim merged == groups.sum(group => if is_mix(axis.label(group.report)) { group.size } else { 0 })
  claim is_safe(merged, min_crowd)

  sums.sum_by_parts(
    groups,
    axis.categories,
    (group, name) => axis.label(group.report) == name,
    group => if is_mix(axis.label(group.report)) { group.size } else { 0 },
    name => if is_mix(name) { axis.reports_in(name, groups) } else { 0 },
  )
}
