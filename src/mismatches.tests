import ./samples { group, published }

const phones = "100 android.14 phone.arm64"

// Takes groups such as "12 android.14 desktop.x64", which all have the same app.
fn week_of(groups: [Str]) -> List<Group> {
  groups.map(words => {
    (size, values) = words.cut(' ')
    group(Size(size.to_int() else panic("not a size")), "7.3 {values else ""}")
  })
}

// The `merged reports` line and the next.
fn summary(groups: [Str]) -> Text { published(week_of(groups)).lines()[3..5].join("\n") }

fn told(groups: [Str]) -> Text {
  published(week_of(groups)).lines()[4].strip_prefix("mismatched reports: ") else panic("no line")
}

test "it counts reports, by what the app sent" {
  expect summary([
    phones,
    "15 android.14 desktop.x64",
    "10 ios.other desktop.other",
    "20 windows.11 phone.arm64",
    "11 macos.15 tablet.arm64",
  ]) == "merged reports: 0 by app, 10 by os, 56 by device\nmismatched reports: 56"
}

test "a value that's just other is never mismatched" {
  expect summary([
    phones,
    "25 android.14 desktop.x64",
    "40 android.14 other",
    "30 other desktop.x64",
  ]) == "merged reports: 0 by app, 30 by os, 65 by device\nmismatched reports: 25"
}

test "a report is still mismatched if its system is merged into other" {
  expect summary([phones, "6 ios.18 desktop.x64", "6 windows.11 phone.x64"])
    == "merged reports: 0 by app, 12 by os, 12 by device\nmismatched reports: 12"
}

test "a week with none says 0 beside hidden cells that have room" {
  expect told([phones, "20 linux.6 desktop.x64", "1 linux.6 phone.arm64"]) == "0"
}

// ## Where the number would give away a small group

test "it's withheld if it's less than a crowd" {
  (size, word) = each((1, "withheld"), (9, "withheld"), (10, "10"))
  expect told([phones, "40 android.14 other", "{size} android.14 desktop.x64"]) == word
}

test "it's withheld if the rest of other is less than a crowd" {
  (size, word) = each((1, "withheld"), (9, "withheld"), (10, "12"))
  device = each("other", "tablet.x86")
  expect told([phones, "12 android.14 desktop.x64", "{size} android.14 {device}"]) == word
}

test "it's withheld if the rest is less than a crowd without Linux, which is never mismatched" {
  expect told([phones, "12 android.14 desktop.x64", "3 android.14 other", "20 linux.6 other"])
    == "withheld"
}

test "the column for other systems only counts if a mismatched report could be in it" {
  groups: List<Str> = [
    phones,
    "12 android.other desktop.x64",
    "3 android.other other",
    "20 other other",
  ]
  families: List<Str> = ["10 ios.other phone.x64", "10 macos.other desktop.x64"]
  expect told(groups + families + ["10 windows.11 desktop.x64"]) == "12"
  expect told(groups + families + ["10 windows.other desktop.x64"]) == "withheld"
}

test "it's withheld if it would show that a hidden cell is small" {
  // All four cells are hidden. But if 30 of the 33 Androids are in other, at most 3 are tablets.
  groups: List<Str> = ["3 android.14 tablet.arm64", "20 linux.6 tablet.arm64", "20 linux.6 other"]
  expect told(groups + ["30 android.14 desktop.x64"]) == "withheld"
  expect told(groups + ["20 android.14 desktop.x64", "10 android.14 other"]) == "20"
}

test "it's given beside hidden cells that keep their room" {
  groups: List<Str> = [
    phones,
    "1 linux.6 phone.arm64",
    "20 linux.6 other",
    "12 android.14 desktop.x64",
  ]
  expect published(week_of(groups)).ends_with("hidden: 133 reports, in 4 of 4 cells\n")
  expect told(groups) == "12"
}

// ## Where knowing of at least one would give too much away

test "a week with none reads the same as one whose mismatches would expose a hidden cell" {
  groups: List<Str> = [phones, "3 linux.6 other", "50 linux.6 phone.arm64"]
  with_some = groups + ["7 android.14 desktop.x64"]
  expect told(with_some) == "withheld"
  expect published(week_of(groups + ["7 android.14 other"])) == published(week_of(with_some))

  with_room = groups + ["40 android.14 other"]
  expect told(with_room) == "0" and published(week_of(with_room)).ends_with(" in 4 of 4 cells\n")
}

test "none is withheld if one would leave less than a crowd in other" {
  (rest, word) = each(
    ("10 android.14 other", "withheld"),
    ("11 android.14 other", "0"),
    ("10 linux.6 other", "0"),
    ("10 android.14 desktop.x64", "10"),
  )
  expect told([phones, rest]) == word
}

test "with a crowd of 2, withheld doesn't mean exactly one" {
  expect published(week_of([phones, "2 android.14 other"]), min_crowd: 2)
    .contains("\nmismatched reports: withheld\n")
}
