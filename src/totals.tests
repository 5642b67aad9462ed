import ./samples { merged_week, published, withheld_week }

fn listed(text: Str, attribute: Attribute) -> Text {
  totals = read(text, attribute) else panic("the week is withheld")
  totals.categories.map(total => "{total.category} {total.reports}").join(", ")
}

test "each attribute's totals are read back from the text" {
  is_full = each(false, true)
  text = published(merged_week(), is_full: is_full)
  expect listed(text, :app) == "6.other 12, 7.9 76, 7.10 200, other 12"
  expect listed(text, :os) == "android.9 26, android.14 200, android.other 12, ios.18 50, other 12"
  expect listed(text, :device)
    == "desktop.other 12, phone.arm32 38, phone.arm64 200, tablet.arm64 50"
  expect read(text, :os) is some(totals)
    and totals.reports == 300
    and totals.is_incomplete == is_full
}

test "a withheld week has none" {
  expect read(published(withheld_week()), each(Attribute.all)) is none
}

// Saved text never changes, so this has to stay readable even if new weeks are written differently.
test "a week that the first version closed is read too" {
  text = """
    week: 2026-W40
    minimum crowd: 10
    reports: 71
    merged reports: 0 by app, 0 by os, 0 by device

    app/os  android.14  linux.6  total
    7.3             50       21     71
    total           50       21     71
    hidden: 0 reports, in 0 of 2 cells

    device/os    android.14  linux.6  total
    desktop.x64           *        *     20
    phone.arm64           *        *     51
    total                50       21     71
    hidden: 71 reports, in 4 of 4 cells

    """
  expect listed(text, :app) == "7.3 71"
  expect listed(text, :os) == "android.14 50, linux.6 21"
  expect listed(text, :device) == "desktop.x64 20, phone.arm64 51"
}
