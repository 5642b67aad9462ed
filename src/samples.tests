// Reports and weeks that several modules' tests use.
import ./crowd { MinCrowd }
import ./publication
import ./report { Group, Report }
import ./week { Week }

pub const header = "week,reports,least,most,least_percent,most_percent,note\n"

// Takes a report's values, as in "7.3 android.14 phone.arm64".
pub fn group(size: Size, values: Str) -> Group {
  [app, os, device] = values.words().list()[..] else panic("a report has three values")
  Group { report: Report { app, os, device }, size }
}

// Each number gives another kind of report, so a flood of these can fill a week.
pub fn flood_report(number: Int) -> Report {
  Report { app: "{100 + number / 1000}.{number % 1000}", os: "android.14", device: "phone.arm64" }
}

// Returns the text of 2027-W01, if it had these reports.
pub fn published(groups: [Group], min_crowd: MinCrowd = 10, is_full: Bool = false) -> Text {
  publication.publish(Week { year: 2027, number: 1 }, groups, min_crowd, is_full).text
}

pub fn merged_week() -> List<Group> {
  [
    group(200, "7.10 android.14 phone.arm64"),
    group(50, "7.9 ios.18 tablet.arm64"),
    group(26, "7.9 android.9 phone.arm32"),
    group(6, "6.1 android.7 phone.arm32"),
    group(6, "6.2 android.8 phone.arm32"),
    group(6, "5.0 linux.6 desktop.x64"),
    group(6, "4.0 windows.10 desktop.x86"),
  ]
}

pub fn withheld_week() -> List<Group> { [group(3, "7.9 android.9 phone.arm32")] }

// The reports of 2026-W50 to 2026-W53.
pub fn weeks() -> List<List<Group>> {
  exact_week: List<Group> = [
    group(340, "7.10 android.14 phone.arm64"),
    group(40, "7.9 android.10 phone.arm64"),
    group(20, "7.9 android.9 tablet.arm32"),
  ]
  [merged_week(), withheld_week(), [], exact_week]
}
