// Makes the data folder for README.md's example, in tmp/sample, replacing any that's there.
//
// It has made-up reports from four weeks that are over, which the server closes as it starts.
import io
import server/rules
import server/saved_state
import /src/report
import /src/state { KindCounts, database }
import /src/week { Week }

// Each has a week of 2026, how many apps sent the report, and its fields.
const reports: List<(Int, Size, Str)> = [
  (49, 120, "app=7.3 os=android.14 device=phone.arm64"),
  (49, 15, "app=7.3 os=android.14 device=tablet.arm64"),
  (49, 30, "app=7.3 os=android.9 device=phone.arm32"),
  (49, 80, "app=7.3 os=ios.18 device=phone.arm64"),
  (49, 25, "app=7.2 os=android.14 device=phone.arm64"),
  (49, 3, "app=7.2 os=android.9 device=phone.arm32"),
  (49, 40, "app=7.2 os=ios.18 device=tablet.arm64"),
  (49, 6, "app=6.8 os=android.9 device=phone.arm32"),
  (49, 5, "app=6.1 os=android.9 device=phone.arm32"),

  (50, 200, "app=7.10 os=android.14 device=phone.arm64"),
  (50, 50, "app=7.9 os=ios.18 device=tablet.arm64"),
  (50, 26, "app=7.9 os=android.9 device=phone.arm32"),
  (50, 6, "app=6.1 os=android.7 device=phone.arm32"),
  (50, 6, "app=6.2 os=android.8 device=phone.arm32"),
  (50, 6, "app=5.0 os=linux.6 device=desktop.x64"),
  (50, 6, "app=4.0 os=windows.10 device=desktop.x86"),

  (51, 3, "app=7.9 os=android.9 device=phone.arm32"),

  (53, 340, "app=7.10 os=android.14 device=phone.arm64"),
  (53, 40, "app=7.9 os=android.10 device=phone.arm64"),
  (53, 20, "app=7.9 os=android.9 device=tablet.arm32"),
]

pub fn save_in(folder: Path) {
  var counts = KindCounts()
  for (number, times, fields) in reports {
    sent = report.parse("crowd1 {fields}") else panic("not a report")
    counts[(Week { year: 2026, number }, sent)] = times
  }

  with saved_state.Store = database.open_in(folder) {
    _ = database.change(rules.no_caller(), (draft, _) => draft.count_all(counts))
    database.close()
  }
}

fn main() {
  io.remove_tree("tmp/sample")
  io.make_folders("tmp")
  save_in("tmp/sample")
  Console.print("saved the sample weeks in tmp/sample")
}
