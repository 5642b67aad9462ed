// Starts the built server on data that was saved by the last version with no `mismatched reports`
// line. That closed 2026-W50 with 100 Android phones and 12 Android desktops, and then saved the
// same reports in 2026-W51, which it left open.
import io
import ./driver { Server, Setup }

const saved_files = embed "before_mismatched/"

const summary = """
  minimum crowd: 10
  reports: 112
  merged reports: 0 by app, 0 by os, 12 by device

  """

const tables = """

  app/os  android.14  total
  7.3            112    112
  total          112    112
  hidden: 0 reports, in 0 of 1 cells

  device/os    android.14  total
  phone.arm64         100    100
  other                12     12
  total               112    112
  hidden: 0 reports, in 0 of 2 cells

  """

fn main() {
  setup = Setup {}
  io.make_folders(setup.data_folder())
  for (name, contents) in saved_files { io.save("{setup.data_folder()}/{name}", contents) }

  server = Server.start(setup)
  server.wait_until(
    () => server.ask("WEEKS") == "OK 2\n2026-W50\n2026-W51\n",
    "the open week didn't close",
  )
  server.check(
    server.ask("GET 2026-W50") == "OK 15\nweek: 2026-W50\n{summary}{tables}",
    "the closed week changed",
  )
  server.check(
    server.ask("GET 2026-W51")
      == "OK 16\nweek: 2026-W51\n{summary}mismatched reports: 12\n{tables}",
    "the open week's earlier reports weren't counted",
  )
  server.stop()
}
