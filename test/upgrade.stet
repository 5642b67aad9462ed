// Starts the built server on data that was saved by the last version with no `mismatched reports`
// line. That closed 2026-W50 with 100 Android phones and 12 Android desktops, and then saved the
// same reports in 2026-W51, which it left open.
//
// It runs in an empty folder, with the program's path in PROGRAM and a free port in PORT.
import exec
import io
import net
import settings
import tasks

const saved_files = embed "before_mismatched/"

const summary = """
  minimum crowd: 10
  reports: 112
  merged reports: 0 by app, 0 by os, 12 by device

  """

const tables = """

  app/os  android.14  total
  7.3            112    112
  total          112    112
  hidden: 0 reports, in 0 of 1 cells

  device/os    android.14  total
  phone.arm64         100    100
  other                12     12
  total               112    112
  hidden: 0 reports, in 0 of 2 cells

  """

// Returns all that's sent before the bad request that follows this one closes the connection.
fn ask(port: net.Port, request: Str) -> Text {
  reader = net.connect("127.0.0.1", port)
  reader.add("{request}\n\n".bytes)
  var reply = ""
  while reader.next() is some(piece) { reply.add(piece.utf8_lossy()) }

  reply.trim_suffix("ERR bad-request\n")
}

fn main() {
  program = Env.get("PROGRAM") else panic("PROGRAM isn't set")
  port = settings.port("PORT") else panic("PORT isn't set")
  io.make_folders("data")
  for (name, contents) in saved_files { io.save("data/{name}", contents) }

  address = "127.0.0.1:{port}"
  command = exec.any_program(program, ["--reports", address, "--readers", address])
  options = exec.Start { output: :pipe, error: :inherit }
  :started(server) = exec.start(command, options) else panic("the server didn't start")
  if Exec.stream(server, :output)?.next() is none { panic("the server didn't start") }

  started = Clock.monotonic()
  while ask(port, "WEEKS") != "OK 2\n2026-W50\n2026-W51\n" {
    if Clock.monotonic() - started > 50s { panic("the open week didn't close") }
    _ = tasks.sleep(100ms)
  }

  if ask(port, "GET 2026-W50") != "OK 15\nweek: 2026-W50\n{summary}{tables}" {
    panic("the closed week changed")
  }

  if ask(port, "GET 2026-W51")
      != "OK 16\nweek: 2026-W51\n{summary}mismatched reports: 12\n{tables}" {
    panic("the open week's earlier reports weren't counted")
  }

  if exec.stop(server, :term, 20s) is not :exited(0) { panic("the server didn't stop cleanly") }
}
