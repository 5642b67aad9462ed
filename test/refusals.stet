// Checks what the built server refuses: a folder or a port that's in use, and one reader too many.
import tasks
import ./driver { Server, Setup, ask_on }

fn check_second_server() {
  first = Setup { folder: "first" }
  server = Server.start(first)
  driver.check_refused(Setup { ..first, port_offset: 1 }, exit_code: 3)
  driver.check_refused(Setup { ..first, folder: "second" }, exit_code: 1)
  server.check(server.ask("WEEKS") == "OK 0\n", "a second server disturbed the first")
  server.stop()
}

fn check_too_many_readers() {
  server = Server.start(Setup { folder: "busy", memory: "128M" })
  var readers = List.filled_by(256, _ => {
    reader = server.connect_reader()
    server.check(ask_on(reader, "WEEKS") == "OK 0\n", "a reader who fits was refused")
    reader
  })

  extra = server.connect_reader()
  server.check(ask_on(extra, "WEEKS") == "ERR busy\n", "one reader too many wasn't refused")
  server.check(tasks.limit_waits(10s, () => extra.next()) is none, "a refused reader stayed")

  readers.clear()
  server.wait_until(() => server.ask("WEEKS") == "OK 0\n", "readers who left kept their places")
  server.stop()
}

fn main() {
  check_second_server()
  check_too_many_readers()
}
