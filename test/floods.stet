// Floods the server within the memory that README.md asks for.
//
// The built program's clock can't be moved. So this starts a copy of itself,
// which runs the real main with real sockets, files and memory, and lets the test move it.
//
// It runs in an empty folder, with a free port in PORT.
import exec
import io
import net
import settings
import system
import tasks
import unix
import /src/main as program

// Noon on Thursday of 2027-W01.
const start_time = Moment.from_seconds(1_799_323_200)

fn server_log() -> Text {
  io.read("log").utf8_lossy() catch _ { panic("there's no log") }
}

fn check(holds: Bool, what: Literal) {
  if holds { return }
  Console.print(server_log())
  panic(what)
}

// ## The server's side

// The test steers it by the size of a file, which can be read without waiting.
fn size_of(file: io.File) -> Int {
  :ok(size) = Disk.size(file.handle) else panic("a file that steers the server can't be read")
  size
}

type MovedClock { offset: Duration, ended_weeks: io.File }

MovedClock is Clock {
  forward monotonic, monotonic_micros

  fn now(self) -> Moment { Clock.now() + @offset + 24h * 7 * size_of(@ended_weeks) }
}

fn serve() {
  clock = MovedClock { offset: start_time - Clock.now(), ended_weeks: io.open("ended_weeks") }
  with Clock = clock { program.run() }
}

// ## The test's side

type Server { process: exec.Child, port: net.Port, ended_weeks: io.File }

fn Server.start(port: net.Port, memory: Setting) -> Server {
  ended_weeks = io.open_to_write("ended_weeks")
  :ok(script) = unix.Process.program_path() else panic("the script can't find itself")
  address = "127.0.0.1:{port}"
  command = exec.any_program(script, ["--reports", address, "--readers", address])
  limit = exec.EnvVar { name: "STET_MEMORY", value: memory }
  options = exec.Start { output: :pipe, error: :file("log", :truncate), settings: [limit] }
  :started(process) = exec.start(command, options) else panic("the server didn't start")
  check(Exec.stream(process, :output)?.next() is not none, "the server didn't start")
  Server { process, port, ended_weeks }
}

// Stops it, and leaves the folder ready for a new one.
fn Server.stop(self) {
  check(exec.stop(@process, :term, 20s) is :exited(0), "the server didn't stop cleanly")
  io.remove_tree("data")
  @ended_weeks.resize(0)
}

fn Server.end_week(self) { @ended_weeks.resize(@ended_weeks.size() + 1) }

fn Server.wait_until(self, is_done: fn() -> Bool, failure: Literal) {
  started = Clock.monotonic()
  loop {
    check(not Exec.has_ended(@process), "the server died")
    if is_done() { return }
    check(Clock.monotonic() - started < 50s, failure)
    _ = tasks.sleep(1ms)
  }
}

// Returns whether the server has taken every datagram from its socket, as Linux tells it.
fn Server.has_caught_up(self) -> Bool {
  address = "0100007F:{Int(@port).hex(4).upper_ascii()}"
  sockets = io.read("/proc/net/udp") catch _ { panic("the sockets can't be listed") }
  sockets.utf8_lossy()
    .lines()
    .any(
      line => line.words().list()[..] is [_, local, _, _, queues, ..]
        and local == address
        and queues.ends_with(":00000000")
    )
}

// Sends reports no faster than they're received, so that none is lost on its way in.
fn Server.send(self, reports: Int, datagram: fn(Int) -> Text) {
  :ok(socket) = Udp.connect("127.0.0.1", @port) else panic("there's no socket for reports")
  for number in 0..reports {
    _ = Udp.write(socket, datagram(number))
    if number % 250 == 0 or number == reports - 1 {
      @wait_until(() => @has_caught_up(), "the server stopped receiving")
    }
  }
}

fn Server.send_iphones(self, reports: Int) {
  @send(reports, _ => "crowd1 app=7.3 os=ios.18 device=phone.arm64")
}

fn Server.flood(self) {
  @send(100_000, at => "crowd1 app={100 + at / 1000}.{at % 1000} os=android.14 device=phone.arm64")
}

// Returns all that's sent before the bad request that follows this one closes the connection.
fn Server.ask(self, request: Str) -> Text {
  var reply = ""
  {
    reader = net.connect("127.0.0.1", @port)
    reader.add("{request}\n\n".bytes)
    while reader.next() is some(piece) { reply.add(piece.utf8_lossy()) }
  } catch _ {
    panic("a reader was cut off")
  }

  reply
}

// Waits for a week to close, and checks that it was full, with these figures.
fn Server.check_week(self, number: Int, reports: Int, iphones: Int) {
  week = "2027-W{number.zero_pad(2)}"
  request = "SHARE os=ios.18 {week} {week}"
  @wait_until(() => {
    _ = tasks.sleep(100ms)
    @ask(request).starts_with("OK 2\n")
  }, "a week didn't close")

  line = copy @ask(request).lines()[2]
  Console.print(line)
  check(line.starts_with("{week},{reports},{iphones},"), "a week has the wrong counts")
  check(line.ends_with(",incomplete"), "a week doesn't say that it was full")
}

fn wait_for_save() { _ = tasks.sleep(5.5s) }

fn check_flood_between_saves(server: Server) {
  server.send_iphones(20)
  wait_for_save()
  server.flood()
  server.send_iphones(500)
  server.end_week()
  server.check_week(1, reports: 100_519, iphones: 520)
  check(server_log().contains("dropped 1 reports"), "the log doesn't say what was dropped")
  server.stop()
}

fn main() {
  if not Env.args().is_empty() { return serve() }

  port = settings.port("PORT") else panic("PORT isn't set")
  check_flood_between_saves(Server.start(port, "128M"))
}
