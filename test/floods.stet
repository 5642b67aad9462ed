// Floods the server within the memory that README.md asks for.
//
// The built program's clock can't be moved, nor its disk filled. So this starts a copy of itself,
// which runs the real main with real sockets, files and memory, and lets the test do both.
//
// It runs in an empty folder, with a free port in PORT.
import exec
import io
import net
import random
import settings
import system
import tasks
import unix
import server/rules
import server/saved_state
import /src/main as program
import /src/report { Report }
import /src/state { database }
import /src/week { Week }

// Noon on Thursday of 2027-W01.
const start_time = Moment.from_seconds(1_799_323_200)

// ## The server's side

// The test steers it by the sizes of two files, which can be read without waiting.
fn size_of(file: io.File) -> Int {
  :ok(size) = Disk.size(file.handle) else panic("a file that steers the server can't be read")
  size
}

type MovedClock { offset: Duration, ended_weeks: io.File }

MovedClock is Clock {
  forward monotonic, monotonic_micros

  fn now(self) -> Moment { Clock.now() + @offset + 24h * 7 * size_of(@ended_weeks) }
}

type FillingDisk { filler: io.File }

FillingDisk is Disk {
  forward open, open_like, open_to_change, open_above, save_target, draft, draft_in_turn, draft_like
  forward create_to_replace, publish, copy_range, read_at, read_at_yielding, sync, sync_yielding
  forward resize, reserve, truncate_and_reopen, size, stat_file, lock, is_locked, sync_parent
  forward unlink, keep_open, free_space, close, real_path

  fn write_at(self, file: system.OpenFile, at: Int, data: [u8]) -> Disk.write_at {
    if size_of(@filler) > 0 { :failed(:full) } else { Disk.write_at(file, at, data) }
  }
}

fn serve(name: Str) {
  ended_weeks = io.open("./{name}/ended_weeks")
  clock = MovedClock { offset: start_time - Clock.now(), ended_weeks }

  // allow(bypassed-provider): files can still be removed from a full disk.
  with Disk = FillingDisk { filler: io.open("./{name}/filler") }, Clock = clock { program.run() }
}

// ## The test's side

// Several run side by side. Each has its own loopback address and folder, which go by its number.
type Server { number: Int, process: exec.Child, ended_weeks: io.File, filler: io.File }

fn port() -> net.Port {
  (settings.port("PORT") catch _ { none }) else panic("PORT isn't set")
}

fn Server.host(self) -> net.Host { net.any_host("127.0.0.{@number}") }

fn Server.start(number: Int, memory: Setting, closed_weeks: Int = 0) -> Server {
  io.make_folders("./{number}")
  close_large_weeks("./{number}/data", closed_weeks)
  ended_weeks = io.open_to_write("./{number}/ended_weeks")
  filler = io.open_to_write("./{number}/filler")

  :ok(script) = unix.Process.program_path() else panic("the script can't find itself")
  address = "127.0.0.{number}:{port()}"
  arguments: List<Text> = ["--reports", address, "--readers", address, "--data", "{number}/data"]
  command = exec.any_program(script, arguments)
  limit = exec.EnvVar { name: "STET_MEMORY", value: memory }
  options = exec.Start {
    output: :pipe,
    error: :file("./{number}/log", :truncate),
    settings: [limit],
  }

  :started(process) = exec.start(command, options) else panic("the server didn't start")
  server = Server { number, process, ended_weeks, filler }
  server.check(Exec.stream(server.process, :output)?.next() is not none, "the server didn't start")
  server
}

// Closes that many weeks before 2027-W01, with about 64 KB of text in each.
fn close_large_weeks(folder: Path, weeks: Int) {
  with saved_state.Store = database.open_in(folder) {
    for at in 0..weeks {
      week = Week.at(start_time - 24h * 7 * (weeks - at))
      var counts = Map<(Week, Report), Size>()
      for row in 0..94 {
        app = "{900 + row / 2}.{["1", "other"][row % 2]}"
        counts[(week, Report { app, os: "android.{100 + row % 50}", device: "other" })] = 10
      }

      _ = database.change(rules.no_caller(), (draft, _) => draft.count_all(counts))
      _ = database.change(rules.no_caller(), (draft, tx) => draft.close_week(tx.now, 10))
    }

    database.close()
  }
}

fn Server.log(self) -> Text {
  io.read("./{@number}/log").utf8_lossy() catch _ { panic("there's no log") }
}

fn Server.check(self, holds: Bool, what: Literal) {
  if holds { return }
  Console.print("The log of server {@number}:\n{@log()}")
  panic(what)
}

fn Server.stop(self) {
  @check(exec.stop(@process, :term, 20s) is :exited(0), "the server didn't stop cleanly")
}

fn Server.end_week(self) { @ended_weeks.resize(@ended_weeks.size() + 1) }

fn Server.set_disk_full(self, is_full: Bool) { @filler.resize(Int(is_full)) }

fn Server.wait_until(self, is_done: fn() -> Bool, failure: Literal) {
  started = Clock.monotonic()
  loop {
    @check(not Exec.has_ended(@process), "the server died")
    if is_done() { return }
    @check(Clock.monotonic() - started < 50s, failure)
    _ = tasks.sleep(1ms)
  }
}

// Returns whether the server has taken every datagram from its socket, as Linux tells it.
fn Server.has_caught_up(self) -> Bool {
  address = "{@number.hex(2)}00007F:{Int(port()).hex(4)}".upper_ascii()
  sockets = io.read("/proc/net/udp") catch _ { panic("the sockets can't be listed") }
  sockets.utf8_lossy()
    .lines()
    .any(
      line => line.words().list()[..] is [_, local, _, _, queues, ..]
        and local == address
        and queues.ends_with(":00000000")
    )
}

// Sends reports no faster than they're received, so that none is lost on its way in.
fn Server.send(self, reports: Int, datagram: fn(Int) -> Text) {
  :ok(socket) = Udp.connect(@host(), port()) else panic("there's no socket for reports")
  for number in 0..reports {
    _ = Udp.write(socket, datagram(number))
    if number % 250 == 0 or number == reports - 1 {
      @wait_until(() => @has_caught_up(), "the server stopped receiving")
    }
  }
}

fn Server.send_iphones(self, reports: Int) {
  @send(reports, _ => "crowd1 app=7.3 os=ios.18 device=phone.arm64")
}

fn Server.flood(self) {
  @send(100_000, at => "crowd1 app={100 + at / 1000}.{at % 1000} os=android.14 device=phone.arm64")
}

// Returns all that's sent before the bad request that follows this one closes the connection.
fn Server.ask(self, request: Str) -> Text {
  var reply = ""
  {
    reader = net.connect(@host(), port())
    reader.add("{request}\n\n".bytes)
    while reader.next() is some(piece) { reply.add(piece.utf8_lossy()) }
  } catch _ {
    @check(false, "a reader was cut off")
  }

  reply
}

// Waits for a week to close, and checks that it was full, with these figures.
fn Server.check_week(self, number: Int, reports: Int, iphones: Int) {
  week = "2027-W{number.zero_pad(2)}"
  request = "SHARE os=ios.18 {week} {week}"
  @wait_until(() => {
    _ = tasks.sleep(100ms)
    @ask(request).starts_with("OK 2\n")
  }, "a week didn't close")

  line = copy @ask(request).lines()[2]
  Console.print("server {@number}: {line}")
  @check(line.starts_with("{week},{reports},{iphones},"), "a week has the wrong counts")
  @check(line.ends_with(",incomplete"), "a week doesn't say that it was full")
}

fn wait_for_save() { _ = tasks.sleep(5.5s) }

fn check_flood_between_saves(server: Server) {
  server.send_iphones(20)
  wait_for_save()
  server.flood()
  server.send_iphones(500)
  server.end_week()
  server.check_week(1, reports: 100_519, iphones: 520)
  server.check(server.log().contains("dropped 1 reports"), "the log doesn't say what was dropped")
  server.stop()
}

fn check_floods_as_a_week_ends(server: Server) {
  for _ in 0..2 {
    server.send_iphones(500)
    server.flood()
    server.end_week()
  }

  for number in 1..=2 { server.check_week(number, reports: 100_499, iphones: 500) }
  server.stop()
}

fn check_floods_behind_a_full_disk(server: Server) {
  server.send_iphones(20)
  wait_for_save()
  server.set_disk_full(true)
  for _ in 0..2 {
    server.flood()
    server.end_week()
  }

  wait_for_save()
  server.set_disk_full(false)
  server.check_week(1, reports: 100_019, iphones: 20)
  server.check_week(2, reports: 100_000, iphones: 0)
  server.stop()
}

// Returns readers who have each asked for a large week many times, and read nothing.
fn Server.stall_readers(self) -> List<net.Conn> {
  readers = List.filled_by(250, _ => net.connect(@host(), port()))
  for reader in readers { reader.add("GET 2026-W53\n".repeat(200).bytes) }
  readers
}

fn check_flood_beside_stalled_readers(server: Server, must_close: Bool) {
  var stalled = server.stall_readers()
  server.send_iphones(500)
  server.flood()
  server.end_week()
  if must_close { server.check_week(1, reports: 100_499, iphones: 500) }
  for _ in 0..2 { wait_for_save() }
  server.check(server.ask("WEEKS").starts_with("OK "), "the server doesn't answer")
  stalled.clear()
  server.stop()
}

// Draws what else goes wrong in and between pairs of full weeks. None of it may change a count.
fn check_drawn_troubles(server: Server) {
  var rng = random.new(server.number), stalled = List<net.Conn>()
  for first_week in [1, 3] {
    var expected = List<(Int, Int)>()
    for _ in 0..2 {
      if stalled.is_empty() and rng.below(2) == 0 { stalled = server.stall_readers() }
      server.set_disk_full(rng.below(2) == 0)
      (iphones, floods) = (10 + rng.below(1000), 1 + rng.below(2))
      server.send_iphones(iphones)
      for _ in 0..floods { server.flood() }
      if rng.below(3) == 0 { wait_for_save() }
      server.send_iphones(iphones)
      server.end_week()
      expected.push((2 * iphones + 99_999 * floods, 2 * iphones))
    }

    server.set_disk_full(false)
    for at, (reports, iphones) in expected { server.check_week(first_week + at, reports, iphones) }
  }

  stalled.clear()
  server.stop()
}

// The later weeks can't all wait in memory, but that mustn't cost the ones that can.
fn check_floods_for_months_behind_a_full_disk(server: Server) {
  server.set_disk_full(true)
  for _ in 0..12 {
    server.flood()
    server.end_week()
  }

  server.set_disk_full(false)
  for number in 1..=3 { server.check_week(number, reports: 100_000, iphones: 0) }
  server.check(server.log().contains("no memory for them"), "the log doesn't say what was lost")
  server.stop()
}

fn run_case(number: Int) {
  match number {
    1 => check_flood_between_saves(Server.start(number, "128M"))
    2 => check_floods_as_a_week_ends(Server.start(number, "128M"))
    3 => check_floods_behind_a_full_disk(Server.start(number, "128M"))
    4 => check_flood_beside_stalled_readers(Server.start(number, "128M", 533), must_close: false)
    5 => check_flood_beside_stalled_readers(Server.start(number, "262M", 533), must_close: true)
    6 => check_floods_for_months_behind_a_full_disk(Server.start(number, "128M"))
    else => check_drawn_troubles(Server.start(number, "128M", closed_weeks: 1))
  }
}

fn main() {
  if Env.args().last() is some(data) { return serve(data.cut('/').0) }
  tasks.each_index(9, at => run_case(at + 1))
}
