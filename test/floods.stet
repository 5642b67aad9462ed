// Floods the server within the memory that README.md asks for. It needs Linux.
//
// This script is also the server that it floods. steering.stet says why.
import io
import net
import random
import tasks
import /src/report { Report }
import /src/state { KindCounts }
import /src/week { Week }
import ./driver { Server, Setup }
import ./steering { Controls }

// These run side by side, each with its own server, which starts with that many closed weeks.
table Case                        | memory: Setting | closed_weeks: Int {
  between_saves                   | "128M"          | 0
  as_a_week_ends                  | "128M"          | 0
  behind_a_full_disk              | "128M"          | 0
  stalled_readers_short_of_memory | "128M"          | 533
  stalled_readers                 | "262M"          | 533
  months_behind_a_full_disk       | "128M"          | 0
  first_draw                      | "128M"          | 1
  second_draw                     | "128M"          | 1
  third_draw                      | "128M"          | 1
}

fn run_case(case: Case) {
  setup = Setup { folder: case.name, host: "127.0.0.{Int(case) + 1}", memory: case.memory }
  _ = setup.close_weeks_before(
    steering.start_time,
    case.closed_weeks,
    (week, _) => large_week(week),
  )
  (server, controls) = steering.start(setup)
  match case {
    :between_saves => check_flood_between_saves(server, controls)
    :as_a_week_ends => check_floods_as_a_week_ends(server, controls)
    :behind_a_full_disk => check_floods_behind_a_full_disk(server, controls)
    :stalled_readers_short_of_memory =>
      check_flood_beside_stalled_readers(server, controls, must_close: false)
    :stalled_readers => check_flood_beside_stalled_readers(server, controls, must_close: true)
    :months_behind_a_full_disk => check_floods_for_months_behind_a_full_disk(server, controls)
    :first_draw => check_drawn_troubles(server, controls, seed: 7)
    :second_draw => check_drawn_troubles(server, controls, seed: 8)
    :third_draw => check_drawn_troubles(server, controls, seed: 9)
  }

  server.stop()
}

fn main() {
  // Each case starts a copy of this script to be its server.
  if steering.run_if_copy() { return }

  _ = tasks.map(Case.all, case => run_case(case))
}

// ## Steps

// Makes a week with about 64 KB of text.
fn large_week(week: Week) -> KindCounts {
  var counts = KindCounts()
  for row in 0..94 {
    app = "{900 + row / 2}.{["1", "other"][row % 2]}"
    counts[(week, Report { app, os: "android.{100 + row % 50}", device: "other" })] = 10
  }

  counts
}

// Returns whether the server has taken every datagram from its socket, as Linux tells it.
fn has_caught_up(server: Server) -> Bool {
  bytes =
    server.setup.host.split('.').map(byte => (byte.to_int() else panic("not an address")).hex(2))
  address = "{bytes.reversed().join("")}:{Int(server.setup.port()).hex(4)}".upper_ascii()
  sockets = io.read("/proc/net/udp") catch _ { panic("the sockets can't be listed") }
  sockets.utf8_lossy()
    .lines()
    .any(
      line => line.words().list()[..] is [_, local, _, _, queues, ..]
        and local == address
        and queues.ends_with(":00000000")
    )
}

// Sends reports no faster than they're received, so that none is lost on its way in.
fn send(server: Server, reports: Int, datagram: fn(Int) -> Text) {
  socket = server.connect_app()
  for number in 0..reports {
    _ = Udp.write(socket, datagram(number))
    if number % 250 == 0 or number == reports - 1 {
      server.wait_until(() => has_caught_up(server), "the server stopped receiving", pause: 1ms)
    }
  }
}

fn send_iphones(server: Server, reports: Int) {
  send(server, reports, _ => "crowd1 app=7.3 os=ios.18 device=phone.arm64")
}

fn flood(server: Server) { send(server, 100_000, driver.flood_datagram) }

// Waits for a week to close, and checks that it was full, with these figures.
fn check_week(server: Server, number: Int, reports: Int, iphones: Int) {
  week = "2027-W{number.zero_pad(2)}"
  request = "SHARE os=ios.18 {week} {week}"
  server.wait_until(() => server.ask(request).starts_with("OK 2\n"), "a week didn't close")

  line = copy server.ask(request).lines()[2]
  Console.print("{server.setup.folder}: {line}")
  server.check(line.starts_with("{week},{reports},{iphones},"), "a week has the wrong counts")
  server.check(line.ends_with(",incomplete"), "a week doesn't say that it was full")
}

// Returns readers who have each asked for a large week many times, and read nothing.
fn stall_readers(server: Server) -> List<net.Conn> {
  readers = List.filled_by(250, _ => server.connect_reader())
  for reader in readers { reader.add("GET 2026-W53\n".repeat(200).bytes) }
  readers
}

fn wait_for_save() { _ = tasks.sleep(5.5s) }

// ## The cases

fn check_flood_between_saves(server: Server, controls: Controls) {
  send_iphones(server, 20)
  wait_for_save()
  flood(server)
  send_iphones(server, 500)
  controls.end_week()
  check_week(server, 1, reports: 100_519, iphones: 520)
  server.check(server.log().contains("dropped 1 reports"), "the log doesn't say what was dropped")
}

fn check_floods_as_a_week_ends(server: Server, controls: Controls) {
  for _ in 0..2 {
    send_iphones(server, 500)
    flood(server)
    controls.end_week()
  }

  for number in 1..=2 { check_week(server, number, reports: 100_499, iphones: 500) }
}

fn check_floods_behind_a_full_disk(server: Server, controls: Controls) {
  send_iphones(server, 20)
  wait_for_save()
  controls.set_disk_full(true)
  for _ in 0..2 {
    flood(server)
    controls.end_week()
  }

  wait_for_save()
  controls.set_disk_full(false)
  check_week(server, 1, reports: 100_019, iphones: 20)
  check_week(server, 2, reports: 100_000, iphones: 0)
}

fn check_flood_beside_stalled_readers(server: Server, controls: Controls, must_close: Bool) {
  var stalled = stall_readers(server)
  send_iphones(server, 500)
  flood(server)
  controls.end_week()
  if must_close { check_week(server, 1, reports: 100_499, iphones: 500) }
  for _ in 0..2 { wait_for_save() }
  server.check(server.ask("WEEKS").starts_with("OK "), "the server doesn't answer")
  stalled.clear()
}

// Draws what else goes wrong in and between pairs of full weeks. None of it may change a count.
fn check_drawn_troubles(server: Server, controls: Controls, seed: Int) {
  var rng = random.new(seed), stalled = List<net.Conn>()
  for first_week in [1, 3] {
    var expected = List<(Int, Int)>()
    for _ in 0..2 {
      if stalled.is_empty() and rng.below(2) == 0 { stalled = stall_readers(server) }
      controls.set_disk_full(rng.below(2) == 0)
      (iphones, floods) = (10 + rng.below(1000), 1 + rng.below(2))
      send_iphones(server, iphones)
      for _ in 0..floods { flood(server) }
      if rng.below(3) == 0 { wait_for_save() }
      send_iphones(server, iphones)
      controls.end_week()
      expected.push((2 * iphones + 99_999 * floods, 2 * iphones))
    }

    controls.set_disk_full(false)
    for at, (reports, iphones) in expected { check_week(server, first_week + at, reports, iphones) }
  }

  stalled.clear()
}

// The later weeks can't all wait in memory, but that mustn't cost the ones that can.
fn check_floods_for_months_behind_a_full_disk(server: Server, controls: Controls) {
  controls.set_disk_full(true)
  for _ in 0..12 {
    flood(server)
    controls.end_week()
  }

  controls.set_disk_full(false)
  for number in 1..=3 { check_week(server, number, reports: 100_000, iphones: 0) }
  server.check(server.log().contains("no memory for them"), "the log doesn't say what was lost")
}
