// Runs the built server on real sockets and a real disk, at the largest sizes that it allows. Its
// clock can't be moved, so this saves last week's reports for it, which it closes as it starts.
import io
import net
import random
import tasks
import server/saved_state
import /src/readers
import /src/report { Report, is_ruled_out }
import /src/state { KindCounts, database }
import /src/totals
import /src/week { Week }
import ./driver { Server, Setup, ask_on, check }

// ## The largest week

const rare_version = "987.654"

// Makes as many kinds as a week can hold. They give the largest table that there can be, with
// scattered small and empty cells, and one report has a version that no other has.
fn largest_week(week: Week) -> KindCounts {
  var rng = random.new(1), counts = KindCounts()
  counts[(week, Report { app: rare_version, os: "other", device: "other" })] = 1
  counts[(week, Report { app: "other", os: "other", device: "other" })] = 10
  while counts.size < state.max_kinds {
    is_popular = rng.below(20) == 0
    app = if is_popular { "{rng.below(50)}.0" } else { "{rng.below(980)}.{rng.below(900)}" }
    system = ["android", "ios", "linux", "macos", "windows"][rng.below(5)]
    form = ["phone", "tablet", "desktop"][rng.below(3)]
    processor = ["arm32", "arm64", "x86", "x64"][rng.below(4)]
    report = Report { app, os: "{system}.{rng.below(20)}", device: "{form}.{processor}" }
    counts[(week, report)] = 1 + rng.below(if is_popular { 8 } else { 2 })
  }

  counts
}

fn is_on_disk(setup: Setup, text: Str) -> Bool {
  io
    .walk(setup.data_folder(), enter: _ => true)
    .any(entry => entry.stat.kind is :file and io.read(entry.path).contains(text))
}

// A closed week's request, and its reply.
data ClosedWeek { request: Text, tables: Text }

// Leaves that week closed in the server's folder.
fn check_largest_week(setup: Setup) -> ClosedWeek {
  last_week = Week.at(Clock.now() - 24h * 7)
  counts = largest_week(last_week)
  setup.save(counts)
  check(is_on_disk(setup, rare_version), "the test can't see reports on the disk")

  server = Server.start(setup)
  started = Clock.monotonic()
  server.wait_until(() => server.ask("WEEKS") != "OK 0\n", "the week didn't close")
  request = "GET {last_week.name()}"
  tables = server.ask(request)
  Console.print("closed after {Clock.monotonic() - started}, with {tables.size} bytes of tables")
  check_largest_tables(tables, counts)

  app = server.connect_app()
  for number in 0..200_000 { _ = Udp.write(app, driver.flood_datagram(number)) }

  replies = tasks.map_index(100, _ => server.ask(request))
  server.check(replies.all(reply => reply == tables), "a closed week changed")

  server.stop()
  server.check(not is_on_disk(setup, rare_version), "a closed week's reports are still on the disk")
  ClosedWeek { request, tables }
}

fn check_largest_tables(tables: Str, counts: KindCounts) {
  check(tables.contains("\nreports: {counts.values().sum()}\n"), "the total is wrong")
  mismatched =
    counts.map((key, size) => if is_ruled_out(key.1.os, key.1.device) { size } else { 0 }).sum()
  check(tables.contains(" by device\nmismatched reports: {mismatched}\n"), "mismatched is wrong")
  check(tables.contains(": {mismatched}\nincomplete: "), "the week doesn't say that it was full")
  check(tables.contains(" of 5656 cells\n"), "the table isn't the largest that there can be")

  // A session holds the saved text, the reply that's made from it, and up to 64 KB of earlier ones.
  check(
    2 * tables.size + (64 << 10) <= readers.options.memory_per_connection,
    "the listener would admit more readers than fit",
  )
}

// ## Readers who stall or flood the server

// Readers who ask for the tables and never read them mustn't use up the memory for everyone else.
fn check_stalled_readers(setup: Setup, week: ClosedWeek) {
  ClosedWeek { request, tables } = week
  server = Server.start(Setup { ..setup, memory: "48M" })
  reader = server.connect_reader()
  check(ask_on(reader, request) == tables, "a restart changed the tables")

  var stalled = List<net.Conn>()
  for _ in 0..400 {
    stalled.push(server.connect_reader())

    // This fails if the server has already said that it's busy.
    _ = Net.write(stalled[stalled.size - 1], "{request}\n".repeat(200))
    check(ask_on(reader, request) == tables, "stalled readers cut off another")
  }

  stalled.clear()
  server.stop()
}

// Sends requests as fast as they're answered, until it's canceled.
fn keep_busy(server: Server) {
  reader = server.connect_reader()
  requests = "WEEKS\n".repeat(4000)
  replies_size = ask_on(reader, "WEEKS").size * 4000
  loop {
    reader.add(requests.bytes)
    var unread = replies_size
    while unread > 0 {
      unread -= (reader.next() else panic("a reply was cut short")).size
    }
  }
}

// Readers who keep the server busy mustn't keep a new one waiting until they stop.
fn check_busy_readers(setup: Setup, week: ClosedWeek) {
  server = Server.start(setup)
  was_answered = tasks.cancel_when(
    () => {
      _ = tasks.sleep(2s)
      tasks.limit_waits(10s, () => server.ask(week.request) == week.tables)
    },
    () => {
      _ = tasks.map_index(400, _ => keep_busy(server) catch _ {
        check(tasks.is_canceled(), "a busy reader was cut off")
      })
    },
  )
  check(was_answered, "busy readers kept a new one waiting")
  server.stop()
}

// ## A flood of SHARE and CUTOFF

// Makes the largest tables that there can be, without filling the week. Each seed lists different
// versions, so that CUTOFF has as many candidates as it can.
fn widest_week(week: Week, seed: Int) -> KindCounts {
  apps = List.filled_by(50, at => "{900 + at}.{100 + seed}")
    + List.filled_by(50, at => "{900 + at}.other")
  systems = List.filled_by(50, at => "android.{100 + seed * 15 + at}")
    + ["android", "ios", "linux", "macos", "windows"].map(system => "{system}.other")
    + ["other"]
  devices = ["phone", "tablet", "desktop"].flat_map(
    form => ["arm32", "arm64", "x86", "x64", "other"].map(processor => "{form}.{processor}")
  )
  var counts = KindCounts()
  for row, app in apps + ["other"] {
    for os in systems {
      counts[(week, Report { app, os, device: devices[row % devices.size] })] = 1_000_000
    }
  }

  counts
}

// Returns how many reports the open weeks have, by closing them in a copy of the saved data.
fn open_reports(setup: Setup) -> Int {
  with saved_state.Store = database.open_in(setup.data_folder()) {
    var saved = copy database.state().value, reports = 0
    database.close()

    // allow(lost-edit): this is a dry run, as the weeks aren't over.
    while saved.close_week(Clock.now() + 24h * 7, 2) is some(week) {
      tables = saved.closed.get(week) else panic("the week didn't close")
      reports += totals.read(tables.text, :app)?.reports else 1  // Only a lone report is withheld.
    }

    reports
  }
}

// Sends about 4,000 a second. The socket can't hold them all, so some are lost unless the server
// keeps turning to them.
fn send_steadily(server: Server, reports: Int) {
  socket = server.connect_app()
  for number in 0..reports {
    check(
      Udp.write(socket, "crowd1 app=7.3 os=other device=other") is :sent,
      "a report wasn't sent",
    )
    if number % 40 == 0 { _ = tasks.sleep(10ms) }
  }
}

// Sends requests a hundred at a time and checks their replies, until it's canceled.
fn keep_asking(server: Server, request: Str, expected: Str) {
  reader = server.connect_reader()
  loop {
    reader.add("{request}\n".repeat(100).bytes)
    var replies = List<u8>()
    while replies.size < expected.size * 100 {
      replies.extend(reader.next() else panic("a reply was cut short"))
    }

    check(replies == expected.repeat(100).bytes, "a reply changed in a flood")
  }
}

fn check_flood_of_questions(setup: Setup) {
  weeks = setup.close_weeks_before(Clock.now(), 53, widest_week)
  year = "{weeks[0].name()} {weeks[52].name()}"
  server = Server.start(setup)
  requests = [
    "SHARE app<925.120 {year}",
    "CUTOFF app 99 {year}",
    "CUTOFF android 99 {year}",
    "GET {weeks[0].name()}",
  ]
  replies = requests.map(request => server.ask(request))
  check(replies[0].starts_with("OK 54\n"), "SHARE left out a week")
  check(replies[1] == "OK 1\n948.152\n" and replies[2] == "OK 1\nandroid.929\n", "CUTOFF is wrong")
  check(
    replies[3].contains(" of 5656 cells\n") and replies[3].contains(" of 896 cells\n"),
    "the tables aren't the largest that there can be",
  )

  sent = 16_000
  tasks.cancel_when(
    () => {
      send_steadily(server, sent)
      for at, request in requests {
        reply = tasks.limit_waits(10s, () => server.ask(request))
        check(reply == replies[at], "a flood changed another reader's reply")
      }
    },
    () => tasks.each_index(
      2000,
      at => keep_asking(server, requests[at % 3], replies[at % 3]) catch _ {
        check(tasks.is_canceled(), "a busy reader was cut off")
      },
    ),
  )

  server.stop()
  counted = open_reports(setup)
  Console.print("counted {counted} of {sent} reports during a flood of SHARE and CUTOFF")
  check(counted == sent, "a flood of SHARE and CUTOFF lost reports")
}

fn main() {
  setup = Setup { folder: "largest_week" }
  week = check_largest_week(setup)
  check_stalled_readers(setup, week)
  check_busy_readers(setup, week)
  check_flood_of_questions(Setup { folder: "widest_year" })
}
