// These tests run the real main on a simulated network, disk and clock.
import time
import server/scenarios {
  checkpoint, day, move_clock, power_loss, send_sigterm, set_disk_fault, start, wait, write_bytes,
}
import ./report { Group, Report }
import ./samples
import ./week { Week }

with scenarios

const addresses: List<Text> = ["--reports", "127.0.0.1:8091", "--readers", "127.0.0.1:8090"]
const android = "crowd1 app=7.3 os=android.14 device=phone.arm64"
const iphone = "crowd1 app=7.2 os=ios.18 device=phone.arm64"

// The scenario begins in the middle of 2027-W01.
fn with_server(scenario: fn()) {
  scenarios.run(main, settings: addresses.map(word => word[..]), () => {
    set_clock("2027-01-07T12:00:00Z")
    scenario()
  })
}

fn set_clock(timestamp: Str) {
  moment = time.parse(timestamp) else panic("not a time")
  move_clock(moment - Moment.from_ms(checkpoint().at))
}

// Sends a datagram several times, and checks that nothing comes back.
fn send(datagram: Str, times: Int = 1, app: Str = "app") {
  scenarios.udp_connect_to(app, 8091)
  for _ in 0..times { expect write_bytes(app, datagram, 1ms).bytes().is_empty() }
}

fn wait_for_save() { wait(6s) }

fn end_week() {
  move_clock(day * 7)
  wait_for_save()
}

// Returns the total that was published for a week.
fn total(week: Str = "2027-W01") -> Int? {
  (_, rest) = ask("GET {week}").cut_text("\nreports: ")
  (try rest).cut('\n').0.to_int()
}

// Sends one request on a new connection, and returns the reply.
fn ask(request: Str, reader: Str = "reader") -> Text {
  reply = write_bytes(reader, "{request}\n", 1s)
  scenarios.close(reader)
  reply.bytes().utf8_lossy()
}

test "a new server has published nothing" {
  with_server(() => {
    expect ask("WEEKS\r\nGET 2020-W01") == "OK 0\nERR unpublished\n"
  })
}

test "a bad request closes the connection" {
  with_server(() => {
    request = each("", "GET", "GET 2027-W54", "GET 2027-W01 app=7.3", "WEEKS".repeat(100))
    reply = write_bytes("reader", "{request}\nWEEKS\n", 1s)
    expect reply.bytes() == "ERR bad-request\n" and reply.is_closed()
  })
}

test "a request may have 256 bytes before its line feed" {
  with_server(() => {
    (size, expected, is_closed) = each((256, "OK 0\n", false), (257, "ERR bad-request\n", true))
    reply = write_bytes("reader", "{"WEEKS".pad_end(size)}\n", 1s)
    expect reply.bytes() == expected and reply.is_closed() == is_closed
  })
}

test "a reader who's idle for a minute is disconnected without a word" {
  with_server(() => {
    expect write_bytes("reader", "WEEKS\n", 1s).bytes() == "OK 0\n"
    early = write_bytes("reader", "", 59s)
    late = write_bytes("reader", "", 2s)
    expect early.bytes().is_empty() and not early.is_closed()
    expect late.bytes().is_empty() and late.is_closed()
  })
}

test "a shutdown doesn't wait for an idle reader" {
  with_server(() => {
    expect write_bytes("reader", "WEEKS\n", 1s).bytes() == "OK 0\n"
    since = checkpoint()
    send_sigterm()
    expect since.exit_codes() == [0] and checkpoint().at - since.at < 1000
  })
}

test "reports become tables when their week closes" {
  with_server(() => {
    send(android, 12)
    send(iphone, 10)
    send("crowd1 app=5.0 os=ios.18 device=phone.arm64")
    end_week()
    expect ask("WEEKS") == "OK 1\n2027-W01\n"
    expect ask("GET 2027-W01") == """
      OK 16
      week: 2027-W01
      minimum crowd: 10
      reports: 23
      merged reports: 11 by app, 0 by os, 0 by device
      mismatched reports: 0

      app/os  android.14  ios.18  total
      7.3             12       0     12
      other            0      11     11
      total           12      11     23
      hidden: 0 reports, in 0 of 4 cells

      device/os    android.14  ios.18  total
      phone.arm64          12      11     23
      total                12      11     23
      hidden: 0 reports, in 0 of 2 cells

      """
  })
}

test "an open week looks the same with reports as without" {
  with_server(() => {
    send(android, each(0, 1, 30))
    set_clock("2027-01-10T23:59:50Z")
    wait_for_save()
    expect ask("WEEKS\nGET 2027-W01") == "OK 0\nERR unpublished\n"
  })
}

// Returns all that a reader can get while the first week's reports wait, and once it has closed.
fn replies_with_open_reports(datagram: Str, times: Int) -> Text {
  var replies = ""
  with_server(() => {
    requests = """
      WEEKS
      GET 2027-W01
      GET 2027-W02
      GET 2027-W03
      SHARE os=ios 2027-W01 2027-W03
      CUTOFF ios 100 2027-W01 2027-W03
      GET
      """
    send(android, 12)
    send(iphone, 3)
    replies += ask(requests)
    move_clock(day * 7)
    send(datagram, times)
    replies += ask(requests)
    wait_for_save()
    replies += ask(requests)
    send_sigterm()
    start([])
    replies += ask(requests)
  })

  replies
}

test "no reply depends on the open week's reports, even as the week before it closes" {
  replies = replies_with_open_reports(each(android, iphone), each(1, 30))
  expect replies.contains("reports: 15\n") and replies == replies_with_open_reports(android, 0)
}

test "a report belongs to the week in which it arrived, whenever it's saved" {
  with_server(() => {
    set_clock("2027-01-10T23:59:59Z")
    send(android, 11)
    wait(1s)
    send(android, 12)
    wait_for_save()
    expect total("2027-W01") == 11 and total("2027-W02") is none
    end_week()
    expect total("2027-W01") == 11 and total("2027-W02") == 12
  })
}

test "other datagrams aren't counted, answered or copied to the log" {
  with_server(() => {
    since = checkpoint()
    send(android, 10)
    send("{android} id=secret")
    send("{android}{" ".repeat(600)}")
    send("GET 2027-W01\n")
    end_week()
    expect total() == 10
    expect since.was_logged("weren't reports") and not since.was_logged("secret")
  })
}

test "a datagram may have 512 bytes" {
  with_server(() => {
    send(android.pad_end(512), 10)
    send(android.pad_end(513), 5)
    end_week()
    expect total() == 10
  })
}

test "the operator chooses the minimum crowd" {
  with_server(() => {
    start(addresses + ["--min-crowd", "3"])
    send(android, 3)
    end_week()
    expect total() == 3
  })
}

test "a minimum crowd that would protect nobody is refused" {
  scenarios.run(main, autostart: false, () => {
    expect scenarios.run_command("{addresses.join(" ")} --min-crowd 1").exit_code == 2
  })
}

// ## Mismatched reports

test "the summary says how many reports named a pair that doesn't exist" {
  with_server(() => {
    send(android, 100)
    send("crowd1 app=7.3 os=android.14 device=desktop.x64", 12)
    end_week()
    expect ask("GET 2027-W01") == """
      OK 16
      week: 2027-W01
      minimum crowd: 10
      reports: 112
      merged reports: 0 by app, 0 by os, 12 by device
      mismatched reports: 12

      app/os  android.14  total
      7.3            112    112
      total          112    112
      hidden: 0 reports, in 0 of 1 cells

      device/os    android.14  total
      phone.arm64         100    100
      other                12     12
      total               112    112
      hidden: 0 reports, in 0 of 2 cells

      """
    expect ask("SHARE device=desktop 2027-W01 2027-W01")
      == "OK 2\n{samples.header}2027-W01,112,0,12,0.0,10.8,\n"
  })
}

test "an ignored datagram isn't a mismatched report" {
  with_server(() => {
    send(android, 100)
    send("crowd1 app=7.3 os=linux.6 device=phone.arm64", 30)
    send("crowd1 app=7.3.1 os=android.14 device=desktop.x64", 20)
    end_week()
    expect total() == 130 and ask("GET 2027-W01").contains("\nmismatched reports: 0\n")
  })
}

test "SHARE and CUTOFF still use a week whose mismatched reports are withheld" {
  with_server(() => {
    send(android, 100)
    send("crowd1 app=7.3 os=android.14 device=other", 9)
    send("crowd1 app=7.3 os=android.14 device=desktop.x64", 3)
    end_week()
    expect ask("GET 2027-W01").contains("\nmismatched reports: withheld\n")
    expect ask("SHARE device=desktop 2027-W01 2027-W01\nCUTOFF android 0 2027-W01 2027-W01")
      == "OK 2\n{samples.header}2027-W01,112,0,12,0.0,10.8,\nOK 1\nandroid.14\n"
  })
}

// ## Support decisions

// Closes three weeks of 2026, with none for W52, and leaves 50 reports in the open 2027-W01.
fn send_sample_weeks() {
  set_clock("2026-12-10T12:00:00Z")
  for groups in samples.weeks() {
    for Group { report, size } in groups {
      send("crowd1 app={report.app} os={report.os} device={report.device}", size)
    }

    end_week()
  }

  send(android, 50)
  wait_for_save()
}

test "SHARE has a line for each closed week, which a new minimum crowd doesn't change" {
  with_server(() => {
    send_sample_weeks()
    expected = """
      OK 4
      week,reports,least,most,least_percent,most_percent,note
      2026-W50,300,26,50,8.6,16.7,
      2026-W51,,,,,,withheld
      2026-W53,400,20,20,5.0,5.0,

      """
    expect ask("SHARE os<android.10 2026-W49 2027-W01") == expected
    expect ask("SHARE app=7 2027-W01 2027-W01") == "OK 1\n{samples.header}"
    expect ask("SHARE app=7 2026-W52 2026-W52") == "OK 1\n{samples.header}"
    send_sigterm()
    start(addresses + ["--min-crowd", "50"])
    expect ask("SHARE os<android.10 2026-W49 2027-W01") == expected
  })
}

test "a SHARE that's misspelled, or covers too many weeks, is a bad request" {
  with_server(() => {
    expect ask("SHARE app=7 2026-W01 2026-W53") == "OK 1\n{samples.header}"
    for weeks in ["2026-W01 2027-W01", "2026-W53 2026-W50", "2026-W50"] {
      expect ask("SHARE app=7 {weeks}") == "ERR bad-request\n"
    }

    for selection in ["app<7", "app=07.1", "os=android.other", "os=other", "device<phone.arm64"] {
      expect ask("SHARE {selection} 2026-W50 2026-W53") == "ERR bad-request\n"
    }
  })
}

test "CUTOFF uses the closed weeks that aren't withheld" {
  with_server(() => {
    send_sample_weeks()
    expect ask("CUTOFF android 8 2026-W49 2027-W01") == "OK 1\nandroid.9\n"
    expect ask("CUTOFF app 5 2026-W51 2026-W52") == "OK 1\nunknown: no figures\n"
    expect ask("CUTOFF app 5 2027-W01 2027-W01") == "OK 1\nunknown: no figures\n"
  })
}

test "one report from a rare system can turn CUTOFF's answer into none" {
  set_time_limit(120s)
  (strays, version, figures) =
    each((0, "android.9", "8000,3000,3000,37.5,37.5"), (1, "none", "8001,0,3001,0.0,37.6"))
  with_server(() => {
    send(android, 5000)
    send("crowd1 app=7.3 os=android.9 device=phone.arm64", 3000)
    send("crowd1 app=7.3 os=linux.6 device=desktop.x64", strays)
    end_week()
    expect ask("CUTOFF android 5 2027-W01 2027-W01") == "OK 1\n{version}\n"
    expect ask("SHARE os<android.10 2027-W01 2027-W01")
      == "OK 2\n{samples.header}2027-W01,{figures},\n"
  })
}

test "a CUTOFF that's misspelled, or covers too many weeks, is a bad request" {
  with_server(() => {
    for words in [
      "phone 5", "os 5", "other 5", "7 5", "app", "app 100.1", "app 0.25", "app 05", "app 5%",
    ] {
      expect ask("CUTOFF {words} 2026-W50 2026-W53") == "ERR bad-request\n"
    }

    expect ask("CUTOFF app 5 2026-W01 2027-W01") == "ERR bad-request\n"
  })
}

// ## Restarts, faults and races

test "a shutdown saves the reports that are waiting" {
  with_server(() => {
    send(android, 10)
    send_sigterm()
    start([])
    end_week()
    expect total() == 10
  })
}

test "a shutdown says how many reports a full disk refused, and fails" {
  with_server(() => {
    send(android, 100)
    wait_for_save()
    since = checkpoint()
    set_disk_fault(:full)
    send(iphone, 20)
    wait(each(0s, 6s))
    send_sigterm()
    expect since.exit_codes() == [1] and since.was_logged("20 reports weren't saved")
    set_disk_fault(:ok)
    start([])
    end_week()
    expect total() == 100
  })
}

test "a shutdown succeeds if the refused reports have been saved since" {
  with_server(() => {
    send(android, 100)
    wait_for_save()
    since = checkpoint()
    set_disk_fault(:full)
    send(iphone, 20)
    wait_for_save()
    set_disk_fault(:ok)
    wait_for_save()
    send_sigterm()
    expect since.exit_codes() == [0]
    start([])
    end_week()
    expect total() == 120
  })
}

test "a shutdown succeeds though it drops reports for a week that has closed" {
  with_server(() => {
    send(android, 10)
    end_week()
    since = checkpoint()
    set_clock("2027-01-07T13:00:00Z")
    send(android, 12)
    send_sigterm()
    expect since.exit_codes() == [0] and since.was_logged("dropped 12 reports")
    start([])
    expect total() == 10
  })
}

test "a shutdown fails if a save was in doubt, however long before" {
  with_server(() => {
    wait_for_save()
    since = checkpoint()
    set_disk_fault(:error)
    send(android, 5)
    wait_for_save()
    set_disk_fault(:ok)
    wait(1m)
    send(android, 10)
    wait_for_save()
    send_sigterm()
    expect since.exit_codes() == [1]
    expect since.was_logged("stopping, but 5 reports may not have been saved")
    expect not since.was_logged("so the next start will")
  })
}

// A socket that fails when it's sent the word "break".
type BreakableUdp {}

BreakableUdp is Udp {
  forward listen, connect, connect_public, write, write_all, send, send_public, receive_now, reply
  forward reply_all, close

  fn receive(self, socket: net.Socket, edit into: List<u8>, max_bytes: Int) -> Udp.receive {
    received = Udp.receive(socket, edit into, max_bytes)
    if into == "break" { :closed } else { received }
  }
}

fn main_with_breakable_socket() -> u8 {
  with Udp = BreakableUdp {} {
    run() catch _ { panic("the server didn't start") }
  }

  0
}

test "if the socket for reports fails, the server saves what it has, and fails" {
  scenarios.run(main_with_breakable_socket, settings: addresses.map(word => word[..]), () => {
    set_clock("2027-01-07T12:00:00Z")
    since = checkpoint()
    send(android, 10)
    send("break")
    wait(1s)
    expect since.exit_codes() == [1] and since.was_logged("the socket for reports has failed")
    start([])
    end_week()
    expect total() == 10
  })
}

// Returns the number in a line such as "stopping, but 20 reports weren't saved", or 0.
fn reports_logged(since: scenarios.Checkpoint, fate: Str) -> Int {
  since.log_lines()
    .filter_map(
      line => line.cut_text("stopping, but ").1?.strip_suffix(" reports {fate}")?.to_int()
    )
    .sum()
}

test "whatever the disk does, a shutdown only succeeds if nothing is lost, and owns up to the rest" {
  set_time_limit(120s)
  with_server(() => {
    send(android, 10)
    wait_for_save()
    since = checkpoint()
    set_disk_fault(each(:full, :error, :error_after(1), :slow(3s), :slow(15s)), optional: true)
    send(android, 5)
    wait(each(0s, 5s, 20s))
    if each(false, true) { set_disk_fault(:ok) }
    send(android, 3)
    send_sigterm()
    (lost, in_doubt) =
      (reports_logged(since, "weren't saved"), reports_logged(since, "may not have been saved"))
    expect since.exit_codes() == [Int(lost + in_doubt > 0)]

    set_disk_fault(:ok)
    start([])
    end_week()
    expect total() is some(counted) and 18 - lost - in_doubt <= counted <= 18 - lost
  })
}

test "weeks that ended while the server was off are closed when it starts" {
  with_server(() => {
    send(android, 10)
    wait_for_save()
    power_loss()
    move_clock(day * 30)
    start([])
    wait(1s)
    expect ask("WEEKS") == "OK 1\n2027-W01\n" and total() == 10
  })
}

test "a closed week survives a clock that's set back, a power loss and a new minimum" {
  with_server(() => {
    send(android, 12)
    send(iphone, 3)
    end_week()
    tables = ask("GET 2027-W01")
    expect total() == 15

    since = checkpoint()
    set_clock("2027-01-07T13:00:00Z")
    send(iphone, 10)
    wait_for_save()
    expect since.was_logged("dropped 10 reports")
    power_loss()
    start(addresses + ["--min-crowd", "2"])
    end_week()
    expect ask("GET 2027-W01") == tables
  })
}

test "a clock that was briefly years ahead doesn't stop later weeks" {
  with_server(() => {
    set_clock("2099-01-07T12:00:00Z")
    send(android)
    wait_for_save()
    set_clock("2027-01-07T12:00:00Z")
    send(android, 10)
    end_week()
    expect ask("WEEKS") == "OK 1\n2027-W01\n" and total() == 10
  })
}

test "reports that were saved while the clock was ahead wait until their week is really over" {
  with_server(() => {
    move_clock(day * 14)
    send(android, 12)
    wait_for_save()
    move_clock(day * -14)
    send(android, 10)
    end_week()
    expect ask("WEEKS\nGET 2027-W03") == "OK 1\n2027-W01\nERR unpublished\n"
    end_week()
    expect ask("GET 2027-W03") == "ERR unpublished\n"
    end_week()
    expect total("2027-W01") == 10 and total("2027-W03") == 12
  })
}

test "a week waits for reports that a full disk held up" {
  with_server(() => {
    send(android, 10)
    wait_for_save()
    set_disk_fault(:full)
    send(android, 5)
    end_week()
    expect ask("WEEKS") == "OK 0\n"
    set_disk_fault(:ok)
    wait(1m)
    expect total() == 15
  })
}

test "whatever fails, a batch is counted once or not at all, and saved reports stay" {
  with_server(() => {
    send(android, 10)
    wait_for_save()
    send(android, 5)
    simulate(() => wait(11s))
    wait(1m)
    end_week()
    expect total() is some(10 | 15)
  })
}

test "whatever fails as a week closes, readers only ever see one version of it" {
  with_server(() => {
    send(android, 12)
    send(iphone, 3)
    wait_for_save()
    early = simulate(() => {
      end_week()
      ask("GET 2027-W01")
    })

    wait(1m)
    power_loss()
    start(addresses + ["--min-crowd", if early.starts_with("OK") { "2" } else { "10" }])
    wait(1s)
    expect total() == 15
    expect early == "ERR unpublished\n" or ask("GET 2027-W01").starts_with(early)
  })
}

test "apps and readers that act together as a week ends lose nothing" {
  with_server(() => {
    send(android, 10)
    set_clock("2027-01-10T23:59:58Z")
    replies = simulate(only: [], () => tasks.map_index(3, i => {
      send(android, 4, app: "app-{i}")
      wait(2s * i)
      ask("GET 2027-W01", reader: "reader-{i}")
    }))

    end_week()
    tables = ask("GET 2027-W01")
    expect replies.all(reply => reply == "ERR unpublished\n" or reply == tables)
    expect total("2027-W01") == 22
  })
}

test "readers who ask SHARE and CUTOFF together each get their own replies, in order" {
  with_server(() => {
    send(android, 10)
    end_week()
    replies = simulate(only: [], () => tasks.map_index(3, i => {
      send(android, 4, app: "app-{i}")
      requests = "SHARE app=7.{2 + i} 2027-W01 2027-W02\nWEEKS\nCUTOFF app 0 2027-W01 2027-W02"
      ask(requests, reader: "reader-{i}")
    }))

    for i, figures in ["0,0,0.0,0.0", "10,10,100.0,100.0", "0,0,0.0,0.0"] {
      expect replies[i]
        == "OK 2\n{samples.header}2027-W01,10,{figures},\nOK 1\n2027-W01\nOK 1\n7.3\n"
    }

    end_week()
    expect total("2027-W02") == 12
  })
}

test "whatever fails as a week closes, its reports are erased from the files" {
  with_server(() => {
    send(android, 10)
    send("crowd1 app=987.654 os=other device=other")
    wait_for_save()
    expect scenarios.count_files_containing("987.654") > 0
    simulate(() => end_week())
    wait(1m)
    expect total() == 11
    expect scenarios.count_files_containing("987.654") == 0
  })
}

test "a report that a fault caught as it was being saved is erased too" {
  with_server(() => {
    send(android, 10)
    wait_for_save()
    send("crowd1 app=987.654 os=other device=other")
    for minor in 0..30 { send("crowd1 app=987.7{minor} os=other device=other") }
    simulate(() => wait(11s))
    wait(1m)
    end_week()
    expect total() is some(10 | 41)
    expect scenarios.count_files_containing("987.654") == 0
  })
}

// ## The order in which reports came

fn send_one_by_one(apps: [Text]) {
  for app in apps {
    send("crowd1 app={app} os=android.14 device=phone.arm64")
    wait_for_save()
  }
}

// Returns each mention of these apps in the store's files, in order.
fn apps_in_files(apps: [Text]) -> List<Text> {
  var found = List<Text>()
  for name in ["state.0", "state.1"] {
    bytes = scenarios.read_file_bytes("data/{name}") else panic("the store has no such file")
    var rest = bytes[..]
    while apps.filter_map(app => rest.find_bytes(app).map(at => (at, app))).min()
        is some((at, app)) {
      found.push(app)
      rest = rest[at + app.size..]
    }
  }

  found
}

type Occasion = clean_stop | kill_and_start | an_hour

fn bring_about(occasion: Occasion) {
  match occasion {
    :clean_stop => send_sigterm()
    :kill_and_start => {
      scenarios.kill()
      start([])
      wait(1s)
    }
    :an_hour => wait(1h, jumps: 10)
  }
}

test "the files forget the order in which reports came" {
  with_server(() => {
    send_one_by_one(each(["7.3", "987.654", "7.1", "7.3"], ["7.1", "7.3", "7.3", "987.654"]))
    kinds: List<Text> = ["7.1", "7.3", "987.654"]
    bring_about(each(Occasion.all))
    expect apps_in_files(kinds) == kinds
    start(addresses + ["--min-crowd", "2"])
    end_week()
    expect total() == 4
  })
}

type Minor = Int where 1 <= it <= 4
type Minors = List<Minor> where it.size <= 4
type Stretches = List<(Minors, Occasion, Bool)> where it.size <= 3

test "whatever came before, the files name each kind once, as soon as the disk allows" (
  stretches: Stretches,
) {
  set_time_limit(120s)
  with_server(() => {
    var kinds = Set.of<Text>(["987.652"])
    send_one_by_one(kinds.keys())
    for (minors, occasion, is_disk_full) in stretches {
      apps = minors.map(minor => "987.65{minor}")
      send_one_by_one(apps)
      kinds.extend(apps)
      since = checkpoint()
      if is_disk_full { set_disk_fault(:full) }
      bring_about(occasion)
      if is_disk_full {
        expect since.was_logged("couldn't erase")
        set_disk_fault(:ok)
        if occasion is :clean_stop { start([]) }
        wait(1m)
      }

      expect apps_in_files(kinds.keys()) == kinds.keys().sorted()
      if occasion is :clean_stop and not is_disk_full { start([]) }
    }
  })
}

// ## The server, compared with a plain list

type Pick = Int where 0 <= it <= 1
type Times = Int where 1 <= it <= 12
type Action = send(app: Pick, os: Pick, device: Pick, times: Times) | end_week | restart | cut_power
type Actions = List<Action> where it.size <= 12

test "each week's tables are made from the reports that were sent in it" (actions: Actions) {
  set_time_limit(120s)
  with_server(() => {
    var weeks: List<List<Group>> = [[]]
    for action in actions + [:end_week] {
      match action {
        :send(app, os, device, times) => {
          sent = Report { app: "7.{app}", os: "ios.{os}", device: ["other", "phone.x64"][device] }
          send("crowd1 app={sent.app} os={sent.os} device={sent.device}", times)
          weeks[weeks.size - 1].push(Group { report: sent, size: times })
        }
        :end_week => {
          end_week()
          weeks.push([])
        }
        :restart => {
          send_sigterm()
          start([])
        }
        :cut_power => {
          wait_for_save()
          power_loss()
          start([])
        }
      }
    }

    for at, groups in weeks {
      week = Week { year: 2027, number: at + 1 }
      tables = publication.publish(week, groups, 10, is_full: false).text
      expect ask("GET {week.name()}")
        == if groups.is_empty() {
          "ERR unpublished\n"
        } else {
          "OK {tables.lines().size}\n{tables}"
        }
    }
  })
}
