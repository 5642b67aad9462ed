// How the scripts beside this file start a real server, talk to it and stop it.
//
// Each script runs in an empty folder, with the built program's path in PROGRAM and a free port in
// PORT.
import exec
import io
import net
import settings
import tasks
import server/rules
import server/saved_state
import /src/state { KindCounts, database }
import /src/week { Week }

pub data Setup {
  // The server's own folder, which gets its log and its data.
  folder: Text = "server",
  // Servers that run side by side each need a loopback address of their own.
  host: Text = "127.0.0.1",
  // A script may also use the next few ports after PORT.
  port_offset: Int = 0,
  memory: Setting? = none,
  environment: List<exec.EnvVar> = [],
  // What to run in place of the built program.
  program: Text? = none,
}

pub type Server { pub readonly setup: Setup, process: exec.Child }

pub fn Setup.port(self) -> net.Port {
  first = (settings.port("PORT") catch _ { none }) else panic("PORT isn't set")
  net.Port(Int(first) + @port_offset)
}

pub fn check(holds: Bool, failure: Literal) {
  if not holds { panic(failure) }
}

// ## Starting and stopping

// Returns once the server is listening.
pub fn Server.start(setup: Setup = Setup {}) -> Server {
  server = Server.launch(setup)
  server.check(Exec.stream(server.process, :output)?.next() is not none, "the server didn't start")
  server
}

// Starts a server that should refuse to run, and checks how it exits.
pub fn check_refused(setup: Setup, exit_code: Int) {
  server = Server.launch(setup)
  server.check(
    tasks.limit_waits(20s, () => Exec.wait(server.process)) is :exited(code) and code == exit_code,
    "a server didn't exit with the right code",
  )
}

fn Server.launch(setup: Setup) -> Server {
  io.make_folders("./{setup.folder}")
  built = Env.get("PROGRAM") else panic("PROGRAM isn't set")
  address = "{setup.host}:{setup.port()}"
  command = exec.any_program(setup.program else "{built}", [
    "--reports",
    address,
    "--readers",
    address,
    "--data",
    "{setup.folder}/data",
  ])

  var environment = setup.environment
  if setup.memory is some(limit) {
    environment.push(exec.EnvVar { name: "STET_MEMORY", value: limit })
  }

  options = exec.Start {
    output: :pipe,
    error: :file("./{setup.folder}/log", :append),
    settings: environment,
  }

  :started(process) = exec.start(command, options) else panic("the server didn't start")
  Server { setup, process }
}

pub fn Server.stop(self) {
  @check(exec.stop(@process, :term, 20s) is :exited(0), "the server didn't stop cleanly")
}

// ## Watching it

pub fn Server.log(self) -> Text {
  io.read("./{@setup.folder}/log").utf8_lossy() catch _ { panic("there's no log") }
}

// Like `check`, but a failure prints the server's log.
pub fn Server.check(self, holds: Bool, failure: Literal) {
  if not holds { Console.print("The log in {@setup.folder}:\n{@log()}") }
  check(holds, failure)
}

pub fn Server.wait_until(self, is_done: fn() -> Bool, failure: Literal, pause: Duration = 100ms) {
  started = Clock.monotonic()
  loop {
    @check(not Exec.has_ended(@process), "the server died")
    if is_done() { return }
    @check(Clock.monotonic() - started < 50s, failure)
    _ = tasks.sleep(pause)
  }
}

// ## Apps and readers

pub fn Server.connect_app(self) -> net.Socket {
  :ok(socket) =
    Udp.connect(net.any_host(@setup.host), @setup.port()) else panic("there's no socket")
  socket
}

// Each number gives another kind of report.
pub fn flood_datagram(number: Int) -> Text {
  "crowd1 app={100 + number / 1000}.{number % 1000} os=android.14 device=phone.arm64"
}

pub fn Server.connect_reader(self) -> net.Conn {
  net.connect(net.any_host(@setup.host), @setup.port())
}

// Sends one request on a new connection, and returns the reply.
pub fn Server.ask(self, request: Str) -> Text {
  ask_on(@connect_reader(), request) catch _ {
    @check(false, "a reader was cut off or kept waiting")
    ""
  }
}

pub fn ask_on(reader: net.Conn, request: Str) -> Text {
  reader.add("{request}\n".bytes)
  var reply = ""
  loop {
    reply.add((reader.next() else panic("the reply was cut short")).utf8_lossy())
    (first, rest) = reply.cut('\n')
    lines = first.strip_prefix("OK ")?.to_int() else 0
    if rest?.count("\n") == lines { return reply }
  }
}

// ## Its data, while it isn't running

pub fn Setup.data_folder(self) -> Path { "./{@folder}/data" }

// Leaves these reports in their open weeks, for the server to close as it starts.
pub fn Setup.save(self, counts: KindCounts) {
  io.make_folders("./{@folder}")
  with saved_state.Store = database.open_in(@data_folder()) {
    count_all(counts)
    database.close()
  }
}

// Closes that many weeks, which end just before the one that `now` is in, and returns them.
// `reports` is given each week and its position.
pub fn Setup.close_weeks_before(
  self,
  now: Moment,
  count: Int,
  reports: fn(Week, Int) -> KindCounts,
) -> List<Week> {
  weeks = List.filled_by(count, at => Week.at(now - 24h * 7 * (count - at)))
  io.make_folders("./{@folder}")
  with saved_state.Store = database.open_in(@data_folder()) {
    for at, week in weeks {
      count_all(reports(week, at))
      _ = database.change(rules.no_caller(), (draft, tx) => draft.close_week(tx.now, 10))
    }

    database.close()
  }

  weeks
}

fn count_all(counts: KindCounts) {
  refused = database.change(rules.no_caller(), (draft, _) => draft.count_all(counts))
  check(refused == 0, "the week didn't have room")
}
