// crowd-guard --reports HOST:PORT --readers HOST:PORT [--min-crowd N] [--data DIR]
//
// Collects anonymous app reports, and publishes each week's usage tables with the small groups
// merged or hidden. README.md describes the protocols.
import cli
import net
import semaphore
import system
import tasks
import server/listener
import server/saved_state
import ./collector
import ./crowd { MinCrowd }
import ./publication
import ./readers
import ./state { State, database }

// Tables are only made by closing a week, so that function's claims cover all that are saved.
claim never uses publication.publish except [State.close_week]

data Options is cli.Cli {
  reports: net.Address,      // where apps send reports, over UDP
  readers: net.Address,      // where readers connect, over TCP
  min_crowd: MinCrowd = 10,  // the smallest count that may be published
  data: cli.File?,           // the folder for saved data (data by default)
}

// The collector isn't the listener's background work, which is stopped if memory runs short.
fn serve(options: Options) {
  socket = net.listen_udp(options.reports.host, options.reports.port)
  has_stopped_cleanly =
    tasks.cancel_when(() => collector.run(socket, options.min_crowd), () => serve_readers(options))
  if not has_stopped_cleanly { tasks.quit(1) }
}

fn serve_readers(options: Options) {
  has_listened = listener.serve(
    options.readers.host,
    options.readers.port,
    readers.options,
    port => Console.line("listening on {options.readers.line_with_port(port)}"),
    connection => readers.handle_connection(edit connection),
    readers.send_goodbye,
  )
  if not has_listened { tasks.quit(1) }
}

// It's apart from main so that tests can run it with another clock, disk or socket.
pub fn run() {
  system.private_file_modes()
  options = cli.read<Options>("crowd-guard")
  folder: Path = options.data?.path() else "data"
  with saved_state.Store = database.open_in(folder), readers.Turns = semaphore.Semaphore.new(1) {
    database.upkeep().run(() => serve(options))
  }
}

// The exit code is 2 for a bad option, 3 if the data is in use, 4 if it's damaged, and 1 for any
// other failure, such as stopping with reports that may not have been saved.
fn main() { run() }
