// crowd-guard --readers HOST:PORT [--data DIR]
//
// Serves the usage tables of closed weeks. README.md describes the protocol.
import cli
import net
import system
import tasks
import server/listener
import server/saved_state
import ./readers
import ./state { database }

data Options is cli.Cli {
  readers: net.Address,  // where readers connect, over TCP
  data: cli.File?,       // the folder for saved data (data by default)
}

fn serve(options: Options) {
  has_listened = listener.serve(
    options.readers.host,
    options.readers.port,
    readers.options,
    port => Console.line("listening on {options.readers.line_with_port(port)}"),
    connection => readers.handle_connection(edit connection),
    readers.send_goodbye,
  )
  if not has_listened { tasks.quit(1) }
}

// The exit code is 2 for a bad option, 3 if the data is in use, 4 if it's damaged, and 1 for any
// other failure.
fn main() {
  system.private_file_modes()
  options = cli.read<Options>("crowd-guard")
  folder: Path = options.data?.path() else "data"
  with saved_state.Store = database.open_in(folder) { database.upkeep().run(() => serve(options)) }
}
