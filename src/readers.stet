// The readers' protocol: a request is a line, and its reply is `OK n` and n more lines, or
// `ERR word`.
import net
import server/listener
import ./state { ClosedWeeks, database }
import ./week { Week }

const max_line_size = 256

pub const options: listener.Options = listener.Options {
  files_per_connection: 0,
  request_read_timeout: 30s,
  shutdown_timeout: 4s,
}

type Request = list_weeks | get(Week)

fn parse_request(line: [u8]) -> Request? {
  match (try line.utf8()).words().list() {
    ["WEEKS"] => :list_weeks
    ["GET", week] => :get(try Week.parse(week))
    else => none
  }
}

// This is given only the closed weeks, so a reply can't depend on the reports of an open one.
fn reply(closed: ClosedWeeks, request: Request) -> Text {
  match request {
    :list_weeks => listing(closed.all().keys().map(week => "{week.name()}\n").join(""))
    :get(week) => {
      publication = closed.get(week) else return "ERR unpublished\n"
      listing(publication.text)
    }
  }
}

fn listing(lines: Str) -> Text { "OK {lines.count("\n")}\n{lines}" }

pub fn handle_connection(edit connection: listener.Connection) {
  loop {
    connection.mark_idle()
    line = connection.read_line(max_line_size)

    // A bad line closes the connection, since the client may be speaking some other protocol.
    request = parse_request(line) else return connection.send("ERR bad-request\n")
    answer = reply(database.state().closed, request)
    connection.send(answer)
  }
}

pub fn send_goodbye(socket: net.Conn, reason: listener.EndReason) {
  match reason {
    :full => _ = Net.write(socket, "ERR busy\n")
    :too_long => _ = Net.write(socket, "ERR bad-request\n")
    :draining | :idle | :stopped(_) | :closed | :aborted => {}
  }
}
