// The readers' protocol: a request is a line, and its reply is `OK n` and n more lines, or
// `ERR word`.
import net
import semaphore
import tasks
import server/listener
import server/saved_state
import ./cutoff { Software }
import ./percent { Percent }
import ./selection { Selection }
import ./share
import ./state { ClosedWeeks, KindCounts, State, database }
import ./totals
import ./week { Week, WeekRange }

const max_line_size = 256

pub const options: listener.Options = listener.Options {
  files_per_connection: 0,
  // A reader who stops reading leaves the server holding a few copies of a week's tables.
  memory_per_connection: 256 << 10,
  // A new reader doesn't wait for the load to drop, since those who are connected could keep it up
  // for ever. The costly requests, SHARE and CUTOFF, wait in `Turns` instead.
  queues_new_callers: false,
  request_read_timeout: 30s,
  shutdown_timeout: 4s,
}

type Request =
  | list_weeks
  | get(Week)
  | share(Selection, WeekRange)
  | cutoff(Software, Percent, WeekRange)

fn parse_request(line: [u8]) -> Request? {
  match (try line.utf8()).words().list() {
    ["WEEKS"] => :list_weeks
    ["GET", week] => :get(try Week.parse(week))
    ["SHARE", selection, first, last] =>
      :share(try Selection.parse(selection), try WeekRange.parse(first, last))
    ["CUTOFF", what, bearable, first, last] => :cutoff(
      try Software.parse(what),
      try percent.parse(bearable),
      try WeekRange.parse(first, last),
    )
    else => none
  }
}

// This is given only the closed weeks, so a reply can't depend on the reports of an open one.
fn reply(closed: ClosedWeeks, request: Request) -> Text {
  // A closed week is sent just as it was saved, and any other week gets one fixed refusal.
  claim if request is :get(week) {
    if closed.row(week) is some(saved) {
      result == "OK {saved.text.count("\n")}\n{saved.text}"
    } else {
      result == "ERR unpublished\n"
    }
  }

  // SHARE and CUTOFF are made from nothing but the totals in those same texts.
  claim if request is :share(selection, range) {
    result == listing(
      share.spreadsheet(selection, totals.read_range(closed, range, selection.attribute))
    )
  }

  claim if request is :cutoff(software, bearable, range) {
    weeks = totals.read_range(closed, range, if software is :app { :app } else { :os })
    result == listing("{cutoff.answer(software, bearable, weeks)}\n")
  }

  match request {
    :list_weeks => listing(closed.all().keys().map(week => "{week.name()}\n").join(""))
    :get(week) => {
      publication = closed.get(week) else return "ERR unpublished\n"
      listing(publication.text)
    }
    :share(selection, range) => {
      weeks = totals.read_range(closed, range, selection.attribute)
      listing(share.spreadsheet(selection, weeks))
    }
    :cutoff(software, bearable, range) => {
      weeks = totals.read_range(closed, range, software.attribute())
      listing("{cutoff.answer(software, bearable, weeks)}\n")
    }
  }
}

fn listing(lines: Str) -> Text { "OK {lines.count("\n")}\n{lines}" }

// Whichever reports are counted, no reply changes. Nothing calls this: it's here to be proved.
pub fn open_reports_change_no_reply(edit state: State, counts: KindCounts, line: [u8]) -> Bool
    fails nothing {
  claim result

  request = parse_request(line) else return true
  before = reply(state.closed, request)
  _ = state.count_all(counts)
  reply(state.closed, request) == before
}

// SHARE and CUTOFF can take a millisecond each. If thousands of readers all had theirs worked out
// in a row, reports would overflow their socket meanwhile. So they go one at a time, and the
// collector and the other readers run in between.
pub shared port Turns = semaphore.Semaphore

fn wait_for_turn() {
  _ = semaphore.with_permit(Turns, () => tasks.sleep(0s)) catch _ {
    fail listener.EndReason.aborted
  }
}

pub fn handle_connection(edit connection: listener.Connection) {
  // A reader is sent nothing but a fixed refusal, or `reply`'s answer to the line that it sent.
  claim never uses network.io except [
    listener.Connection.read_line,
    listener.Connection.send,
    listener.Connection.flush,
    listener.Connection.mark_idle,
  ]
  claim before listener.Connection.send(_, sent) {
    last listener.Connection.read_line returned asked and match parse_request(asked) {
      some(request) => last saved_state.Database<State>.state returned saved
        and sent == reply(saved.closed, request)
      none => sent == "ERR bad-request\n"
    }
  }

  loop {
    connection.mark_idle()
    line = connection.read_line(max_line_size)

    // A bad line closes the connection, since the client may be speaking some other protocol.
    request = parse_request(line) else return connection.send("ERR bad-request\n")
    if request is :share(..) | :cutoff(..) {
      connection.flush()
      wait_for_turn()
    }

    answer = reply(database.state().closed, request)
    connection.send(answer)
  }
}

pub fn send_goodbye(socket: net.Conn, reason: listener.EndReason) {
  claim never uses saved_state.Store

  match reason {
    :full => _ = Net.write(socket, "ERR busy\n")
    :too_long => _ = Net.write(socket, "ERR bad-request\n")
    :draining | :idle | :stopped(_) | :closed | :aborted => {}
  }
}
