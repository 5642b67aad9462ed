// Takes datagrams from the socket, and adds their reports to the backlog.
import net
import server/config
import ./backlog { Backlog }
import ./losses { Losses }
import ./report { Report }
import ./state { database }
import ./week { Week }

const max_datagram_size = 512

// This many weeks can always wait. Any more pile up only behind a disk that keeps refusing them.
const weeks_that_always_fit = 2

// Further weeks have to leave this many bytes free, to be saved in once the disk works again.
const memory_kept_for_saving = 24 << 20

pub type SocketFailed {}

// Runs until its deadline, or until it's canceled. The sender's address is discarded here, and
// nothing is sent back.
pub fn receive(socket: net.Socket, edit backlog: Backlog) -> Losses {
  var losses = Losses {}
  loop {
    var datagram = List<u8>()
    match Udp.receive(socket, edit datagram, max_datagram_size) {
      :ok(_, _) => admit(datagram, Clock.now(), edit backlog, edit losses)
      :timed_out | :canceled => break
      :refused | :closed | :malformed => fail SocketFailed {}
    }
  }

  losses.log_dropped()
  losses
}

fn admit(datagram: [u8], now: Moment, edit backlog: Backlog, edit losses: Losses) {
  // A datagram adds at most one report, which is the one that it holds, in the week that it came.
  claim every key: (Week, Report) {
    is_its_own = key.0 == Week.at(now) and report.parse(datagram) == key.1
    backlog.waiting(key) == (old backlog).waiting(key) + Int(is_its_own and losses == old losses)
  }

  parsed = report.parse(datagram) else {
    losses.malformed += 1
    return
  }

  if not has_memory_for_more(backlog) {
    losses.without_memory += 1
  } else if not backlog.add(Week.at(now), parsed, database.state()) {
    losses.without_room += 1
  }
}

fn has_memory_for_more(backlog: Backlog) -> Bool {
  backlog.weeks() <= weeks_that_always_fit or config.has_memory_for_growth(memory_kept_for_saving)
}
