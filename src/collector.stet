// The loop that turns datagrams into published weeks. Each turn saves the backlog, closes the weeks
// that are over, and then receives for a while, erasing from the files meanwhile if that's due. So
// a report has been saved by the time that its week closes. Each step has a module of its own.
import net
import tasks
import ./backlog { Backlog }
import ./closing
import ./crowd { MinCrowd }
import ./erasing
import ./losses { Losses }
import ./receiving { SocketFailed, receive }
import ./saving
import ./stopping

// Reports are saved in batches, since no sender waits to hear of it. A crash loses the last batch.
const save_interval = 5s

// At a stop, this is long enough to take what's waiting at the socket.
const last_receive_time = 100ms

// Runs until it's canceled, and then saves what it has. Returns false if any reports may not have
// been saved, or if it had to stop early.
pub fn run(socket: net.Socket, min_crowd: MinCrowd) -> Bool {
  // A sender's address may be forged, so a reply could be aimed at anyone.
  claim never uses Udp except [Udp.receive]

  var backlog = Backlog(), losses = Losses {}, has_socket_failed = false
  collect(socket, min_crowd, edit backlog, edit losses) catch SocketFailed(_) {
    Log.line("the socket for reports has failed")
    has_socket_failed = true
  }

  has_saved_all = stopping.finish(edit backlog, edit losses)
  has_saved_all and not has_socket_failed
}

fn collect(socket: net.Socket, min_crowd: MinCrowd, edit backlog: Backlog, edit losses: Losses) {
  var erasures = erasing.Schedule()
  while not tasks.is_canceled() {
    losses.add(saving.save(edit backlog))
    if backlog.is_empty() { closing.close_finished_weeks(min_crowd) }

    // Erasing rewrites every closed week, so reports would overflow their socket if they waited.
    erasures.erase_during(() => {
      losses.add(tasks.limit_waits(save_interval, () => receive(socket, edit backlog)))
    })
  }

  losses.add(tasks.uncanceled(last_receive_time, () => receive(socket, edit backlog)))
}
