// The built program's clock can't be moved, nor its disk filled. So a script that needs those
// starts a copy of itself, which runs the real main with real sockets, files and memory, and lets
// the script do both.
import exec
import io
import system
import unix
import /src/main as program
import ./driver { Server, Setup }

// Noon on Thursday of 2027-W01.
pub const start_time = Moment.from_seconds(1_799_323_200)

// The copy gets its folder in this variable, which is how it knows that it's the copy.
const folder_variable = "STEERED_SERVER"

// ## The script's side

// The script steers the server by the sizes of these files, which can be read without waiting.
pub type Controls { ended_weeks: io.File, filler: io.File }

// The script's main has to begin with `run_if_copy`.
pub fn start(setup: Setup) -> (Server, Controls) {
  io.make_folders("./{setup.folder}")
  controls = Controls {
    ended_weeks: io.open_to_write("./{setup.folder}/ended_weeks"),
    filler: io.open_to_write("./{setup.folder}/filler"),
  }

  :ok(script) = unix.Process.program_path() else panic("the script can't find itself")
  folder = exec.EnvVar { name: folder_variable, value: system.any_setting(setup.folder) }
  (Server.start(Setup { ..setup, program: script, environment: [folder] }), controls)
}

pub fn Controls.end_week(self) { @ended_weeks.resize(@ended_weeks.size() + 1) }

pub fn Controls.set_disk_full(self, is_full: Bool) { @filler.resize(Int(is_full)) }

// ## The copy's side

// In a copy that `start` made, this runs the server until it stops, and then returns true.
pub fn run_if_copy() -> Bool {
  folder = Env.get(folder_variable) else return false
  ended_weeks = io.open("{folder}/ended_weeks")
  clock = MovedClock { offset: start_time - Clock.now(), ended_weeks }

  // allow(bypassed-provider): files can still be removed from a full disk.
  with Disk = FillingDisk { filler: io.open("{folder}/filler") }, Clock = clock { program.run() }
  true
}

fn size_of(file: io.File) -> Int {
  :ok(size) = Disk.size(file.handle) else panic("a file that steers the server can't be read")
  size
}

type MovedClock { offset: Duration, ended_weeks: io.File }

MovedClock is Clock {
  forward monotonic, monotonic_micros

  fn now(self) -> Moment { Clock.now() + @offset + 24h * 7 * size_of(@ended_weeks) }
}

type FillingDisk { filler: io.File }

FillingDisk is Disk {
  forward open, open_like, open_to_change, open_above, save_target, draft, draft_in_turn, draft_like
  forward create_to_replace, publish, copy_range, read_at, read_at_yielding, sync, sync_yielding
  forward resize, reserve, truncate_and_reopen, size, stat_file, lock, is_locked, sync_parent
  forward unlink, keep_open, free_space, close, real_path

  fn write_at(self, file: system.OpenFile, at: Int, data: [u8]) -> Disk.write_at {
    if size_of(@filler) > 0 { :failed(:full) } else { Disk.write_at(file, at, data) }
  }
}
