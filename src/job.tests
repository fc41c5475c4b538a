// Helpers for the tests in rules/ that cut the power again and again, on a disk that loses or tears
// what wasn't synced.
import system { FakeDisk }
import ./geometry { Tolerance }
import ./job_files { job_folder }
import ./model { Place }
import ./options { Budget }
import ./pace { Pace, StepPoints }

with Fs, Disk, FileInfo, FileControl = FakeDisk.new()

pub const tolerance = 2
pub const plain = Options.plain(tolerance)

// A job that's found too big has ended too, and its note says so.
pub fn run_to_end(options: Options) {
  _ = run("track", "job", options) catch Refusal.too_big(_) {}
}

// Makes a job whose first step is short, so that even a small track takes many.
pub fn begin(csv: Str, first_step: StepPoints, options: Options = plain) {
  io.save("track", csv)
  io.make_folders("job")
  fingerprint = track.open("track").fingerprint
  notes.create(job_folder(), Note {
    track: fingerprint,
    options,
    pace: Pace { points: first_step },
  })
}

// Runs with power for this many writes and syncs, and returns whether the job finished.
pub fn run_on_power_for(changes: Int, seed: Int, options: Options = plain) -> Bool {
  Disk.power_loss_after = changes
  var has_finished = true
  run_to_end(options) catch io.Error(_) { has_finished = false }
  Disk.restart(seed)
  Disk.power_loss_after = -1
  has_finished
}

pub fn found_note() -> Note { notes.read_latest(job_folder()).as_found() }

type Changes = Int where 0 <= it <= 14
pub type Tiny = Int where 1 <= it <= 6
pub data Spell { changes: Changes, seed: u8 }

// A run takes two changes to make the old note durable, and two to write and sync the new one.
pub const changes_before_step = 4

pub fn bytes_read() -> Int {
  Disk.read_at.calls.sum(call => if call.result is some(:ok(size)) { size } else { 0 })
    + Disk.read_at_yielding.calls.sum(call => if call.result is some(:ok(size)) { size } else { 0 })
}

type ManyChanges = Int where 0 <= it <= 36  // enough for a whole job of four steps

// A run that's killed after `changes`. One change before that may fail, and the power may go next.
pub data Mishap { changes: ManyChanges, fault: Changes?, power_cut: u8? }

// Returns the disk that the run leaves.
pub fn after_mishap(mishap: Mishap, options: Options = plain) -> FakeDisk {
  Disk.snapshot_at = mishap.changes
  if mishap.fault is some(fault) { Disk.failing_changes = [fault] }
  run_to_end(options) catch io.Error(_) { expect mishap.fault is not none }

  var left = Disk.at_snapshot()
  left.snapshot_at = -1
  left.failing_changes = []
  if mishap.power_cut is some(seed) { left.restart(seed) }
  left
}

// With no `first_step`, the first run has to make the job itself.
pub fn expect_recovery(first_step: Tiny?, mishaps: [Mishap]) {
  places = model.wander(5)
  expected = model.simplified_csv(places, tolerance)
  if first_step is some(points) {
    begin(model.csv(places), points)
  } else {
    io.save("track", model.csv(places))
  }

  var disk = Disk.at_snapshot()
  for mishap in mishaps {
    disk = with Fs, Disk, FileInfo, FileControl = take disk { after_mishap(mishap) }
    if disk.files.get("job/simplified.csv") is some(published) {
      expect published == expected.bytes
    }
  }

  with Fs, Disk, FileInfo, FileControl = take disk {
    _ = run("track", "job", plain)
    Disk.restart(0)
    expect io.read_text("job/simplified.csv") == expected
  }
}

// The finest tolerance is 1, as `expect_fitted` supposes.
pub fn fitting(max_bytes: Int, within: Tolerance) -> Options {
  :fitted(Budget { max_bytes, finest: 1, coarsest: within })
}

// The job has ended as the model says, and has left no working files.
pub fn expect_fitted(places: [Place], max_bytes: Int, within: Tolerance) {
  progress = found_note().progress
  if model.fitting_tolerance(places, max_bytes, 1, within) is some(chosen) {
    expect progress.chosen?.tolerance == chosen
    expect io.read_text("job/simplified.csv") == model.simplified_csv(places, chosen)
    expect io.list_names("job") == ["notes", "simplified.csv"]
  } else {
    expect progress.stage == :too_big(model.simplified_csv(places, within).size)
    expect io.list_names("job") == ["notes"]
  }
}
