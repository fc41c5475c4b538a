// These tests cut the power again and again, on a disk that loses or tears what wasn't synced.
import system { FakeDisk }
import ./geometry { Tolerance, max_centimetres }
import ./job_files { job_folder }
import ./model { Miss, Place, Small }
import ./options { Budget }
import ./pace { Pace, StepPoints }
import ./steps { Progress }

with Fs, Disk, FileInfo, FileControl = FakeDisk.new()

pub const tolerance = 2
pub const plain = Options.plain(tolerance)

// A job that's found too big has ended too, and its note says so.
fn run_to_end(options: Options) {
  _ = run("track", "job", options) catch Refusal.too_big(_) {}
}

// Makes a job whose first step is short, so that even a small track takes many.
pub fn begin(csv: Str, first_step: StepPoints, options: Options = plain) {
  io.save("track", csv)
  io.make_folders("job")
  fingerprint = track.open("track").fingerprint
  notes.create(job_folder(), Note {
    track: fingerprint,
    options,
    pace: Pace { points: first_step },
  })
}

// Runs with power for this many writes and syncs, and returns whether the job finished.
pub fn run_on_power_for(changes: Int, seed: Int, options: Options = plain) -> Bool {
  Disk.power_loss_after = changes
  var has_finished = true
  run_to_end(options) catch io.Error(_) { has_finished = false }
  Disk.restart(seed)
  Disk.power_loss_after = -1
  has_finished
}

pub fn found_note() -> Note { notes.read_latest(job_folder()).as_found() }

type Changes = Int where 0 <= it <= 14
pub type Tiny = Int where 1 <= it <= 6
pub data Spell { changes: Changes, seed: u8 }

// A run takes two changes to make the old note durable, and two to write and sync the new one.
const changes_before_step = 4

test "a step that keeps dying is counted each time, and comes down to a single point" {
  begin(model.csv(model.wander(50)), 40)
  seed = each(0..4)
  for deaths, points in [20, 10, 5, 2, 1, 1] {
    expect not run_on_power_for(changes_before_step + 1, seed)
    note = found_note()
    expect note.deaths == deaths + 1 and note.pace.points == points
    expect note.progress == Progress {}
  }
}

test "no step has begun until its note is safe" {
  begin(model.csv(model.wander(5)), 4)
  expect not run_on_power_for(each(0..=changes_before_step), each(0..4))
  expect not io.exists("job/points")
}

test "a job finishes though no spell has time for two saves" {
  places = model.wander(60)
  begin(model.csv(places), 1)
  seed = each(0..4)

  // There's time to create a file, add to it twice, sync it and save the next note. A search that
  // keeps many points takes more writes than that, so its steps have to be short.
  var spells = 1
  while not run_on_power_for(changes_before_step + 7, seed) {
    spells += 1
    expect spells < 200
  }

  expect io.read_text("job/simplified.csv") == model.simplified_csv(places, tolerance)
}

test "an error isn't a death" {
  begin(model.csv(model.wander(50)), 40)
  Fs.denied = ["job/points"]
  for _ in 0..3 {
    expect run("track", "job", plain) fails io.Error { reason: :denied, .. }
  }

  expect found_note().deaths == 0 and found_note().pace.points == 40
}

test "a track isn't published a second time" {
  begin(model.csv(model.wander(5)), 40)
  _ = run("track", "job", plain)
  io.remove("job/simplified.csv")
  expect run("track", "job", plain) fails Refusal.result_gone
}

test "status counts an open note as a death only if nobody holds the lock" {
  begin(model.csv(model.wander(50)), 40)
  expect not run_on_power_for(changes_before_step + 1, 0)
  for _ in 0..2 {
    expect status_line()
      == "stopped after 0 steps and 1 death: up to 20 points, reading from point 1"
  }

  _lock = io.lock("job/")
  expect status_line()
    == "running after 0 steps and 0 deaths: up to 40 points, reading from point 1"
}

fn status_line() -> Text {
  found = status("job")
  report.status(found.note, found.is_running)
}

fn bytes_read() -> Int {
  Disk.read_at.calls.sum(call => if call.result is some(:ok(size)) { size } else { 0 })
    + Disk.read_at_yielding.calls.sum(call => if call.result is some(:ok(size)) { size } else { 0 })
}

// Takes a job to where its status ends with `position`, and gives it power for a step of one point.
fn expect_few_blocks_read(csv: Str, options: Options, position: Str, changes_in_step: Int) {
  begin(csv, 1, options)
  work = Work { track: track.open("track"), options, folder: job_folder() }
  var note = found_note()
  while not report.next_step(note).ends_with(position) {
    expect not note.progress.stage.is_final()
    note.progress = work.take_step(note.progress, 5000)
  }

  notes.create(job_folder(), note)
  before = bytes_read()
  expect not run_on_power_for(changes_before_step + changes_in_step, 0, options)
  expect 0 < bytes_read() - before < 64_000
  expect found_note().saved_steps > 0 and found_note().progress != note.progress

  (stage, _) = position.cut(' ')
  expect status_line().contains(stage)
}

test "a run that saves one point reads only a few blocks, in any stage of a long job" {
  position = each(
    "reading from point 1",
    "reading from point 15,001",
    "searching between points 1 and 20,000, from 15,002",
    "searching between points 8,230 and 8,264, from 8,249",
    "writing from point 15,001",
  )
  expect_few_blocks_read(model.csv(model.wander(20_000)), plain, position, changes_in_step: 7)
}

test "a run that saves one point reads only a few blocks, in any stage of choosing" {
  position = each(
    "measuring from point 15,001",
    "ranking between points 1 and 20,000, from 15,002",
    "choosing between 0.01 m and 10000000.00 m, from point 15,001",
  )
  options = fitting(1_000_000_000, max_centimetres)
  expect_few_blocks_read(model.csv(model.wander(20_000)), options, position, changes_in_step: 5)
}

test "a short run advances through a long run of skipped lines, and reads only a few blocks" {
  csv = "time,x,y\na,0,0\n{"06:05:00,,\n".repeat(20_000)}b,1,1\n"
  position = "{each("reading", "measuring", "writing")} from point 2"
  expect_few_blocks_read(csv, fitting(100, tolerance), position, changes_in_step: 5)
}

test "a track that ends in zeros is refused without reading them all" {
  start = each("", "time,x,y\na,0,0\n", "time,x,y\na,0,0,")
  io.save("track", concat([start, List.filled(1_000_000, u8(0))]))
  expect run("track", "job", plain) fails track.Problem.long_line(_)
  expect bytes_read() < 200_000
}

type ManyChanges = Int where 0 <= it <= 36  // enough for a whole job of four steps

// A run that's killed after `changes`. One change before that may fail, and the power may go next.
pub data Mishap { changes: ManyChanges, fault: Changes?, power_cut: u8? }

// Returns the disk that the run leaves.
fn after_mishap(mishap: Mishap, options: Options = plain) -> FakeDisk {
  Disk.snapshot_at = mishap.changes
  if mishap.fault is some(fault) { Disk.failing_changes = [fault] }
  run_to_end(options) catch io.Error(_) { expect mishap.fault is not none }

  var left = Disk.at_snapshot()
  left.snapshot_at = -1
  left.failing_changes = []
  if mishap.power_cut is some(seed) { left.restart(seed) }
  left
}

// With no `first_step`, the first run has to make the job itself.
pub fn expect_recovery(first_step: Tiny?, mishaps: [Mishap]) {
  places = model.wander(5)
  expected = model.simplified_csv(places, tolerance)
  if first_step is some(points) {
    begin(model.csv(places), points)
  } else {
    io.save("track", model.csv(places))
  }

  var disk = Disk.at_snapshot()
  for mishap in mishaps {
    disk = with Fs, Disk, FileInfo, FileControl = take disk { after_mishap(mishap) }
    if disk.files.get("job/simplified.csv") is some(published) {
      expect published == expected.bytes
    }
  }

  with Fs, Disk, FileInfo, FileControl = take disk {
    _ = run("track", "job", plain)
    Disk.restart(0)
    expect io.read_text("job/simplified.csv") == expected
  }
}

// Leaves the track as a logger does that closes it without a sync.
fn log_without_sync(places: [Place]) {
  io.save("track", "time,x,y\n")
  io.open_to_write("track").write_at(0, model.csv(places))
}

test "a power cut doesn't take the track from under a job that has begun" {
  places = model.wander(5)
  log_without_sync(places)
  expect not run_on_power_for(20, 0)
  expect found_note().saved_steps > 0

  _ = run("track", "job", plain)
  expect io.read_text("job/simplified.csv") == model.simplified_csv(places, tolerance)
}

test "once a job has notes, no power cut stops it, whatever its logger left unsynced" {
  places = model.wander(5)
  if each(true, false) {
    log_without_sync(places)
  } else {
    // This name is beside the job's folder, so it's synced when that's made.
    io.save("logging", model.csv(places))
    io.rename("logging", "track", durable: false)
  }

  disk = after_mishap(Mishap { changes: each(0..=36), fault: none, power_cut: u8(each(0..6)) })
  if not disk.files.has("job/notes") { return }
  with Fs, Disk, FileInfo, FileControl = take disk {
    _ = run("track", "job", plain)
    expect io.read_text("job/simplified.csv") == model.simplified_csv(places, tolerance)
  }
}

fn fitting(max_bytes: Int, within: Tolerance) -> Options {
  :fitted(Budget { max_bytes, finest: 1, coarsest: within })
}

// The job has ended as the model says, and has left no working files.
fn expect_fitted(places: [Place], max_bytes: Int, within: Tolerance) {
  progress = found_note().progress
  if model.fitting_tolerance(places, max_bytes, 1, within) is some(chosen) {
    expect progress.chosen?.tolerance == chosen
    expect io.read_text("job/simplified.csv") == model.simplified_csv(places, chosen)
    expect io.list_names("job") == ["notes", "simplified.csv"]
  } else {
    expect progress.stage == :too_big(model.simplified_csv(places, within).size)
    expect io.list_names("job") == ["notes"]
  }
}

test "kills, disk faults and power cuts, in any order, leave the same choice or refusal" (
  small: List<(Small, Small)>,
  reach: Tiny,
  spare: Small,
  first_step: Tiny,
  mishaps: List<Mishap>,
) {
  places = model.places(small)
  max_bytes = model.simplified_csv(places, reach).size + spare
  options = fitting(max_bytes, 5)
  begin(model.csv(places), first_step, options)

  var disk = Disk.at_snapshot()
  for mishap in mishaps {
    disk = with Fs, Disk, FileInfo, FileControl = take disk { after_mishap(mishap, options) }
  }

  with Fs, Disk, FileInfo, FileControl = take disk {
    run_to_end(options)
    Disk.restart(0)
    expect_fitted(places, max_bytes, 5)
  }
}

test "a kill at any change while choosing, and then a power cut, leave the same choice or refusal" {
  (places, max_bytes) = (model.wander(6), each(20, 70))
  options = fitting(max_bytes, 200)
  begin(model.csv(places), 6, options)
  Disk.snapshot_at = each(0..=60)
  run_to_end(options)
  expect (found_note().progress.stage is :published) == (max_bytes == 70)

  var disk = Disk.at_snapshot()
  disk.snapshot_at = -1
  with Fs, Disk, FileInfo, FileControl = take disk {
    _ = run_on_power_for(each(0, 3, 5, 6, 9), each(0..3), options)
    run_to_end(options)
    Disk.restart(0)
    expect_fitted(places, max_bytes, 200)
  }
}

test "the spells that finish a plain job finish one with a budget" {
  (places, max_bytes) = (model.wander(30), each(20, 200))
  options = fitting(max_bytes, max_centimetres)
  begin(model.csv(places), 1, options)
  seed = each(0..4)
  var spells = 1
  while not run_on_power_for(changes_before_step + 7, seed, options) {
    spells += 1
    expect spells < 200
  }

  // Nothing in this track is as far as 20 m from anything else.
  expect_fitted(places, max_bytes, 2000)
}

test "a job that's too big hasn't died" {
  begin(model.csv(model.wander(5)), 40, fitting(1, 2))
  for _ in 0..2 { run_to_end(fitting(1, 2)) }
  expect found_note().progress.stage is :too_big(_) and found_note().deaths == 0
}

test "each skipped line is counted once and changes nothing, wherever the power failed" (
  small: List<(Small, Small)>,
  misses: List<(u8, Miss)>,
  reach: Tiny,
  first_step: Tiny,
  spells: List<Spell>,
) {
  places = model.places(small)
  max_bytes = model.simplified_csv(places, reach).size
  options = fitting(max_bytes, 5)
  begin(model.with_misses(model.csv(places), misses) + "t,,", first_step, options)
  for spell in spells { _ = run_on_power_for(spell.changes, spell.seed, options) }

  run_to_end(options)
  expect_fitted(places, max_bytes, 5)
  expect found_note().progress.skipped_count == misses.size
  expect found_note().progress.unfinished_line == places.size + misses.size + 2
}
