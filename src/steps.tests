import file_details
import system { FakeDisk }
import ./job_files { job_folder }
import ./model { Miss, Small, Symbol }

with Fs, Disk, FileInfo, FileControl = FakeDisk.new()

pub fn work_on(csv: Str, options: Options = :plain(0)) -> Work {
  io.save("track", csv)
  io.make_folders("job")
  Work { track: track.open("track"), options, folder: job_folder() }
}

pub fn fitting(max_bytes: Int, coarsest: Tolerance) -> Options {
  :fitted(Budget { max_bytes, coarsest })
}

pub data Outcome { progress: Progress, published: Text? }

// Takes steps of this length until the job is published or found too big.
pub fn finish(work: Work, length: StepPoints, take progress: Progress = Progress {}) -> Outcome {
  while not progress.stage.is_final() { progress = work.take_step(progress, length) }
  published = if progress.stage is :published { io.read_text("job/simplified.csv") } else { none }
  Outcome { progress, published }
}

pub fn after_steps(work: Work, count: Int, length: StepPoints) -> Progress {
  var progress = Progress {}
  for _ in 0..count { progress = work.take_step(progress, length) }
  progress
}

pub type Short = Int where 1 <= it <= 9

// The lengths of some steps that are lost, and then of one that's saved.
pub data Attempt { lost: List<Short>, saved: Short }

pub fn after_attempts(work: Work, attempts: [Attempt]) -> Progress {
  var progress = Progress {}
  for attempt in attempts {
    for length in attempt.lost { _ = work.take_step(progress, length) }
    progress = work.take_step(progress, attempt.saved)
  }

  progress
}

test "a track that changes during a run isn't published" {
  work = work_on("time,x,y\na,0,0\nb,1,0\nc,2,0\n")
  progress = after_steps(work, each(0..7), 1)
  io.open_to_write("track").write_at(17, "7")
  expect finish(work, 1, progress) fails Problem.changed
  expect not io.exists("job/simplified.csv")
}

test "a draft that has lost saved lines isn't published" {
  work = work_on("time,x,y\na,0,0\nb,1,0\n")
  progress = after_steps(work, 4, 1)
  io.open_to_write("job/draft").resize(3)
  expect finish(work, 1, progress) fails Damaged { .. }
}

test "a finished draft that's cut short before its rename isn't published" {
  work = work_on("time,x,y\na,0,0\nb,1,0\n")
  var progress = Progress {}
  while progress.stage is not :publishing { progress = work.take_step(progress, 9) }
  io.open_to_write("job/draft").resize(15)
  expect finish(work, 9, progress) fails Damaged { .. }
  expect not io.exists("job/simplified.csv")
}

test "a stray file with the result's name isn't taken for the result" {
  work = work_on("time,x,y\na,0,0\n")
  io.save("job/simplified.csv", "stray")
  expect finish(work, 1).published == "time,x,y\na,0,0\n"
}

// Fills a line out with a further column, to this size with its line feed.
pub fn padded(line: Str, size: Size) -> Text { "{line},".pad_end(size - 1, '.') + "\n" }

test "a track whose last line is finished during a run isn't published" {
  work = work_on("time,x,y\na,0,0\nb,1,0\nc,2,0")
  progress = after_steps(work, each(0..6), 1)
  io.open_to_write("track").add("\n")
  expect finish(work, 1, progress) fails Problem.changed
  expect not io.exists("job/simplified.csv")
}

test "a track that's cut short during a run isn't published" {
  work = work_on("time,x,y\na,0,0\nb,1,0\nc,2,0\n")
  progress = after_steps(work, each(0..7), 1)
  io.open_to_write("track").resize(each(9, 15, 21))
  expect finish(work, each(1, 9), progress) fails Problem.changed
  expect not io.exists("job/simplified.csv")
}

// Pads a track with spaces, so that any two have the same size and the same ends.
fn disguised(csv: Str) -> Text {
  csv.replace("time,x,y", "time,x,y".pad_end(4096)).trim_end().pad_end(30_000) + "\n"
}

// Writes over the track as a collar with no clock would, so that its fingerprint stays the same.
fn overwrite_unnoticed(work: Work, csv: Str) {
  io.open_to_write("track").write_at(0, disguised(csv))
  modified = work.track.fingerprint.modified
  file_details.set_times("track", modified, modified)
  work.track.check_unchanged()
}

test "a point that moves after it was read isn't dropped for where it used to be" {
  work = work_on(disguised("time,x,y\na,0,0\nb,1,0\nc,2,0\n"))
  progress = work.take_step(Progress {}, 9)
  overwrite_unnoticed(work, "time,x,y\na,0,0\nb,1,9\nc,2,0\n")
  expect finish(work, each(1, 9), progress) fails Problem.changed
  expect not io.exists("job/simplified.csv")
}

pub type Few = List<(Small, Small)> where it.size <= 12
pub type StepCount = Int where 0 <= it <= 20

test "whenever the track is replaced, what's published is all from the old one or the new one" (
  before: Few,
  after: Few,
  misses: [(u8, Miss); 4],
  length: Short,
  steps_before: StepCount,
) {
  (old_track, new_track) = (model.places(before), model.places(after))
  count = each(0, 2)
  old_csv = model.with_misses(model.csv(old_track), misses.first_items(count))
  new_csv = model.with_misses(model.csv(new_track), misses.last_items(count))
  work = work_on(disguised(old_csv), :plain(1))
  progress = after_steps(work, steps_before, length)
  overwrite_unnoticed(work, new_csv)

  ended = finish(work, length, progress) catch Problem(_) {
    expect old_csv != new_csv and not io.exists("job/simplified.csv")
    return
  }

  expect [old_track, new_track].any(places => {
    ended.published?.replace(" ", "") == model.simplified_csv(places, 1)
  })
}

test "whichever working file is cut short at whichever step, no part of a track is published" (
  small: Few,
  length: Short,
  lost_bytes: Short,
) {
  places = model.places(small)
  work = work_on(model.csv(places), :plain(1))
  progress = after_steps(work, each(0..12), length)

  path: Path = "job/{each("points", "draft")}"
  if not io.exists(path) { return }
  file = io.open_to_write(path)
  file.resize(max(file.size() - lost_bytes, 0))

  ended = finish(work, length, progress) catch Damaged(_) {
    expect not io.exists("job/simplified.csv")
    return
  }

  expect ended.published == model.simplified_csv(places, 1)
}

pub type Reach = Int where 0 <= it <= 9

test "a track that changes after it was read isn't called too big" {
  work = work_on(disguised("time,x,y\na,0,0\nb,1,9\nc,2,0\n"), fitting(1, 0))
  progress = work.take_step(Progress {}, 9)
  overwrite_unnoticed(work, "time,x,y\na,0,0\nb,1,0\nc,2,0\n")
  expect finish(work, each(1, 9), progress) fails Problem.changed
}

test "a rank that the disk has changed can't take a result over its budget" {
  work = work_on("time,x,y\na,0,0\nb,1,9\nc,2,0\n", fitting(21, 900))
  var progress = Progress {}
  while progress.stage is not :choosing(_) { progress = work.take_step(progress, 9) }
  ranks.open(work.folder, create: false).set_rank(1, 0)
  expect finish(work, each(1, 9), progress) fails Damaged { .. }
  expect not io.exists("job/simplified.csv")
}

test "ranks that are cut short at any step give no other result" (small: Few, lost_bytes: Short) {
  places = model.places(small)
  expected = model.simplified_csv(places, 3)
  work = work_on(model.csv(places), fitting(expected.size, 20))
  progress = after_steps(work, each(0..16), 5)
  if not io.exists("job/ranks") { return }
  file = io.open_to_write("job/ranks")
  file.resize(max(file.size() - lost_bytes, 0))

  _ = finish(work, 5, progress) catch Damaged(_) {
    expect not io.exists("job/simplified.csv")
    return
  }

  expect io.read_text("job/simplified.csv") == expected
}

test "a fix that's filled in or blanked after it was read is noticed" {
  (missed, found) = ("time,x,y\na,0,0\nb,2,0\nc, , \n", "time,x,y\na,0,0\nb,2,0\nc,1,9\n")
  (before, after) = each((missed, found), (found, missed))
  options = each(Options.plain(0), Options.fitted(Budget { max_bytes: 1, coarsest: 0 }))
  work = work_on(disguised(before), options)
  progress = work.take_step(Progress {}, 9)
  overwrite_unnoticed(work, after)
  expect finish(work, each(1, 9), progress) fails Problem.changed
}
