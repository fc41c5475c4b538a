import file_details
import system { FakeDisk }
import ./job_files { job_folder }
import ./model { Miss, Small, Symbol }

with Fs, Disk, FileInfo, FileControl = FakeDisk.new()

pub fn work_on(csv: Str, options: Options = :plain(0)) -> Work {
  io.save("track", csv)
  io.make_folders("job")
  Work { track: track.open("track"), options, folder: job_folder() }
}

pub fn fitting(max_bytes: Int, coarsest: Tolerance) -> Options {
  :fitted(Budget { max_bytes, coarsest })
}

pub data Outcome { progress: Progress, published: Text? }

// Takes steps of this length until the job is published or found too big.
pub fn finish(work: Work, length: StepPoints, take progress: Progress = Progress {}) -> Outcome {
  while not progress.stage.is_final() { progress = work.take_step(progress, length) }
  published = if progress.stage is :published { io.read_text("job/simplified.csv") } else { none }
  Outcome { progress, published }
}

pub fn after_steps(work: Work, count: Int, length: StepPoints) -> Progress {
  var progress = Progress {}
  for _ in 0..count { progress = work.take_step(progress, length) }
  progress
}

pub type Short = Int where 1 <= it <= 9

// The lengths of some steps that are lost, and then of one that's saved.
pub data Attempt { lost: List<Short>, saved: Short }

pub fn after_attempts(work: Work, attempts: [Attempt]) -> Progress {
  var progress = Progress {}
  for attempt in attempts {
    for length in attempt.lost { _ = work.take_step(progress, length) }
    progress = work.take_step(progress, attempt.saved)
  }

  progress
}

test "a bad line is named, whichever step meets it" {
  work = work_on("time,x,y\na,0,0\nb,1,0\nc,north,0\n")
  expect finish(work, each(1, 2, 9)) fails Problem.bad_line(4)
}

test "a track that changes during a run isn't published" {
  work = work_on("time,x,y\na,0,0\nb,1,0\nc,2,0\n")
  progress = after_steps(work, each(0..7), 1)
  io.open_to_write("track").write_at(17, "7")
  expect finish(work, 1, progress) fails Problem.changed
  expect not io.exists("job/simplified.csv")
}

test "a draft that has lost saved lines isn't published" {
  work = work_on("time,x,y\na,0,0\nb,1,0\n")
  progress = after_steps(work, 4, 1)
  io.open_to_write("job/draft").resize(3)
  expect finish(work, 1, progress) fails Damaged { .. }
}

test "a finished draft that's cut short before its rename isn't published" {
  work = work_on("time,x,y\na,0,0\nb,1,0\n")
  var progress = Progress {}
  while progress.stage is not :publishing { progress = work.take_step(progress, 9) }
  io.open_to_write("job/draft").resize(15)
  expect finish(work, 9, progress) fails Damaged { .. }
  expect not io.exists("job/simplified.csv")
}

test "a stray file with the result's name isn't taken for the result" {
  work = work_on("time,x,y\na,0,0\n")
  io.save("job/simplified.csv", "stray")
  expect finish(work, 1).published == "time,x,y\na,0,0\n"
}

// Fills a line out with a further column, to this size with its line feed.
pub fn padded(line: Str, size: Size) -> Text { "{line},".pad_end(size - 1, '.') + "\n" }

test "a track whose last line is finished during a run isn't published" {
  work = work_on("time,x,y\na,0,0\nb,1,0\nc,2,0")
  progress = after_steps(work, each(0..6), 1)
  io.open_to_write("track").add("\n")
  expect finish(work, 1, progress) fails Problem.changed
  expect not io.exists("job/simplified.csv")
}

test "a track that's cut short during a run isn't published" {
  work = work_on("time,x,y\na,0,0\nb,1,0\nc,2,0\n")
  progress = after_steps(work, each(0..7), 1)
  io.open_to_write("track").resize(each(9, 15, 21))
  expect finish(work, each(1, 9), progress) fails Problem.changed
  expect not io.exists("job/simplified.csv")
}

// Returns the points that reading stores, or none if it refuses the track.
fn points_of(csv: Str, length: StepPoints) -> List<Point>? {
  work = work_on(csv)
  var progress = Progress {}
  while progress.stage is :reading(_) {
    progress = work.take_step(progress, length) catch Problem(_) { return none }
  }

  points.open(work.folder, create: false).read(0, progress.point_count)
}

fn position_text(point: Point) -> Text { "{model.metres(point.x)},{model.metres(point.y)}" }

test "a half-written line that runs into the next never gives a position that wasn't logged" (
  first: Point,
  second: Point,
  has_volts: Bool,
) {
  (heading, volts) = if has_volts { (",volts", ",3.7") } else { ("", "") }
  half_written = "1,{position_text(first)}{volts}".first_bytes(each(0..32))
  csv = "time,x,y{heading}\n0,{position_text(first)}{volts}\n"
    + "{half_written}2,{position_text(second)}{volts}\n"
  if points_of(csv, each(1, 9)) is some(found) {
    expect found.all(point => point == first or point == second)
  }
}

test "a header never hides a position or half of one, wherever it's torn" (point: Point) {
  half_written = `time,x,y,temp2,"a, b"`.first_bytes(each(0..=21))
  (x, y) = (model.metres(point.x), model.metres(point.y))
  position = each("{x},{y},ok,ok", " {x}\t,", ",{y}\r")
  expect points_of("{half_written}t,{position}\nt,0,0\n", 9) is none
}

test "a header's names may have digits, so long as none would pass as an x or y" {
  name = each("temp2", "2nd", `"2"`, `"a,2,b"`, "", "-", "1.234", "10000000.01")
  expect points_of("time,x,y,{name}\nt,0,0\n", 9) == [Point { x: 0, y: 0 }]
}

test "commas in other columns never move a position, and are fine in quotes" (
  point: Point,
  time: List<Small>,
  remark: List<Small>,
  is_quoted: Bool,
) {
  (before, after) = (column_of(time, is_quoted), column_of(remark, is_quoted))
  line = "{before},{position_text(point)},{after}\n"
  found = points_of("time,x,y,remark\n{line}{line}", each(1, 9))
  if is_quoted or (time.size <= 1 and remark.size <= 1) {
    expect found == [point, point]
  } else {
    expect found is none
  }
}

fn column_of(numbers: [Small], is_quoted: Bool) -> Text {
  text = numbers.map(number => "{number}").join(",")
  if is_quoted { "\"{text}\"" } else { text }
}

test "a fix, a missed fix or a header is taken just if its quoted columns are well closed" (
  symbols: List<Symbol>,
) {
  // Long lines are nearly all bad, so this tries their beginnings too.
  drawn = symbols.first_items(each(2, 3, 4, 5, 6, 8, symbols.size))
  columns = drawn.map(symbol => symbol.byte).utf8_lossy()
  header = "time,x,y,{",".repeat(drawn.size)}\n"
  csv = "{each("{header}t,1,2", "{header}t,,", "time,x,y")},{columns}{each("\n", "\r\n")}"
  expect (points_of(csv, 9) is not none) == model.closes_its_quotes(drawn)
}

test "a line that's torn in or around its quotes never swallows the next fix" {
  (time, note) = (each("t", `"Jan 8, 06:00"`), each("ok", `""`, `"ok"`, `", ""hi"""`))
  half_written = "{time},{each("1,2", ",")},\"no, \"\"fix\"\"\"".first_bytes(each(0..=32))
  if points_of("time,x,y,note\n{half_written}{time},50,20,{note}\n", 9) is some(found) {
    expect found == [Point { x: 5000, y: 2000 }]
  }
}

// Pads a track with spaces, so that any two have the same size and the same ends.
fn disguised(csv: Str) -> Text {
  csv.replace("time,x,y", "time,x,y".pad_end(4096)).trim_end().pad_end(30_000) + "\n"
}

// Writes over the track as a collar with no clock would, so that its fingerprint stays the same.
fn overwrite_unnoticed(work: Work, csv: Str) {
  io.open_to_write("track").write_at(0, disguised(csv))
  modified = work.track.fingerprint.modified
  file_details.set_times("track", modified, modified)
  work.track.check_unchanged()
}

test "a point that moves after it was read isn't dropped for where it used to be" {
  work = work_on(disguised("time,x,y\na,0,0\nb,1,0\nc,2,0\n"))
  progress = work.take_step(Progress {}, 9)
  overwrite_unnoticed(work, "time,x,y\na,0,0\nb,1,9\nc,2,0\n")
  expect finish(work, each(1, 9), progress) fails Problem.changed
  expect not io.exists("job/simplified.csv")
}

pub type Few = List<(Small, Small)> where it.size <= 12
pub type StepCount = Int where 0 <= it <= 20

test "whenever the track is replaced, what's published is all from the old one or the new one" (
  before: Few,
  after: Few,
  misses: [(u8, Miss); 4],
  length: Short,
  steps_before: StepCount,
) {
  (old_track, new_track) = (model.places(before), model.places(after))
  count = each(0, 2)
  old_csv = model.with_misses(model.csv(old_track), misses.first_items(count))
  new_csv = model.with_misses(model.csv(new_track), misses.last_items(count))
  work = work_on(disguised(old_csv), :plain(1))
  progress = after_steps(work, steps_before, length)
  overwrite_unnoticed(work, new_csv)

  ended = finish(work, length, progress) catch Problem(_) {
    expect old_csv != new_csv and not io.exists("job/simplified.csv")
    return
  }

  expect [old_track, new_track].any(places => {
    ended.published?.replace(" ", "") == model.simplified_csv(places, 1)
  })
}

test "whichever working file is cut short at whichever step, no part of a track is published" (
  small: Few,
  length: Short,
  lost_bytes: Short,
) {
  places = model.places(small)
  work = work_on(model.csv(places), :plain(1))
  progress = after_steps(work, each(0..12), length)

  path: Path = "job/{each("points", "draft")}"
  if not io.exists(path) { return }
  file = io.open_to_write(path)
  file.resize(max(file.size() - lost_bytes, 0))

  ended = finish(work, length, progress) catch Damaged(_) {
    expect not io.exists("job/simplified.csv")
    return
  }

  expect ended.published == model.simplified_csv(places, 1)
}

pub type Reach = Int where 0 <= it <= 9

test "a track that changes after it was read isn't called too big" {
  work = work_on(disguised("time,x,y\na,0,0\nb,1,9\nc,2,0\n"), fitting(1, 0))
  progress = work.take_step(Progress {}, 9)
  overwrite_unnoticed(work, "time,x,y\na,0,0\nb,1,0\nc,2,0\n")
  expect finish(work, each(1, 9), progress) fails Problem.changed
}

test "a rank that the disk has changed can't take a result over its budget" {
  work = work_on("time,x,y\na,0,0\nb,1,9\nc,2,0\n", fitting(21, 900))
  var progress = Progress {}
  while progress.stage is not :choosing(_) { progress = work.take_step(progress, 9) }
  ranks.open(work.folder, create: false).set_rank(1, 0)
  expect finish(work, each(1, 9), progress) fails Damaged { .. }
  expect not io.exists("job/simplified.csv")
}

test "ranks that are cut short at any step give no other result" (small: Few, lost_bytes: Short) {
  places = model.places(small)
  expected = model.simplified_csv(places, 3)
  work = work_on(model.csv(places), fitting(expected.size, 20))
  progress = after_steps(work, each(0..16), 5)
  if not io.exists("job/ranks") { return }
  file = io.open_to_write("job/ranks")
  file.resize(max(file.size() - lost_bytes, 0))

  _ = finish(work, 5, progress) catch Damaged(_) {
    expect not io.exists("job/simplified.csv")
    return
  }

  expect io.read_text("job/simplified.csv") == expected
}

test "a bad line's number counts the skipped ones, and having no position doesn't excuse it" {
  (line, problem) = each(
    ("3,50,", Problem.bad_line(5)),
    ("3,", Problem.bad_line(5)),
    ("3,,,", Problem.extra_columns(5)),
    ("3,,".pad_end(track.max_line_bytes), Problem.long_line(5)),
    (" ".repeat(track.max_line_bytes), Problem.long_line(5)),
  )
  work = work_on("time,x,y\n1,0,0\n2,,\n\n{line}\n4,100,0\n")
  expect finish(work, each(1, 2, 9)) fails Problem(problem)
}

test "a fix that's filled in or blanked after it was read is noticed" {
  (missed, found) = ("time,x,y\na,0,0\nb,2,0\nc, , \n", "time,x,y\na,0,0\nb,2,0\nc,1,9\n")
  (before, after) = each((missed, found), (found, missed))
  options = each(Options.plain(0), Options.fitted(Budget { max_bytes: 1, coarsest: 0 }))
  work = work_on(disguised(before), options)
  progress = work.take_step(Progress {}, 9)
  overwrite_unnoticed(work, after)
  expect finish(work, each(1, 9), progress) fails Problem.changed
}
