// Helpers for the tests in rules/ that take a job's steps one by one, with no notes.
import ./job_files { job_folder }
import ./model { Small }

pub fn work_on(csv: Str, options: Options = :plain(0)) -> Work {
  io.save("track", csv)
  io.make_folders("job")
  Work { track: track.open("track"), options, folder: job_folder() }
}

pub fn fitting(max_bytes: Int, coarsest: Tolerance) -> Options {
  :fitted(Budget { max_bytes, coarsest })
}

pub data Outcome { progress: Progress, published: Text? }

// Takes steps of this length until the job is published or found too big.
pub fn finish(work: Work, length: StepPoints, take progress: Progress = Progress {}) -> Outcome {
  while not progress.stage.is_final() { progress = work.take_step(progress, length) }
  published = if progress.stage is :published { io.read_text("job/simplified.csv") } else { none }
  Outcome { progress, published }
}

pub fn after_steps(work: Work, count: Int, length: StepPoints) -> Progress {
  var progress = Progress {}
  for _ in 0..count { progress = work.take_step(progress, length) }
  progress
}

pub type Short = Int where 1 <= it <= 9
pub type Few = List<(Small, Small)> where it.size <= 12
pub type StepCount = Int where 0 <= it <= 20
pub type Reach = Int where 0 <= it <= 9

// The lengths of some steps that are lost, and then of one that's saved.
pub data Attempt { lost: List<Short>, saved: Short }

pub fn after_attempts(work: Work, attempts: [Attempt]) -> Progress {
  var progress = Progress {}
  for attempt in attempts {
    for length in attempt.lost { _ = work.take_step(progress, length) }
    progress = work.take_step(progress, attempt.saved)
  }

  progress
}

// Fills a line out with a further column, to this size with its line feed.
pub fn padded(line: Str, size: Size) -> Text { "{line},".pad_end(size - 1, '.') + "\n" }
