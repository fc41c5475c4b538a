// No result mixes two versions of the track, and no power cut takes the track from under its job.
import file_details
import io
import ../job { Mishap, after_mishap, found_note, plain, run_on_power_for }
import ../model { Miss, Place }
import ../options { Budget, Options }
import ../steps { Few, Progress, Short, StepCount, Work, after_steps, finish, fitting, work_on }
import ../track { Problem }

test "a track that changes during a run isn't published" with job {
  work = work_on("time,x,y\na,0,0\nb,1,0\nc,2,0\n")
  progress = after_steps(work, each(0..7), 1)
  io.open_to_write("track").write_at(17, "7")
  expect finish(work, 1, progress) fails Problem.changed
  expect not io.exists("job/simplified.csv")
}

test "a track whose last line is finished during a run isn't published" with job {
  work = work_on("time,x,y\na,0,0\nb,1,0\nc,2,0")
  progress = after_steps(work, each(0..6), 1)
  io.open_to_write("track").add("\n")
  expect finish(work, 1, progress) fails Problem.changed
  expect not io.exists("job/simplified.csv")
}

test "a track that's cut short during a run isn't published" with job {
  work = work_on("time,x,y\na,0,0\nb,1,0\nc,2,0\n")
  progress = after_steps(work, each(0..7), 1)
  io.open_to_write("track").resize(each(9, 15, 21))
  expect finish(work, each(1, 9), progress) fails Problem.changed
  expect not io.exists("job/simplified.csv")
}

// Pads a track with spaces, so that any two have the same size and the same ends.
fn disguised(csv: Str) -> Text {
  csv.replace("time,x,y", "time,x,y".pad_end(4096)).trim_end().pad_end(30_000) + "\n"
}

// Writes over the track as a collar with no clock would, so that its fingerprint stays the same.
fn overwrite_unnoticed(work: Work, csv: Str) {
  io.open_to_write("track").write_at(0, disguised(csv))
  modified = work.track.fingerprint.modified
  file_details.set_times("track", modified, modified)
  work.track.check_unchanged()
}

test "a point that moves after it was read isn't dropped for where it used to be" with job {
  work = work_on(disguised("time,x,y\na,0,0\nb,1,0\nc,2,0\n"))
  progress = work.take_step(Progress {}, 9)
  overwrite_unnoticed(work, "time,x,y\na,0,0\nb,1,9\nc,2,0\n")
  expect finish(work, each(1, 9), progress) fails Problem.changed
  expect not io.exists("job/simplified.csv")
}

test "a fix that's filled in or blanked after it was read is noticed" with job {
  (missed, found) = ("time,x,y\na,0,0\nb,2,0\nc, , \n", "time,x,y\na,0,0\nb,2,0\nc,1,9\n")
  (before, after) = each((missed, found), (found, missed))
  options = each(Options.plain(0), Options.fitted(Budget { max_bytes: 1, coarsest: 0 }))
  work = work_on(disguised(before), options)
  progress = work.take_step(Progress {}, 9)
  overwrite_unnoticed(work, after)
  expect finish(work, each(1, 9), progress) fails Problem.changed
}

test "a track that changes after it was read isn't called too big" with job {
  work = work_on(disguised("time,x,y\na,0,0\nb,1,9\nc,2,0\n"), fitting(1, 0))
  progress = work.take_step(Progress {}, 9)
  overwrite_unnoticed(work, "time,x,y\na,0,0\nb,1,0\nc,2,0\n")
  expect finish(work, each(1, 9), progress) fails Problem.changed
}

test "whenever the track is replaced, what's published is all from the old one or the new one" (
  before: Few,
  after: Few,
  misses: [(u8, Miss); 4],
  length: Short,
  steps_before: StepCount,
) with job {
  (old_track, new_track) = (model.places(before), model.places(after))
  count = each(0, 2)
  old_csv = model.with_misses(model.csv(old_track), misses.first_items(count))
  new_csv = model.with_misses(model.csv(new_track), misses.last_items(count))
  work = work_on(disguised(old_csv), :plain(1))
  progress = after_steps(work, steps_before, length)
  overwrite_unnoticed(work, new_csv)

  ended = finish(work, length, progress) catch Problem(_) {
    expect old_csv != new_csv and not io.exists("job/simplified.csv")
    return
  }

  expect [old_track, new_track].any(places => {
    ended.published?.replace(" ", "") == model.simplified_csv(places, 1)
  })
}

// Leaves the track as a logger does that closes it without a sync.
fn log_without_sync(places: [Place]) {
  io.save("track", "time,x,y\n")
  io.open_to_write("track").write_at(0, model.csv(places))
}

test "a power cut doesn't take the track from under a job that has begun" with job {
  places = model.wander(5)
  log_without_sync(places)
  expect not run_on_power_for(20, 0)
  expect found_note().saved_steps > 0

  _ = job.run("track", "job", plain)
  expect io.read_text("job/simplified.csv") == model.simplified_csv(places, job.tolerance)
}

test "once a job has notes, no power cut stops it, whatever its logger left unsynced" with job {
  places = model.wander(5)
  if each(true, false) {
    log_without_sync(places)
  } else {
    // This name is beside the job's folder, so it's synced when that's made.
    io.save("logging", model.csv(places))
    io.rename("logging", "track", durable: false)
  }

  disk = after_mishap(Mishap { changes: each(0..=36), fault: none, power_cut: u8(each(0..6)) })
  if not disk.files.has("job/notes") { return }
  with Fs, Disk, FileInfo, FileControl = take disk {
    _ = job.run("track", "job", plain)
    expect io.read_text("job/simplified.csv") == model.simplified_csv(places, job.tolerance)
  }
}
