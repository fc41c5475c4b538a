// A working file that's cut short gives no other result, and a damaged rank none over the budget.
import io
import ../job
import ../job_files { Damaged }
import ../model
import ../ranks
import ../steps { Few, Progress, Short, after_steps, finish, fitting, work_on }

test "a draft that has lost saved lines isn't published" with job {
  work = work_on("time,x,y\na,0,0\nb,1,0\n")
  progress = after_steps(work, 4, 1)
  io.open_to_write("job/draft").resize(3)
  expect finish(work, 1, progress) fails Damaged { .. }
}

test "a finished draft that's cut short before its rename isn't published" with job {
  work = work_on("time,x,y\na,0,0\nb,1,0\n")
  var progress = Progress {}
  while progress.stage is not :publishing { progress = work.take_step(progress, 9) }
  io.open_to_write("job/draft").resize(15)
  expect finish(work, 9, progress) fails Damaged { .. }
  expect not io.exists("job/simplified.csv")
}

test "whichever working file is cut short at whichever step, no part of a track is published" (
  small: Few,
  length: Short,
  lost_bytes: Short,
) with job {
  places = model.places(small)
  work = work_on(model.csv(places), :plain(1))
  progress = after_steps(work, each(0..12), length)

  path: Path = "job/{each("points", "draft")}"
  if not io.exists(path) { return }
  file = io.open_to_write(path)
  file.resize(max(file.size() - lost_bytes, 0))

  ended = finish(work, length, progress) catch Damaged(_) {
    expect not io.exists("job/simplified.csv")
    return
  }

  expect ended.published == model.simplified_csv(places, 1)
}

test "ranks that are cut short at any step give no other result" (small: Few, lost_bytes: Short)
    with job {
  places = model.places(small)
  expected = model.simplified_csv(places, 3)
  work = work_on(model.csv(places), fitting(expected.size, 20))
  progress = after_steps(work, each(0..16), 5)
  if not io.exists("job/ranks") { return }
  file = io.open_to_write("job/ranks")
  file.resize(max(file.size() - lost_bytes, 0))

  _ = finish(work, 5, progress) catch Damaged(_) {
    expect not io.exists("job/simplified.csv")
    return
  }

  expect io.read_text("job/simplified.csv") == expected
}

test "a rank that the disk has changed can't take a result over its budget" with job {
  work = work_on("time,x,y\na,0,0\nb,1,9\nc,2,0\n", fitting(21, 900))
  var progress = Progress {}
  while progress.stage is not :choosing(_) { progress = work.take_step(progress, 9) }
  ranks.open(work.folder, create: false).set_rank(1, 0)
  expect finish(work, each(1, 9), progress) fails Damaged { .. }
  expect not io.exists("job/simplified.csv")
}
