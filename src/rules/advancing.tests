// Deaths are counted and shorten the steps, and a spell of power for one point advances the job.
import io
import tasks
import server/scenarios { CommandResult, run_command }
import ../choice { Trial }
import ../geometry { max_centimetres }
import ../job {
  begin, bytes_read, changes_before_step, expect_fitted, found_note, plain, run_on_power_for,
  run_to_end,
}
import ../job_files { job_folder }
import ../main { refusal, run_walk, walk, with_track }
import ../model
import ../notes
import ../options { Options }
import ../report
import ../steps { Progress, Work, fitting, work_on }
import ../track

test "a step that keeps dying is counted each time, and comes down to a single point" with job {
  begin(model.csv(model.wander(50)), 40)
  seed = each(0..4)
  for deaths, points in [20, 10, 5, 2, 1, 1] {
    expect not run_on_power_for(changes_before_step + 1, seed)
    note = found_note()
    expect note.deaths == deaths + 1 and note.pace.points == points
    expect note.progress == Progress {}
  }
}

test "no step has begun until its note is safe" with job {
  begin(model.csv(model.wander(5)), 4)
  expect not run_on_power_for(each(0..=changes_before_step), each(0..4))
  expect not io.exists("job/points")
}

test "an error isn't a death" with job {
  begin(model.csv(model.wander(50)), 40)
  Fs.denied = ["job/points"]
  for _ in 0..3 {
    expect job.run("track", "job", plain) fails io.Error { reason: :denied, .. }
  }

  expect found_note().deaths == 0 and found_note().pace.points == 40
}

test "a job that's too big hasn't died" with job {
  begin(model.csv(model.wander(5)), 40, job.fitting(1, 2))
  for _ in 0..2 { run_to_end(job.fitting(1, 2)) }
  expect found_note().progress.stage is :too_big(_) and found_note().deaths == 0
}

test "status counts an open note as a death only if nobody holds the lock" with job {
  begin(model.csv(model.wander(50)), 40)
  expect not run_on_power_for(changes_before_step + 1, 0)
  for _ in 0..2 {
    expect status_line()
      == "stopped after 0 steps and 1 death: up to 20 points, reading from point 1"
  }

  _lock = io.lock("job/")
  expect status_line()
    == "running after 0 steps and 0 deaths: up to 40 points, reading from point 1"
}

test "a run that's watched, or has a rival, isn't taken for dead" with scenarios {
  with_track(walk, () => {
    commands: [Str] = [run_walk, run_walk, "status job"]
    results = simulate(only: [], () => tasks.map_index(3, index => run_command(commands[index])))
    for result in results[..2] {
      expect result == CommandResult { stdout: "kept 3 of 5 points, after 4 steps and 0 deaths\n" }
    }

    expect results[2].stdout.contains(" 0 deaths")
      or results[2] == refusal("no job has begun in that folder")
  })
}

test "a step of one point handles one point, even in the middle of a search" with job {
  work = work_on("time,x,y\na,0,0\nb,1,0\nc,2,0\nd,3,0\ne,4,0\n")
  var progress = Progress {}, seen = List<Text>()
  while progress.stage is not :publishing {
    seen.push(match progress.stage {
      :reading(from) => "r{from.index}"
      :searching(search) => "s{search.scan?.next else 0}"
      :writing(from, _) => "w{from.index}"
      else => never
    })

    progress = work.take_step(progress, 1)
  }

  expect seen.join(" ") == "r0 r1 r2 r3 r4 s1 s2 s3 w0 w1 w2 w3 w4"
  expect progress.point_count == 5 and progress.kept_count == 2
}

test "a step of one point handles one point while choosing, too" with job {
  work = work_on("time,x,y\na,0,0\nb,1,0.4\nc,2,0\nd,3,0\n", fitting(21, 64))

  var progress = work.take_step(Progress {}, 9), seen = List<Text>()
  while progress.stage is not :searching(_) {
    seen.push(match progress.stage {
      :measuring(from, _) => "m{from.index}"
      :ranking(ranking) => "r{ranking.search.scan?.next else 0}"
      :choosing(choice) => "c{choice.next}"
      else => never
    })

    progress = work.take_step(progress, 1)
  }

  expect seen.join(" ") == "m0 m1 m2 m3 r1 r2 r2 c0 c1 c2 c3 c0 c1 c2 c3"
  expect progress.chosen == Trial { tolerance: 40, size: 21 }
}

test "a step of one point handles one skipped line" with job {
  work = work_on("time,x,y\n\na,0,0\nb,,\nc,2,0\nd,,\n", fitting(21, 0))
  var progress = Progress {}, seen = List<Text>()
  while progress.stage is not :publishing {
    if progress.stage is :reading(from) | :measuring(from, _) | :writing(from, _) {
      seen.push("{from.index}+{from.skipped} ")
    }

    progress = work.take_step(progress, 1)
  }

  expect seen.join("") == "0+0 0+1 1+1 1+2 2+2 ".repeat(3)
}

test "a job finishes though no spell has time for two saves" with job {
  places = model.wander(60)
  begin(model.csv(places), 1)
  seed = each(0..4)

  // There's time to create a file, add to it twice, sync it and save the next note. A search that
  // keeps many points takes more writes than that, so its steps have to be short.
  var spells = 1
  while not run_on_power_for(changes_before_step + 7, seed) {
    spells += 1
    expect spells < 200
  }

  expect io.read_text("job/simplified.csv") == model.simplified_csv(places, job.tolerance)
}

test "the spells that finish a plain job finish one with a budget" with job {
  (places, max_bytes) = (model.wander(30), each(20, 200))
  options = job.fitting(max_bytes, max_centimetres)
  begin(model.csv(places), 1, options)
  seed = each(0..4)
  var spells = 1
  while not run_on_power_for(changes_before_step + 7, seed, options) {
    spells += 1
    expect spells < 200
  }

  // Nothing in this track is as far as 20 m from anything else.
  expect_fitted(places, max_bytes, 2000)
}

fn status_line() -> Text {
  found = job.status("job")
  report.status(found.note, found.is_running)
}

// Takes a job to where its status ends with `position`, and gives it power for a step of one point.
fn expect_few_blocks_read(csv: Str, options: Options, position: Str, changes_in_step: Int) {
  begin(csv, 1, options)
  work = Work { track: track.open("track"), options, folder: job_folder() }
  var note = found_note()
  while not report.next_step(note).ends_with(position) {
    expect not note.progress.stage.is_final()
    note.progress = work.take_step(note.progress, 5000)
  }

  notes.create(job_folder(), note)
  before = bytes_read()
  expect not run_on_power_for(changes_before_step + changes_in_step, 0, options)
  expect 0 < bytes_read() - before < 64_000
  expect found_note().saved_steps > 0 and found_note().progress != note.progress

  (stage, _) = position.cut(' ')
  expect status_line().contains(stage)
}

test "a run that saves one point reads only a few blocks, in any stage of a long job" with job {
  position = each(
    "reading from point 1",
    "reading from point 15,001",
    "searching between points 1 and 20,000, from 15,002",
    "searching between points 8,230 and 8,264, from 8,249",
    "writing from point 15,001",
  )
  expect_few_blocks_read(model.csv(model.wander(20_000)), plain, position, changes_in_step: 7)
}

test "a run that saves one point reads only a few blocks, in any stage of choosing" with job {
  position = each(
    "measuring from point 15,001",
    "ranking between points 1 and 20,000, from 15,002",
    "choosing between 0.01 m and 10000000.00 m, from point 15,001",
  )
  options = job.fitting(1_000_000_000, max_centimetres)
  expect_few_blocks_read(model.csv(model.wander(20_000)), options, position, changes_in_step: 5)
}

test "a short run advances through a long run of skipped lines, and reads only a few blocks"
    with job {
  csv = "time,x,y\na,0,0\n{"06:05:00,,\n".repeat(20_000)}b,1,1\n"
  position = "{each("reading", "measuring", "writing")} from point 2"
  expect_few_blocks_read(csv, job.fitting(100, job.tolerance), position, changes_in_step: 5)
}

test "a track that ends in zeros is refused without reading them all" with job {
  start = each("", "time,x,y\na,0,0\n", "time,x,y\na,0,0,")
  io.save("track", concat([start, List.filled(1_000_000, u8(0))]))
  expect job.run("track", "job", plain) fails track.Problem.long_line(_)
  expect bytes_read() < 200_000
}
