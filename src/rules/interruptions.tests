// The finished track is the same wherever the kills, power cuts and disk faults fell.
import io
import server/scenarios { power_loss, read_file, run_command }
import ../job { Mishap, Spell, Tiny, begin, expect_recovery, found_note, plain, run_on_power_for }
import ../job_files { job_folder }
import ../main { with_track }
import ../model { Small }
import ../steps {
  Attempt, Few, Progress, Short, StepCount, Work, after_attempts, after_steps, finish, work_on,
}
import ../track

test "the result doesn't depend on the steps' lengths, or on which were lost" (
  small: List<(Small, Small)>,
  tolerance: Short,
  attempts: List<Attempt>,
  last_length: Short,
) with job {
  places = model.places(small)
  work = work_on(model.csv(places), :plain(tolerance - 1))
  progress = after_attempts(work, attempts)
  expect finish(work, last_length, progress).published
    == model.simplified_csv(places, tolerance - 1)
}

test "what a lost step added is cut off" with job {
  work = work_on("time,x,y\na,0,0\nb,1,0\n")
  progress = after_steps(work, each(1, 4), 1)
  io.open_to_write("job/{if progress.stage is :reading(_) { "points" } else { "draft" }}")
    .add([0; 99])
  next = work.take_step(progress, 1)
  expect Fs.files["job/points"].size == 18
  expect finish(work, 1, next).published == "time,x,y\na,0,0\nb,1,0\n"
}

test "a job that starts over keeps nothing that it marked or wrote by other rules" (
  small: Few,
  length: Short,
  steps_before: StepCount,
) with job {
  // A smaller distance stands in for the other rules, since it marks other points.
  places = model.places(small)
  earlier = work_on(model.csv(places))
  var progress = Progress {}
  for _ in 0..steps_before {
    if progress.stage is not :publishing { progress = earlier.take_step(progress, length) }
  }

  work = Work { track: track.open("track"), options: :plain(4), folder: job_folder() }
  expect finish(work, length).published == model.simplified_csv(places, 4)
}

test "the track is the same wherever the power failed, and is never seen in part" (
  small: List<(Small, Small)>,
  first_step: Tiny,
  spells: List<Spell>,
  is_torn: Bool,
) with job {
  places = model.places(small)
  expected = model.simplified_csv(places, job.tolerance)
  begin(model.csv(places) + if is_torn { "t,9,9" } else { "" }, first_step)
  for spell in spells {
    saved_before = found_note().saved_steps
    has_finished = run_on_power_for(spell.changes, spell.seed)
    expect found_note().saved_steps >= saved_before
    if has_finished or io.exists("job/simplified.csv") {
      expect io.read_text("job/simplified.csv") == expected
    }
  }

  _ = job.run("track", "job", plain)
  expect io.read_text("job/simplified.csv") == expected
  expect found_note().progress.unfinished_line == if is_torn { places.size + 2 } else { none }
}

// What a killed run didn't sync is still there for the next run to see, and then to lose.
test "kills, disk faults and power cuts, in any order, leave the same track" (
  first_step: Tiny?,
  mishaps: List<Mishap>,
) with job {
  expect_recovery(first_step, mishaps)
}

test "a kill at any change, and a power cut at any later one, leave the same track" with job {
  kill = Mishap { changes: each(0..=26), fault: none, power_cut: none }
  expect_recovery(6, [
    kill,
    Mishap { changes: each(0..=12), fault: none, power_cut: u8(each(0, 1)) },
  ])
}

test "a run that's killed before it can spoil an unsaved note doesn't lose the job" with job {
  (first, second) = (each(0..=10), each(0..=4))
  expect_recovery(1, [
    Mishap { changes: first, fault: first, power_cut: none },
    Mishap { changes: second + 1, fault: second, power_cut: u8(each(0, 1, 2, 3, 60)) },
  ])
}

test "a kill as the job is made, and then a power cut, don't lose its notes" with job {
  kill = Mishap { changes: each(0..=10), fault: none, power_cut: none }
  expect_recovery(none, [
    kill,
    Mishap { changes: each(0..=10), fault: none, power_cut: u8(each(0..12)) },
  ])
}

test "a job finishes on a disk that can't sync folders" with job {
  io.save("track", "time,x,y\n")
  Fs.can_sync_folders = false
  expect job.run("track", "job", plain).progress.stage is :published
}

test "after any kill, power cut or disk fault, the next run finishes the same track"
    with scenarios {
  // The longer track takes several steps, and fills several disk blocks.
  places = model.wander(each(8, 1600))
  expected = model.simplified_csv(places, 100)
  with_track(model.csv(places), () => {
    first = simulate(() => run_command("run track job --within 1"))
    published = read_file("job/simplified.csv")
    expect published == expected or (published is none and first.exit_code != 0)

    expect run_command("run track job --within 1").exit_code == 0
    power_loss()
    expect read_file("job/simplified.csv") == expected
  })
}
