// A folder holds one job, which keeps to its track and its options, and leaves all else alone.
import io
import sim
import system
import server/scenarios {
  check_concurrent, main_host, read_file, read_file_bytes, run_command, write_file,
}
import ../job { Refusal, begin, plain }
import ../main { plateau, refusal, run_walk, simplified_walk, walk, with_track }
import ../model
import ../steps { finish, work_on }

test "a folder is for one track and one distance" with scenarios {
  with_track(walk, () => {
    expect run_command(run_walk).exit_code == 0
    expect run_command("run track job --within 3")
      == refusal("this job began with --within 2.00, so keep to that or use a new folder")

    write_file("track", walk.replace("21", "22"))
    expect run_command(run_walk)
      == refusal("the track isn't the one that this job began with, so use a new folder")
    expect read_file("job/simplified.csv") == simplified_walk
  })
}

test "a job keeps to its budget and both its distances" with scenarios {
  other = each(
    "--max-bytes 47",
    "--max-bytes 46 --finest 0.01",
    "--max-bytes 46 --within 50",
    "--within 10000000",
    "--within 7.85",
  )
  with_track(plateau, () => {
    first = run_command("run track job --max-bytes 46")
    noted = read_file_bytes("job/notes")
    expect run_command("run track job {other}") == refusal(
      "this job began with --max-bytes 46 --finest 0.00 --within 10000000.00, so keep to that or use a new folder"
    )
    expect read_file_bytes("job/notes") == noted
    expect run_command("run track job --max-bytes 46 --finest 0 --within 10000000") == first
  })
}

test "a plain job can't be given a budget" with scenarios {
  with_track(walk, () => {
    expect run_command(run_walk).exit_code == 0
    expect run_command("{run_walk} --max-bytes 1000")
      == refusal("this job began with --within 2.00, so keep to that or use a new folder")
  })
}

test "other people's files are left alone" with scenarios {
  name = each("points", "draft", "simplified.csv", "notes")
  with_track(walk, () => {
    write_file("job/{name}", "mine")
    expect run_command(run_walk) == refusal(
      if name == "notes" {
        "\"job/notes\" is damaged, so start again in a new folder"
      } else {
        "a new job needs an empty folder"
      }
    )
    expect read_file("job/{name}") == "mine"
  })
}

test "a folder that only has a result holds no job" with scenarios {
  with_track(walk, () => {
    write_file("job/simplified.csv", "time,x,y\n")
    expect run_command(run_walk) == refusal("a new job needs an empty folder")
    expect run_command("status job") == refusal("no job has begun in that folder")
  })
}

test "a stray file with the result's name isn't taken for the result" with job {
  work = work_on("time,x,y\na,0,0\n")
  io.save("job/simplified.csv", "stray")
  expect finish(work, 1).published == "time,x,y\na,0,0\n"
}

test "a track isn't published a second time" with job {
  begin(model.csv(model.wander(5)), 40)
  _ = job.run("track", "job", plain)
  io.remove("job/simplified.csv")
  expect job.run("track", "job", plain) fails Refusal.result_gone
}

test "two runs at once act as if one ran after the other" with scenarios {
  with_track(walk, () => check_concurrent(run_walk, each(run_walk, "run track job --within 50")))
}

test "two runs at once with a budget act as if one ran after the other" with scenarios {
  rival = each("--max-bytes 46", "--max-bytes 22", "--within 8")
  with_track(
    plateau,
    () => check_concurrent("run track job --max-bytes 46", "run track job {rival}"),
  )
}

// Moves the folder `job` to `old` or removes it, and gives its name to the folder `new`.
fn replace_folder(is_removed: Bool) {
  main_host().edit_disk(disk => with Fs, Disk, FileInfo, FileControl = edit disk {
    expect Fs.rename(:path("job"), :path("old")) is :done | :failed(:missing)
    expect Fs.rename(:path("new"), :path("job")) is :done
  })

  if is_removed {
    main_host().edit_disk(disk => {
      disk.files.retain((path, _) => not path.starts_with("old/"))
      _ = disk.folders.swap_remove("old")
    })
  }
}

const job_files: List<Text> = ["notes", "points", "ranks", "draft", "simplified.csv"]

fn contents_of(folder: Str) -> List<List<u8>?> {
  job_files.map(name => read_file_bytes("{folder}/{name}"))
}

test "whenever its folder's name goes to another job, a run keeps to its own" with scenarios {
  (options, expected) = each(
    ("--within 8", some("time,x,y\n1,0,0\n3,50,10\n5,100,0\n")),
    ("--max-bytes 47", some(plateau)),
    ("--max-bytes 22", none),
  )
  (is_removed, last_operation) = (each(false, true), 150)
  operation = each(1..=last_operation)
  with_track(plateau, () => {
    // The other job has a file of every name that a run uses.
    expect run_command("run track new --within 100").exit_code == 0
    for name in ["points", "ranks", "draft"] { write_file("new/{name}", "the other job's") }
    others = contents_of("new")

    (ran, replaced) = sim.pause_at_file_operation(
      operation,
      1m,
      () => run_command("run track job {options}"),
      _ => replace_folder(is_removed),
    )
    if replaced is none { return }
    expect operation < last_operation  // So no operation was left out.

    expect contents_of("job") == others
    if ran.exit_code != 1 {
      expect ran.exit_code == 0 and expected is not none
      expect read_file("old/simplified.csv") == expected
    }

    expect run_command("run track old {options}").exit_code == if expected is none { 1 } else { 0 }
    expect read_file("old/simplified.csv") == expected
  })
}
