// These tests run the real main on a simulated machine.
import sim
import tasks
import server/scenarios {
  CommandResult, check_concurrent, main_host, power_loss, read_file, read_file_bytes, run_command,
  write_file,
}

pub const walk = "time,x,y\na,0,0\nb,10,1\nc,20,0\nd,20,30\ne,21,60\n"
const simplified_walk = "time,x,y\na,0,0\nc,20,0\ne,21,60\n"
pub const run_walk = "run track job --within 2"

pub fn with_track(csv: Str, scene: fn()) {
  scenarios.run(main, autostart: false, files: [("track", csv)], scene)
}

pub fn refusal(message: Str) -> CommandResult {
  CommandResult { exit_code: 1, stderr: "brownout: {message}\n" }
}

test "a track is simplified, and a second run changes nothing" with scenarios {
  with_track(walk, () => {
    for _ in 0..2 {
      expect run_command(run_walk)
        == CommandResult { stdout: "kept 3 of 5 points, after 4 steps and 0 deaths\n" }
      expect read_file("job/simplified.csv") == simplified_walk
    }

    expect read_file("track") == walk
    expect read_file("job/points") is none and read_file("job/draft") is none
  })
}

test "a folder is for one track and one distance" with scenarios {
  with_track(walk, () => {
    expect run_command(run_walk).exit_code == 0
    expect run_command("run track job --within 3")
      == refusal("this job began with --within 2.00, so keep to that or use a new folder")

    write_file("track", walk.replace("21", "22"))
    expect run_command(run_walk)
      == refusal("the track isn't the one that this job began with, so use a new folder")
    expect read_file("job/simplified.csv") == simplified_walk
  })
}

test "other people's files are left alone" with scenarios {
  name = each("points", "draft", "simplified.csv", "notes")
  scenarios.run(main, autostart: false, files: [("track", walk), ("job/{name}", "mine")], () => {
    expect run_command(run_walk) == refusal(
      if name == "notes" {
        "\"job/notes\" is damaged, so start again in a new folder"
      } else {
        "a new job needs an empty folder"
      }
    )
    expect read_file("job/{name}") == "mine"
  })
}

test "a wrong command line starts no job" with scenarios {
  with_track(walk, () => {
    within = each("", "--within -1", "--within 0.001", "--within far", "--within 10000001")
    expect run_command("run track job {within}").exit_code == 2
    expect run_command("run lost job --within 1") == refusal("\"lost\": no such file or folder")
    expect read_file("job/notes") is none
  })
}

test "two runs at once act as if one ran after the other" with scenarios {
  with_track(walk, () => check_concurrent(run_walk, each(run_walk, "run track job --within 50")))
}

test "--verbose describes each step" with scenarios {
  with_track(walk, () => {
    expect run_command("{run_walk} -v").stderr == """
      after 0 steps and 0 deaths: up to 1,000 points, reading from point 1
      after 1 step and 0 deaths: up to 1,502 points, searching between points 1 and 5, from 2
      after 2 steps and 0 deaths: up to 2,255 points, writing from point 1
      after 3 steps and 0 deaths: up to 3,384 points, publishing

      """
  })
}

test "status says when there's no job, and when it's published" with scenarios {
  with_track(walk, () => {
    expect run_command("status job") == refusal("no job has begun in that folder")
    expect run_command(run_walk).exit_code == 0
    expect run_command("status job")
      == CommandResult { stdout: "published: kept 3 of 5 points, after 4 steps and 0 deaths\n" }
  })
}

pub const plateau = "time,x,y\n1,0,0\n2,10,10\n3,50,10\n4,90,10\n5,100,0\n"

test "a wrong budget starts no job" with scenarios {
  options = each(
    "--max-bytes 0",
    "--max-bytes -1",
    "--max-bytes 1000000001",
    "--max-bytes 46.5",
    "--max-bytes 2k",
    "--max-bytes",
    "--finest 1",
    "--finest 0 --within 2",
    "--max-bytes 46 --finest 2.01 --within 2",
    "--max-bytes 46 --finest -1",
    "--max-bytes 46 --finest 0.001",
    "--max-bytes 46 --finest 10000001",
  )
  with_track(plateau, () => {
    expect run_command("run track job {options}").exit_code == 2
    expect read_file_bytes("job/notes") is none
  })
}

test "a job keeps to its budget and both its distances" with scenarios {
  other = each(
    "--max-bytes 47",
    "--max-bytes 46 --finest 0.01",
    "--max-bytes 46 --within 50",
    "--within 10000000",
    "--within 7.85",
  )
  with_track(plateau, () => {
    first = run_command("run track job --max-bytes 46")
    noted = read_file_bytes("job/notes")
    expect run_command("run track job {other}") == refusal(
      "this job began with --max-bytes 46 --finest 0.00 --within 10000000.00, so keep to that or use a new folder"
    )
    expect read_file_bytes("job/notes") == noted
    expect run_command("run track job --max-bytes 46 --finest 0 --within 10000000") == first
  })
}

test "a plain job can't be given a budget" with scenarios {
  with_track(walk, () => {
    expect run_command(run_walk).exit_code == 0
    expect run_command("{run_walk} --max-bytes 1000")
      == refusal("this job began with --within 2.00, so keep to that or use a new folder")
  })
}

test "--verbose describes each step of choosing" with scenarios {
  with_track(plateau, () => {
    expect run_command("run track job --max-bytes 46 -v").stderr == """
      after 0 steps and 0 deaths: up to 1,000 points, reading from point 1
      after 1 step and 0 deaths: up to 1,502 points, measuring from point 1
      after 2 steps and 0 deaths: up to 2,255 points, ranking between points 1 and 5, from 2
      after 3 steps and 0 deaths: up to 3,384 points, choosing between 0.00 m and 10000000.00 m, from point 1
      after 4 steps and 0 deaths: up to 5,078 points, searching between points 1 and 5, from 2
      after 5 steps and 0 deaths: up to 7,619 points, writing from point 1
      after 6 steps and 0 deaths: up to 11,430 points, publishing

      """
  })
}

test "two runs at once with a budget act as if one ran after the other" with scenarios {
  rival = each("--max-bytes 46", "--max-bytes 22", "--within 8")
  with_track(
    plateau,
    () => check_concurrent("run track job --max-bytes 46", "run track job {rival}"),
  )
}

// Moves the folder `job` to `old` or removes it, and gives its name to the folder `new`.
fn replace_folder(is_removed: Bool) {
  main_host().edit_disk(disk => with Fs, Disk, FileInfo, FileControl = edit disk {
    expect Fs.rename(:path("job"), :path("old")) is :done | :failed(:missing)
    expect Fs.rename(:path("new"), :path("job")) is :done
  })

  if is_removed {
    main_host().edit_disk(disk => {
      disk.files.retain((path, _) => not path.starts_with("old/"))
      _ = disk.folders.swap_remove("old")
    })
  }
}

const job_files: List<Text> = ["notes", "points", "ranks", "draft", "simplified.csv"]

fn contents_of(folder: Str) -> List<List<u8>?> {
  job_files.map(name => read_file_bytes("{folder}/{name}"))
}

test "whenever its folder's name goes to another job, a run keeps to its own" with scenarios {
  (options, expected) = each(
    ("--within 8", some("time,x,y\n1,0,0\n3,50,10\n5,100,0\n")),
    ("--max-bytes 47", some(plateau)),
    ("--max-bytes 22", none),
  )
  (is_removed, last_operation) = (each(false, true), 150)
  operation = each(1..=last_operation)
  with_track(plateau, () => {
    // The other job has a file of every name that a run uses.
    expect run_command("run track new --within 100").exit_code == 0
    for name in ["points", "ranks", "draft"] { write_file("new/{name}", "the other job's") }
    others = contents_of("new")

    (ran, replaced) = sim.pause_at_file_operation(
      operation,
      1m,
      () => run_command("run track job {options}"),
      _ => replace_folder(is_removed),
    )
    if replaced is none { return }
    expect operation < last_operation  // So no operation was left out.

    expect contents_of("job") == others
    if ran.exit_code != 1 {
      expect ran.exit_code == 0 and expected is not none
      expect read_file("old/simplified.csv") == expected
    }

    expect run_command("run track old {options}").exit_code == if expected is none { 1 } else { 0 }
    expect read_file("old/simplified.csv") == expected
  })
}

test "a folder that only has a result holds no job" with scenarios {
  with_track(walk, () => {
    write_file("job/simplified.csv", "time,x,y\n")
    expect run_command(run_walk) == refusal("a new job needs an empty folder")
    expect run_command("status job") == refusal("no job has begun in that folder")
  })
}

test "--finest needs --max-bytes" with scenarios {
  with_track(walk, () => {
    ran = run_command("run track job --within 10 --finest 1")
    expect ran.exit_code == 2 and ran.stdout.is_empty()
    expect ran.stderr.contains("--finest needs --max-bytes")
  })
}
