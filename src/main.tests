// Tests of the command line, which run the real main on a simulated machine. Those of each of a
// job's rules are in rules/, and share these helpers.
import server/scenarios { CommandResult, read_file, read_file_bytes, run_command }

pub const walk = "time,x,y\na,0,0\nb,10,1\nc,20,0\nd,20,30\ne,21,60\n"
pub const simplified_walk = "time,x,y\na,0,0\nc,20,0\ne,21,60\n"
pub const run_walk = "run track job --within 2"
pub const plateau = "time,x,y\n1,0,0\n2,10,10\n3,50,10\n4,90,10\n5,100,0\n"

pub fn with_track(csv: Str, scene: fn()) {
  scenarios.run(main, autostart: false, files: [("track", csv)], scene)
}

pub fn refusal(message: Str) -> CommandResult {
  CommandResult { exit_code: 1, stderr: "brownout: {message}\n" }
}

test "a track is simplified, and a second run changes nothing" with scenarios {
  with_track(walk, () => {
    for _ in 0..2 {
      expect run_command(run_walk)
        == CommandResult { stdout: "kept 3 of 5 points, after 4 steps and 0 deaths\n" }
      expect read_file("job/simplified.csv") == simplified_walk
    }

    expect read_file("track") == walk
    expect read_file("job/points") is none and read_file("job/draft") is none
  })
}

test "README.md's examples run as shown" with scenarios {
  with_track("time,x,y\n06:00,0,0\n06:05,40,1\n06:10,80,0\n06:15,82,30\n06:20,80,60\n", () => {
    expect run_command("run track job --within 5").stdout
      == "kept 3 of 5 points, after 4 steps and 0 deaths\n"
    expect read_file("job/simplified.csv") == "time,x,y\n06:00,0,0\n06:10,80,0\n06:20,80,60\n"
    expect run_command("run track upload --max-bytes 50").stdout
      == "kept 3 of 5 points within 2.00 m, in 42 of 50 bytes, after 0 deaths\n"
    expect run_command("run track tiny --max-bytes 20")
      == refusal("too big: needs at least 31 bytes")
  })
}

test "a wrong command line starts no job" with scenarios {
  with_track(walk, () => {
    within = each("", "--within -1", "--within 0.001", "--within far", "--within 10000001")
    expect run_command("run track job {within}").exit_code == 2
    expect run_command("run lost job --within 1") == refusal("\"lost\": no such file or folder")
    expect read_file("job/notes") is none
  })
}

test "a wrong budget starts no job" with scenarios {
  options = each(
    "--max-bytes 0",
    "--max-bytes -1",
    "--max-bytes 1000000001",
    "--max-bytes 46.5",
    "--max-bytes 2k",
    "--max-bytes",
    "--finest 1",
    "--finest 0 --within 2",
    "--max-bytes 46 --finest 2.01 --within 2",
    "--max-bytes 46 --finest -1",
    "--max-bytes 46 --finest 0.001",
    "--max-bytes 46 --finest 10000001",
  )
  with_track(plateau, () => {
    expect run_command("run track job {options}").exit_code == 2
    expect read_file_bytes("job/notes") is none
  })
}

test "--finest needs --max-bytes" with scenarios {
  with_track(walk, () => {
    ran = run_command("run track job --within 10 --finest 1")
    expect ran.exit_code == 2 and ran.stdout.is_empty()
    expect ran.stderr.contains("--finest needs --max-bytes")
  })
}

test "--verbose describes each step" with scenarios {
  with_track(walk, () => {
    expect run_command("{run_walk} -v").stderr == """
      after 0 steps and 0 deaths: up to 1,000 points, reading from point 1
      after 1 step and 0 deaths: up to 1,502 points, searching between points 1 and 5, from 2
      after 2 steps and 0 deaths: up to 2,255 points, writing from point 1
      after 3 steps and 0 deaths: up to 3,384 points, publishing

      """
  })
}

test "--verbose describes each step of choosing" with scenarios {
  with_track(plateau, () => {
    expect run_command("run track job --max-bytes 46 -v").stderr == """
      after 0 steps and 0 deaths: up to 1,000 points, reading from point 1
      after 1 step and 0 deaths: up to 1,502 points, measuring from point 1
      after 2 steps and 0 deaths: up to 2,255 points, ranking between points 1 and 5, from 2
      after 3 steps and 0 deaths: up to 3,384 points, choosing between 0.00 m and 10000000.00 m, from point 1
      after 4 steps and 0 deaths: up to 5,078 points, searching between points 1 and 5, from 2
      after 5 steps and 0 deaths: up to 7,619 points, writing from point 1
      after 6 steps and 0 deaths: up to 11,430 points, publishing

      """
  })
}

test "status says when there's no job, and when it's published" with scenarios {
  with_track(walk, () => {
    expect run_command("status job") == refusal("no job has begun in that folder")
    expect run_command(run_walk).exit_code == 0
    expect run_command("status job")
      == CommandResult { stdout: "published: kept 3 of 5 points, after 4 steps and 0 deaths\n" }
  })
}
