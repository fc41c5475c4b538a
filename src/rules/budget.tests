// A job with --max-bytes chooses the smallest distance that fits, or says what it needs, however
// it's interrupted.
import io
import server/scenarios { CommandResult, power_loss, read_file, read_file_bytes, run_command }
import ../choice { Trial }
import ../job {
  Mishap, Tiny, after_mishap, begin, expect_fitted, found_note, run_on_power_for, run_to_end,
}
import ../main { plateau, refusal, with_track }
import ../model { Miss, Small }
import ../options { Budget }
import ../pace { block_points }
import ../steps { Attempt, Reach, Short, after_attempts, finish, fitting, padded, work_on }
import ../track

test "the smallest distance that fits is chosen, and a plain job with it gives the same track"
    with scenarios {
  (options, kept, within, sizes) = each(
    ("--max-bytes 46", 3, "7.85", "31 of 46"),
    ("--max-bytes 47", 5, "0.00", "47 of 47"),
    ("--max-bytes 1960 --finest 9 --within 50", 3, "9.00", "31 of 1,960"),
    ("--max-bytes 31 --finest 7.85 --within 7.85", 3, "7.85", "31 of 31"),
    ("--max-bytes 1000000000 --finest 10000000", 2, "10000000.00", "23 of 1,000,000,000"),
  )
  summary = "kept {kept} of 5 points within {within} m, in {sizes} bytes, after 0 deaths\n"
  with_track(plateau, () => {
    expect run_command("run track plain --within {within}").exit_code == 0
    for _ in 0..2 {
      expect run_command("run track job {options}") == CommandResult { stdout: summary }
      expect run_command("status job") == CommandResult { stdout: "published: {summary}" }
      expect read_file("job/simplified.csv") == read_file("plain/simplified.csv")
    }

    expect read_file("job/points") is none and read_file("job/ranks") is none
  })
}

test "other columns and line endings count toward the budget, and an unfinished line doesn't"
    with scenarios {
  csv = "time,x,y,note\r\n1,0,0\r\n2,1000,3000,crossed the river\r\n3,2000,-2900\r\n4,6000,200\r\n5,9000,0\r\n6,91"
  summary = "kept 2 of 5 points within 3000.00 m, in 32 of 70 bytes, after 0 deaths; ignored unfinished line 7\n"
  with_track(csv, () => {
    expect run_command("run track job --max-bytes 70") == CommandResult { stdout: summary }
    expect run_command("status job") == CommandResult { stdout: "published: {summary}" }
    expect read_file("job/simplified.csv") == "time,x,y,note\r\n1,0,0\r\n5,9000,0\r\n"
  })
}

test "every byte of the longest lines counts" with job {
  csv = ["time,x,y", "a,0,0", "b,1,0"].map(line => padded(line, track.max_line_bytes)).join("")
  work = work_on(csv, fitting(csv.size - 1, 0))
  expect finish(work, each(1, 9)).progress.stage == :too_big(csv.size)
}

test "a track with nothing to drop fits in its own size" with scenarios {
  (csv, kept) = each(("time,x,y\n", "0 of 0 points"), ("time,x,y\na,1,1\n", "1 of 1 point"))
  with_track(csv, () => {
    expect run_command("run track job --max-bytes {csv.size}").stdout
      == "kept {kept} within 0.00 m, in {csv.size} of {csv.size} bytes, after 0 deaths\n"
    expect read_file("job/simplified.csv") == csv
  })
}

test "if nothing fits, every run says what's needed, and only the first does any work"
    with scenarios {
  (csv, options, size) = each(
    (plateau, "--max-bytes 46 --within 7.84", "47"),
    (plateau, "--max-bytes 22", "23"),
    ("time,x,y\n", "--max-bytes 1", "9"),
    ("time,x,y\na,0,-1\nb,0,10000000\nc,0,-1\n", "--max-bytes 35", "36"),
    ("time,x,y\n{"a".repeat(1000)},0,0\n", "--max-bytes 1000", "1,014"),
  )
  answer = "too big: needs at least {size} bytes"
  with_track(csv, () => {
    expect run_command("run track job {options}") == refusal(answer)
    noted = read_file_bytes("job/notes")
    expect run_command("run track job {options} -v") == refusal(answer)
    expect run_command("status job") == CommandResult { stdout: "{answer}\n" }
    expect read_file_bytes("job/notes") == noted
    for name in ["simplified.csv", "draft", "points", "ranks"] {
      expect read_file_bytes("job/{name}") is none
    }
  })
}

test "choosing in steps that span several blocks agrees with the model" with job {
  places = model.wander(2 * block_points + 5)
  work = work_on(model.csv(places), :fitted(Budget { max_bytes: 1960 }))
  length = each(block_points + 1, 1_000_000)
  chosen = finish(work, length).progress.chosen else panic("the endpoints fit")
  expect io.read_text("job/simplified.csv") == model.simplified_csv(places, chosen.tolerance)
  expect chosen.size <= 1960 < model.simplified_csv(places, chosen.tolerance - 1).size
}

test "the choice doesn't depend on skipped lines, the steps' lengths, or which were lost" (
  small: List<(Small, Small)>,
  misses: List<(u8, Miss)>,
  reaches: [Reach; 3],
  spare: Small,
  attempts: List<Attempt>,
  last_length: Short,
) with job {
  (places, finest, within) = (model.places(small), reaches[0] / 2, reaches[0] / 2 + reaches[1])
  max_bytes = model.simplified_csv(places, reaches[2]).size + spare
  csv = each(model.csv(places), model.with_misses(model.csv(places), misses))
  work = work_on(csv, :fitted(Budget { max_bytes, finest, coarsest: within }))
  progress = finish(work, last_length, after_attempts(work, attempts)).progress
  if model.fitting_tolerance(places, max_bytes, finest, within) is some(tolerance) {
    expected = model.simplified_csv(places, tolerance)
    expect progress.chosen == Trial { tolerance, size: expected.size }
    expect io.read_text("job/simplified.csv") == expected
    expect io.list_names("job") == ["simplified.csv"]
  } else {
    expect progress.stage == :too_big(model.simplified_csv(places, within).size)
    expect io.list_names("job").is_empty()
  }
}

test "kills, disk faults and power cuts, in any order, leave the same choice or refusal" (
  small: List<(Small, Small)>,
  reach: Tiny,
  spare: Small,
  first_step: Tiny,
  mishaps: List<Mishap>,
) with job {
  places = model.places(small)
  max_bytes = model.simplified_csv(places, reach).size + spare
  options = job.fitting(max_bytes, 5)
  begin(model.csv(places), first_step, options)

  var disk = Disk.at_snapshot()
  for mishap in mishaps {
    disk = with Fs, Disk, FileInfo, FileControl = take disk { after_mishap(mishap, options) }
  }

  with Fs, Disk, FileInfo, FileControl = take disk {
    run_to_end(options)
    Disk.restart(0)
    expect_fitted(places, max_bytes, 5)
  }
}

test "a kill at any change while choosing, and then a power cut, leave the same choice or refusal"
    with job {
  (places, max_bytes) = (model.wander(6), each(20, 70))
  options = job.fitting(max_bytes, 200)
  begin(model.csv(places), 6, options)
  Disk.snapshot_at = each(0..=60)
  run_to_end(options)
  expect (found_note().progress.stage is :published) == (max_bytes == 70)

  var disk = Disk.at_snapshot()
  disk.snapshot_at = -1
  with Fs, Disk, FileInfo, FileControl = take disk {
    _ = run_on_power_for(each(0, 3, 5, 6, 9), each(0..3), options)
    run_to_end(options)
    Disk.restart(0)
    expect_fitted(places, max_bytes, 200)
  }
}

test "after any kill, power cut or disk fault, the next run makes the same choice" with scenarios {
  expected = "time,x,y\n1,0,0\n3,50,10\n5,100,0\n"
  with_track(plateau, () => {
    first = simulate(() => run_command("run track job --max-bytes 46"))
    published = read_file("job/simplified.csv")
    expect published == expected or (published is none and first.exit_code != 0)

    expect run_command("run track job --max-bytes 46").stdout
      .starts_with("kept 3 of 5 points within 7.85 m, in 31 of 46 bytes, after ")
    power_loss()
    expect read_file("job/simplified.csv") == expected
  })
}
