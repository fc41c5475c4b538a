// The result has both endpoints and the points that Douglas-Peucker keeps, as they were written.
import server/scenarios { CommandResult, read_file, run_command }
import ../job
import ../main { run_walk, with_track }
import ../model { Small }
import ../pace { block_points }
import ../steps { finish, work_on }

test "matches the model" (small: List<(Small, Small)>, reach: Small) with scenarios {
  (places, tolerance) = (model.places(small), reach.abs())
  with_track(model.csv(places), () => {
    expect run_command("run track job --within {model.metres(tolerance)}").exit_code == 0
    expect read_file("job/simplified.csv") == model.simplified_csv(places, tolerance)
  })
}

test "steps that span several blocks agree with the model" with job {
  places = model.wander(2 * block_points + 5)
  length = each(block_points, block_points + 1, 1_000_000)
  expect finish(work_on(model.csv(places), :plain(500)), length).published
    == model.simplified_csv(places, 500)
}

test "a track with nothing between its endpoints stays as it is" with scenarios {
  csv = each("time,x,y\n", "\u{feff}time,x,y\n", "time,x,y\na,1,1\n", "time,x,y\na,1,1\nb,1,1\n")
  with_track(csv, () => {
    expect run_command(run_walk).exit_code == 0
    expect read_file("job/simplified.csv") == csv
  })
}

test "distance is to the segment, so a point beyond its end stays" with scenarios {
  with_track("time,x,y\n1,0,0\n2,60,0\n3,100,0\n4,10,0\n", () => {
    expect run_command("run track job --within 50")
      == CommandResult { stdout: "kept 3 of 4 points, after 4 steps and 0 deaths\n" }
    expect read_file("job/simplified.csv") == "time,x,y\n1,0,0\n3,100,0\n4,10,0\n"
  })
}

test "a point at exactly the distance is dropped, however that's spelled" with scenarios {
  with_track("time,x,y\n1,-10000000,10000000\n2,-9999997,9999996\n3,-10000000,10000000\n", () => {
    for within in ["5", "5.00"] {
      expect run_command("run track job --within {within}")
        == CommandResult { stdout: "kept 2 of 3 points, after 4 steps and 0 deaths\n" }
    }
  })
}

test "of equally far points the one nearest the middle stays, but a farther one wins"
    with scenarios {
  (between, within, kept) = each(
    ("2,10,10\n3,50,10\n4,90,10\n", 8, "3,50,10\n"),
    ("2,10,10.01\n3,50,10\n4,90,10\n", 8, "2,10,10.01\n4,90,10\n"),
    ("2,10,10\n3,50,10\n", 6, "2,10,10\n"),
  )
  with_track("time,x,y\n1,0,0\n{between}5,100,0\n", () => {
    counts = "{kept.count("\n") + 2} of {between.count("\n") + 2}"
    expect run_command("run track job --within {within}")
      == CommandResult { stdout: "kept {counts} points, after 4 steps and 0 deaths\n" }
    expect read_file("job/simplified.csv") == "time,x,y\n1,0,0\n{kept}5,100,0\n"
  })
}

test "lines are copied as they're written" with job {
  work = work_on("time,x,y,volts\r\na, 0,0,3.7\r\nb,1,0,3.6\r\nc,2.0,0,3.5\n")
  expect finish(work, each(1, 2, 3, 4)).published == "time,x,y,volts\r\na, 0,0,3.7\r\nc,2.0,0,3.5\n"
}
