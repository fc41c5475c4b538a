// Missed fixes and blank lines are counted, and change nothing else.
import io
import server/scenarios { CommandResult, read_file, run_command }
import ../job { Spell, Tiny, begin, expect_fitted, found_note, run_on_power_for, run_to_end }
import ../main { with_track }
import ../model { Miss, Small }
import ../pace { block_points }
import ../steps { Attempt, Reach, Short, after_attempts, finish, fitting, work_on }

test "skipped lines are counted in the summary, and aren't published" with scenarios {
  (csv, options, summary, published) = each(
    (
      "time,x,y\n1,0,0\n2,,\n3,50,20\n4,100,0\n",
      "--within 10",
      "kept 3 of 3 points, after 4 steps and 0 deaths; skipped 1 line",
      "time,x,y\n1,0,0\n3,50,20\n4,100,0\n",
    ),
    (
      "time,x,y\r\n1,0,0\r\n2, , \r\n3,50,1\r\n\r\n4,100,0\r\n5,,",
      "--within 10",
      "kept 2 of 3 points, after 4 steps and 0 deaths; skipped 2 lines; ignored unfinished line 7",
      "time,x,y\r\n1,0,0\r\n4,100,0\r\n",
    ),
    (
      "time,x,y\n1,0,0\n2,10,10\n3,50,10\n4,90,10\n5,,\n6,,\n7,100,0\n",
      "--max-bytes 46",
      "kept 3 of 5 points within 7.85 m, in 31 of 46 bytes, after 0 deaths; skipped 2 lines",
      "time,x,y\n1,0,0\n3,50,10\n7,100,0\n",
    ),
    (
      "time,x,y,note\n1,,,no fix\n2,0,0\n3,50,20,ok\n4,100,0\n5,,,no fix\n",
      "--max-bytes 38",
      "kept 2 of 3 points within 20.00 m, in 28 of 38 bytes, after 0 deaths; skipped 2 lines",
      "time,x,y,note\n2,0,0\n4,100,0\n",
    ),
    (
      "time,x,y\n1,,\n\n",
      "--within 10",
      "kept 0 of 0 points, after 4 steps and 0 deaths; skipped 2 lines",
      "time,x,y\n",
    ),
    (
      "time,x,y\n{"\n".repeat(1200)} ",
      "--max-bytes 9",
      "kept 0 of 0 points within 0.00 m, in 9 of 9 bytes, after 0 deaths; skipped 1,200 lines; ignored unfinished line 1202",
      "time,x,y\n",
    ),
  )
  with_track(csv, () => {
    for _ in 0..2 {
      expect run_command("run track job {options}") == CommandResult { stdout: "{summary}\n" }
      expect run_command("status job") == CommandResult { stdout: "published: {summary}\n" }
      expect read_file("job/simplified.csv") == published
    }
  })
}

test "skipped lines are counted and change no result, whichever steps were lost" (
  small: List<(Small, Small)>,
  misses: List<(u8, Miss)>,
  tolerance: Reach,
  attempts: List<Attempt>,
  last_length: Short,
) with job {
  places = model.places(small)
  work = work_on(model.with_misses(model.csv(places), misses), :plain(tolerance))
  progress = finish(work, last_length, after_attempts(work, attempts)).progress
  expect io.read_text("job/simplified.csv") == model.simplified_csv(places, tolerance)
  expect progress.point_count == places.size and progress.skipped_count == misses.size
}

test "runs of skipped lines that span several blocks change no result" with job {
  places = model.wander(block_points + 5)
  (expected, gap) = (model.simplified_csv(places, 500), "t,,\n\n".repeat(block_points))
  csv = model.csv(places).replace("\n0,", "\n{gap}0,").replace("\n9,", "\n{gap}9,") + gap
  work = work_on(csv, fitting(expected.size, 500))
  progress = finish(work, each(block_points + 1, 1_000_000)).progress
  expect io.read_text("job/simplified.csv") == expected
  expect progress.skipped_count == 6 * block_points
}

test "each skipped line is counted once and changes nothing, wherever the power failed" (
  small: List<(Small, Small)>,
  misses: List<(u8, Miss)>,
  reach: Tiny,
  first_step: Tiny,
  spells: List<Spell>,
) with job {
  places = model.places(small)
  max_bytes = model.simplified_csv(places, reach).size
  options = job.fitting(max_bytes, 5)
  begin(model.with_misses(model.csv(places), misses) + "t,,", first_step, options)
  for spell in spells { _ = run_on_power_for(spell.changes, spell.seed, options) }

  run_to_end(options)
  expect_fitted(places, max_bytes, 5)
  expect found_note().progress.skipped_count == misses.size
  expect found_note().progress.unfinished_line == places.size + misses.size + 2
}
