// The zeros at the start of a line are no part of it.
import io
import server/scenarios { CommandResult, read_file, run_command }
import ../job
import ../main { with_track }
import ../model { Miss, Small }
import ../options { Options }
import ../steps { Attempt, Outcome, Reach, after_attempts, finish, fitting, work_on }
import ../track { Problem }

fn zeros(count: Size) -> Text { "\u{0}".repeat(count) }

test "zeros at the start of a line aren't published, and take none of the budget" with scenarios {
  (csv, options, summary, published) = each(
    (
      "time,x,y\n1,0,0\n2,10,10\n{zeros(20)}3,50,10\n4,90,10\n{zeros(30)}5,100,0\n",
      "--max-bytes 46",
      "kept 3 of 5 points within 7.85 m, in 31 of 46 bytes, after 0 deaths",
      "time,x,y\n1,0,0\n3,50,10\n5,100,0\n",
    ),
    (
      "time,x,y\n{zeros(3)}\"Jan 8, 06:00\",0,0\n{zeros(3)}2,,\n{zeros(4)}\n3,50,20\n4,100,0\n{zeros(4)}",
      "--within 10",
      "kept 3 of 3 points, after 4 steps and 0 deaths; skipped 2 lines; ignored unfinished line 7",
      "time,x,y\n\"Jan 8, 06:00\",0,0\n3,50,20\n4,100,0\n",
    ),
  )
  with_track(csv, () => {
    expect run_command("run track job {options}") == CommandResult { stdout: "{summary}\n" }
    expect read_file("job/simplified.csv") == published
  })
}

// How a new job ends, apart from any unfinished line that it ignores.
fn outcome(csv: Str, options: Options, attempts: [Attempt]) -> Outcome {
  io.remove_tree("job")
  work = work_on(csv, options)
  var ended = finish(work, 5, after_attempts(work, attempts))
  ended.progress.unfinished_line = none
  ended
}

test "zeros at the starts of lines change no result, count, choice or size needed" (
  small: List<(Small, Small)>,
  misses: List<(u8, Miss)>,
  zeros: List<(u8, u8)>,
  reach: Reach?,
  attempts: List<Attempt>,
) with job {
  places = model.places(small)
  csv = model.with_misses(model.csv(places), misses)
  options: Options = if reach is some(within) {
    fitting(model.simplified_csv(places, within).size, 4)
  } else {
    :plain(4)
  }

  expect outcome(model.with_zeros(csv, zeros), options, attempts) == outcome(csv, options, [])
}

test "leading zeros count toward the limit on a line" with job {
  line = each("", "a,0,0")
  longest = "\u{0}".repeat(track.max_line_bytes - line.size - 1) + "{line}\n"
  expect finish(work_on("time,x,y\n\u{0}{longest}"), 9) fails Problem.long_line(2)
  expect finish(work_on("time,x,y\n{longest}"), 9).published
    == if line.is_empty() { "time,x,y\n" } else { "time,x,y\n{line}\n" }
}

test "zeros anywhere else are ordinary bytes" with job {
  (csv, problem) = each(
    ("\u{0}time,x,y\n", Problem.bad_header),
    ("time,x,y\n \u{0}\n", Problem.bad_line(2)),
    ("time,x,y\n1,0,0\n\u{0}\u{0}\n3,5\u{0}\u{0}0,20\n4,100,0\n", Problem.bad_line(4)),
  )
  expect finish(work_on(csv), 9) fails Problem(problem)

  copied = "time,x,y,\u{0}\n \u{0}a\u{0},0,0,\u{0}\n"
  expect finish(work_on(copied), 9).published == copied
}
