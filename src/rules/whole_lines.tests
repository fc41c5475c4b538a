// A line only counts if it ends in a line feed, and none may be too long.
import server/scenarios { CommandResult, read_file, run_command, write_file }
import ../job
import ../main { refusal, run_walk, with_track }
import ../model { Small }
import ../steps { Few, Short, finish, padded, work_on }
import ../track { Problem }

test "a half-written last line doesn't move the animal" with scenarios {
  whole_lines = "time,x,y\n1,512340.5,4649776.25\n2,512350.5,4649780\n"
  summary = "kept 2 of 2 points, after 4 steps and 0 deaths; ignored unfinished line 4\n"
  with_track("{whole_lines}3,512360.5,46", () => {
    for _ in 0..2 {
      ran = run_command("run track job --within 10")
      expect read_file("job/simplified.csv") == whole_lines
      expect ran == CommandResult { stdout: summary }
      expect run_command("status job") == CommandResult { stdout: "published: {summary}" }
    }
  })
}

test "an unfinished line isn't a point, whether it's cut short or looks whole" with scenarios {
  (csv, kept, line) = each(
    ("time,x,y\r\n1,0,0\r\n2,50,1\r\n3,100,0\r\n4,-", "2 of 3", 5),
    ("time,x,y\n1,5,5", "0 of 0", 2),
  )
  with_track(csv, () => {
    expect run_command("run track job --within 10") == CommandResult {
      stdout: "kept {kept} points, after 4 steps and 0 deaths; ignored unfinished line {line}\n",
    }
  })
}

test "whatever follows the last line feed is ignored, and its line is named" (
  small: List<(Small, Small)>,
  rubbish: List<u8>,
) with scenarios {
  (places, tail) = (model.places(small), rubbish.filter(byte => byte != '\n'))
  remark = if tail.is_empty() { "" } else { "; ignored unfinished line {places.size + 2}" }
  with_track(model.csv(places), () => {
    summary = run_command("run track whole --within 0.01").stdout
    write_file("torn", concat([model.csv(places), tail]))
    expect run_command("run torn job --within 0.01")
      == CommandResult { stdout: "{summary.trim_end()}{remark}\n" }
    expect read_file("job/simplified.csv") == model.simplified_csv(places, 1)
  })
}

test "wherever after its header a track is cut off, the result is that of its whole lines" (
  small: Few,
  length: Short,
  has_returns: Bool,
) with job {
  (places, ending) = (model.places(small), if has_returns { "\r\n" } else { "\n" })
  csv = model.csv(places).replace("\n", ending)
  cut = csv.first_bytes(each("time,x,y{ending}".size..=csv.size))
  expect finish(work_on(cut, :plain(1)), length).published
    == model.simplified_csv(places[..cut.count("\n") - 1], 1).replace("\n", ending)
}

test "a whole line that's bad stops the job, even just before an unfinished one" with job {
  work = work_on("time,x,y\na,0,0\n{each("b,", "b,1,\r", "b,1")}\n{each("", "c,2")}")
  expect finish(work, each(1, 9)) fails Problem.bad_line(3)
}

test "a track with no line feed at all is refused" with scenarios {
  with_track(each("time,x,y,v\ra,0,0,1\rb,1,1,1\r", "time,x,y", "tim", "\u{0}"), () => {
    expect run_command(run_walk)
      == refusal("the track has no line feed, and every line must end in one")
    expect read_file("job/simplified.csv") is none
  })
}

test "a track with no line feed is refused in those words, however long it is" with scenarios {
  size = each(1, 8, 9, 4096, 65_535, 65_536, 65_537, 100_000)
  csv = "time,x,y,v\r" + "a,0,0,1\r".repeat(20_000)
  with_track(csv.first_bytes(size), () => {
    ran = run_command(run_walk)
    expect ran.exit_code == 1 and ran.stderr.contains("line feed")
    expect read_file("job/simplified.csv") is none
  })
}

test "the longest lines are copied whole" with job {
  csv = ["time,x,y", "a,0,0", "b,1,0"].map(line => padded(line, track.max_line_bytes)).join("")
  expect finish(work_on(csv), each(1, 9)).published == csv
}

test "a line that's one byte too long is named" with job {
  var lines: List<Text> = ["time,x,y\n", "a,0,0\n", "b,1,0\n"]
  at = each(0..3)
  lines[at] = padded(lines[at].trim(), track.max_line_bytes + 1)
  number = at + 1
  expect finish(work_on(lines.join("")), each(1, 9)) fails Problem.long_line(number)
}

test "an unfinished line is only ignored if it isn't too long" with job {
  whole_lines = "time,x,y\na,0,0\n"
  csv = whole_lines + "b,1,0".pad_end(track.max_line_bytes)
  length = each(1, 9)
  expect finish(work_on("{csv} "), length) fails Problem.long_line(3)
  expect finish(work_on(csv), length).published == whole_lines
}
