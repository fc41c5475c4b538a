// A bad position, an extra column, a torn header or a badly closed quote stops the job.
import server/scenarios { CommandResult, read_file, run_command }
import ../geometry { Point }
import ../job
import ../main { refusal, run_walk, with_track }
import ../model { Small, Symbol }
import ../pace { StepPoints }
import ../points
import ../steps { Progress, finish, work_on }
import ../track { Problem }

// Returns the points that reading stores, or none if it refuses the track.
fn points_of(csv: Str, length: StepPoints) -> List<Point>? {
  work = work_on(csv)
  var progress = Progress {}
  while progress.stage is :reading(_) {
    progress = work.take_step(progress, length) catch Problem(_) { return none }
  }

  points.open(work.folder, create: false).read(0, progress.point_count)
}

fn position_text(point: Point) -> Text { "{model.metres(point.x)},{model.metres(point.y)}" }

test "a bad line is named, and nothing is published" with scenarios {
  with_track("time,x,y\na,0,0\n{each("3,50,", "3,,50", "3,", "3")}\nb,1,1\n", () => {
    expect run_command(run_walk) == refusal(
      "line 3: expected time,x,y in metres from -10000000 to 10000000, with at most two decimals"
    )
    expect read_file("job/simplified.csv") is none
  })
}

test "a bad line is named, whichever step meets it" with job {
  work = work_on("time,x,y\na,0,0\nb,1,0\nc,north,0\n")
  expect finish(work, each(1, 2, 9)) fails Problem.bad_line(4)
}

test "a bad line after skipped ones is named by its place in the file" with scenarios {
  (lines, message) = each(
    (
      "2,,\n\n3,50,",
      "line 5: expected time,x,y in metres from -10000000 to 10000000, with at most two decimals",
    ),
    ("2,,\n3,,,50", "line 4 has more columns than the header"),
  )
  with_track("time,x,y\n1,0,0\n{lines}\n4,100,0\n", () => {
    expect run_command("run track job --within 10") == refusal(message)
    expect read_file("job/simplified.csv") is none
  })
}

test "a bad line's number counts the skipped ones, and having no position doesn't excuse it"
    with job {
  (line, problem) = each(
    ("3,50,", Problem.bad_line(5)),
    ("3,", Problem.bad_line(5)),
    ("3,,,", Problem.extra_columns(5)),
    ("3,,".pad_end(track.max_line_bytes), Problem.long_line(5)),
    (" ".repeat(track.max_line_bytes), Problem.long_line(5)),
  )
  work = work_on("time,x,y\n1,0,0\n2,,\n\n{line}\n4,100,0\n")
  expect finish(work, each(1, 2, 9)) fails Problem(problem)
}

test "a line with more columns than the header isn't read as some other position" with scenarios {
  // The time has a comma, the numbers do, or the logger died in a line and went on to the next.
  line = each("06:00:01,5,0,1000", "1,0,5,900,5", "1,5123502,512360.5,4649776.25")
  with_track("time,x,y\n0,0,0\n{line}\n3,0,0\n", () => {
    expect run_command(run_walk) == refusal("line 3 has more columns than the header")
    expect read_file("job/simplified.csv") is none
  })
}

test "a half-written line that runs into the next never gives a position that wasn't logged" (
  first: Point,
  second: Point,
  has_volts: Bool,
) with job {
  (heading, volts) = if has_volts { (",volts", ",3.7") } else { ("", "") }
  half_written = "1,{position_text(first)}{volts}".first_bytes(each(0..32))
  csv = "time,x,y{heading}\n0,{position_text(first)}{volts}\n"
    + "{half_written}2,{position_text(second)}{volts}\n"
  if points_of(csv, each(1, 9)) is some(found) {
    expect found.all(point => point == first or point == second)
  }
}

fn column_of(numbers: [Small], is_quoted: Bool) -> Text {
  text = numbers.map(number => "{number}").join(",")
  if is_quoted { "\"{text}\"" } else { text }
}

test "commas in other columns never move a position, and are fine in quotes" (
  point: Point,
  time: List<Small>,
  remark: List<Small>,
  is_quoted: Bool,
) with job {
  (before, after) = (column_of(time, is_quoted), column_of(remark, is_quoted))
  line = "{before},{position_text(point)},{after}\n"
  found = points_of("time,x,y,remark\n{line}{line}", each(1, 9))
  if is_quoted or (time.size <= 1 and remark.size <= 1) {
    expect found == [point, point]
  } else {
    expect found is none
  }
}

test "a track needs its header" with scenarios {
  with_track(each("", "time,lat,lon\na,1,2\n", "\ntime,x,y\n"), () => {
    expect run_command(run_walk)
      == refusal("the track's first line must begin with the columns time,x,y")
  })
}

const position_in_header = "line 1 has a column that would pass as an x or y, but the track's first line must begin with the columns time,x,y and have only names"

test "a header that has run into a fix is refused" with scenarios {
  csv = each(
    "time,x,y,sa1,0,0,7\n2,500,0,7\n3,514,520,0,7\n5,530,0,7\n",
    "time,x,y,v\ra,0,0,1\rb,1,1,1\rc,2,2,1\r\n",
    "time,x1,0,0\n",
    "a,1,2\n",
  )
  with_track(csv, () => {
    expect run_command("run track job --within 10") == refusal(position_in_header)
    expect read_file("job/simplified.csv") is none
  })
}

test "a header never hides a position or half of one, wherever it's torn" (point: Point) with job {
  half_written = `time,x,y,temp2,"a, b"`.first_bytes(each(0..=21))
  (x, y) = (model.metres(point.x), model.metres(point.y))
  position = each("{x},{y},ok,ok", " {x}\t,", ",{y}\r")
  expect points_of("{half_written}t,{position}\nt,0,0\n", 9) is none
}

test "a header's names may have digits, so long as none would pass as an x or y" with job {
  name = each("temp2", "2nd", `"2"`, `"a,2,b"`, "", "-", "1.234", "10000000.01")
  expect points_of("time,x,y,{name}\nt,0,0\n", 9) == [Point { x: 0, y: 0 }]
}

test "a badly closed quote is named, in a fix, a missed fix or the header" with scenarios {
  (csv, number) = each(
    ("time,x,y,note\n1,0,0,ok\n2,,,\"no f3,50,20,\"ok\"\n4,100,0,ok\n", 3),
    ("time,x,y,note\n1,0,0,\"\"\n\n2,10,0,\"o3,50,20,\"\"\n4,100,0,\"\"\n", 4),
    ("time,x,y,\"note\n1,0,0,ok\n", 1),
    ("\u{feff}\"time,x,y\n1,0,0\n", 1),
  )
  with_track(csv, () => {
    expect run_command("run track job --within 10")
      == refusal("line {number} has a quoted column that doesn't end with its closing quote")
    expect read_file("job/simplified.csv") is none
  })
}

test "closed quotes, quotes in plain text and names with digits are published" with scenarios {
  csv = "time,x,y,temp2,\"2\"\r\n1,0,0\r\n2,,\r\n3,50,20,5\" snow, \"said \"\"hi\"\", left\" \r\n4,100,0,,\"\"\r\n"
  with_track(csv, () => {
    expect run_command("run track job --within 10") == CommandResult {
      stdout: "kept 3 of 3 points, after 4 steps and 0 deaths; skipped 1 line\n",
    }

    expect read_file("job/simplified.csv") == csv.replace("2,,\r\n", "")
  })
}

test "a quote after a tab begins a quoted column" with scenarios {
  csv = "\u{feff}time,x,y,note\n1,0,0,\t\"den, north\"\n2,50,20\n3,100,0\n"
  with_track(csv, () => {
    expect run_command("run track job --max-bytes 52") == CommandResult {
      stdout: "kept 2 of 3 points within 20.00 m, in 45 of 52 bytes, after 0 deaths\n",
    }

    expect read_file("job/simplified.csv") == csv.replace("2,50,20\n", "")
  })
}

test "a fix, a missed fix or a header is taken just if its quoted columns are well closed" (
  symbols: List<Symbol>,
) with job {
  // Long lines are nearly all bad, so this tries their beginnings too.
  drawn = symbols.first_items(each(2, 3, 4, 5, 6, 8, symbols.size))
  columns = drawn.map(symbol => symbol.byte).utf8_lossy()
  header = "time,x,y,{",".repeat(drawn.size)}\n"
  csv = "{each("{header}t,1,2", "{header}t,,", "time,x,y")},{columns}{each("\n", "\r\n")}"
  expect (points_of(csv, 9) is not none) == model.closes_its_quotes(drawn)
}

test "a line that's torn in or around its quotes never swallows the next fix" with job {
  (time, note) = (each("t", `"Jan 8, 06:00"`), each("ok", `""`, `"ok"`, `", ""hi"""`))
  half_written = "{time},{each("1,2", ",")},\"no, \"\"fix\"\"\"".first_bytes(each(0..=32))
  if points_of("time,x,y,note\n{half_written}{time},50,20,{note}\n", 9) is some(found) {
    expect found == [Point { x: 5000, y: 2000 }]
  }
}

test "a torn quote that the next line's plain text closes is taken as it stands" with scenarios {
  with_track("time,x,y,note\n1,0,0,ok\n2,,,\"no f3,50,20,5\"\n4,100,0,ok\n", () => {
    expect run_command("run track job --within 10") == CommandResult {
      stdout: "kept 2 of 2 points, after 4 steps and 0 deaths; skipped 1 line\n",
    }
  })
}
