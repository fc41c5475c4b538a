import file_details
import system { FakeDisk }

expect parse_point("06:00,512340.5,-0.25") == Point { x: 51234050, y: -25 }
expect parse_point("06:00, 1 , 2\r") == Point { x: 100, y: 200 }
expect parse_point(",1,2,3.7 V,resting") == Point { x: 100, y: 200 }
expect parse_point("t,10000000,-10000000") == Point { x: 1_000_000_000, y: -1_000_000_000 }

test "a line with no exact position is refused" {
  line = each(
    "",
    "t",
    "t,1",
    "t,1,",
    "t,,1",
    "t,a,1",
    "t,nan,1",
    "t,1.234,1",
    "t,1,10000000.01",
    "t,-10000000.01,1",
    "t,1e999,1",
  )
  expect parse_point(line) is none
}

test "every point reads back" (point: Point) {
  expect parse_point("t,{Metres.units(point.x)},{Metres.units(point.y)}") == point
}

expect parse_point(`"Jan 7, 2027",1,2`) == Point { x: 100, y: 200 }
expect layout_of(each("a,1,2,", `a,1,2,5"`, `5",1,2,6"`, `a,1,2, "b, ""c, d"", e"`)).columns == 4
expect layout_of(`a,1,2,"never, closed`).columns == 5

test "blank lines and missed fixes are skipped" {
  expect is_skipped(each("", "\r", " \t \r"))
  expect is_skipped(each("06:05,,", ",,", "t, ,\t\r", "t,,,no fix", "1,,,2,3", `"Jan 7, 2027",,`))
}

test "no other bad line is skipped" {
  expect not is_skipped(
    each("3", "3,", ",", " , \r", "t,-,-", `t,"",""`, `"t,,"`, "\u{0}", "t,,\u{0}")
  )
}

test "a line with a position, or half of one, isn't skipped" (point: Point) {
  (x, y) = (Metres.units(point.x), Metres.units(point.y))
  position = each("{x},{y}", "{x},", ",{y}", "{x}")
  expect not is_skipped("{each("", "t", `"t,,,"`)},{position}{each("", "\r", ",,")}")
}

expect is_header(each("time,x,y", "time, x, y\r", "time,x,y,volts"))
expect not is_header(each("", "time,lat,lon", "time,y,x", "time,x", "06:00,1,2"))

test "a track that's edited is noticed" with Fs, Disk, FileInfo, FileControl = FakeDisk.new() {
  io.save("track", "time,x,y\na,1,2\n")
  track = open("track")
  track.check_unchanged()

  io.open_to_write("track").write_at(each(11, 15), "7")
  expect track.check_unchanged() fails Problem.changed
}

test "a folder isn't a track" with Fs, Disk, FileInfo, FileControl = FakeDisk.new() {
  io.make_folders("track")
  expect open("track") fails io.Error { reason: :not_file, .. }
}

type Edit = head | tail | size | time

test "each part of the fingerprint notices an edit that the others miss"
    with Fs, Disk, FileInfo, FileControl = FakeDisk.new() {
  io.save("track", "0".repeat(20_000))
  track = open("track")
  file = io.open_to_write("track")
  var modified = track.fingerprint.modified
  match each(Edit.all) {
    :head => file.write_at(4095, "7")
    :tail => file.write_at(20_000 - 4096, "7")
    :size => file.add("0")
    :time => modified = system.FileTime.from_seconds(1)
  }

  file_details.set_times("track", modified, modified)
  expect track.check_unchanged() fails Problem.changed
}

test "a track on a disk that takes no syncs is fine, but one on a failing disk isn't"
    with Fs, Disk, FileInfo, FileControl = FakeDisk.new() {
  io.save("track", "time,x,y\n")
  track = open("track")
  Disk.sync_yielding.answer_next(:failed(each(:read_only, :invalid, :unsupported)))
  track.sync()

  Disk.failing_syncs = 1
  expect track.sync() fails io.Error { reason: :other, .. }
}
