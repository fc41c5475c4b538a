import system { FakeDisk }
import ./job_files { here }

with Fs, Disk, FileInfo, FileControl = FakeDisk.new()

const three: List<Point> = [Point { x: 1, y: 2 }, Point { x: -3, y: 4 }, Point { x: 5, y: -6 }]

test "points read back, wherever the writes were cut" (before: List<Point>, after: List<Point>) {
  stored = open(here(), create: true)
  stored.write(0, before)
  stored.write(before.size, after)
  expect stored.read(0, before.size + after.size) == before + after
}

test "keeping a point marks it alone, and can be repeated" {
  stored = open(here(), create: true)
  stored.write(0, three)
  for _ in 0..2 { stored.keep(1) }
  expect stored.read_marks(0, 3) == [false, true, false]
  expect stored.read(0, 3) == three
}

test "a file that's cut short or zeroed is damaged" {
  stored = open(here(), create: true)
  stored.write(0, three)
  if each(true, false) { stored.file.resize(26) } else { stored.file.write_at(9, [0; 9]) }
  expect stored.read(0, 3) fails Damaged { .. }
  expect stored.read_marks(0, 3) fails Damaged { .. }
}
