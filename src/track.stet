// The track's file: a header, and then a line such as `06:00,512340.5,4649776.25` for each point.
// It's read a line at a time from any offset, so a run never has to get through all of it.
// A line only counts if it ends in a line feed, since its logger may have died in the middle of it.
import crc
import io
import system
import ./columns { is_skipped, layout_of, parse_point }
import ./geometry { Point }

// The shortest step still reads a whole line, so without a limit it might never fit in a spell of
// power, or in memory. This counts the line feed.
pub const max_line_bytes = 65_536

pub type Problem =
  | no_line_feed
  | bad_header
  | position_in_header
  | bad_line(Size)
  | extra_columns(Size)
  | bad_quote(Size)
  | long_line(Size)
  | changed

pub Problem is Shown {
  fn text(self) -> LogLine {
    match self {
      :no_line_feed => "the track has no line feed, and every line must end in one"
      :bad_header => "the track's first line must begin with the columns time,x,y"
      :position_in_header => "line 1 has a column that would pass as an x or y, but the track's first line must begin with the columns time,x,y and have only names"
      :bad_line(number) => "line {number}: expected time,x,y in metres from -10000000 to 10000000, with at most two decimals"
      :extra_columns(number) => "line {number} has more columns than the header"
      :bad_quote(number) =>
        "line {number} has a quoted column that doesn't end with its closing quote"
      :long_line(1) => "line 1 is longer than {max_line_bytes} bytes, and may lack its line feed"
      :long_line(number) => "line {number} is longer than {max_line_bytes} bytes"
      :changed => "the track isn't the one that this job began with, so use a new folder"
    }
  }
}

// What can be learned about a track without reading it all. A collar may have no clock, which
// makes its files' times alike, so this also has a checksum of both ends.
pub data Fingerprint { size: Size, modified: system.FileTime, ends_checksum: u32 }

const sampled_bytes = 4096

pub type Track { file: io.File, pub readonly fingerprint: Fingerprint }

pub fn open(path: Path) -> Track {
  // Opening a pipe would wait for its writer, and a pipe can't be resumed anyway.
  if io.stat(path) is some(stat) and stat.kind is not :file { fail io.error(path, :not_file) }

  file = io.open(path)
  fingerprint = fingerprint_of(file)
  Track { file, fingerprint }
}

fn fingerprint_of(file: io.File) -> Fingerprint {
  size = file.size()
  sample_size = min(size, sampled_bytes)
  head = file.read_exact(0, sample_size) else fail Problem.changed
  tail = file.read_exact(size - sample_size, sample_size) else fail Problem.changed
  ends_checksum = crc.crc32c(crc.crc32c(0, head), tail)
  Fingerprint { size, modified: file.stat().modified, ends_checksum }
}

// Makes the track's bytes durable, which its logger may not have done. Its name is left to the
// logger, since the program's limits don't reach the track's folder.
pub fn Track.sync(self) {
  // A disk that's read-only, or that has no syncs, has nothing waiting to be saved.
  @file.sync() catch io.Error { reason: :read_only | :invalid | :unsupported, .. } {}
}

pub fn Track.check_unchanged(self) {
  if fingerprint_of(@file) != @fingerprint { fail Problem.changed }
}

// Extends a checksum of the earlier lines by one more.
pub fn add_to_checksum(edit checksum: u32, line: [u8]) {
  checksum = crc.crc32c(crc.crc32c(checksum, line), "\n")
}

pub fn Track.reader(self, offset: Size) -> io.Reader { @file.reader(at: offset) }

// The number of the line that follows all the track's points and skipped lines, if it was left
// without a line feed.
pub fn Track.unfinished_line(self, point_count: Size, skipped_count: Size) -> Size? {
  if @fingerprint.size == 0 { return none }
  last_byte = @file.read_exact(@fingerprint.size - 1, 1) else fail Problem.changed
  if last_byte == ['\n'] { none } else { line_number(point_count, skipped_count) }
}

// Returns the header as it's written, without its line feed.
pub fn read_header(edit reader: io.Reader) -> List<u8> {
  if reader.fill(1) == 0 { fail Problem.bad_header }
  header = next_line(edit reader, 1) else fail Problem.no_line_feed
  names = header.strip_prefix("\u{feff}") else header

  // A header that has run into a fix would hide it, and leave room for torn lines after it.
  if columns.has_coordinate(names) { fail Problem.position_in_header }

  if layout_of(names).has_bad_quote { fail Problem.bad_quote(1) }
  if not columns.begins_with_time_x_y(names) { fail Problem.bad_header }
  header
}

// Returns the next line, or none if no whole line is left. It comes after `index` points and
// `skipped` other lines, so unless it's skipped too, it's that of the point with this index.
pub fn read_line(edit reader: io.Reader, index: Size, skipped: Size) -> List<u8>? {
  // The line is all that was read, from its first byte that isn't zero.
  claim if succeeds and result is some(line) {
    last io.Reader.read_until returned some(found)
      and line.size <= found.size
      and line == found[found.size - line.size..]
      and line.first() != 0
      and every at in 0..found.size - line.size { found[at] == 0 }
  }

  var line = try next_line(edit reader, line_number(index, skipped))

  // A power cut can leave zeros at the track's end, and the logger then appends to them.
  if line.first() == 0 {
    line.remove_range(0, line.find_where(byte => byte != 0) else line.size)
  }

  line
}

// The line with this index has been read, and gives this point.
pub spec fn was_read_as(index: Int, point: Point) -> Bool {
  any read_line(_, read_index, _) returned some(line) {
    read_index == index and parse_point(line) == point
  }
}

// How many whole lines have been read, and how many of them are missed fixes or blank.
pub spec fn lines_read() -> Int { read_line.calls.count(call => call.result is some(some(_))) }

pub spec fn skipped_read() -> Int {
  read_line.calls.count(call => call.result is some(some(line)) and is_skipped(line))
}

// Reads `count` lines, or fewer if the track ends, and returns their points. `first` is the first
// point's index, and `max_columns` is how many the header has. The other lines are counted in
// `skipped`, and all are added to `checksum`.
pub fn read_points(
  edit reader: io.Reader,
  first: Size,
  count: Size,
  max_columns: Int,
  edit skipped: Size,
  edit checksum: u32,
) -> List<Point> {
  claim read_line.calls.size <= count
  claim if succeeds { result.size <= count }
  claim if succeeds {
    every read_line(_, index, _) returned line {
      if line is some(whole) { is_skipped(whole) or index < first + result.size }
    }
  }

  claim if succeeds {
    skipped == old skipped + skipped_read() and result.size == lines_read() - skipped_read()
  }

  claim if succeeds {
    if lines_read() == count { read_line.calls.size == count } else { read_line returned none }
  }

  claim if succeeds {
    every offset, point in result { was_read_as(first + offset, point) }
  }

  // Any other line stops the job, and so does one with too many columns or a badly closed quote,
  // even if it has no position.
  claim if succeeds {
    every read_line(_, _, _) returned line {
      if line is some(whole) {
        layout_of(whole).column_count <= max_columns
          and not layout_of(whole).has_bad_quote
          and (is_skipped(whole) or parse_point(whole) is not none)
      }
    }
  }

  var points = List<Point>()
  for done in 0..count {
    invariant read_line.calls.size == done == lines_read()
    invariant skipped == old skipped + skipped_read() and points.size == done - skipped_read()

    index = first + points.size
    line = read_line(edit reader, index, skipped) else break
    add_to_checksum(edit checksum, line)

    // After a stray comma, the numbers in the places of x and y may not be the position.
    layout = layout_of(line)
    if layout.column_count > max_columns { fail Problem.extra_columns(line_number(index, skipped)) }

    // A quote that was torn can hide the whole of the next line.
    if layout.has_bad_quote { fail Problem.bad_quote(line_number(index, skipped)) }

    if parse_point(line) is some(point) {
      points.push(point)
    } else if is_skipped(line) {
      skipped += 1
    } else {
      fail Problem.bad_line(line_number(index, skipped))
    }
  }

  points
}

// The header is line 1.
fn line_number(index: Size, skipped: Size) -> Size { index + skipped + 2 }

fn next_line(edit reader: io.Reader, number: Size) -> List<u8>? {
  start = reader.position()
  found = reader.read_until('\n', max_line_bytes) catch io.Error { reason: :too_large, .. } {
    fail Problem.long_line(number)
  }

  line = try found
  has_line_feed = reader.position() > start + line.size
  if has_line_feed { line } else { none }
}
