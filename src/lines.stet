// The track's lines: a header, and then a line such as `06:00,512340.5,4649776.25` for each point.
// They're read one at a time from any bookmark, so a run never has to get through all of them.
import crc
import io
import ./columns { is_skipped, layout_of, parse_point }
import ./geometry { Point }
import ./track { Problem, max_line_bytes }

// A place in the track.
pub data Bookmark {
  index: Size = 0,    // the next point's
  skipped: Size = 0,  // how many lines have been skipped
  offset: Size = 0,   // the next line's, or the header's
}

// Whether even the header is still to be read.
pub fn Bookmark.is_start(self) -> Bool { @offset == 0 }

// This leaves out the header.
pub fn Bookmark.lines_passed(self) -> Int { @index + @skipped }

// The number of the next line after the header, which is line 1.
pub fn Bookmark.line_number(self) -> Size { @lines_passed() + 2 }

// Extends a checksum of the earlier lines by one more.
pub fn add_to_checksum(edit checksum: u32, line: [u8]) {
  checksum = crc.crc32c(crc.crc32c(checksum, line), "\n")
}

// Returns the header as it's written, without its line feed.
pub fn read_header(edit reader: io.Reader) -> List<u8> {
  if reader.fill(1) == 0 { fail Problem.bad_header }
  header = read_raw(edit reader, 1) else fail Problem.no_line_feed
  names = header.strip_prefix("\u{feff}") else header

  // A header that has run into a fix would hide it, and leave room for torn lines after it.
  if columns.has_coordinate(names) { fail Problem.position_in_header }

  if layout_of(names).has_bad_quote { fail Problem.bad_quote(1) }
  if not columns.begins_with_time_x_y(names) { fail Problem.bad_header }
  header
}

// Returns the line at this place without its leading zeros, or none if no whole line is left.
pub fn read_stripped(edit reader: io.Reader, place: Bookmark) -> List<u8>? {
  // The line is all that was read, from its first byte that isn't zero.
  claim if succeeds and result is some(line) {
    last io.Reader.read_until returned some(found)
      and line.size <= found.size
      and line == found[found.size - line.size..]
      and line.first() != 0
      and every at in 0..found.size - line.size { found[at] == 0 }
  }

  var line = try read_raw(edit reader, place.line_number())

  // A power cut can leave zeros at the track's end, and the logger then appends to them.
  if line.first() == 0 {
    line.remove_range(0, line.find_where(byte => byte != 0) else line.size)
  }

  line
}

// The line with this index has been read, and gives this point.
pub spec fn was_read_as(index: Int, point: Point) -> Bool {
  any read_stripped(_, place) returned some(line) {
    place.index == index and parse_point(line) == point
  }
}

// How many whole lines have been read, and how many of them are missed fixes or blank.
pub spec fn lines_read() -> Int {
  read_stripped.calls.count(call => call.result is some(some(_)))
}

pub spec fn skipped_read() -> Int {
  read_stripped.calls.count(call => call.result is some(some(line)) and is_skipped(line))
}

// Reads `count` lines, or fewer if the track ends, and returns their points. `first` is the first
// point's index, and `max_columns` is how many the header has. The other lines are counted in
// `skipped`, and all are added to `checksum`.
pub fn read_points(
  edit reader: io.Reader,
  first: Size,
  count: Size,
  max_columns: Int,
  edit skipped: Size,
  edit checksum: u32,
) -> List<Point> {
  claim read_stripped.calls.size <= count
  claim if succeeds { result.size <= count }
  claim if succeeds {
    every read_stripped(_, place) returned line {
      if line is some(whole) { is_skipped(whole) or place.index < first + result.size }
    }
  }

  claim if succeeds {
    skipped == old skipped + skipped_read() and result.size == lines_read() - skipped_read()
  }

  claim if succeeds {
    if lines_read() == count {
      read_stripped.calls.size == count
    } else {
      read_stripped returned none
    }
  }

  claim if succeeds {
    every offset, point in result { was_read_as(first + offset, point) }
  }

  // Any other line stops the job, and so does one with too many columns or a badly closed quote,
  // even if it has no position.
  claim if succeeds {
    every read_stripped(_, _) returned line {
      if line is some(whole) {
        layout_of(whole).column_count <= max_columns
          and not layout_of(whole).has_bad_quote
          and (is_skipped(whole) or parse_point(whole) is not none)
      }
    }
  }

  var points = List<Point>()
  for done in 0..count {
    invariant read_stripped.calls.size == done == lines_read()
    invariant skipped == old skipped + skipped_read() and points.size == done - skipped_read()

    place = Bookmark { index: first + points.size, skipped, offset: reader.position() }
    line = read_stripped(edit reader, place) else break
    add_to_checksum(edit checksum, line)

    // After a stray comma, the numbers in the places of x and y may not be the position.
    layout = layout_of(line)
    if layout.column_count > max_columns { fail Problem.extra_columns(place.line_number()) }

    // A quote that was torn can hide the whole of the next line.
    if layout.has_bad_quote { fail Problem.bad_quote(place.line_number()) }

    if parse_point(line) is some(point) {
      points.push(point)
    } else if is_skipped(line) {
      skipped += 1
    } else {
      fail Problem.bad_line(place.line_number())
    }
  }

  points
}

// Returns the next line byte for byte, up to its line feed. One with no line feed doesn't count,
// since its logger may have died in the middle of it.
fn read_raw(edit reader: io.Reader, number: Size) -> List<u8>? {
  start = reader.position()
  found = reader.read_until('\n', max_line_bytes) catch io.Error { reason: :too_large, .. } {
    fail Problem.long_line(number)
  }

  line = try found
  has_line_feed = reader.position() > start + line.size
  if has_line_feed { line } else { none }
}
