// The track's lines: a header, and then a line such as `06:00,512340.5,4649776.25` for each point.
// They're read one at a time from any bookmark, so a run never has to get through all of them.
import io
import ./columns { is_skipped, layout_of, parse_point }
import ./geometry { Point }
import ./track { Problem, max_line_bytes }

// A place in the track.
pub data Bookmark {
  index: Size = 0,    // the next point's
  skipped: Size = 0,  // how many lines have been skipped
  offset: Size = 0,   // the next line's, or the header's
}

// Whether even the header is still to be read.
pub fn Bookmark.is_start(self) -> Bool { @offset == 0 }

// This leaves out the header.
pub fn Bookmark.lines_passed(self) -> Int { @index + @skipped }

// The header is line 1, so the first point or skipped line is line 2.
pub fn Bookmark.line_number(self) -> Size { @lines_passed() + 2 }

// Returns the header as it's written, without its line feed.
pub fn read_header(edit reader: io.Reader) -> List<u8> {
  if reader.fill(1) == 0 { fail Problem.bad_header }
  header = read_raw(edit reader, 1) else fail Problem.no_line_feed
  names = header.strip_prefix("\u{feff}") else header

  // A header that has run into a fix would hide it, and leave room for torn lines after it.
  if columns.has_coordinate(names) { fail Problem.position_in_header }

  if layout_of(names).has_bad_quote { fail Problem.bad_quote(1) }
  if not columns.begins_with_time_x_y(names) { fail Problem.bad_header }
  header
}

// Returns the line at this place without its leading zeros, or none if no whole line is left.
pub fn read_stripped(edit reader: io.Reader, place: Bookmark) -> List<u8>? {
  // The line is all that was read, from its first byte that isn't zero.
  claim if succeeds and result is some(line) {
    last io.Reader.read_until returned some(found)
      and line.size <= found.size
      and line == found[found.size - line.size..]
      and line.first() != 0
      and every at in 0..found.size - line.size { found[at] == 0 }
  }

  var line = try read_raw(edit reader, place.line_number())

  // A power cut can leave zeros at the track's end, and the logger then appends to them.
  if line.first() == 0 {
    line.remove_range(0, line.find_where(byte => byte != 0) else line.size)
  }

  line
}

// Returns the next line byte for byte, up to its line feed. One with no line feed doesn't count,
// since its logger may have died in the middle of it.
fn read_raw(edit reader: io.Reader, number: Size) -> List<u8>? {
  start = reader.position()
  found = reader.read_until('\n', max_line_bytes) catch io.Error { reason: :too_large, .. } {
    fail Problem.long_line(number)
  }

  line = try found
  has_line_feed = reader.position() > start + line.size
  if has_line_feed { line } else { none }
}

// The claims about the header use `is_start`, as the code does, so this pins down what it means.
pub proof fn pass_starts_at_first_byte(place: Bookmark) {
  claim place.is_start() == (place.offset == 0)
}

// The line with this index has been read, and gives this point.
pub spec fn was_read_as(index: Int, point: Point) -> Bool {
  any read_stripped(_, place) returned some(line) {
    place.index == index and parse_point(line) == point
  }
}

// How many whole lines have been read, and how many of them are missed fixes or blank.
pub spec fn lines_read() -> Int {
  read_stripped.calls.count(call => call.result is some(some(_)))
}

pub spec fn skipped_read() -> Int {
  read_stripped.calls.count(call => call.result is some(some(line)) and is_skipped(line))
}
