// Reading, measuring and writing each make a pass over all the track's lines. A walk is one step's
// share of a pass, which it goes through a block at a time.
import crc
import io
import ./columns { is_skipped, layout_of, parse_point }
import ./geometry { Point }
import ./lines { Bookmark, lines_read, read_header, read_stripped, skipped_read, was_read_as }
import ./pace { block_points }
import ./track { Problem, Track }

pub type Walk {
  reader: io.Reader,
  pub readonly header: List<u8>?,              // none unless this walk began its pass
  pub readonly place: Bookmark,                // of the next line
  pub readonly checksum: u32,                  // of the header and the lines before that place
  pub readonly end: Size,                      // it stops once this many lines have been passed
  pub readonly has_track_ended: Bool = false,  // or when reading finds that there are no more
}

pub fn Walk.new(source: Track, from: Bookmark, checksum: u32, end: Size) -> Walk {
  claim if succeeds {
    result.place.index == from.index and result.place.skipped == from.skipped
  }

  claim if succeeds { result.end == end and not result.has_track_ended }
  claim if succeeds {
    if from.is_start() {
      last read_header returned header and result.header == header
    } else {
      result.header is none
    }
  }

  var walk = Walk { reader: source.reader(from.offset), header: none, place: from, checksum, end }
  if from.is_start() {
    header = read_header(edit walk.reader)
    walk.move_past(header)
    walk.header = header
  }

  walk
}

pub fn Walk.is_over(self) -> Bool { @has_track_ended or @place.lines_passed() >= @end }

// How many lines the next block has.
pub fn Walk.block_size(self) -> Int { min(@end - @place.lines_passed(), block_points) }

// For the first pass. It checks the next block's lines, and returns their points.
pub fn Walk.read_block(edit self, max_columns: Int) -> List<Point> {
  claim read_stripped.calls.size <= max((old self).block_size(), 0)
  claim if succeeds {
    @has_come_from(old @place, skipped_read())
      and @end == old @end
      and @place.index == old @place.index + result.size
      and (@has_track_ended or read_stripped.calls.size == lines_read())
  }

  // It only stops short if no whole line is left, and returns each point that it read.
  claim if succeeds {
    read_stripped returned none
      or read_stripped.calls.size == lines_read() >= (old self).block_size()
  }

  claim if succeeds {
    every read_stripped(_, place) returned line {
      if line is some(whole) { is_skipped(whole) or place.index < @place.index }
    }
  }

  claim if succeeds {
    every offset, point in result { was_read_as(old @place.index + offset, point) }
  }

  // A line that's neither a point nor skipped stops the job. So does one with too many columns or a
  // badly closed quote, even if it has no position.
  claim if succeeds {
    every read_stripped(_, _) returned line {
      if line is some(whole) {
        layout_of(whole).column_count <= max_columns
          and not layout_of(whole).has_bad_quote
          and (is_skipped(whole) or parse_point(whole) is not none)
      }
    }
  }

  var points = List<Point>()
  for done in 0..@block_size() {
    invariant read_stripped.calls.size == done == lines_read()
    invariant @has_come_from(old @place, skipped_read()) and points.size == done - skipped_read()

    line = read_stripped(edit @reader, @place) else {
      @has_track_ended = true
      return points
    }

    @move_past(line)
    if checked_point(line, @place, max_columns) is some(point) {
      points.push(point)
      @place.index += 1
    } else {
      @place.skipped += 1
    }
  }

  @has_track_ended = @reader.fill(1) == 0
  points
}

// Returns none for a line that's skipped.
fn checked_point(line: [u8], place: Bookmark, max_columns: Int) -> Point? {
  // After a stray comma, the numbers in the places of x and y may not be the position.
  layout = layout_of(line)
  if layout.column_count > max_columns { fail Problem.extra_columns(place.line_number()) }

  // A quote that was torn can hide the whole of the next line.
  if layout.has_bad_quote { fail Problem.bad_quote(place.line_number()) }

  point = parse_point(line)
  if point is none and not is_skipped(line) { fail Problem.bad_line(place.line_number()) }
  point
}

// For a later pass. It returns the next line with its point's index, or none if it's skipped. If
// reading skipped no line, it saves the time of looking.
pub inline fn Walk.reread_line(edit self, has_skipped_lines: Bool) -> (Size, List<u8>)? {
  line = read_stripped(edit @reader, @place) else fail Problem.changed
  @move_past(line)
  if has_skipped_lines and is_skipped(line) {
    @place.skipped += 1
    return none
  }

  @place.index += 1
  (@place.index - 1, line)
}

inline fn Walk.move_past(edit self, line: [u8]) {
  @checksum = crc.crc32c(crc.crc32c(@checksum, line), "\n")
  @place.offset = @reader.position()
}

// The walk has counted each whole line that's been read since `from`, and this many as skipped.
pub spec fn Walk.has_come_from(self, from: Bookmark, skipped: Int) -> Bool {
  @place.lines_passed() == from.lines_passed() + lines_read()
    and @place.skipped == from.skipped + skipped
    and from.index <= @place.index
}
