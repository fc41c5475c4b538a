// The columns of one line of a track, such as `06:00,512340.5,4649776.25,"den, north"`.
import ./geometry { Coordinate, Metres, Point }

data Column {
  text: [u8],           // with any quotes, and any white space around it
  has_bad_quote: Bool,  // it begins with a quote, and doesn't end with the closing one
}

// Goes through a line's columns. There's always at least one.
data Columns { rest: [u8]? }

fn columns_of(line: [u8]) -> Columns { Columns { rest: line } }

// Each column but the last takes a comma, so no more than this many can be left.
spec fn Columns.most_left(self) -> Int {
  if @rest is some(rest) { rest.size + 1 } else { 0 }
}

Columns is Iterator {
  inline fn next(edit self) -> Column? {
    (column, rest) = cut_column(try @rest)
    @rest = rest
    column
  }
}

// Returns the first column, and what follows its comma.
inline fn cut_column(line: [u8]) -> (Column, [u8]?) {
  var at = line.size - line.trim_start().size
  is_quoted = line.get(at) == '"'

  // This passes a pair of quotes at a time, so a "" inside just ends one pair and begins the next.
  while line.get(at) == '"' and line[at + 1..].find('"') is some(quoted) { at += quoted + 2 }

  // Only white space may be left after the pairs. A quote that never closes has no pair, so the
  // loop stops in front of it, and it's caught here like any other text that's left over.
  (unquoted, rest) = line[at..].cut(',')
  has_bad_quote = is_quoted and not unquoted.trim().is_empty()
  (Column { text: line[..at + unquoted.size], has_bad_quote }, rest)
}

pub data Layout { column_count: Int = 0, has_bad_quote: Bool = false }

pub fn layout_of(line: [u8]) -> Layout {
  var layout = Layout {}
  for column in columns_of(line) {
    invariant layout.column_count + _rest.most_left() <= line.size + 1
    decreases _rest.most_left()

    layout.column_count += 1
    if column.has_bad_quote { layout.has_bad_quote = true }
  }

  layout
}

data Fields { time: [u8], x: [u8], y: [u8] }

fn first_fields(line: [u8]) -> Fields? {
  var columns = columns_of(line)
  (time, x, y) = (try columns.next(), try columns.next(), try columns.next())
  Fields { time: time.text.trim(), x: x.text.trim(), y: y.text.trim() }
}

pub fn begins_with_time_x_y(line: [u8]) -> Bool {
  fields = first_fields(line) else return false
  fields.time == "time".bytes and fields.x == "x".bytes and fields.y == "y".bytes
}

// Whether any column would pass as an x or y.
pub fn has_coordinate(line: [u8]) -> Bool {
  columns_of(line).any(column => parse_coordinate(column.text.trim()) is not none)
}

// Whether this is a blank line, or a missed fix such as `06:05,,`. Neither is a point.
pub fn is_skipped(line: [u8]) -> Bool {
  // No position is lost this way, or even half of one.
  claim if result { parse_point(line) is none }
  claim if result and first_fields(line) is some(found) {
    parse_coordinate(found.x) is none and parse_coordinate(found.y) is none
  }

  fields = first_fields(line) else return line.trim().is_empty()
  fields.x.is_empty() and fields.y.is_empty()
}

pub fn parse_point(line: [u8]) -> Point? {
  fields = try first_fields(line)
  Point { x: try parse_coordinate(fields.x), y: try parse_coordinate(fields.y) }
}

fn parse_coordinate(field: [u8]) -> Coordinate? {
  metres = try Metres.read(try field.utf8())
  Coordinate.of(metres.units)
}
