// The simplifier as the spec words it, in one go and in memory. It calls none of the program's
// code, and its arithmetic only suits small coordinates.
import random

// Few values, so that repeated points, straight runs and ties are common.
pub type Small = Int where -6 <= it <= 6
pub type Place = (Int, Int)

// Returns the squared distance from the segment as a fraction. The denominator only depends on the
// segment.
pub fn squared_distance(place: Place, start: Place, end: Place) -> (i128, i128) {
  (dx, dy) = (end.0 - start.0, end.1 - start.1)
  steps = max(dx * dx + dy * dy, 1)
  step = ((place.0 - start.0) * dx + (place.1 - start.1) * dy).clamp(0, steps)
  east = i128((start.0 - place.0) * steps + dx * step)
  north = i128((start.1 - place.1) * steps + dy * step)
  (east * east + north * north, i128(steps) * steps)
}

pub fn is_within(tolerance: Int, place: Place, start: Place, end: Place) -> Bool {
  (numerator, denominator) = squared_distance(place, start, end)
  numerator <= denominator * tolerance * tolerance
}

fn kept_between(track: [Place], tolerance: Int, first: Int, last: Int) -> List<Int> {
  if last - first < 2 { return [] }

  // The farthest, then the nearest to halfway, then the earliest.
  between = List.filled_by(last - first - 1, offset => first + 1 + offset)
  farthest = between.min_by(index => {
    distance = squared_distance(track[index], track[first], track[last]).0
    (-distance, ((index - first) - (last - index)).abs(), index)
  }) else never

  if is_within(tolerance, track[farthest], track[first], track[last]) { return [] }
  kept_between(track, tolerance, first, farthest)
    + [farthest]
    + kept_between(track, tolerance, farthest, last)
}

// Returns the indexes of the points that stay, in order.
pub fn kept(track: [Place], tolerance: Int) -> List<Int> {
  if track.size < 2 { return List.filled(track.size, 0) }
  last = track.size - 1
  [0] + kept_between(track, tolerance, 0, last) + [last]
}

// Places are in centimetres, and each line's time is its point's index.
fn csv_of(track: [Place], indexes: [Int]) -> Text {
  var text = "time,x,y\n"
  for index in indexes {
    text.add("{index},{metres(track[index].0)},{metres(track[index].1)}\n")
  }

  text
}

pub fn metres(centimetres: Int) -> Text {
  sign = if centimetres < 0 { "-" } else { "" }
  "{sign}{centimetres.abs() / 100}.{(centimetres.abs() % 100).zero_pad(2)}"
}

pub fn csv(track: [Place]) -> Text {
  csv_of(track, List.filled_by(track.size, index => Int(index)))
}

// The lines that are skipped. The model's answers never see them.
pub table Miss  | line: Str {
  no_fix        | "06:05,,"
  spaced_no_fix | ", ,\t\r"
  empty         | ""
  blank         | " \r"
}

// Puts lines into a track, each at a place that's counted round and round from after the header.
pub fn with_misses(text: Str, misses: [(u8, Miss)]) -> Text {
  var lines: List<Text> = text.lines().map(line => "{line}\n")
  for (place, miss) in misses { lines.insert(1 + Int(place) % lines.size, "{miss.line}\n") }
  lines.join("")
}

// Puts runs of zeros at the starts of a track's lines, which are counted in the same way. The last
// place is after the last line.
pub fn with_zeros(text: Str, runs: [(u8, u8)]) -> Text {
  var lines: List<Text> = text.split('\n').map(line => "{line}")
  for (place, count) in runs {
    lines[1 + Int(place) % (lines.size - 1)].insert(0, "\u{0}".repeat(count))
  }

  lines.join("\n")
}

// Where a reader has got to in a column. After a quote has closed it, a second one opens it again.
type Quoting = blank | plain | open | closed | after | bad

pub table Symbol | byte: u8 {
  quote          | '"'
  comma          | ','
  space          | ' '
  tab            | '\t'
  letter         | 'a'
}

table quoting_after(quoting: Quoting, symbol: Symbol) -> Quoting {
  :bad              | _              => :bad
  :open             | :quote         => :closed
  :open             | _              => :open
  _                 | :comma         => :blank
  :blank or :closed | :quote         => :open
  :blank            | :space or :tab => :blank
  :blank or :plain  | _              => :plain
  _                 | :space or :tab => :after
  _                 | _              => :bad
}

pub fn closes_its_quotes(symbols: [Symbol]) -> Bool {
  var quoting = Quoting.blank
  for symbol in symbols { quoting = quoting_after(quoting, symbol) }
  quoting is not :open | :bad
}

pub fn simplified_csv(track: [Place], tolerance: Int) -> Text {
  csv_of(track, kept(track, tolerance))
}

// The smallest tolerance from `finest` to `within` whose result has at most `max_bytes`. It tries
// each in turn, and doesn't suppose that a greater one gives a smaller result.
pub fn fitting_tolerance(track: [Place], max_bytes: Int, finest: Int, within: Int) -> Int? {
  for tolerance in finest..=within {
    if simplified_csv(track, tolerance).size <= max_bytes { return tolerance }
  }

  none
}

pub fn places(small: [(Small, Small)]) -> List<Place> {
  small.map(place => (Int(place.0), Int(place.1)))
}

// An animal that moves up to a metre each way between positions.
pub fn wander(count: Size) -> List<Place> {
  var rng = random.new(7), track = List<Place>(), x = 0, y = 0
  for _ in 0..count {
    x += rng.below(201) - 100
    y += rng.below(201) - 100
    track.push((x, y))
  }

  track
}

// An animal whose positions hop at random about a grid of 10 m, which has `side` of them each way.
pub fn rest(count: Size, side: Int, seed: u8) -> List<Place> {
  var rng = random.new(seed), track = List<Place>()
  for _ in 0..count { track.push((rng.below(side) * 1000, rng.below(side) * 1000)) }
  track
}
