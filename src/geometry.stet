// Exact distances on a flat grid, in whole centimetres. Nothing is rounded, so a comparison comes
// out the same on every run and every machine.

// 10,000 km covers a UTM zone, and keeps a product of four lengths within an i128.
pub const max_centimetres = 1_000_000_000

pub type Coordinate = Int where -max_centimetres <= it <= max_centimetres
pub type Tolerance = Int where 0 <= it <= max_centimetres

// How people write those. Its units are centimetres.
pub type Metres = Decimal(2)

// The least tolerance at which a point is dropped. The top rank is above every tolerance.
pub type Rank = Int where 0 <= it <= top_rank
pub const top_rank = max_centimetres + 1

pub data Point { x: Coordinate, y: Coordinate }
pub data Segment { start: Point, end: Point }

// A point's squared distance from a segment, times that segment's `scale`, which makes it a whole
// number. Two of these can only be compared if they're for the same segment.
pub type Deviation = i128

fn squared_distance(a: Point, b: Point) -> Int {
  (a.x - b.x) * (a.x - b.x) + (a.y - b.y) * (a.y - b.y)
}

// An animal that comes home makes a segment of no length, whose scale is 1.
fn Segment.scale(self) -> Int { max(squared_distance(@start, @end), 1) }

pub fn Segment.deviation(self, point: Point) -> Deviation {
  claim never panics

  (dx, dy) = (@end.x - @start.x, @end.y - @start.y)
  (px, py) = (point.x - @start.x, point.y - @start.y)
  along = px * dx + py * dy
  if along <= 0 { return i128(squared_distance(point, @start)) * @scale() }
  if along >= @scale() { return i128(squared_distance(point, @end)) * @scale() }

  across = px * dy - py * dx
  i128(across) * across
}

// The deviation of a point that's exactly `tolerance` from the segment.
pub fn Segment.allowed_deviation(self, tolerance: Tolerance) -> Deviation {
  claim never panics

  i128(tolerance * tolerance) * @scale()
}

// The least tolerance that allows this deviation, which is the distance rounded up.
pub fn Segment.rank(self, deviation: Deviation) -> Rank {
  claim every tolerance: Tolerance {
    (tolerance < result) == (deviation > @allowed_deviation(tolerance))
  }

  if deviation <= 0 { return 0 }
  if deviation > @allowed_deviation(max_centimetres) { return top_rank }
  Int((deviation - 1) / @scale()).isqrt() + 1
}

// Whether the spot that's `part / whole` of the way along the segment is within `tolerance` of the
// point. This is Pythagoras, with both sides multiplied by `whole` squared.
pub spec fn is_near_spot(
  segment: Segment,
  point: Point,
  tolerance: Int,
  part: Int,
  whole: Int,
) -> Bool {
  east = (segment.end.x - segment.start.x) * part - (point.x - segment.start.x) * whole
  north = (segment.end.y - segment.start.y) * part - (point.y - segment.start.y) * whole
  0 <= part <= whole and whole > 0 and is_in_circle(east, north, tolerance * whole)
}

spec fn is_in_circle(x: Int, y: Int, radius: Int) -> Bool { x * x + y * y <= radius * radius }

pub fn Segment.is_near(self, point: Point, tolerance: Tolerance) -> Bool {
  // A point only counts as near if some spot on the segment is within the tolerance of it.
  claim if result {
    any part: Int { is_near_spot(self, point, tolerance, part, @scale()) }
  }

  proof nearest_spot(self, point, tolerance)
  @deviation(point) <= @allowed_deviation(tolerance)
}

proof fn nearest_spot(segment: Segment, point: Point, tolerance: Tolerance) {
  claim if segment.deviation(point) <= segment.allowed_deviation(tolerance) {
    any part: Int {
      is_near_spot(segment, point, tolerance, part, segment.scale())
    }
  }

  (dx, dy) = (segment.end.x - segment.start.x, segment.end.y - segment.start.y)
  (px, py) = (point.x - segment.start.x, point.y - segment.start.y)
  along = px * dx + py * dy
  scale = segment.scale()
  if segment.deviation(point) > segment.allowed_deviation(tolerance) { return }
  if along <= 0 {
    // The nearest spot is the start.
    prove is_near_spot(segment, point, tolerance, 0, scale)
  } else if along >= scale {
    // It's the end.
    at_an_end(px - dx, py - dy, tolerance, scale)
    prove is_near_spot(segment, point, tolerance, scale, scale)
  } else {
    // It's the foot of the perpendicular.
    across = px * dy - py * dx
    at_a_right_angle(dx, dy, across, tolerance, scale)
    prove dx * along - px * scale == -dy * across
    prove dy * along - py * scale == dx * across
    prove is_near_spot(segment, point, tolerance, along, scale)
  }
}

proof fn at_an_end(x: Int, y: Int, tolerance: Int, scale: Int) {
  require scale > 0, (x * x + y * y) * scale <= tolerance * tolerance * scale

  claim is_in_circle(-x * scale, -y * scale, tolerance * scale)
}

proof fn at_a_right_angle(dx: Int, dy: Int, across: Int, tolerance: Int, scale: Int) {
  require scale == dx * dx + dy * dy, across * across <= tolerance * tolerance * scale

  claim is_in_circle(-dy * across, dx * across, tolerance * scale)
}
