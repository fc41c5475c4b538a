// Exact distances on a flat grid, in whole centimetres. Nothing is rounded, so a comparison comes
// out the same on every run and every machine.

// 10,000 km covers a UTM zone, and keeps a product of four lengths within an i128.
pub const max_centimetres = 1_000_000_000

pub type Coordinate = Int where -max_centimetres <= it <= max_centimetres
pub type Tolerance = Int where 0 <= it <= max_centimetres

pub data Point { x: Coordinate, y: Coordinate }
pub data Segment { start: Point, end: Point }

// A point's squared distance from a segment, times that segment's `scale`, which makes it a whole
// number. Two of these can only be compared if they're for the same segment.
pub type Deviation = i128

fn squared_distance(a: Point, b: Point) -> Int {
  (a.x - b.x) * (a.x - b.x) + (a.y - b.y) * (a.y - b.y)
}

// An animal that comes home makes a segment of no length, whose scale is 1.
fn Segment.scale(self) -> Int { max(squared_distance(@start, @end), 1) }

pub fn Segment.deviation(self, point: Point) -> Deviation {
  (dx, dy) = (@end.x - @start.x, @end.y - @start.y)
  (px, py) = (point.x - @start.x, point.y - @start.y)
  along = px * dx + py * dy
  if along <= 0 { return i128(squared_distance(point, @start)) * @scale() }
  if along >= @scale() { return i128(squared_distance(point, @end)) * @scale() }

  across = px * dy - py * dx
  i128(across) * across
}

// The deviation of a point that's exactly `tolerance` from the segment.
pub fn Segment.allowed_deviation(self, tolerance: Tolerance) -> Deviation {
  i128(tolerance * tolerance) * @scale()
}

pub fn Segment.is_near(self, point: Point, tolerance: Tolerance) -> Bool {
  @deviation(point) <= @allowed_deviation(tolerance)
}
