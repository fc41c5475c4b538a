fn at(x: Coordinate, y: Coordinate) -> Point { Point { x, y } }

fn is_exactly(distance: Tolerance, segment: Segment, point: Point) -> Bool {
  segment.deviation(point) == segment.allowed_deviation(distance)
}

test "a point beside a segment is measured at a right angle" {
  slope = Segment { start: at(0, 0), end: at(80, 60) }
  expect is_exactly(5, slope, at(37, 34))
  expect slope.is_near(at(37, 34), 5) and not slope.is_near(at(37, 34), 4)
}

test "a point past either end is measured to that end" {
  flat = Segment { start: at(0, 0), end: at(10, 0) }
  expect is_exactly(90, flat, at(100, 0))
  expect is_exactly(5, flat, at(-3, 4))
}

test "a segment of no length is a point" {
  expect is_exactly(5, Segment { start: at(1, 1), end: at(1, 1) }, at(4, 5))
}

test "the corners of the grid don't overflow" {
  corners = [
    at(-max_centimetres, -max_centimetres),
    at(-max_centimetres, max_centimetres),
    at(max_centimetres, -max_centimetres),
    at(max_centimetres, max_centimetres),
  ]
  (start, end, point) = (corners[each(0..4)], corners[each(0..4)], corners[each(0..4)])
  expect Segment { start, end }.is_near(point, max_centimetres) == (point == start or point == end)
}

test "a segment is the same in both directions" (start: Point, end: Point, point: Point) {
  expect Segment { start, end }.deviation(point)
    == Segment { start: end, end: start }.deviation(point)
}

// Finds the segment's nearest point, on a grid that's `steps` times as fine, and measures to it.
fn is_near_by_projection(start: Point, end: Point, point: Point, tolerance: Int) -> Bool {
  (dx, dy) = (end.x - start.x, end.y - start.y)
  steps = max(dx * dx + dy * dy, 1)
  step = ((point.x - start.x) * dx + (point.y - start.y) * dy).clamp(0, steps)
  east = start.x * steps + dx * step - point.x * steps
  north = start.y * steps + dy * step - point.y * steps
  east.pow(2) + north.pow(2) <= (tolerance * steps).pow(2)
}

test "agrees with measuring to the nearest point" (xs: [i8; 3], ys: [i8; 3], tolerance: u8) {
  (start, end, point) = (at(xs[0], ys[0]), at(xs[1], ys[1]), at(xs[2], ys[2]))
  expect Segment { start, end }.is_near(point, tolerance)
    == is_near_by_projection(start, end, point, tolerance)
}

test "a rank is the distance, rounded up to a whole centimetre" {
  flat = Segment { start: at(0, 0), end: at(10, 0) }
  ranks = [at(5, 0), at(5, 1), at(-3, 4), at(-3, 5)].map(point => flat.rank(flat.deviation(point)))
  expect ranks == [0, 1, 5, 6]
}

test "a point is near at its rank, and not below it" (start: Point, end: Point, point: Point) {
  segment = Segment { start, end }
  rank = segment.rank(segment.deviation(point))
  if rank < top_rank { expect segment.is_near(point, rank) }
  if rank > 0 { expect not segment.is_near(point, rank - 1) }
}
