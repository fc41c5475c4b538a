import ./geometry { max_centimetres }
import ./model { Place, Small }

// Ranks the points between the endpoints, `piece` of them at a time.
fn ranks_of(track: [Place], finest: Tolerance, piece: Int) -> List<Int> {
  points = track.map(place => Point { x: place.0, y: place.1 })
  var ranking = Ranking.new(points.size), ranks = List.filled(points.size, 0)
  while ranking.search.scan is some(scan) {
    chord = Segment { start: points[scan.span.first], end: points[scan.span.last] }
    block = points[scan.next..scan.next + min(piece, scan.remaining())]
    if ranking.examine(chord, block, finest) is some(found) { ranks[found.index] = found.rank }
  }

  ranks
}

test "a point never outranks the one that split off its span" {
  // The third point is 55 from the segment that starts at the second, but only if that one stays.
  expect ranks_of([(0, 0), (10, 30), (20, -29), (90, 0)], 0, 1) == [0, 30, 30, 0]
}

test "a point can be too far for any tolerance" {
  far = max_centimetres
  expect ranks_of([(0, -1), (0, far), (0, -1)], 0, 1) == [0, top_rank, 0]
  expect ranks_of([(0, 0), (0, far), (0, 0)], 0, 1) == [0, far, 0]
}

type Piece = Int where 1 <= it <= 5
type Finest = Int where 0 <= it <= 4

test "at every tolerance from the finest up, the points that rank above it are the model's" (
  small: List<(Small, Small)>,
  finest: Finest,
  piece: Piece,
) {
  track = model.places(small)
  ranks = ranks_of(track, finest, piece)
  for tolerance in finest..=18 {
    kept = model.kept(track, tolerance)
    for index in 1..track.size - 1 { expect (ranks[index] > tolerance) == kept.has(index) }
  }
}
