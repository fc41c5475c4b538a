import ./model { Place, Small }

type Piece = Int where 1 <= it <= 5
type SmallTolerance = Int where 0 <= it <= 8

data Outcome { kept: List<Int>, most_waiting: Int, examined: Int }

// Runs a search, giving it as many points at a time as each of `pieces` says in turn.
fn search_in_pieces(track: [Place], tolerance: Tolerance, pieces: [Int]) -> Outcome {
  points = track.map(place => Point { x: place.0, y: place.1 })
  var search = Search.new(points.size), turn = 0, most_waiting = 0, examined = 0
  var kept: List<Int> = if points.is_empty() { [] } else { [0, points.size - 1] }
  while search.scan is some(scan) {
    count = min(pieces[turn % pieces.size], scan.remaining())
    chord = Segment { start: points[scan.span.first], end: points[scan.span.last] }
    if search.examine(chord, points[scan.next..scan.next + count], tolerance) is some(found) {
      kept.push(found.index)
    }

    turn += 1
    examined += count
    most_waiting = max(most_waiting, search.waiting.size)
  }

  kept.sort()
  kept.dedup()
  Outcome { kept, most_waiting, examined }
}

fn kept_of(track: [Place], tolerance: Tolerance) -> List<Int> {
  search_in_pieces(track, tolerance, [1]).kept
}

test "a point at exactly the tolerance is dropped" {
  expect kept_of([(0, 0), (5, 3), (10, 0)], 3) == [0, 2]
  expect kept_of([(0, 0), (5, 3), (10, 0)], 2) == [0, 1, 2]
}

test "of two equally far points that are equally near the middle, the earlier is kept" {
  expect kept_of([(0, 0), (4, 3), (6, 3), (10, 0)], 2) == [0, 1, 3]
}

test "the far end of a trip out and back stays" {
  expect kept_of([(0, 0), (100, 0), (10, 0)], 5) == [0, 1, 2]
  expect kept_of([(0, 0), (50, 0), (100, 0), (0, 0)], 5) == [0, 2, 3]
}

test "however it's cut up, the search agrees with the model" (
  small: List<(Small, Small)>,
  tolerance: SmallTolerance,
  first_piece: Piece,
  pieces: List<Piece>,
) {
  track = model.places(small)
  kept = search_in_pieces(track, tolerance, [Int(first_piece)] + pieces.map(n => Int(n))).kept
  expect kept == model.kept(track, tolerance)

  for position in 1..kept.size {
    (first, last) = (kept[position - 1], kept[position])
    for place in track[first..last] {
      expect model.is_within(tolerance, place, track[first], track[last])
    }
  }
}

test "few spans wait, even if every split is lopsided" {
  is_widening = each(true, false)
  zigzag: List<Place> = List.filled_by(1024, index => {
    height = if is_widening { index + 9 } else { 2000 - index }
    (Int(index), if index % 6 < 3 { height } else { -height })
  })

  expect search_in_pieces(zigzag, 0, [1024]).most_waiting <= 10
}

test "the points that the proof says stay are the model's" (
  small: List<(Small, Small)>,
  tolerance: SmallTolerance,
  events: List<Event>,
) {
  track = model.places(small)
  expected = model.kept(track, tolerance)
  points = track.map(place => Point { x: place.0, y: place.1 })
  expect kept_after(events, points, tolerance)
    == List.filled_by(track.size, index => expected.has(index))
}

test "a rest that's four times as long takes nowhere near sixteen times the work" {
  short = search_in_pieces(model.rest(5000, side: 3, seed: 7), 500, [4096])
  long = search_in_pieces(model.rest(20_000, side: 3, seed: 7), 500, [4096])
  expect long.examined < 6 * short.examined
}

type Side = Int where 2 <= it <= 5
type RestTolerance = Int where 0 <= it <= 3000

test "any rest on a coarse grid takes work in proportion to n log n" (
  side: Side,
  seed: u8,
  tolerance: RestTolerance,
) {
  // Halving every span would take n log n.
  (n, log_n) = (4096, 12)
  expect search_in_pieces(model.rest(n, side, seed), tolerance, [n]).examined <= 2 * n * log_n
}
