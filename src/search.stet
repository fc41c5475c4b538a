// The Douglas-Peucker search, as a small value that can be saved after any point and resumed.
// It holds no points: the caller reads the ones that it asks for, and records the ones it keeps.
part search_proof

import bytes { Bytes }
import ./geometry { Deviation, Point, Segment, Tolerance }

// Two kept points, by their indexes, with at least one undecided point between them.
pub data Span { first: Size, last: Size } where first + 2 <= last

// Twice the number of places from this index to halfway between the span's ends.
fn Span.off_middle(self, index: Size) -> Int { (2 * index - @first - @last).abs() }

pub data Candidate { index: Size, deviation: Deviation }

// The search of one span. The points before `next` have been examined, and `farthest` is the
// farthest of them, or none if they're all within the tolerance. Of equally far points it's the one
// nearest the middle, or the earlier of two. That way a span with many ties is about halved, and
// doesn't just lose a few points at one end.
pub type Scan {
  pub readonly span: Span,
  pub readonly next: Size,
  pub readonly farthest: Candidate?,
}
  claim @span.first < @next <= @span.last
  claim if @farthest is some(found) { @span.first < found.index < @next }

fn Scan.new(span: Span) -> Scan { Scan { span, next: span.first + 1, farthest: none } }

pub fn Scan.remaining(self) -> Int { @span.last - @next }

fn Scan.examine(edit self, chord: Segment, points: [Point], tolerance: Tolerance) {
  require points.size <= @remaining()
  claim @span == old @span and @next == old @next + points.size
  claim every track: List<Point> {
    if is_fed(old self, chord, points, track) and is_true_of(old self, track, tolerance) {
      is_true_of(self, track, tolerance)
    }
  }

  var farthest = @farthest
  var to_beat = farthest?.deviation else chord.allowed_deviation(tolerance)
  for offset, point in points {
    invariant to_beat == (farthest?.deviation else chord.allowed_deviation(tolerance))
    invariant every track: List<Point> {
      if is_fed(self, chord, points, track) and is_true_of(self, track, tolerance) {
        is_farthest(farthest, @span, @next + offset, track, tolerance)
      }
    }

    (index, deviation) = (@next + offset, chord.deviation(point))
    wins_tie = deviation == to_beat
      and farthest is some(rival)
      and @span.off_middle(index) < @span.off_middle(rival.index)
    if deviation > to_beat or wins_tie {
      farthest = Candidate { index, deviation }
      to_beat = deviation
    }
  }

  self = Scan { span: @span, next: @next + points.size, farthest }
}

// `scan` is none once the search is finished.
pub type Search { pub readonly scan: Scan?, pub readonly waiting: List<Span> }
  claim if @scan is some(scan) { scan.next < scan.span.last }
  // Few spans wait, since each one that does halves the longest span that can come above it.
  claim @waiting.size <= max_waiting
  claim every depth, span in @waiting { span.fits_above(depth) }
  claim if @scan is some(scan) { scan.span.fits_above(@waiting.size) }

// A track has at most 2^56 points, which is the largest Size.
pub const max_waiting = 56

spec fn Span.fits_above(self, waiting_count: Int) -> Bool {
  0 <= waiting_count <= max_waiting and @last - @first <= 1 << (max_waiting - waiting_count)
}

pub Scan is Bytes
pub Search is Bytes

// Starts on a track whose two endpoints are kept.
pub fn Search.new(point_count: Size) -> Search {
  if point_count < 3 { return Search { scan: none, waiting: [] } }
  Search { scan: Scan.new(Span { first: 0, last: point_count - 1 }), waiting: [] }
}

// The search will examine no more points than this.
pub spec fn Search.work_left(self) -> Int {
  claim result >= 0

  scan = @scan else return 0
  most_work_in(@waiting) + scan.span.most_work() - (scan.next - scan.span.first - 1)
}

spec fn Span.most_work(self) -> Int { (@last - @first) * (@last - @first) }

spec fn most_work_in(spans: [Span]) -> Int { spans.sum(span => span.most_work()) }

// The spans make a stack, with the current scan's on top of those that wait.
pub spec fn Search.span_at(self, depth: Int) -> Span? {
  scan = try @scan
  if depth == @waiting.size { scan.span } else { @waiting.get(depth) }
}

// Examines the next points of the current scan, whose span's ends are `chord`. If that completes
// the scan, and a point was too far from the chord, it returns the point to keep.
pub fn Search.examine(
  edit self,
  chord: Segment,
  points: [Point],
  tolerance: Tolerance,
) -> Candidate? {
  require @scan is some(current) and points.size <= current.remaining()
  claim @work_left() <= (old self).work_left() - points.size

  // What was still to be found is either returned or still to be found, and nothing else is.
  claim every track: List<Point> {
    if (old self).scan is some(fed)
        and is_fed(fed, chord, points, track)
        and is_search_of(old self, track, tolerance) {
      is_search_of(self, track, tolerance) and every index: Int {
        is_to_come(old self, track, tolerance, index)
          == ((result is some(found) and found.index == index)
            or is_to_come(self, track, tolerance, index))
      }
    }
  }

  // A point that's returned is its span's farthest, and that span gives way to its halves.
  claim every track: List<Point> {
    if (old self).scan is some(fed)
        and is_fed(fed, chord, points, track)
        and is_search_of(old self, track, tolerance)
        and result is not none {
      is_farthest(result, fed.span, fed.span.last, track, tolerance)
    }
  }

  claim every depth: Int {
    if @span_at(depth) is some(span) and (old self).scan is some(fed) {
      if result is some(found) and depth >= (old @waiting).size {
        (span.first == fed.span.first and span.last == found.index)
          or (span.first == found.index and span.last == fed.span.last)
      } else {
        (old self).span_at(depth) == span
      }
    }
  }

  var scan = @scan else never
  scan.examine(chord, points, tolerance)
  if scan.remaining() > 0 {
    @scan = scan
    return none
  }

  kept = scan.farthest
  if kept is some(found) { push_halves(edit @waiting, scan.span, found.index) }
  @scan = @waiting.pop().map(span => Scan.new(span))
  kept
}

// The shorter half goes on top, to be searched first. That keeps the list logarithmic in the
// track's length, so that saving a search costs about the same however long the track is.
fn push_halves(edit waiting: List<Span>, span: Span, middle: Size) {
  proved require span.first < middle < span.last
  claim most_work_in(waiting)
    <= most_work_in(old waiting) + span.most_work() - (span.last - span.first)

  proof halves_are_less_work(middle - span.first, span.last - middle)
  if middle - span.first > span.last - middle {
    push_span(edit waiting, span.first, middle)
    push_span(edit waiting, middle, span.last)
  } else {
    push_span(edit waiting, middle, span.last)
    push_span(edit waiting, span.first, middle)
  }
}

fn push_span(edit waiting: List<Span>, first: Size, last: Size) {
  if last - first >= 2 { waiting.push(Span { first, last }) }
}
