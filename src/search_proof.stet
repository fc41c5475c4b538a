// The proof that the search keeps the same points wherever it's interrupted, and that those points
// are enough. It rests on `is_on_course`, which the program's own steps are proved to keep (see
// `Work.search_points`). `kept_after` isn't run: it strings steps and deaths together, with a list
// in place of the disk.
part of search

pub type Event =
  | examine(Size)  // the search looks at up to this many points
  | save           // a step ends
  | kill           // the search goes back to the last save, but its marks stay
  | power_cut      // the marks go back too

// Returns whether each point is kept, after these events and then enough power to finish.
pub fn kept_after(events: [Event], track: [Point], tolerance: Tolerance) -> List<Bool> {
  // The answer has nothing to do with the events.
  claim result.size == track.size
  claim every index in 0..track.size { result[index] == stays(track, tolerance, index) }

  var search = Search.new(track.size)
  var kept = List.filled(track.size, false)
  var saved_search = copy search, saved_kept = copy kept
  for event in events {
    invariant is_on_course(search, kept, track, tolerance)
    invariant is_on_course(saved_search, saved_kept, track, tolerance)
    invariant every index in 0..track.size {
      if saved_kept[index] { kept[index] }
    }

    match event {
      :examine(count) => examine_track(edit search, edit kept, track, tolerance, count)
      :save => (saved_search, saved_kept) = (search, kept)
      :kill => search = copy saved_search
      :power_cut => (search, kept) = (copy saved_search, copy saved_kept)
    }
  }

  while search.scan is not none {
    // With nothing left to find, this says that the marks are exactly the points that stay.
    invariant is_on_course(search, kept, track, tolerance)

    examine_track(edit search, edit kept, track, tolerance, track.size)
  }

  List.filled_by(track.size, index => index == 0 or index == track.size - 1 or kept[index])
}

pub proof fn starts_on_course(track: [Point], marks: [Bool], tolerance: Tolerance) {
  require marks.size == track.size, not marks.has(true)

  claim is_on_course(Search.new(track.size), marks, track, tolerance)
}

// The saved search is still on course, whichever of a dead step's marks reached the disk.
pub proof fn early_marks_are_harmless(
  search: Search,
  saved: [Bool],
  found: [Bool],
  track: [Point],
  tolerance: Tolerance,
) {
  require is_on_course(search, saved, track, tolerance), found.size == saved.size
  require every index in 0..found.size {
    found[index] == saved[index] or is_to_come(search, track, tolerance, index)
  }

  claim is_on_course(search, found, track, tolerance)
}

// Both endpoints stay.
pub proof fn endpoints_stay(track: [Point], tolerance: Tolerance) {
  claim stays(track, tolerance, 0) and stays(track, tolerance, track.size - 1)
}

// A dropped point is near the segment that joins the kept points on either side of it.
pub proof fn dropped_points_are_near(
  track: [Point],
  tolerance: Tolerance,
  before: Int,
  dropped: Int,
  after: Int,
) {
  require 0 <= before < dropped < after < track.size
  require stays(track, tolerance, before), stays(track, tolerance, after)
  require every index in before + 1..after { not stays(track, tolerance, index) }

  claim chord_of(track, before, after).is_near(track[dropped], tolerance)

  near_within(track, tolerance, 0, track.size - 1, before, dropped, after)
}

// No point is farther than the one that a search keeps. Of those that are as far, none is nearer to
// the middle of the span, or as near and earlier.
pub proof fn best_point_is_kept(
  track: [Point],
  tolerance: Tolerance,
  span: Span,
  next: Int,
  kept: Int,
  other: Int,
) {
  require farthest_before(track, tolerance, span.first, span.last, next) == kept
  require span.first < other < next
  decreases next - span.first

  claim is_as_good(track, span, kept, other)

  if other == next - 1 { return }
  if farthest_before(track, tolerance, span.first, span.last, next - 1) is some(earlier) {
    best_point_is_kept(track, tolerance, span, next - 1, earlier, other)
  } else {
    none_is_far(track, tolerance, span.first, span.last, next - 1, other)
  }
}

spec fn is_as_good(track: [Point], span: Span, kept: Int, other: Int) -> Bool {
  require span.first < kept < span.last < track.size, span.first < other < span.last

  chord = chord_of(track, span.first, span.last)
  lead = chord.deviation(track[kept]) - chord.deviation(track[other])
  if lead != 0 { return lead > 0 }

  // The nearer a point is to the middle, the shorter its longer side is.
  kept_side = max(kept - span.first, span.last - kept)
  other_side = max(other - span.first, span.last - other)
  kept_side < other_side or (kept_side == other_side and kept <= other)
}

pub spec fn stays(track: [Point], tolerance: Tolerance, index: Int) -> Bool {
  index == 0
    or index == track.size - 1
    or is_kept_between(track, tolerance, 0, track.size - 1, index)
}

// Douglas-Peucker in one go: keep the farthest point, and do the same on each side of it.
pub spec fn is_kept_between(
  track: [Point],
  tolerance: Tolerance,
  first: Int,
  last: Int,
  index: Int,
) -> Bool {
  decreases max(last - first, 0)
  claim if result { first < index < last }

  middle = farthest_before(track, tolerance, first, last, last) else return false
  index == middle
    or is_kept_between(track, tolerance, first, middle, index)
    or is_kept_between(track, tolerance, middle, last, index)
}

// The farthest point before `next`, or none if they're all within the tolerance. A tie goes to the
// point nearer the middle, and then to the earlier.
pub spec fn farthest_before(
  track: [Point],
  tolerance: Tolerance,
  first: Int,
  last: Int,
  next: Int,
) -> Int? {
  decreases max(next - first, 0)
  claim if result is some(index) { 0 <= first < index < next <= last < track.size }

  if not (0 <= first and first + 1 < next <= last < track.size) { return none }
  chord = chord_of(track, first, last)
  earlier = farthest_before(track, tolerance, first, last, next - 1)
  to_beat = if earlier is some(index) {
    chord.deviation(track[index])
  } else {
    chord.allowed_deviation(tolerance)
  }

  deviation = chord.deviation(track[next - 1])
  wins_tie = deviation == to_beat
    and earlier is some(rival)
    and (2 * (next - 1) - first - last).abs() < (2 * rival - first - last).abs()
  if deviation > to_beat or wins_tie { next - 1 } else { earlier }
}

pub spec fn chord_of(track: [Point], first: Int, last: Int) -> Segment {
  require 0 <= first <= last < track.size

  Segment { start: track[first], end: track[last] }
}

spec fn is_true_of(scan: Scan, track: [Point], tolerance: Tolerance) -> Bool {
  is_farthest(scan.farthest, scan.span, scan.next, track, tolerance)
}

// The caller has passed the chord and the points that the scan is waiting for.
pub spec fn is_fed(scan: Scan, chord: Segment, points: [Point], track: [Point]) -> Bool {
  scan.next + points.size <= scan.span.last < track.size
    and chord == chord_of(track, scan.span.first, scan.span.last)
    and every offset in 0..points.size { points[offset] == track[scan.next + offset] }
}

pub spec fn is_farthest(
  best: Candidate?,
  span: Span,
  next: Int,
  track: [Point],
  tolerance: Tolerance,
) -> Bool {
  if span.last >= track.size { return false }
  found = farthest_before(track, tolerance, span.first, span.last, next)
  candidate = best else return found is none
  found == candidate.index
    and candidate.deviation
      == chord_of(track, span.first, span.last).deviation(track[candidate.index])
}

spec fn will_keep(span: Span, track: [Point], tolerance: Tolerance, index: Int) -> Bool {
  is_kept_between(track, tolerance, span.first, span.last, index)
}

pub spec fn is_to_come(search: Search, track: [Point], tolerance: Tolerance, index: Int) -> Bool {
  search.scan is some(scan)
    and (will_keep(scan.span, track, tolerance, index)
      or search.waiting.any(span => will_keep(span, track, tolerance, index)))
}

// The endpoints are kept without being marked.
pub spec fn is_kept(marks: [Bool], index: Int) -> Bool {
  index == 0 or index == marks.size - 1 or marks.get(index) == true
}

pub spec fn is_search_of(search: Search, track: [Point], tolerance: Tolerance) -> Bool {
  (if search.scan is some(scan) { is_true_of(scan, track, tolerance) })
    and every span in search.waiting { span.last < track.size }
}

// The points that stay are exactly those that are kept, or that the search has still to find.
pub spec fn is_on_course(
  search: Search,
  marks: [Bool],
  track: [Point],
  tolerance: Tolerance,
) -> Bool {
  marks.size == track.size
    and is_search_of(search, track, tolerance)
    and every index in 0..track.size {
      stays(track, tolerance, index)
        == (is_kept(marks, index) or is_to_come(search, track, tolerance, index))
    }
}

fn examine_track(
  edit search: Search,
  edit kept: List<Bool>,
  track: [Point],
  tolerance: Tolerance,
  count: Size,
) {
  proved require is_on_course(search, kept, track, tolerance)
  claim is_on_course(search, kept, track, tolerance)
  claim every index in 0..track.size {
    if (old kept)[index] { kept[index] }
  }

  scan = copy search.scan else return
  chord = Segment { start: track[scan.span.first], end: track[scan.span.last] }
  points = track[scan.next..scan.next + min(count, scan.remaining())]
  if search.examine(chord, points, tolerance) is some(found) { kept[found.index] = true }
}

proof fn none_is_far(
  track: [Point],
  tolerance: Tolerance,
  first: Int,
  last: Int,
  next: Int,
  index: Int,
) {
  require 0 <= first < index < next <= last < track.size
  require farthest_before(track, tolerance, first, last, next) is none
  decreases next - first

  claim chord_of(track, first, last).deviation(track[index])
    <= chord_of(track, first, last).allowed_deviation(tolerance)

  if index < next - 1 { none_is_far(track, tolerance, first, last, next - 1, index) }
}

proof fn near_within(
  track: [Point],
  tolerance: Tolerance,
  first: Int,
  last: Int,
  before: Int,
  dropped: Int,
  after: Int,
) {
  require 0 <= first <= before < dropped < after <= last < track.size
  require before == first or is_kept_between(track, tolerance, first, last, before)
  require after == last or is_kept_between(track, tolerance, first, last, after)
  require every index in before + 1..after {
    not is_kept_between(track, tolerance, first, last, index)
  }

  decreases last - first

  claim chord_of(track, before, after).deviation(track[dropped])
    <= chord_of(track, before, after).allowed_deviation(tolerance)

  if farthest_before(track, tolerance, first, last, last) is some(middle) {
    prove is_kept_between(track, tolerance, first, last, middle)
    if after <= middle {
      near_within(track, tolerance, first, middle, before, dropped, after)
    } else {
      near_within(track, tolerance, middle, last, before, dropped, after)
    }
  } else {
    none_is_far(track, tolerance, first, last, last, dropped)
  }
}

proof fn halves_are_less_work(a: Int, b: Int) {
  require a > 0, b > 0

  claim a * a + b * b <= (a + b) * (a + b) - (a + b)
}
