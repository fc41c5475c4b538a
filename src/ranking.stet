// Finds out, in one search, at which tolerances each point would stay.
//
// Which point of a span is farthest doesn't depend on the tolerance, which only says where to stop.
// So a point stays as long as it's too far, and so is each point whose keeping led to its span.
part ranking_proof

import bytes { Bytes }
import ./geometry { Point, Rank, Segment, Tolerance, top_rank }
import ./search {
  Search, Span, chord_of, farthest_before, is_fed, is_kept_between, is_search_of, is_to_come, stays,
}

// Each waiting span has a ceiling, and the last one is the current scan's. It's the rank of the
// point that split that span off, and nothing inside the span can rank higher.
pub type Ranking { pub readonly search: Search, ceilings: List<Rank> }
  claim if @search.scan is not none { @ceilings.size == @search.waiting.size + 1 }

pub Ranking is Bytes

pub data Ranked { index: Size, rank: Rank }

// Until it's ranked, a point is taken to be dropped at every tolerance, unless it's an endpoint.
pub fn first_rank(index: Size, point_count: Size) -> Rank {
  if index == 0 or index == point_count - 1 { top_rank } else { 0 }
}

pub fn Ranking.new(point_count: Size) -> Ranking {
  Ranking { search: Search.new(point_count), ceilings: [top_rank] }
}

// Examines the next points, as a search with the tolerance `finest` does, and returns any point
// that it keeps. A point that's never returned is dropped at `finest`, and at every greater
// tolerance.
pub fn Ranking.examine(edit self, chord: Segment, points: [Point], finest: Tolerance) -> Ranked? {
  require @search.scan is some(current) and points.size <= current.remaining()
  claim @search.work_left() <= (old self).search.work_left() - points.size

  // What was still to be ranked is either returned with its rank, or still to be ranked.
  claim every track: List<Point> {
    if (old self).search.scan is some(fed)
        and is_fed(fed, chord, points, track)
        and is_ranking_of(old self, track, finest) {
      is_ranking_of(self, track, finest)
        and (if result is some(found) { is_rank(found.rank, track, finest, found.index) })
        and every index: Int {
          is_to_come((old self).search, track, finest, index)
            == ((result is some(found) and found.index == index)
              or is_to_come(@search, track, finest, index))
        }
    }
  }

  spec fed = @search.scan else never
  depth = @search.waiting.size
  found = @search.examine(chord, points, finest) else {
    @ceilings.truncate(@search.waiting.size + 1)
    return none
  }

  // The span's halves have taken its place.
  rank = min(chord.rank(found.deviation), @ceilings[depth])
  prove every track: List<Point> {
    if is_fed(fed, chord, points, track) and is_ranking_of(old self, track, finest) {
      is_rank(rank, track, finest, found.index)
        and is_ceiling(rank, fed.span.first, found.index, track, finest)
        and is_ceiling(rank, found.index, fed.span.last, track, finest)
    }
  } by {
    splitting_passes_on_rank(track, finest, fed.span, @ceilings[depth], found.index, rank)
  }

  @ceilings.truncate(depth)
  @ceilings.grow_to(@search.waiting.size + 1, rank)
  Ranked { index: found.index, rank }
}
