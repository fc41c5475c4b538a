// Finds out, in one search, at which tolerances each point would stay.
//
// Which point of a span is farthest doesn't depend on the tolerance, which only says where to stop.
// So a point stays as long as it's too far, and so is each point whose keeping led to its span.
import bytes { Bytes }
import ./geometry { Point, Rank, Segment, Tolerance, top_rank }
import ./search { Search }

// Each waiting span has a ceiling, and the last one is the current scan's. It's the rank of the
// point that split that span off, and nothing inside the span can rank higher.
pub type Ranking { pub readonly search: Search, ceilings: List<Rank> }
  claim if @search.scan is not none { @ceilings.size == @search.waiting.size + 1 }

pub Ranking is Bytes

pub data Ranked { index: Size, rank: Rank }

pub fn Ranking.new(point_count: Size) -> Ranking {
  Ranking { search: Search.new(point_count), ceilings: [top_rank] }
}

// Examines the next points, as a search with the tolerance `finest` does, and returns any point
// that it keeps. A point that's never returned is dropped at `finest`, and at every greater
// tolerance.
pub fn Ranking.examine(edit self, chord: Segment, points: [Point], finest: Tolerance) -> Ranked? {
  require @search.scan is some(current) and points.size <= current.remaining()
  claim @search.work_left() <= (old self).search.work_left() - points.size

  depth = @search.waiting.size
  found = @search.examine(chord, points, finest) else {
    @ceilings.truncate(@search.waiting.size + 1)
    return none
  }

  // The span's halves have taken its place.
  rank = min(chord.rank(found.deviation), @ceilings[depth])
  @ceilings.truncate(depth)
  @ceilings.grow_to(@search.waiting.size + 1, rank)
  Ranked { index: found.index, rank }
}
