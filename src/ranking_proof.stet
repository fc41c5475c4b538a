// The proof that ranks say exactly which points a search would keep, at every tolerance from the
// finest up. It rests on `is_ranked_so_far`, which the program's steps are proved to keep (see
// `Work.rank_points`).
part of ranking

// The point stays at the tolerances below this rank, and at no others.
pub spec fn is_rank(rank: Int, track: [Point], finest: Tolerance, index: Int) -> Bool {
  every tolerance: Tolerance {
    if tolerance >= finest { stays(track, tolerance, index) == (tolerance < rank) }
  }
}

// Each point has its rank, unless that's still to be set. So a dead step can leave anything there.
pub spec fn is_ranked_so_far(
  ranking: Ranking,
  ranks: [Int],
  track: [Point],
  finest: Tolerance,
) -> Bool {
  ranks.size == track.size
    and is_ranking_of(ranking, track, finest)
    and every index in 0..track.size {
      is_to_come(ranking.search, track, finest, index)
        or is_rank(ranks[index], track, finest, index)
    }
}

pub spec fn is_ranking_of(ranking: Ranking, track: [Point], finest: Tolerance) -> Bool {
  is_search_of(ranking.search, track, finest) and every depth, ceiling in ranking.ceilings {
    if ranking.search.span_at(depth) is some(span) {
      is_ceiling(ceiling, span.first, span.last, track, finest)
    }
  }
}

// Below the ceiling, a search would come to this span. From there up, it would drop all inside it.
spec fn is_ceiling(ceiling: Int, first: Int, last: Int, track: [Point], finest: Tolerance) -> Bool {
  every tolerance: Tolerance {
    every index in first + 1..last {
      if tolerance >= finest {
        stays(track, tolerance, index)
          == (tolerance < ceiling and is_kept_between(track, tolerance, first, last, index))
      }
    }
  }
}

pub proof fn starts_on_course(track: [Point], ranks: [Int], finest: Tolerance) {
  require ranks.size == track.size
  require every index, rank in ranks { rank == first_rank(index, track.size) }

  claim is_ranked_so_far(Ranking.new(track.size), ranks, track, finest)

  prove every tolerance: Tolerance {
    every index in 0..track.size {
      if tolerance >= finest and is_kept_between(track, tolerance, 0, track.size - 1, index) {
        is_kept_between(track, finest, 0, track.size - 1, index)
      }
    }
  } by {
    finer_keeps_more(track, finest, tolerance, 0, track.size - 1, index)
  }
}

// A greater tolerance never keeps a point that a smaller one drops.
pub proof fn finer_keeps_more(
  track: [Point],
  finest: Tolerance,
  tolerance: Tolerance,
  first: Int,
  last: Int,
  index: Int,
) {
  decreases max(last - first, 0)

  claim if tolerance >= finest and is_kept_between(track, tolerance, first, last, index) {
    is_kept_between(track, finest, first, last, index)
  }

  if tolerance < finest { return }
  middle = farthest_before(track, tolerance, first, last, last) else return
  same_point_is_farthest(track, finest, tolerance, first, last, last)
  finer_keeps_more(track, finest, tolerance, first, middle, index)
  finer_keeps_more(track, finest, tolerance, middle, last, index)
}

proof fn same_point_is_farthest(
  track: [Point],
  finest: Tolerance,
  tolerance: Tolerance,
  first: Int,
  last: Int,
  next: Int,
) {
  require finest <= tolerance, 0 <= first < next <= last < track.size
  decreases next - first

  claim if farthest_before(track, finest, first, last, next) is some(index)
      and is_too_far(chord_of(track, first, last), track[index], tolerance) {
    farthest_before(track, tolerance, first, last, next) == index
  } else {
    farthest_before(track, tolerance, first, last, next) is none
  }

  if next > first + 1 {
    same_point_is_farthest(track, finest, tolerance, first, last, next - 1)
  }
}

spec fn is_too_far(chord: Segment, point: Point, tolerance: Tolerance) -> Bool {
  chord.deviation(point) > chord.allowed_deviation(tolerance)
}

// The rank of a span's farthest point is the ceiling of both its halves.
proof fn splitting_passes_on_rank(
  track: [Point],
  finest: Tolerance,
  span: Span,
  ceiling: Int,
  middle: Int,
  rank: Int,
) {
  require farthest_before(track, finest, span.first, span.last, span.last) == middle
  require is_ceiling(ceiling, span.first, span.last, track, finest)
  require every tolerance: Tolerance {
    (tolerance < rank)
      == (tolerance < ceiling
        and is_too_far(chord_of(track, span.first, span.last), track[middle], tolerance))
  }

  claim is_rank(rank, track, finest, middle)
  claim is_ceiling(rank, span.first, middle, track, finest)
  claim is_ceiling(rank, middle, span.last, track, finest)

  prove every tolerance: Tolerance {
    if finest <= tolerance < ceiling {
      farthest_before(track, tolerance, span.first, span.last, span.last)
        == if tolerance < rank { middle } else { none }
    }
  } by {
    if tolerance >= finest {
      same_point_is_farthest(track, finest, tolerance, span.first, span.last, span.last)
    }
  }
}
