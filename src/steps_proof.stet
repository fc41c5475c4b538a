// What the claims about a step mean. A proof can't see the disk, so they're about the step's calls:
// if its reads agreed with some track, then its writes and its result are right for that track.
part of steps

spec fn reads_gave_points(all: [Point]) -> Bool {
  (every PointFile.point(_, index) returned point { all.get(index) == point })
    and every PointFile.read(_, first, _) returned block {
      first + block.size <= all.size and block == all[first..first + block.size]
    }
}

spec fn was_marked(index: Int) -> Bool {
  any PointFile.keep(_, marked) returned _ { marked == index }
}

// `after` is `before` with the marks that this step has made.
spec fn adds_marks(before: [Bool], after: [Bool]) -> Bool {
  after.size == before.size
    and every index in 0..after.size { after[index] == (before[index] or was_marked(index)) }
}

// If the search was on course, it still is. Once it's over, writing starts from the top, with
// exactly the right marks.
spec fn has_kept_course(from: Search, reached: Stage, tolerance: Tolerance) -> Bool {
  every all: List<Point> {
    every before: List<Bool> {
      every after: List<Bool> {
        if reads_gave_points(all)
            and adds_marks(before, after)
            and is_on_course(from, before, all, tolerance) {
          if reached is :searching(search) {
            is_on_course(search, after, all, tolerance)
          } else {
            reached == :writing(Bookmark {}, 0) and every index in 0..all.size {
              is_kept(after, index) == stays(all, tolerance, index)
            }
          }
        }
      }
    }
  }
}
