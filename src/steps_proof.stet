// What the claims about a step mean. A proof can't see the disk, so they're about the step's calls:
// if its reads agreed with some track, then its writes and its result are right for that track.
part of steps

spec fn stage_calls() -> Int {
  Work.read_points.calls.size
    + Work.measure_lines.calls.size
    + Work.rank_points.calls.size
    + Work.choose.calls.size
    + Work.search_points.calls.size
    + Work.write_points.calls.size
}

// The stage's function has been given just what the step was.
spec fn has_called_stage(progress: Progress, length: StepPoints) -> Bool {
  match progress.stage {
    :reading(from) => Work.read_points(_, progress, from, length) called
    :measuring(from, checksum) => Work.measure_lines(_, progress, from, checksum, length) called
    :ranking(from) => Work.rank_points(_, progress, from, length) called
    :choosing(from) => Work.choose(_, progress, from, length) called
    :searching(from) => Work.search_points(_, progress, from, length) called
    :writing(from, draft_size) => Work.write_points(_, progress, from, draft_size, length) called
    :publishing | :published | :giving_up(_) | :too_big(_) => stage_calls() == 0
  }
}

spec fn has_stage_returned(stage: Stage, reached: Progress) -> Bool {
  match stage {
    :reading(_) => Work.read_points returned reached
    :measuring(_, _) => Work.measure_lines returned reached
    :ranking(_) => Work.rank_points returned reached
    :choosing(_) => Work.choose returned reached
    :searching(_) => Work.search_points returned reached
    :writing(_, _) => Work.write_points returned reached
    :publishing | :published | :giving_up(_) | :too_big(_) => true
  }
}

// This is a later stage than `earlier`, or it's `count` lines or points further on in the same one.
spec fn Stage.is_ahead_of(self, earlier: Stage, count: Int) -> Bool {
  match (earlier, self) {
    (:reading(from), :reading(to)) => to.lines_passed() == from.lines_passed() + count
    (:reading(_), :measuring(_, _) | :searching(_)) => true
    (:measuring(from, _), :measuring(to, _)) => to.lines_passed() == from.lines_passed() + count
    (:measuring(_, _), :ranking(_)) => true
    (:ranking(from), :ranking(to)) => to.search.work_left() <= from.search.work_left() - count
    (:ranking(_), :choosing(_)) => true
    (:choosing(from), :choosing(to)) => to.is_ahead_of(from, count)
    (:choosing(_), :searching(_) | :giving_up(_)) => true
    (:searching(from), :searching(to)) => to.work_left() <= from.work_left() - count
    (:searching(_), :writing(_, _)) => true
    (:writing(from, _), :writing(to, _)) => to.lines_passed() == from.lines_passed() + count
    (:writing(_, _), :publishing) => true
    (:publishing, :published) | (:giving_up(_), :too_big(_)) => true
    else => false
  }
}

// Only reading sets the counts, only measuring the header's size, and only choosing the tolerance.
spec fn Progress.keeps_findings_of(self, earlier: Progress) -> Bool {
  has_same_counts = @point_count == earlier.point_count and @skipped_count == earlier.skipped_count
  (has_same_counts or earlier.stage is :reading(_))
    and (@header_size == earlier.header_size or earlier.stage is :measuring(_, _))
    and (@chosen == earlier.chosen or earlier.stage is :choosing(_))
}

spec fn points_read() -> Int { PointFile.read.calls.sum(call => call.result?.size else 0) }

spec fn marks_read() -> Int {
  PointFile.read_marks.calls.sum(call => call.result?.size else 0)
}

// Whether measuring and writing are to skip this line.
spec fn Progress.skips(self, line: [u8]) -> Bool { @skipped_count > 0 and columns.is_skipped(line) }

// How many of the lines that a step of measuring or writing has read are to be skipped.
spec fn skipped_again(progress: Progress) -> Int {
  if progress.skipped_count > 0 { lines.skipped_read() } else { 0 }
}

spec fn points_reread(progress: Progress) -> Int {
  lines.read_stripped.calls.size - skipped_again(progress)
}

// A step of measuring or writing has counted every line that it read, and hasn't gone too far.
spec fn has_walked_again(walk: Walk, progress: Progress, from: Bookmark, length: Int) -> Bool {
  walk.has_come_from(from, skipped_again(progress))
    and lines.read_stripped.calls.size == lines.lines_read()
    and not walk.has_track_ended
    and walk.end == min(from.lines_passed() + length, progress.line_count())
    and walk.place.lines_passed() <= max(from.lines_passed(), walk.end)
}

// This is the number of the next line from the step's bookmark on. A skipped line takes no index,
// so each point has the one that it would if those lines were deleted.
spec fn is_next_line(place: Bookmark, from: Bookmark, skipped: Int) -> Bool {
  Track.reader(offset: from.offset) called
    and place.index == from.index + lines.read_stripped.calls.size - skipped
    and place.skipped == from.skipped + skipped
}

// The points in `first..end` have been stored, and no point beyond them has been read.
spec fn has_stored(first: Int, end: Int) -> Bool {
  (every lines.read_stripped(_, place) returned line {
    if line is some(whole) { columns.is_skipped(whole) or place.index < end }
  })
    and every index in first..end {
      any PointFile.write(_, start, block) returned _ { start <= index < start + block.size }
    }
}

spec fn reads_gave_points(all: [Point]) -> Bool {
  (every PointFile.point(_, index) returned point { all.get(index) == point })
    and every PointFile.read(_, first, _) returned block {
      first + block.size <= all.size and block == all[first..first + block.size]
    }
}

// A step has read just the points that its feed counted, and the search has that much less to do.
spec fn has_been_fed(search: Search, from: Search, feed: Feed, length: Int) -> Bool {
  fed = length - feed.points_left
  fed <= length
    and points_read() == fed
    and PointFile.point.calls.size <= 2 * fed
    and search.work_left() <= from.work_left() - fed
}

spec fn was_marked(index: Int) -> Bool {
  any PointFile.keep(_, marked) returned _ { marked == index }
}

// `after` is `before` with the marks that this step has made.
spec fn adds_marks(before: [Bool], after: [Bool]) -> Bool {
  after.size == before.size
    and every index in 0..after.size { after[index] == (before[index] or was_marked(index)) }
}

// If the search was on course, it still is. Once it's over, writing starts from the top, with
// exactly the right marks.
spec fn has_kept_course(from: Search, reached: Stage, tolerance: Tolerance) -> Bool {
  every all: List<Point> {
    every before: List<Bool> {
      every after: List<Bool> {
        if reads_gave_points(all)
            and adds_marks(before, after)
            and is_on_course(from, before, all, tolerance) {
          if reached is :searching(search) {
            is_on_course(search, after, all, tolerance)
          } else {
            reached == :writing(Bookmark {}, 0) and every index in 0..all.size {
              is_kept(after, index) == stays(all, tolerance, index)
            }
          }
        }
      }
    }
  }
}

// `texts` has a line for each point, in order. It's the track with its skipped lines deleted.
spec fn reads_gave_lines(header: [u8], texts: [List<u8>], progress: Progress) -> Bool {
  (every lines.read_header(_) returned line { line == header })
    and every lines.read_stripped(_, place) returned line {
      (line is some(whole) and progress.skips(whole)) or texts.get(place.index) == line
    }
}

spec fn reads_gave_marks(marks: [Bool]) -> Bool {
  every PointFile.read_marks(_, first, _) returned block {
    first + block.size <= marks.size and block == marks[first..first + block.size]
  }
}

// The lines of the kept points in `first..end`, each with a line feed.
spec fn kept_lines(texts: [List<u8>], marks: [Bool], first: Int, end: Int) -> [u8] {
  decreases max(end - first, 0)

  if end <= first { return [] }
  earlier = kept_lines(texts, marks, first, end - 1)
  if is_kept(marks, end - 1) and texts.get(end - 1) is some(line) {
    earlier + line + ['\n']
  } else {
    earlier
  }
}

// These bytes are the part of the result that comes from between `from` and the point `end`.
spec fn is_part_of_result(bytes: [u8], from: Bookmark, end: Int, progress: Progress) -> Bool {
  every header: List<u8> {
    every texts: List<List<u8>> {
      every marks: List<Bool> {
        if reads_gave_lines(header, texts, progress)
            and reads_gave_marks(marks)
            and marks.size == progress.point_count {
          bytes
            == (if from.is_start() { header + ['\n'] } else { [] })
              + kept_lines(texts, marks, from.index, end)
        }
      }
    }
  }
}
