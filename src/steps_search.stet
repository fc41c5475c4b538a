// The steps that mark the points that stay.
part of steps

fn Work.search_points(
  self,
  progress: Progress,
  take search: Search,
  length: StepPoints,
) -> Progress {
  claim points_read() <= length and PointFile.point.calls.size <= 2 * length
  claim if succeeds { are_writes_synced() }

  // The search stays on course. Even a step that dies only marks points that the saved search would
  // have gone on to find.
  claim if succeeds {
    last Work.search_tolerance(_, progress) returned asked
      and has_kept_course(old search, result.stage, asked)
  }

  claim before PointFile.keep(_, index) {
    last Work.search_tolerance(_, progress) returned asked and every all: List<Point> {
      if reads_gave_points(all) and is_search_of(old search, all, asked) {
        is_to_come(old search, all, asked, index)
      }
    }
  }

  tolerance = @search_tolerance(progress)
  var feed = Feed(@folder, length), has_marked = false
  while feed.next_block(search) is some((chord, block)) {
    invariant every all: List<Point> {
      if reads_gave_points(all) and is_search_of(old search, all, tolerance) {
        is_search_of(search, all, tolerance) and every index: Int {
          is_to_come(old search, all, tolerance, index)
            == (was_marked(index) or is_to_come(search, all, tolerance, index))
        }
      }
    }

    invariant has_been_fed(search, old search, feed, length)
    invariant every io.File.write_at(file, _, _) returned _ {
      has_marked and file.name == feed.stored.file.name
    }

    if search.examine(chord, block, tolerance) is some(found) {
      feed.stored.keep(found.index)
      has_marked = true
    }
  }

  if has_marked { feed.stored.file.sync() }
  if search.scan is not none { return Progress { ..progress, stage: :searching(search) } }
  Progress { ..progress, stage: :writing(Bookmark {}, 0) }
}

fn Work.search_tolerance(self, progress: Progress) -> Tolerance {
  claim if progress.chosen is some(chosen) {
    result == chosen.tolerance
  } else {
    @options == :plain(result)
  }

  if progress.chosen is some(chosen) { return chosen.tolerance }
  :plain(tolerance) = @options else panic("a job with a budget chooses before it searches")
  tolerance
}
