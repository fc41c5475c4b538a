// The steps that mark the points that stay.
part of steps

fn Work.search_points(
  self,
  take search: Search,
  tolerance: Tolerance,
  length: StepPoints,
) -> Stage {
  claim if succeeds { are_writes_synced() }
  claim if succeeds { has_kept_course(old search, result, tolerance) }

  var feed = Feed(@folder, length), has_marked = false
  while feed.next_block(search) is some((chord, block)) {
    invariant every all: List<Point> {
      if reads_gave_points(all) and is_search_of(old search, all, tolerance) {
        is_search_of(search, all, tolerance) and every index: Int {
          is_to_come(old search, all, tolerance, index)
            == (was_marked(index) or is_to_come(search, all, tolerance, index))
        }
      }
    }

    invariant has_been_fed(search, old search, feed, length)
    invariant every io.File.write_at(file, _, _) returned _ {
      has_marked and file.name == feed.stored.file.name
    }

    if search.examine(chord, block, tolerance) is some(found) {
      feed.stored.keep(found.index)
      has_marked = true
    }
  }

  if has_marked { feed.stored.file.sync() }
  if search.scan is none { :writing(Bookmark {}, 0) } else { :searching(search) }
}

fn Work.search_tolerance(self, progress: Progress) -> Tolerance {
  claim if progress.chosen is some(chosen) {
    result == chosen.tolerance
  } else {
    @options == :plain(result)
  }

  if progress.chosen is some(chosen) { return chosen.tolerance }
  :plain(tolerance) = @options else panic("a job with a budget chooses before it searches")
  tolerance
}
