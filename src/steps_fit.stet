// The steps by which a job with a budget chooses its tolerance, once it has read the track. It then
// searches and writes just as a plain job with that tolerance does.
//
// Like any other step, each of these writes one file at most, so that one point takes no more
// syncs.
part of steps

fn Work.budget(self) -> Budget {
  :fitted(budget) = @options else panic("only a job with a budget chooses")
  budget
}

fn Work.measure_lines(
  self,
  progress: Progress,
  from: Bookmark,
  checksum: u32,
  length: StepPoints,
) -> Progress {
  claim if succeeds { are_writes_synced() }

  // Lines are numbered in the order that they're read, and the next step carries on from there.
  claim before lines.read_stripped(_, place) { is_next_line(place, from, skipped_again(progress)) }
  claim if succeeds and result.stage is :measuring(to, _) {
    to.lines_passed() == from.lines_passed() + length
      and to.skipped == from.skipped + skipped_again(progress)
  }

  // Each line's size is stored under its index, and the ranking starts on them all.
  claim before RankFile.write(_, first, block) { is_measured(block, first, progress) }
  claim if succeeds {
    if result.stage is :measuring(to, _) {
      has_stored_lines(from.index, to.index)
    } else {
      has_stored_lines(from.index, result.point_count)
        and result.stage == :ranking(Ranking.new(result.point_count))
    }
  }

  claim if succeeds {
    if from.is_start() {
      last lines.read_header returned header and result.header_size == header.size + 1
    } else {
      result.header_size == progress.header_size
    }
  }

  stored = ranks.open(@folder, create: from.is_start())
  stored.cut_to(from.index)

  var walk = @walk_again(progress, from, checksum, length)
  while not walk.is_over() {
    invariant has_walked_again(walk, progress, from, length)
    invariant has_stored_lines(from.index, walk.place.index)
    invariant every io.File.write_at(file, _, _) returned _ { file.name == stored.file.name }

    (first, count) = (walk.place.index, walk.block_size())
    var block = List<Line>()
    for done in 0..count {
      invariant has_walked_again(walk, progress, from, length)
      invariant walk.place.lines_passed() + count - done <= walk.end
      invariant block.size == walk.place.index - first and is_measured(block, first, progress)

      (index, line) = walk.reread_line(progress.skipped_count > 0) else continue
      block.push(Line { size: line.size + 1, rank: first_rank(index, progress.point_count) })
    }

    stored.write(first, block)
  }

  has_ended = @end_walk(progress, walk)
  stored.file.sync()
  Progress {
    ..progress,
    stage: if has_ended {
      :ranking(Ranking.new(progress.point_count))
    } else {
      :measuring(walk.place, walk.checksum)
    },
    header_size: if walk.header is some(header) { header.size + 1 } else { progress.header_size },
  }
}

fn Work.rank_points(
  self,
  progress: Progress,
  take ranking: Ranking,
  length: StepPoints,
) -> Progress {
  claim points_read() <= length and PointFile.point.calls.size <= 2 * length
  claim if succeeds { are_writes_synced() }

  // The ranking stays on course. Even a step that dies only sets ranks that were still to be set.
  claim if succeeds and @options is :fitted(budget) {
    has_kept_ranking(old ranking, result.stage, budget.finest)
  }

  claim before RankFile.set_rank(_, index, _) {
    @options is :fitted(budget) and every all: List<Point> {
      if reads_gave_points(all) and is_ranking_of(old ranking, all, budget.finest) {
        is_to_come((old ranking).search, all, budget.finest, index)
      }
    }
  }

  // Choosing starts on all the tolerances that are allowed.
  claim if succeeds and result.stage is :choosing(first) {
    @options is :fitted(budget)
      and first
        == Choice.new(budget.finest, budget.coarsest, progress.point_count, progress.header_size)
  }

  Budget { finest, coarsest, .. } = @budget()
  var feed = Feed(@folder, length), has_ranked = false
  ranked = ranks.open(@folder, create: false)
  while feed.next_block(ranking.search) is some((chord, block)) {
    invariant every all: List<Point> {
      if reads_gave_points(all) and is_ranking_of(old ranking, all, finest) {
        is_ranking_of(ranking, all, finest)
          and (every RankFile.set_rank(_, index, rank) returned _ {
            is_rank(rank, all, finest, index)
          })
          and every index: Int {
            is_to_come((old ranking).search, all, finest, index)
              == (was_ranked(index) or is_to_come(ranking.search, all, finest, index))
          }
      }
    }

    invariant has_been_fed(ranking.search, (old ranking).search, feed, length)
    invariant every io.File.write_at(file, _, _) returned _ {
      has_ranked and file.name == ranked.file.name
    }

    if ranking.examine(chord, block, finest) is some(found) {
      ranked.set_rank(found.index, found.rank)
      has_ranked = true
    }
  }

  if has_ranked { ranked.file.sync() }
  if ranking.search.scan is not none { return Progress { ..progress, stage: :ranking(ranking) } }
  choice = Choice.new(finest, coarsest, progress.point_count, progress.header_size)
  Progress { ..progress, stage: :choosing(choice) }
}

fn Work.choose(self, progress: Progress, take choice: Choice, length: StepPoints) -> Progress {
  // The choice stays on course, until the job goes on by the right verdict.
  claim if succeeds and @options is :fitted(budget) {
    has_kept_choice(old choice, result, budget.max_bytes) and result.keeps_to(budget)
  }

  max_bytes = @budget().max_bytes
  stored = ranks.open(@folder, create: false)
  var left: Int = length
  while left > 0 {
    invariant left >= 0 and ranks_read() == length - left
    invariant choice.is_ahead_of(old choice, length - left)
    invariant every all: List<Line> {
      every asked: Question {
        if asked.max_bytes == max_bytes
            and reads_gave_ranks(all)
            and is_chosen_so_far(old choice, all, asked) {
          is_chosen_so_far(choice, all, asked)
        }
      }
    }

    block = stored.read(choice.next, min(min(left, block_points), choice.remaining()))
    left -= block.size
    verdict = choice.examine(block, max_bytes) else continue
    return match verdict {
      :fits(chosen) => Progress {
        ..progress,
        stage: :searching(Search.new(progress.point_count)),
        chosen,
      }
      :too_big(size) => Progress { ..progress, stage: :giving_up(size) }
    }
  }

  Progress { ..progress, stage: :choosing(choice) }
}
