// What the claims about the steps of choosing mean. As in steps_proof, they're about a step's
// calls.
part of steps

spec fn ranks_read() -> Int { RankFile.read.calls.sum(call => call.result?.size else 0) }

// The line of the point with this index has been read, and has this size with its line feed.
spec fn was_measured_as(index: Int, size: Int, progress: Progress) -> Bool {
  any lines.read_stripped(_, place) returned some(line) {
    place.index == index and not progress.skips(line) and size == line.size + 1
  }
}

// These are the sizes and first ranks of the points from `first` on.
spec fn is_measured(block: [Line], first: Size, progress: Progress) -> Bool {
  every offset, line in block {
    was_measured_as(first + offset, line.size, progress)
      and Size.of(first + offset) is some(index)
      and line.rank == first_rank(index, progress.point_count)
  }
}

spec fn has_stored_lines(first: Int, end: Int) -> Bool {
  every index in first..end {
    any RankFile.write(_, start, block) returned _ { start <= index < start + block.size }
  }
}

spec fn was_ranked(index: Int) -> Bool {
  any RankFile.set_rank(_, ranked, _) returned _ { ranked == index }
}

// `after` is `before` with the ranks that this step has set.
spec fn sets_ranks(before: [Int], after: [Int]) -> Bool {
  after.size == before.size and every index in 0..after.size {
    if was_ranked(index) {
      any RankFile.set_rank(_, ranked, rank) returned _ { ranked == index and after[index] == rank }
    } else {
      after[index] == before[index]
    }
  }
}

// If the ranking was on course, it still is. Once it's over, every point has its rank.
spec fn has_kept_ranking(from: Ranking, reached: Stage, finest: Tolerance) -> Bool {
  every all: List<Point> {
    every before: List<Int> {
      every after: List<Int> {
        if reads_gave_points(all)
            and sets_ranks(before, after)
            and is_ranked_so_far(from, before, all, finest) {
          if reached is :ranking(to) {
            is_ranked_so_far(to, after, all, finest)
          } else {
            every index in 0..all.size { is_rank(after[index], all, finest, index) }
          }
        }
      }
    }
  }
}

spec fn reads_gave_ranks(all: [Line]) -> Bool {
  every RankFile.read(_, first, _) returned block { is_block_of(all, first, block) }
}

// If the choice was on course, it still is, or the job goes on by the right verdict.
spec fn has_kept_choice(from: Choice, reached: Progress, max_bytes: Int) -> Bool {
  every all: List<Line> {
    every asked: Question {
      if asked.max_bytes == max_bytes
          and reads_gave_ranks(all)
          and is_chosen_so_far(from, all, asked) {
        match reached.stage {
          :choosing(to) => is_chosen_so_far(to, all, asked)
          :searching(search) => search == Search.new(reached.point_count)
            and reached.chosen is some(chosen)
            and is_right(:fits(chosen), all, asked)
          :giving_up(size) => is_right(:too_big(size), all, asked)
          else => false
        }
      }
    }
  }
}

// A job only gets past choosing with a size that fits, and past writing with a draft of that size.
spec fn Progress.keeps_to(self, budget: Budget) -> Bool {
  match @stage {
    :searching(_) | :writing(_, _) => @chosen is some(chosen) and chosen.size <= budget.max_bytes
    :publishing | :published =>
      @chosen is some(chosen) and @result_size == chosen.size <= budget.max_bytes
    else => true
  }
}

// The size that choosing works out for a tolerance is that of the lines that a plain job writes.
pub proof fn ranks_give_size(
  all: [Point],
  texts: [List<u8>],
  lines: [Line],
  marks: [Bool],
  finest: Tolerance,
  tolerance: Tolerance,
  end: Int,
) {
  require finest <= tolerance, 0 <= end <= all.size, all.size == texts.size == lines.size
  require every index in 0..all.size {
    lines[index].size == texts[index].size + 1
      and is_rank(lines[index].rank, all, finest, index)
      and is_kept(marks, index) == stays(all, tolerance, index)
  }

  decreases end

  claim bytes_kept(lines, tolerance, end) == kept_lines(texts, marks, 0, end).size

  if end > 0 {
    ranks_give_size(all, texts, lines, marks, finest, tolerance, end - 1)
  }
}
