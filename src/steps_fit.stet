// The steps by which a job with a budget chooses its tolerance, once it has read the track. It then
// searches and writes just as a plain job with that tolerance does.
//
// Like any other step, each of these writes one file at most, so that one point takes no more
// syncs.
part of steps

pub type MaxBytes = Int where 1 <= it <= 1_000_000_000, "must be from 1 to 1000000000"

// The most that the result may take, and the least tolerance that may be chosen.
pub data Budget { max_bytes: MaxBytes, finest: Tolerance = 0 }

fn ranks_path(folder: Path) -> Path { "{folder}/ranks" }

fn Work.given_budget(self) -> Budget { @budget else panic("only a job with a budget chooses") }

fn Work.measure_lines(
  self,
  take progress: Progress,
  from: Bookmark,
  take checksum: u32,
  limit: StepPoints,
) -> Progress {
  claim if succeeds { points.are_writes_synced() }

  stored = ranks.open(ranks_path(@folder), create: from.offset == 0)
  stored.cut_to(from.index)

  var reader = @track.reader(from.offset)
  if from.offset == 0 {
    header = track.read_header(edit reader)
    track.add_to_checksum(edit checksum, header)
    progress.header_size = header.size + 1
  }

  end = min(from.index + limit, progress.point_count)
  var first = from.index
  while first < end {
    var block = List<Line>()
    for index in first..min(first + block_points, end) {
      line = track.read_line(edit reader, index) else fail Problem.changed
      track.add_to_checksum(edit checksum, line)
      block.push(Line { size: line.size + 1, rank: first_rank(index, progress.point_count) })
    }

    stored.write(first, block)
    first += block.size
  }

  @track.check_unchanged()
  has_ended = end == progress.point_count
  if has_ended and checksum != progress.reading_checksum { fail Problem.changed }

  stored.file.sync()
  progress.stage = if has_ended {
    :ranking(Ranking.new(progress.point_count))
  } else {
    :measuring(Bookmark { index: end, offset: reader.position() }, checksum)
  }

  progress
}

fn Work.rank_points(self, progress: Progress, take ranking: Ranking, limit: StepPoints) -> Stage {
  claim if succeeds { points.are_writes_synced() }

  finest = @given_budget().finest
  stored = points.open(points_path(@folder), create: false)
  ranked = ranks.open(ranks_path(@folder), create: false)
  var left: Int = limit, has_ranked = false
  while left > 0 and ranking.search.scan is some(scan) {
    invariant left >= 0
      and ranking.search.work_left() <= (old ranking).search.work_left() - (limit - left)
    invariant points_read() == limit - left and PointFile.point.calls.size <= 2 * (limit - left)
    invariant every io.File.write_at(file, _, _) returned _ {
      has_ranked and file.name == ranked.file.name
    }

    chord = Segment { start: stored.point(scan.span.first), end: stored.point(scan.span.last) }
    block = stored.read(scan.next, min(min(left, block_points), scan.remaining()))
    left -= block.size
    if ranking.examine(chord, block, finest) is some(found) {
      ranked.set_rank(found.index, found.rank)
      has_ranked = true
    }
  }

  if has_ranked { ranked.file.sync() }
  if ranking.search.scan is not none { return :ranking(ranking) }
  :choosing(Choice.new(finest, @tolerance, progress.point_count, progress.header_size))
}

fn Work.choose(self, progress: Progress, take choice: Choice, limit: StepPoints) -> Progress {
  max_bytes = @given_budget().max_bytes
  stored = ranks.open(ranks_path(@folder), create: false)
  var left: Int = limit
  while left > 0 {
    invariant left >= 0 and ranks_read() == limit - left
    invariant choice.is_ahead_of(old choice, limit - left)

    block = stored.read(choice.next, min(min(left, block_points), choice.remaining()))
    left -= block.size
    verdict = choice.examine(block, max_bytes) else continue
    return match verdict {
      :fits(chosen) => Progress {
        ..progress,
        stage: :searching(Search.new(progress.point_count)),
        chosen,
      }
      :too_big(size) => Progress { ..progress, stage: :giving_up(size) }
    }
  }

  Progress { ..progress, stage: :choosing(choice) }
}

fn Work.remove_working_files(self) {
  io.remove(ranks_path(@folder))
  io.remove(points_path(@folder))
}
