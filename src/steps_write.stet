// The steps that copy the kept points' lines to the draft, publish it and clear up.
part of steps

pub const result_name = "simplified.csv"

fn Work.write_points(
  self,
  progress: Progress,
  from: Bookmark,
  draft_size: Size,
  length: StepPoints,
) -> Progress {
  claim if succeeds { are_writes_synced() }

  // Lines are numbered in the order that they're read, and the next step carries on from there.
  claim before lines.read_stripped(_, place) { is_next_line(place, from, skipped_again(progress)) }
  claim if succeeds and result.stage is :writing(to, _) {
    to.lines_passed() == from.lines_passed() + length
      and to.skipped == from.skipped + skipped_again(progress)
  }

  // A step adds just the header, the endpoints and the marked points, in order, from where the last
  // one stopped.
  claim before Draft.save(output) {
    output.start == draft_size
      and is_part_of_result(output.added, from, from.index + points_reread(progress), progress)
      and lines.read_stripped.calls.size
        == (progress.line_count() - from.lines_passed()).clamp(0, length)
  }

  // It notes the size that it saved, and the writing only ends after the last point.
  claim if succeeds {
    last Draft.save returned size
      and if result.stage is :writing(_, noted_size) {
        noted_size == size
      } else {
        from.index + points_reread(progress) == progress.point_count and result.result_size == size
      }
  }

  stored = points.open(@folder, create: false)
  var output = draft.open(@folder, draft_size)
  var walk = @walk_again(progress, from, progress.writing_checksum, length)
  if walk.header is some(header) { output.add_line(header) }

  var kept_count = progress.kept_count
  while not walk.is_over() {
    invariant has_walked_again(walk, progress, from, length)
    invariant output.start == draft_size and output.will_sync_writes()
    invariant is_part_of_result(output.added, from, walk.place.index, progress)
    invariant marks_read() <= lines.read_stripped.calls.size

    (first, count) = (walk.place.index, walk.block_size())
    marks = stored.read_marks(first, min(count, progress.point_count - first))
    for done in 0..count {
      invariant has_walked_again(walk, progress, from, length)
      invariant walk.place.lines_passed() + count - done <= walk.end
      invariant output.start == draft_size and output.will_sync_writes()
      invariant is_part_of_result(output.added, from, walk.place.index, progress)
      invariant marks_read() <= lines.read_stripped.calls.size + count - done

      (index, line) = walk.reread_line(progress.skipped_count > 0) else continue

      // The marks only run out if the track has more points than reading found.
      is_marked = marks.get(index - first) else fail Problem.changed
      if is_marked or index == 0 or index == progress.point_count - 1 {
        output.add_line(line)
        kept_count += 1
      }
    }
  }

  has_ended = @end_walk(progress, walk)
  size = output.save()

  // This is the same track that was measured, so only damage could give it another size.
  if has_ended and progress.chosen is some(chosen) and size != chosen.size {
    fail Damaged { file_name: @folder.name }
  }

  Progress {
    ..progress,
    stage: if has_ended { :publishing } else { :writing(walk.place, size) },
    kept_count,
    result_size: if has_ended { size } else { 0 },
    writing_checksum: walk.checksum,
  }
}

fn Work.publish(self, result_size: Size) {
  if not @folder.exists(draft.file_name) and @folder.exists(result_name) {
    @folder.sync()  // A run died after the rename, perhaps before it was durable.
  } else {
    _ = job_files.checked_size(@folder.open(draft.file_name), result_size)
    @folder.rename(draft.file_name, result_name)
  }

  @remove_working_files()
}

fn Work.remove_working_files(self) {
  // The last removal syncs the folder, even if its file has gone already.
  if @options is :fitted(_) { @folder.remove(ranks.file_name, durable: false) }
  @folder.remove(points.file_name)
}
