// The steps that check the track's lines, and store their points.
part of steps

fn Work.read_points(self, progress: Progress, from: Bookmark, length: StepPoints) -> Progress {
  claim if succeeds { are_writes_synced() }

  // Lines are numbered in the order that they're read, and the next step carries on from there.
  claim before lines.read_stripped(_, place) { is_next_line(place, from, lines.skipped_read()) }
  claim if succeeds and result.stage is :reading(to) {
    to.lines_passed() == from.lines_passed() + length
      and to.skipped == from.skipped + lines.skipped_read()
  }

  // Reading counts each whole line once, as skipped or else as a point.
  claim if succeeds {
    result.skipped_count == from.skipped + lines.skipped_read()
      and result.line_count() == from.lines_passed() + lines.lines_read()
  }

  // Each line's point is stored under its index, and the search starts on them all.
  claim before PointFile.write(_, first, block) {
    every offset, point in block { lines.was_read_as(first + offset, point) }
  }

  claim if succeeds { has_stored(from.index, result.point_count) }
  claim if succeeds and result.stage is :searching(search) {
    search == Search.new(result.point_count)
  }

  claim if succeeds and result.stage is :measuring(start, _) { start == Bookmark {} }

  stored = points.open(@folder, create: from.is_start())
  stored.cut_to(from.index)

  var walk = Walk(@track, from, progress.reading_checksum, from.lines_passed() + length)
  max_columns = columns.layout_of(walk.header else @read_header()).column_count
  while not walk.is_over() {
    invariant walk.has_come_from(from, lines.skipped_read())
      and walk.end == from.lines_passed() + length
    invariant lines.lines_read() <= lines.read_stripped.calls.size <= length
    invariant walk.has_track_ended or lines.read_stripped.calls.size == lines.lines_read()
    invariant walk.place.lines_passed() <= walk.end  // This follows, but only by a long search.
    invariant has_stored(from.index, walk.place.index)
    invariant every io.File.write_at(file, _, _) returned _ { file.name == stored.file.name }

    first = walk.place.index
    stored.write(first, walk.read_block(max_columns))
  }

  is_unfinished = walk.has_track_ended and @track.has_unfinished_line()
  @track.check_unchanged()
  stored.file.sync()
  Progress {
    ..progress,
    stage: if not walk.has_track_ended {
      :reading(walk.place)
    } else if @options is :plain(_) {
      :searching(Search.new(walk.place.index))
    } else {
      :measuring(Bookmark {}, 0)
    },
    point_count: walk.place.index,
    skipped_count: walk.place.skipped,
    unfinished_line: if is_unfinished { walk.place.line_number() } else { none },
    reading_checksum: walk.checksum,
  }
}

fn Work.read_header(self) -> List<u8> {
  var reader = @track.reader(0)
  lines.read_header(edit reader)
}
