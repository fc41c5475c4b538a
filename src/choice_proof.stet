// What it means for a choice to be right, and for one that's half made to be on course. The
// program's steps are proved to keep it so (see `Work.choose`).
part of choice

// The bytes of the lines before `end` that rank above this tolerance.
pub spec fn bytes_kept(lines: [Line], tolerance: Int, end: Int) -> Int {
  decreases max(end, 0)

  if end <= 0 { return 0 }
  earlier = bytes_kept(lines, tolerance, end - 1)
  if lines.get(end - 1) is some(line) and tolerance < line.rank {
    earlier + line.size
  } else {
    earlier
  }
}

// What a job is asked, besides its lines.
pub spec data Question { header_size: Int, max_bytes: Int, finest: Tolerance, within: Tolerance }

pub spec fn Question.size_at(self, lines: [Line], tolerance: Int) -> Int {
  @header_size + bytes_kept(lines, tolerance, lines.size)
}

spec fn Question.none_fits_below(self, lines: [Line], end: Int) -> Bool {
  every tolerance in @finest..end { @size_at(lines, tolerance) > @max_bytes }
}

pub spec fn is_right(verdict: Verdict, lines: [Line], asked: Question) -> Bool {
  match verdict {
    :fits(chosen) => asked.finest <= chosen.tolerance <= asked.within
      and chosen.size == asked.size_at(lines, chosen.tolerance)
      and chosen.size <= asked.max_bytes
      and asked.none_fits_below(lines, chosen.tolerance)
    :too_big(size) =>
      size == asked.size_at(lines, asked.within) and asked.none_fits_below(lines, asked.within + 1)
  }
}

pub spec fn is_chosen_so_far(choice: Choice, lines: [Line], asked: Question) -> Bool {
  choice.point_count == lines.size
    and choice.header_size == asked.header_size
    and asked.finest <= choice.low
    and choice.high <= asked.within
    and asked.none_fits_below(lines, choice.low)
    and (choice.high == asked.within or asked.size_at(lines, choice.high) <= asked.max_bytes)
    and every trial in choice.trials {
      trial.size == asked.header_size + bytes_kept(lines, trial.tolerance, choice.next)
    }
}

pub proof fn starts_on_course(
  lines: [Line],
  header_size: Size,
  max_bytes: Size,
  finest: Tolerance,
  within: Tolerance,
) {
  require finest <= within, lines.size <= Size.largest()

  claim is_chosen_so_far(Choice.new(finest, within, lines.size, header_size), lines, Question {
    header_size,
    max_bytes,
    finest,
    within,
  })
}

// `block` is the lines from `first` on.
pub spec fn is_block_of(lines: [Line], first: Int, block: [Line]) -> Bool {
  0 <= first
    and first + block.size <= lines.size
    and every offset, line in block { line == lines[first + offset] }
}
