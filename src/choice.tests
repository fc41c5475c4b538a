import ./geometry { max_centimetres, top_rank }

const header_size = 9

data Outcome { verdict: Verdict, examined: Int }

fn choose(lines: [Line], low: Tolerance, high: Tolerance, max_bytes: Size, piece: Int) -> Outcome {
  var choice = Choice.new(low, high, lines.size, header_size), examined = 0
  loop {
    block = lines[choice.next..choice.next + min(piece, choice.remaining())]
    examined += block.size
    if choice.examine(block, max_bytes) is some(verdict) { return Outcome { verdict, examined } }
  }
}

fn trial_of(lines: [Line], tolerance: Tolerance) -> Trial {
  kept = lines.filter(line => tolerance < line.rank)
  Trial { tolerance, size: header_size + kept.sum(line => line.size) }
}

test "exactly the budget fits, and lines of equal rank go together" {
  lines = [top_rank, 785, 1000, 785, top_rank].map(rank => Line { size: 10, rank })
  (max_bytes, verdict) = each(
    (59, Verdict.fits(Trial { tolerance: 0, size: 59 })),
    (58, Verdict.fits(Trial { tolerance: 785, size: 39 })),
    (39, Verdict.fits(Trial { tolerance: 785, size: 39 })),
    (38, Verdict.fits(Trial { tolerance: 1000, size: 29 })),
    (28, Verdict.too_big(29)),
  )
  expect choose(lines, 0, max_centimetres, max_bytes, each(1, 2, 5)).verdict == verdict
}

test "with no lines, only the header has to fit" {
  expect choose([], 3, 70, header_size, 1).verdict == :fits(Trial { tolerance: 3, size: 9 })
  expect choose([], 3, 70, header_size - 1, 1).verdict == :too_big(header_size)
}

type Piece = Int where 1 <= it <= 5

test "in six passes at most, it finds the smallest tolerance that fits" (
  drawn: List<(u8, Rank)>,
  ends: (Tolerance, Tolerance),
  spare: i8,
  piece: Piece,
) {
  lines = drawn.map(line => Line { size: line.0, rank: line.1 })
  (low, high) = each((min(ends.0, ends.1), max(ends.0, ends.1)), (0, max_centimetres))
  max_bytes = max(trial_of(lines, (low + high) / 2).size + spare, 1)

  // The size only changes at a line's rank.
  changes = lines.map(line => Int(line.rank)).filter(rank => low <= rank <= high)
  trials = (changes + [low]).sorted().map(tolerance => trial_of(lines, tolerance))
  outcome = choose(lines, low, high, max_bytes, piece)
  expect outcome.examined <= 6 * lines.size
  expect outcome.verdict == match trials.first_where(trial => trial.size <= max_bytes) {
    some(trial) => :fits(trial)
    none => :too_big(trial_of(lines, high).size)
  }
}
