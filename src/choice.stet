// Chooses the smallest tolerance whose result fits, as a small value that can be saved after any
// point. It holds no lines: the caller goes through them all, a few times over.
//
// A greater tolerance never gives a larger result. So each pass adds up the result's size at
// evenly spaced trial tolerances, and the next looks between the first that fits and the one
// before.
part choice_proof

import bytes { Bytes }
import ./geometry { Rank, Tolerance }

// A point's line: its bytes, with the line feed, and the least tolerance that drops it.
pub data Line { size: Size, rank: Rank }

// A tolerance, and the size of the result that it gives.
pub data Trial { tolerance: Tolerance, size: Size }

pub type Verdict =
  | fits(Trial)
  | too_big(Size)  // the size at the greatest tolerance allowed

// Six passes with this many gaps between their trials narrow the widest range to one centimetre.
const gaps = 32

// No tolerance below `low` fits. Each size counts the header and the lines before `next`.
pub type Choice {
  pub readonly low: Tolerance,
  pub readonly high: Tolerance,
  pub readonly next: Size,
  pub readonly point_count: Size,
  header_size: Size,
  trials: List<Trial>,
}
  claim @low <= @high and @next <= @point_count and @trials.size == gaps + 1
  claim @trials[0].tolerance == @low and @trials[gaps].tolerance == @high
  claim every trial in @trials { @low <= trial.tolerance <= @high }

pub Choice is Bytes

pub fn Choice.new(low: Tolerance, high: Tolerance, point_count: Size, header_size: Size) -> Choice {
  require low <= high

  trials = List.filled_by(gaps + 1, place => {
    Trial { tolerance: low + (high - low) * place / gaps, size: header_size }
  })

  Choice { low, high, next: 0, point_count, header_size, trials }
}

// The lines that are left in this pass.
pub fn Choice.remaining(self) -> Int { @point_count - @next }

// This has a narrower range than `earlier`, or it's `count` lines further on in the same pass.
pub spec fn Choice.is_ahead_of(self, earlier: Choice, count: Int) -> Bool {
  @high - @low < earlier.high - earlier.low
    or (@low == earlier.low and @high == earlier.high and @next == earlier.next + count)
}

// Counts the next lines. If that completes the last pass, it returns the verdict.
pub fn Choice.examine(edit self, lines: [Line], max_bytes: Size) -> Verdict? {
  require lines.size <= @remaining()
  claim if result is none { @is_ahead_of(old self, lines.size) }
  claim if result is some(:fits(chosen)) { chosen.size <= max_bytes }

  // A choice that's on course stays on course, until it gives the right verdict.
  claim every all: List<Line> {
    every asked: Question {
      if asked.max_bytes == max_bytes
          and is_block_of(all, old @next, lines)
          and is_chosen_so_far(old self, all, asked) {
        if result is some(verdict) {
          is_right(verdict, all, asked)
        } else {
          is_chosen_so_far(self, all, asked)
        }
      }
    }
  }

  @trials =
    @trials.map(trial => Trial { ..trial, size: trial.size + kept_size(lines, trial.tolerance) })
  @next += lines.size
  if @remaining() > 0 { return none }

  // A trial that doesn't fit rules out every smaller tolerance.
  prove every all: List<Line> {
    every trial in @trials {
      every smaller in 0..=trial.tolerance {
        bytes_kept(all, trial.tolerance, all.size) <= bytes_kept(all, smaller, all.size)
      }
    }
  }

  place =
    @trials.find_where(trial => trial.size <= max_bytes) else return :too_big(@trials[gaps].size)

  fitting = @trials[place]
  low = if place == 0 { @low } else { @trials[place - 1].tolerance + 1 }
  if low == fitting.tolerance { return :fits(fitting) }
  self = Choice.new(low, fitting.tolerance, @point_count, @header_size)
  none
}

fn kept_size(lines: [Line], tolerance: Tolerance) -> Int {
  claim every all: List<Line> {
    every first: Int {
      if is_block_of(all, first, lines) {
        result == bytes_kept(all, tolerance, first + lines.size) - bytes_kept(all, tolerance, first)
      }
    }
  }

  var size = 0
  for line in lines {
    if line.rank > tolerance { size += line.size }
  }

  size
}
