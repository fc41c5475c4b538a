// What a job is asked to do, which stays the same from its first run to its last.
import ./geometry { Metres, Tolerance, max_centimetres }

pub type Options =
  | plain(Tolerance)  // simplify with this tolerance
  | fitted(Budget)    // choose the least tolerance whose result fits

pub type MaxBytes = Int where 1 <= it <= 1_000_000_000, "must be from 1 to 1000000000"

pub data Budget {
  max_bytes: MaxBytes,                    // the most that the result may take
  finest: Tolerance = 0,                  // the least tolerance that may be chosen
  coarsest: Tolerance = max_centimetres,  // the greatest
}

// As they'd be given on the command line.
pub Options is Shown {
  fn text(self) -> LogLine {
    match self {
      :plain(tolerance) => "--within {Metres.units(tolerance)}"
      :fitted(budget) => "--max-bytes {budget.max_bytes} --finest {Metres.units(budget.finest)} --within {Metres.units(budget.coarsest)}"
    }
  }
}
