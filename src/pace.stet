// Learns how many points a step should take on, from which steps were saved and which died.

// Twenty deaths in a row bring even the longest step down to a single point.
pub const max_step_points = 1_000_000

// A long step handles this many points at a time, so that it takes no more memory than a short one.
pub const block_points = 4096

pub type StepPoints = Int where 1 <= it <= max_step_points

pub data Pace {
  points: StepPoints = 1000,   // the length of the next step
  follows_save: Bool = false,  // whether the same run has already saved a step
}

pub fn Pace.after_save(self) -> Pace {
  claim result.points > @points or result.points == max_step_points

  // Adding 2 lets the shortest steps outgrow the rounding in `after_death`.
  Pace { points: min(@points + @points / 2 + 2, max_step_points), follows_save: true }
}

// Every spell of power ends in a death, however well the steps fit it. So only a step that had the
// whole spell to itself is halved, and a later one loses a quarter.
pub fn Pace.after_death(self) -> Pace {
  claim result.points < @points or result.points == 1

  shorter = if @follows_save { @points * 3 / 4 } else { @points / 2 }
  Pace { points: max(shorter, 1), follows_save: false }
}

// Where there's only ever time for one save, steps mustn't dwindle until they do next to nothing.
pub proof fn one_save_outweighs_one_death(pace: Pace) {
  require pace.points <= max_step_points / 2

  claim pace.after_save().after_death().points > pace.points
}

spec fn after_deaths(pace: Pace, deaths: Int) -> Pace {
  if deaths <= 0 { pace } else { after_deaths(pace, deaths - 1).after_death() }
}

pub proof fn twenty_deaths_leave_one_point(pace: Pace) { claim after_deaths(pace, 20).points == 1 }
