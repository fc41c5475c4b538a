// Returns the points saved in one spell of power. Time is counted in points, and each save takes
// `save_cost` on top of its step's.
fn run_spell(edit pace: Pace, spell: Int, save_cost: Int) -> Int {
  var time_left = spell, saved = 0
  while pace.points + save_cost <= time_left {
    time_left -= pace.points + save_cost
    saved += pace.points
    pace = pace.after_save()
  }

  pace = pace.after_death()
  saved
}

fn run_spells(edit pace: Pace, count: Int, spell: Int, save_cost: Int) -> Int {
  var saved = 0
  for _ in 0..count { saved += run_spell(edit pace, spell, save_cost) }
  saved
}

test "a step that keeps dying comes down to a single point" {
  var pace = Pace {}, lengths = List<Int>()
  for _ in 0..11 {
    pace = pace.after_death()
    lengths.push(pace.points)
  }

  expect lengths == [500, 250, 125, 62, 31, 15, 7, 3, 1, 1, 1]
}

test "spells that fit just one point still advance" (start: Pace) {
  var pace = start
  _ = run_spells(edit pace, 20, 1, 0)
  expect run_spells(edit pace, 100, 1, 0) >= 50
}

type Room = Int where 1 <= it <= 500_000

test "once it has learned, it does about half of the work that fits, or more" (
  start: Pace,
  room: Room,
) {
  save_cost = room * each(0, 1, 100)
  var pace = start
  _ = run_spells(edit pace, 120, room + save_cost, save_cost)

  // Rounding to whole points costs a little more in the very shortest spells.
  percent = if room < 8 { 45 } else { 50 }
  expect run_spells(edit pace, 200, room + save_cost, save_cost) * 100 >= 200 * room * percent
}

test "steps grow back when the sun comes out" {
  var pace = Pace { points: 1 }
  for _ in 0..31 { pace = pace.after_save() }
  expect pace.points == max_step_points
}
