// What the program says about a job.
import ./notes { Note }

pub fn published(note: Note) -> Text {
  kept = note.progress.kept_count.with_commas()
  points = note.progress.point_count.with_noun("point", "points")
  steps = note.saved_steps.with_noun("step", "steps")
  "kept {kept} of {points}, after {steps} and {note.deaths.with_noun("death", "deaths")}"
}
