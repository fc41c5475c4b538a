// A note as it's laid out on the disk, and what becomes of those from earlier versions.
part of notes

// A Note, with its options in the two fields that jobs have always saved them in.
data SavedNote {
  track: Fingerprint,
  within: Tolerance,
  budget: SavedBudget? = none,
  progress: Progress = Progress {},
  pace: Pace = Pace {},
  is_step_open: Bool = false,
  saved_steps: Size = 0,
  deaths: Size = 0,
}

SavedNote is Bytes { within as "tolerance" }

data SavedBudget { max_bytes: MaxBytes, finest: Tolerance = 0 }

fn Note.to_saved(self) -> SavedNote {
  claim result.to_note() == self

  Note { track, options, progress, pace, is_step_open, saved_steps, deaths } = self
  (within, budget): (Tolerance, SavedBudget?) = match options {
    :plain(tolerance) => (tolerance, none)
    :fitted(Budget { max_bytes, finest, coarsest }) => (coarsest, SavedBudget { max_bytes, finest })
  }

  SavedNote { track, within, budget, progress, pace, is_step_open, saved_steps, deaths }
}

fn SavedNote.to_note(self) -> Note {
  SavedNote { track, within, budget, progress, pace, is_step_open, saved_steps, deaths } = self
  options: Options = match budget {
    none => :plain(within)
    some(SavedBudget { max_bytes, finest }) =>
      :fitted(Budget { max_bytes, finest, coarsest: within })
  }

  Note { track, options, progress, pace, is_step_open, saved_steps, deaths }
}

data Entry { serial: Size, note: SavedNote }

Entry is Bytes {
  is_saved = true
  version = 4

  // The third version took any header and any quotes, and kept the zeros at the starts of lines.
  // No result may mix an earlier version's rules with today's. A refusal mixes none, so it stands.
  fn upgrade(take old: EntryV3) -> Entry {
    is_refused = old.note.progress.stage is :giving_up(_) | :too_big(_)
    note = if is_refused { old.note } else { old.note.restarted_unless_written() }
    Entry { serial: old.serial, note }
  }
}

data EntryV3 { serial: Size, note: SavedNote }

EntryV3 is Bytes {
  version = 3

  // The second version read an unfinished last line as a point, and kept the first of equally far
  // points.
  fn upgrade(take old: EntryV2) -> EntryV3 {
    EntryV3 { serial: old.serial, note: old.note.restarted_unless_written() }
  }
}

data EntryV2 { serial: Size, note: SavedNote }

EntryV2 is Bytes {
  version = 2

  // The first version kept no checksums of the lines.
  fn upgrade(take old: EntryV1) -> EntryV2 {
    EntryV2 { serial: old.serial, note: old.note.restarted_unless_written() }
  }
}

data EntryV1 { serial: Size, note: SavedNote }
EntryV1 is Bytes

// A finished draft stands, since it may have been published already.
fn SavedNote.restarted_unless_written(self) -> SavedNote {
  if @progress.stage is :publishing | :published { return self }
  SavedNote { ..self, progress: Progress {} }
}
