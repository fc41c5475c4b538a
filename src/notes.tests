import system { FakeDisk }

with Fs, Disk, FileInfo, FileControl = FakeDisk.new()

fn note_after(saved_steps: Size) -> Note {
  io.save("track", "")
  Note { track: track.open("track").fingerprint, tolerance: 5, saved_steps }
}

fn notebook_with(count: Size) -> Notebook {
  create("notes", note_after(0))
  var notebook = open("notes")
  for steps in 1..=count { notebook.write(note_after(steps)) }
  notebook
}

test "the latest note is the one that's found" {
  count = each(0..4)
  _ = notebook_with(count)
  expect open("notes").latest.saved_steps == count
}

test "any note reads back" (progress: Progress, pace: Pace, deaths: Size) {
  note = Note { ..note_after(0), progress, pace, deaths }
  create("notes", note)
  expect open("notes").latest == note
}

test "a torn note gives way to the one before" {
  _ = notebook_with(3)
  offset = slot_size + each(0..40)
  Fs.files["notes"][offset] ^= 0x10
  expect open("notes").latest.saved_steps == 2
}

test "a note whose sync failed isn't found" {
  var notebook = notebook_with(1)
  note = note_after(2)
  Fs.failing_changes = [1]
  expect notebook.write(note) fails io.Error { .. }
  expect open("notes").latest.saved_steps == 1
}

test "a file with no good note is damaged" {
  io.save("notes", List.filled(each(0, 10, 2 * slot_size), u8(each(0, 255))))
  expect open("notes") fails Damaged { .. }
}

test "only a note that was left open counts as a death" {
  opened = note_after(0).opened()
  expect opened.as_found().deaths == 1 and opened.as_found().pace.points == 500
  expect opened.withdrawn().as_found() == opened.withdrawn()
  expect opened.after_step(Progress {}).as_found().deaths == 1
  expect opened.after_step(Progress { stage: :published }).as_found().deaths == 0
}
