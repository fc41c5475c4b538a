// The note that a run leaves before each step. It has all that's needed to carry on, so the write
// that saves one step also announces the next, and a note that's still open marks a death.
//
// The file has two slots, which are written in turn. A power cut can only tear the one that's being
// written, and the other then has the note before.
part notes_saved

import bytes { Bytes }
import crc
import io
import ./geometry { Tolerance }
import ./job_files { Damaged, are_writes_synced }
import ./options { Budget, MaxBytes, Options }
import ./pace { Pace, max_step_points }
import ./steps { Progress }
import ./track { Fingerprint }

pub data Note {
  track: Fingerprint,
  options: Options,
  progress: Progress = Progress {},
  pace: Pace = Pace {},
  is_step_open: Bool = false,  // a step of `pace.points` is about to start from `progress`
  saved_steps: Size = 0,
  deaths: Size = 0,
}

// What a note means to someone who finds it, once its writer has gone.
pub fn Note.as_found(self) -> Note {
  claim result.resumes(self) and not result.is_step_open

  if not @is_step_open { return self }
  Note { ..self, pace: @pace.after_death(), deaths: @deaths + 1, is_step_open: false }
}

pub fn Note.opened(self) -> Note {
  Note { ..self, is_step_open: not @progress.stage.is_final() }
}

pub fn Note.after_step(self, progress: Progress) -> Note {
  Note { ..self, progress, pace: @pace.after_save(), saved_steps: @saved_steps + 1 }.opened()
}

// For a step that ended in an error. That isn't a death, and says nothing about the power.
pub fn Note.withdrawn(self) -> Note {
  Note { ..self, pace: Pace { points: @pace.points }, is_step_open: false }
}

// This note carries on from one that a run found. If that was open, it counts exactly one death
// and has a shorter step. Otherwise it changes neither.
pub spec fn Note.resumes(self, found: Note) -> Bool {
  @progress == found.progress
    and @saved_steps == found.saved_steps
    and if found.is_step_open {
      @deaths == found.deaths + 1
        and @pace == found.pace.after_death()
        and (@pace.points < found.pace.points or @pace.points == 1)
    } else {
      @deaths == found.deaths and @pace == found.pace
    }
}

// This note counts the step that the last one announced as saved, and has a longer step.
pub spec fn Note.saves(self, announced: Note) -> Bool {
  @saved_steps == announced.saved_steps + 1
    and @deaths == announced.deaths
    and (@pace.points > announced.pace.points or @pace.points == max_step_points)
}

// This note closes the last one, as if its step had never been announced.
pub spec fn Note.withdraws(self, announced: Note) -> Bool {
  not @is_step_open
    and @progress == announced.progress
    and @saved_steps == announced.saved_steps
    and @deaths == announced.deaths
    and @pace.points == announced.pace.points
}

pub const file_name = "notes"

// A slot has a disk block to itself. It holds a checksum, an entry's size and the entry.
const slot_size = 4096
const slot_header_size = 6

fn slot_offset(serial: Size) -> Size { serial % 2 * slot_size }

fn encode_slot(entry: Entry) -> List<u8> {
  encoded = bytes.encode(entry)
  if encoded.size > slot_size - slot_header_size { panic("a note has at most 56 waiting spans") }
  checked = concat([u16(encoded.size).le_bytes(), encoded])
  concat([crc.crc32c(0, checked).le_bytes(), checked])
}

// Returns none if the slot is torn or blank.
fn checked_contents(slot: [u8]) -> [u8]? {
  checked = try slot.slice(4, slot_header_size + Int(try slot.le16(4)))
  if slot.le32(0) == crc.crc32c(0, checked) { checked[2..] } else { none }
}

fn read_slots(file: io.File) -> List<u8> {
  file.read_exact(0, 2 * slot_size) else fail Damaged { file_name: file.name }
}

fn latest_entry(slots: [u8], name: Str) -> Entry {
  damaged = Damaged { file_name: name }
  var entries = List<Entry>()
  for slot in slots.chunks(slot_size) {
    if checked_contents(slot) is some(contents) {
      entries.push(bytes.try_decode<Entry>(contents) else fail damaged)
    }
  }

  entries.max_by(entry => entry.serial) else fail damaged
}

// The file appears whole or not at all, so one with no good slot is damaged, and never just new.
pub fn create(folder: io.Folder, note: Note) {
  var slots = encode_slot(Entry { serial: 0, note: note.to_saved() })
  slots.grow_to(2 * slot_size, 0)
  folder.save(file_name, slots)
}

pub fn read_latest(folder: io.Folder) -> Note {
  file = folder.open(file_name)
  latest_entry(read_slots(file), file.name).note.to_note()
}

pub type Notebook { file: io.File, serial: Size, pub readonly latest: Note }

// Makes the latest note durable. The last run may have been killed before it was, and if we
// overwrote the other slot first, one power cut could take both.
pub fn open(folder: io.Folder) -> Notebook {
  claim if succeeds { are_writes_synced() }

  file = folder.open_to_write(file_name, create: false)
  slots = read_slots(file)
  entry = latest_entry(slots, file.name)

  // If it was killed in `create`, even the file's name may not be durable.
  if entry.serial == 0 { folder.sync() }

  // If it was killed just after a failed sync, no sync saves the note until it's written again.
  // A bad slot shows that a run got further than that, so the only good note is never put at risk.
  has_two_notes = slots.chunks(slot_size).all(slot => checked_contents(slot) is not none)
  if has_two_notes and not entry.note.progress.stage.is_final() {
    offset = slot_offset(entry.serial)
    file.write_at(offset, slots[offset..offset + slot_size])
  }

  file.sync()
  Notebook { file, serial: entry.serial, latest: entry.note.to_note() }
}

pub fn Notebook.write(edit self, folder: io.Folder, note: Note) {
  claim if succeeds { io.File.write_at returned _ and @latest == note }
  claim if succeeds { are_writes_synced() }

  // No write touches the slot that has the latest note.
  claim before io.File.write_at(_, at, written) {
    if old @serial % 2 == 0 { at >= slot_size } else { at + written.size <= slot_size }
  }

  claim @serial == old @serial + if succeeds { 1 } else { 0 }

  serial = @serial + 1
  offset = slot_offset(serial)
  @file.write_at(offset, encode_slot(Entry { serial, note: note.to_saved() }))
  @file.sync() catch e {
    // The note would still read back, though no later sync would save it, so spoil it. That takes
    // a new handle, since ours now refuses every write.
    folder.open_to_write(file_name, create: false).write_at(offset, [0; slot_header_size])
    fail e
  }

  (@serial, @latest) = (serial, note)
}
