import codec
import system { FakeDisk }
import ./job_files { here }
import ./choice { Choice, Trial }
import ./geometry { max_centimetres, top_rank }
import ./job
import ./ranking { Ranking }
import ./report
import ./search { Candidate, Search, Span, max_waiting }
import ./steps { Stage, Work }

with Fs, Disk, FileInfo, FileControl = FakeDisk.new()

fn note_after(saved_steps: Size) -> Note {
  io.save("track", "")
  Note { track: track.open("track").fingerprint, options: :plain(5), saved_steps }
}

fn notebook_with(count: Size) -> Notebook {
  create(here(), note_after(0))
  var notebook = open(here())
  for steps in 1..=count { notebook.write(here(), note_after(steps)) }
  notebook
}

test "the latest note is the one that's found" {
  count = each(0..4)
  _ = notebook_with(count)
  expect open(here()).latest.saved_steps == count
}

test "any note reads back" (options: Options, progress: Progress, pace: Pace, deaths: Size) {
  note = Note { ..note_after(0), options, progress, pace, deaths }
  create(here(), note)
  expect open(here()).latest == note
}

test "a torn note gives way to the one before" {
  _ = notebook_with(3)
  offset = slot_size + each(0..40)
  Fs.files["notes"][offset] ^= 0x10
  expect open(here()).latest.saved_steps == 2
}

test "a note whose sync failed isn't found" {
  var notebook = notebook_with(1)
  note = note_after(2)
  Fs.failing_changes = [1]
  expect notebook.write(here(), note) fails io.Error { .. }
  expect open(here()).latest.saved_steps == 1
}

test "a file with no good note is damaged" {
  io.save("notes", List.filled(each(0, 10, 2 * slot_size), u8(each(0, 255))))
  expect open(here()) fails Damaged { .. }
}

test "only a note that was left open counts as a death" {
  opened = note_after(0).opened()
  expect opened.as_found().deaths == 1 and opened.as_found().pace.points == 500
  expect opened.withdrawn().as_found() == opened.withdrawn()
  expect opened.after_step(Progress {}).as_found().deaths == 1
  expect opened.after_step(Progress { stage: :published }).as_found().deaths == 0
}

// These are saved just as a Search is, so they can make one that only a vast track would reach.
data SavedScan { span: Span, next: Size, farthest: Candidate? }
data SavedSearch { scan: SavedScan?, waiting: List<Span> }
SavedSearch is Bytes

const most = Size.largest()

fn search_at_far_end(waiting_count: Size, has_found: Bool) -> Search? {
  span = Span { first: most - if has_found { 3 } else { 2 }, last: most }
  found = Candidate { index: most - 2, deviation: i128.max_value() }
  bytes.try_decode<Search>(bytes.encode(SavedSearch {
    scan: SavedScan { span, next: most - 1, farthest: if has_found { found } else { none } },
    waiting: List.filled(waiting_count, span),
  }))
}

data SavedRanking { search: Search, ceilings: List<Int> }
SavedRanking is Bytes

fn ranking_of(search: Search) -> Ranking {
  ceilings = List.filled(search.waiting.size + 1, top_rank)
  bytes.try_decode<Ranking>(bytes.encode(SavedRanking { search, ceilings }))
    else panic("each span has a ceiling")
}

test "the largest notes fit their slot twice over" {
  // A scan takes one place, or two if its span is long enough to have a candidate.
  (count, has_found) = each((max_waiting - 1, false), (max_waiting - 2, true))
  expect search_at_far_end(count + 1, has_found) is none
  deepest = search_at_far_end(count, has_found) else panic("that many spans can wait")
  stage = each(
    Stage.searching(deepest),
    Stage.ranking(ranking_of(deepest)),
    Stage.choosing(Choice.new(max_centimetres - 99, max_centimetres, most, most)),
  )
  note = Note {
    track: Fingerprint { ..note_after(0).track, size: most, ends_checksum: u32.max_value() },
    options: :fitted(Budget { max_bytes: 1_000_000_000, finest: max_centimetres }),
    progress: Progress {
      stage,
      point_count: most,
      skipped_count: most,
      kept_count: most,
      unfinished_line: most,
      header_size: most,
      chosen: Trial { tolerance: max_centimetres, size: most },
    },
    pace: Pace { points: max_step_points, follows_save: true },
    is_step_open: true,
    saved_steps: most,
    deaths: most,
  }

  expect encode_slot(Entry { serial: most, note: note.to_saved() }).size <= slot_size / 2
  var notebook = notebook_with(each(0, 1))
  notebook.write(here(), note)
  expect open(here()).latest == note
}

test "opening doesn't write over the only good note, or a published job's" {
  var notebook = notebook_with(1)
  if each(true, false) {
    Fs.files["notes"][0] ^= 0x10
  } else {
    notebook.write(here(), Note { ..note_after(2), progress: Progress { stage: :published } })
  }

  writes = Disk.write_at.calls.size
  _ = open(here())
  expect writes > 0 and Disk.write_at.calls.size == writes
}

// Only today's Entry is encoded with its version, so an EntryV2 would read back as the first.
fn as_saved_by(version: u8, entry: Entry) -> List<u8> {
  if version == 1 {
    return bytes.encode(EntryV1 { serial: entry.serial, note: entry.note })
  }

  version_offset = 7
  var saved = bytes.encode(entry)
  expect saved[version_offset] == 4
  saved[version_offset] = version
  saved
}

test "a job from an earlier version starts over, unless it has its answer" (progress: Progress) {
  note = Note { ..note_after(7), progress }
  version = u8(each(1..=3))
  saved = as_saved_by(version, Entry { serial: 9, note: note.to_saved() })
  found = bytes.try_decode<Entry>(saved)
  expected = match progress.stage {
    :publishing | :published => note
    :giving_up(_) | :too_big(_) if version == 3 => note  // No earlier one had these stages.
    else => note_after(7)
  }

  expect found == Entry { serial: 9, note: expected.to_saved() }
}

// Reads an entry that was copied from a real build's notes.
fn note_from_hex(hex: Str) -> Note {
  saved = codec.from_hex(hex) else panic("that's hex")
  (bytes.try_decode<Entry>(saved) else panic("it can't be read")).note.to_note()
}

// Runs the job of such a note to its end, on a copy of its track.
fn finish_from(note: Note) -> Note {
  create(io.Folder.open_or_create("job"), Note { ..note, track: track.open("track").fingerprint })
  job.run("track", "job", note.options)
}

test "a job from the build before budgets starts over, with its options, counts and pace" {
  // That build left this note when it was killed in a search of a million points.
  note = note_from_hex(
    "830000b416a79d0317877b020117b9228e323a5e4e85bbed018377dec6f2fcfa621bbf31406b1b4af446201bdb8e8c"
      + "801b511b70018255a053db011a40420f16191027877712027e5684bb8c6b92f6dfaee9c1b9658200d472e88388"
      + "27c0ab5ed1822c65a1a0621ad239011f546c8586621a202a1ad8840e82c090f8bb1ab9e60b1a3f420f1a75fe0e"
      + "a102c090f8bb001abf12081b1057e2b400e000001a40420f00"
  )
  expect note.options == :plain(10_000) and note.progress.chosen is none
  expect report.next_step(note)
    == "after 22 steps and 0 deaths: up to 1,000,000 points, reading from point 1"
}

test "a job that the build before skipping stopped at a missed fix starts over, and finishes" {
  // That build left this note after one saved step of the track below.
  note = note_from_hex(
    "830000b416a79d0303887b020117b9228e323a5e4e853299bbed008377dec6f2fcfa621bf938406b1b9596ae38"
      + "1b44ac8c49193b238255a053db0019de0501028977122c4b027e5684bb8c6b92f6dfaee964fcc1c57982a1a002"
      + "c719e803197917e01badb71b5700e0000019e80300e000"
  )

  io.save("track", "time,x,y\n{"t,0,0\n".repeat(1500)}t,,\nt,1,1\n")
  expect note.progress == Progress {}
  expect report.published(finish_from(note))
    == "kept 2 of 1,501 points, after 5 steps and 0 deaths; skipped 1 line"
  expect io.read_text("job/simplified.csv") == "time,x,y\nt,0,0\nt,1,1\n"
}

test "a job from the build that kept leading zeros starts over, and publishes none" {
  // That build left this note when it was killed in its second step of the track below.
  note = note_from_hex(
    "830000b416a79d0302887b020117b9228e323a5e4e853299bbed018377dec6f2fcfa621b4851406b1b8918c0"
      + "221bd4d944881939238255a053db0119de050118648a7712e6492c4b027e5684bb8c6b92f6dfaee964fcc1c5"
      + "7983a1a002c799cb19e803197b170000e01b787a00a100e0000019e80300e000"
  )

  io.save("track", "time,x,y\n\u{0}\u{0}{"t,0,0\n".repeat(1500)}t,1,1\n")
  expect finish_from(note).deaths == 1
  expect io.read_text("job/simplified.csv") == "time,x,y\nt,0,0\nt,1,1\n"
}

// Takes the steps that led to such a note again, for their working files, and then finishes from
// it.
fn carry_on_from(note: Note) -> Text {
  io.save("track", "time,x,y\n1,0,0\n\n2,10,10\n3,50,10\n4,90,10\n5,100,0\n")
  work = Work {
    track: track.open("track"),
    options: note.options,
    folder: io.Folder.open_or_create("job"),
  }

  var progress = Progress {}
  for _ in 0..note.saved_steps { progress = work.take_step(progress, 2) }
  expect progress == note.progress

  summary = report.published(finish_from(note))
  expect io.read_text("job/simplified.csv") == "time,x,y\n1,0,0\n3,50,10\n5,100,0\n"
  summary
}

test "a plain job from the fourth version carries on where it was" {
  // It was in the middle of writing, with --within 8.
  note = note_from_hex(
    "830000b416a79d0408887b020117b9228e323a5e4e853299bbed018377dec6f2fcfa621b9033856b001b7d72"
      + "62a118308255a053db0119fb42071920038a7712e6492c4b027e5684bb8c6b92f6dfaee964fcc2294e83a1a0"
      + "02c799cb0110010f01e01b203d782d1be421fcaee000010500e000"
  )
  expect note.options == :plain(800)
  expect carry_on_from(note) == "kept 3 of 5 points, after 9 steps and 1 death; skipped 1 line"
}

test "a job with a budget from the fourth version carries on where it was" {
  // It was in the middle of measuring, with --max-bytes 46 --finest 7.8 --within 8.
  note = note_from_hex(
    "830000b416a79d0405887b020117b9228e323a5e4e853299bbed018377dec6f2fcfa621b9033856b001b7d72"
      + "62a118308255a053db0119d613041920038a7712e6492c4b027e5684bb8c6b92f6dfaee964fcc2500f83a1a0"
      + "02c799cb0110011be421fcae01e01b203d782d00e0000005098211094024182e190c0300"
  )
  expect note.options == :fitted(Budget { max_bytes: 46, finest: 780, coarsest: 800 })
  expect carry_on_from(note)
    == "kept 3 of 5 points within 7.85 m, in 31 of 46 bytes, after 1 death; skipped 1 line"
}
