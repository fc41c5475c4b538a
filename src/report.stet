// What the program says about a job.
import ./geometry { Metres, Tolerance }
import ./notes { Note }
import ./search { Scan }
import ./steps { Progress }

fn points(count: Int) -> Text { count.with_noun("point", "points") }
fn metres(distance: Tolerance) -> Text { "{Metres.units(distance)} m" }

fn bytes(count: Int) -> Text { count.with_noun("byte", "bytes") }

fn deaths(note: Note) -> Text { note.deaths.with_noun("death", "deaths") }

fn history(note: Note) -> Text {
  "after {note.saved_steps.with_noun("step", "steps")} and {deaths(note)}"
}

fn position(progress: Progress) -> Text {
  match progress.stage {
    :reading(from) => "reading from point {number(from.index)}"
    :measuring(from, _) => "measuring from point {number(from.index)}"
    :ranking(ranking) => if ranking.search.scan is some(scan) {
      "ranking {place(scan)}"
    } else {
      "nothing to rank"
    }
    :choosing(choice) => "choosing between {metres(choice.low)} and {metres(choice.high)}, from point {number(choice.next)}"
    :searching(search) => if search.scan is some(scan) {
      "searching {place(scan)}"
    } else {
      "nothing to search"
    }
    :writing(from, _) => "writing from point {number(from.index)}"
    :publishing => "publishing"
    :published => "published"
    :giving_up(_) => "giving up"
    :too_big(_) => "too big"
  }
}

fn place(scan: Scan) -> Text {
  "between points {number(scan.span.first)} and {number(scan.span.last)}, from {number(scan.next)}"
}

// People count points from 1.
fn number(index: Size) -> Text { (index + 1).with_commas() }

pub fn next_step(note: Note) -> Text {
  "{history(note)}: up to {points(note.pace.points)}, {position(note.progress)}"
}

pub fn published(note: Note) -> Text {
  kept = "kept {note.progress.kept_count.with_commas()} of {points(note.progress.point_count)}"
  var summary = if note.options is :fitted(budget) and note.progress.chosen is some(chosen) {
    size = "{note.progress.result_size.with_commas()} of {bytes(budget.max_bytes)}"
    "{kept} within {metres(chosen.tolerance)}, in {size}, after {deaths(note)}"
  } else {
    "{kept}, {history(note)}"
  }

  skipped = note.progress.skipped_count
  if skipped > 0 {
    summary.add("; skipped {skipped.with_noun("line", "lines")}")
  }

  line = note.progress.unfinished_line else return summary
  "{summary}; ignored unfinished line {line}"
}

pub fn too_big(size: Size) -> Text { "too big: needs at least {bytes(size)}" }

pub fn status(note: Note, is_running: Bool) -> Text {
  if note.progress.stage is :published { return "published: {published(note)}" }
  if note.progress.stage is :too_big(size) { return too_big(size) }
  "{if is_running { "running" } else { "stopped" }} {next_step(note)}"
}
