// What the program says about a job.
import ./geometry { Tolerance }
import ./notes { Note }
import ./search { Scan }
import ./steps { Progress }
import ./track { Metres }

fn points(count: Int) -> Text { count.with_noun("point", "points") }
fn metres(distance: Tolerance) -> Text { "{Metres.units(distance)} m" }

fn history(note: Note) -> Text {
  "after {note.saved_steps.with_noun("step", "steps")} and {note.deaths.with_noun("death", "deaths")}"
}

fn position(progress: Progress) -> Text {
  match progress.stage {
    :reading(from) => "reading from point {number(from.index)}"
    :measuring(from, _) => "measuring from point {number(from.index)}"
    :ranking(ranking) => if ranking.search.scan is some(scan) {
      "ranking {place(scan)}"
    } else {
      "nothing to rank"
    }
    :choosing(choice) => "choosing between {metres(choice.low)} and {metres(choice.high)}, from point {number(choice.next)}"
    :searching(search) => if search.scan is some(scan) {
      "searching {place(scan)}"
    } else {
      "nothing to search"
    }
    :writing(from, _) => "writing from point {number(from.index)}"
    :publishing => "publishing"
    :published => "published"
    :giving_up(_) => "giving up"
    :too_big(_) => "too big"
  }
}

fn place(scan: Scan) -> Text {
  "between points {number(scan.span.first)} and {number(scan.span.last)}, from {number(scan.next)}"
}

// People count points from 1.
fn number(index: Size) -> Text { (index + 1).with_commas() }

pub fn next_step(note: Note) -> Text {
  "{history(note)}: up to {points(note.pace.points)}, {position(note.progress)}"
}

pub fn published(note: Note) -> Text {
  summary = "kept {note.progress.kept_count.with_commas()} of {points(note.progress.point_count)}, {history(note)}"
  line = note.progress.unfinished_line else return summary
  "{summary}; ignored unfinished line {line}"
}

pub fn status(note: Note, is_running: Bool) -> Text {
  if note.progress.stage is :published { return "published: {published(note)}" }
  "{if is_running { "running" } else { "stopped" }} {next_step(note)}"
}
