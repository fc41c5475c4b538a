// The work itself, cut into steps of at most a given number of points. A skipped line counts as
// one toward that, or a long run of them might never fit in a spell of power.
//
// A step syncs what it wrote before it returns the progress that relies on it. Each byte that it
// writes depends only on the track and the job's options, so a step that died can be taken again at
// any other length, and whatever it left behind is cut off, written again or already right.
//
// The claims here are about every step. Each stage's own are on its function, in steps_read,
// steps_fit, steps_search or steps_write.
part steps_fit, steps_fit_proof, steps_proof, steps_read, steps_search, steps_write

import io
import ./choice {
  Choice, Line, Question, Trial, bytes_kept, is_block_of, is_chosen_so_far, is_right,
}
import ./columns
import ./draft { Draft }
import ./feed { Feed }
import ./geometry { Point, Tolerance }
import ./job_files { Damaged, are_writes_synced }
import ./lines { Bookmark }
import ./options { Budget, Options }
import ./pace { StepPoints, block_points }
import ./points { PointFile }
import ./ranking { Ranking, first_rank, is_rank, is_ranked_so_far, is_ranking_of }
import ./ranks { RankFile }
import ./search { Search, is_kept, is_on_course, is_search_of, is_to_come, stays }
import ./track { Problem, Track }
import ./walk { Walk }

// A job goes through these in order. Without a budget, it goes straight from reading to searching.
// If nothing fits its budget, it goes from choosing to the last two, which have the size it needs.
pub type Stage =
  | reading(Bookmark)         // checking the track's lines, and storing their points
  | measuring(Bookmark, u32)  // storing the lines' sizes, with a checksum of the lines so far
  | ranking(Ranking)          // storing the least tolerance that drops each point
  | choosing(Choice)          // finding the least tolerance whose result fits
  | searching(Search)         // marking the points that stay
  | writing(Bookmark, Size)   // copying their lines to the draft, which has this many bytes
  | publishing                // giving the draft its final name
  | published
  | giving_up(Size)  // removing the working files
  | too_big(Size)

pub fn Stage.is_final(self) -> Bool { self is :published | :too_big(_) }

pub data Progress {
  stage: Stage = :reading(Bookmark {}),
  point_count: Size = 0,          // points read so far
  skipped_count: Size = 0,        // lines that reading has skipped so far
  kept_count: Size = 0,           // points written so far
  result_size: Size = 0,          // the draft's bytes, once the writing is over
  unfinished_line: Size? = none,  // the number of a last line that reading ignored
  header_size: Size = 0,          // the header's bytes, once they've been measured
  chosen: Trial? = none,          // the tolerance that fits the budget, once it's been chosen

  // Reading and writing each go through every line. They only saw the same track if these agree.
  reading_checksum: u32 = 0,
  writing_checksum: u32 = 0,
}

// The whole lines after the header that have been read.
fn Progress.line_count(self) -> Int { @point_count + @skipped_count }

pub data Work { track: Track, options: Options, folder: io.Folder }

pub fn Work.take_step(self, progress: Progress, length: StepPoints) -> Progress {
  // A step that succeeds does all the points that its note announced, or finishes its stage.
  claim if succeeds and not progress.stage.is_final() {
    result.stage.is_ahead_of(progress.stage, length)
  }

  // It reads no more than that, besides the header and the two ends of each span that it searches.
  claim lines.read_stripped.calls.size <= length and lines.read_header.calls.size <= 1
  claim points_read() + marks_read() + ranks_read() <= length
  claim PointFile.point.calls.size <= 2 * length
  claim before io.Reader.read_until(_, _, max_bytes) { max_bytes <= 65_536 }

  // A step that read the track only succeeds if the track passed its check afterward.
  claim if succeeds {
    after io.Reader.read_until(_, _, _) returned _ { Track.check_unchanged returned _ }
  }

  // A step only succeeds after a sync of each file that it wrote, and has no other way to write.
  claim if succeeds { are_writes_synced() }
  claim never uses files except [
    files.read,
    io.Folder.open_to_write,
    io.File.write_at,
    io.File.sync,
    job_files.cut_back,
    Work.publish,
    Work.remove_working_files,
  ]

  // It leaves alone what other stages found, and no draft that's over the budget gets published.
  claim if succeeds { result.keeps_findings_of(progress) }
  claim if succeeds and @options is :fitted(budget) and progress.keeps_to(budget) {
    result.keeps_to(budget)
  }

  // Nothing is published until the writing is over, or removed until then unless the job gives up.
  claim before Work.publish(_, size) {
    progress.stage is :publishing | :published and size == progress.result_size
  }

  claim before Work.remove_working_files(_) {
    progress.stage is :publishing | :published | :giving_up(_) | :too_big(_)
  }

  // A step is one call of its stage's function, so what's claimed there holds for the whole step.
  claim stage_calls() <= 1
  claim has_called_stage(progress, length)
  claim if succeeds { has_stage_returned(progress.stage, result) }
  claim never uses lines.read_stripped except [
    Work.read_points,
    Work.measure_lines,
    Work.write_points,
  ]
  claim never uses PointFile.keep except [Work.search_points]
  claim never uses Draft.save except [Work.write_points]

  match progress.stage {
    :reading(from) => @read_points(progress, from, length)
    :measuring(from, checksum) => @measure_lines(progress, from, checksum, length)
    :ranking(ranking) => @rank_points(progress, ranking, length)
    :choosing(choice) => @choose(progress, choice, length)
    :searching(search) => @search_points(progress, search, length)
    :writing(from, draft_size) => @write_points(progress, from, draft_size, length)
    :publishing | :published => {
      @publish(progress.result_size)
      Progress { ..progress, stage: :published }
    }
    :giving_up(size) | :too_big(size) => {
      @remove_working_files()
      Progress { ..progress, stage: :too_big(size) }
    }
  }
}

// Starts a step of measuring or writing, which goes no further than reading did.
fn Work.walk_again(
  self,
  progress: Progress,
  from: Bookmark,
  checksum: u32,
  length: StepPoints,
) -> Walk {
  Walk(@track, from, checksum, min(from.lines_passed() + length, progress.line_count()))
}

// Returns whether such a step has ended its pass, which then has to have found what reading found.
fn Work.end_walk(self, progress: Progress, walk: Walk) -> Bool {
  claim if succeeds and result { walk.place.index == progress.point_count }

  @track.check_unchanged()
  if walk.end < progress.line_count() { return false }
  if walk.place.index != progress.point_count or walk.checksum != progress.reading_checksum {
    fail Problem.changed
  }

  true
}
