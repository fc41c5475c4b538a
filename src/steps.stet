// The work itself, cut into steps of at most a given number of points. A skipped line counts as
// one toward that, or a long run of them might never fit in a spell of power.
//
// A step syncs what it wrote before it returns the progress that relies on it. Each byte that it
// writes depends only on the track and the job's options, so a step that died can be taken again at
// any other length, and whatever it left behind is cut off, written again or already right.
part steps_fit, steps_fit_proof, steps_proof, steps_read, steps_search, steps_write

import io
import ./choice {
  Choice, Line, Question, Trial, bytes_kept, is_block_of, is_chosen_so_far, is_right,
}
import ./columns
import ./draft { Draft }
import ./feed { Feed }
import ./geometry { Point, Tolerance }
import ./job_files { Damaged, are_writes_synced }
import ./lines { Bookmark }
import ./options { Budget, Options }
import ./pace { StepPoints, block_points }
import ./points { PointFile }
import ./ranking { Ranking, first_rank, is_rank, is_ranked_so_far, is_ranking_of }
import ./ranks { RankFile }
import ./search { Search, is_kept, is_on_course, is_search_of, is_to_come, stays }
import ./track { Problem, Track }
import ./walk { Walk }

// A job goes through these in order. Without a budget, it goes straight from reading to searching.
// If nothing fits its budget, it goes from choosing to the last two, which have the size it needs.
pub type Stage =
  | reading(Bookmark)         // checking the track's lines, and storing their points
  | measuring(Bookmark, u32)  // storing the lines' sizes, with a checksum of the lines so far
  | ranking(Ranking)          // storing the least tolerance that drops each point
  | choosing(Choice)          // finding the least tolerance whose result fits
  | searching(Search)         // marking the points that stay
  | writing(Bookmark, Size)   // copying their lines to the draft, which has this many bytes
  | publishing                // giving the draft its final name
  | published
  | giving_up(Size)  // removing the working files
  | too_big(Size)

pub fn Stage.is_final(self) -> Bool { self is :published | :too_big(_) }

pub data Progress {
  stage: Stage = :reading(Bookmark {}),
  point_count: Size = 0,          // points read so far
  skipped_count: Size = 0,        // lines that reading has skipped so far
  kept_count: Size = 0,           // points written so far
  result_size: Size = 0,          // the draft's bytes, once the writing is over
  unfinished_line: Size? = none,  // the number of a last line that reading ignored
  header_size: Size = 0,          // the header's bytes, once they've been measured
  chosen: Trial? = none,          // the tolerance that fits the budget, once it's been chosen

  // Reading and writing each go through every line. They only saw the same track if these agree.
  reading_checksum: u32 = 0,
  writing_checksum: u32 = 0,
}

// The whole lines after the header that have been read.
fn Progress.line_count(self) -> Int { @point_count + @skipped_count }

// This is a later stage than `earlier`, or it's `count` lines or points further on in the same one.
spec fn Stage.is_ahead_of(self, earlier: Stage, count: Int) -> Bool {
  match (earlier, self) {
    (:reading(from), :reading(to)) => to.lines_passed() == from.lines_passed() + count
    (:reading(_), :measuring(_, _) | :searching(_)) => true
    (:measuring(from, _), :measuring(to, _)) => to.lines_passed() == from.lines_passed() + count
    (:measuring(_, _), :ranking(_)) => true
    (:ranking(from), :ranking(to)) => to.search.work_left() <= from.search.work_left() - count
    (:ranking(_), :choosing(_)) => true
    (:choosing(from), :choosing(to)) => to.is_ahead_of(from, count)
    (:choosing(_), :searching(_) | :giving_up(_)) => true
    (:searching(from), :searching(to)) => to.work_left() <= from.work_left() - count
    (:searching(_), :writing(_, _)) => true
    (:writing(from, _), :writing(to, _)) => to.lines_passed() == from.lines_passed() + count
    (:writing(_, _), :publishing) => true
    (:publishing, :published) | (:giving_up(_), :too_big(_)) => true
    else => false
  }
}

pub data Work { track: Track, options: Options, folder: io.Folder }

pub fn Work.take_step(self, progress: Progress, length: StepPoints) -> Progress {
  // A step that succeeds does all the points that its note announced, or finishes its stage.
  claim if succeeds and not progress.stage.is_final() {
    result.stage.is_ahead_of(progress.stage, length)
  }

  // It reads no more than that, besides the header and the two ends of each span that it searches.
  claim lines.read_stripped.calls.size <= length and lines.read_header.calls.size <= 1
  claim points_read() + marks_read() + ranks_read() <= length
    and PointFile.point.calls.size <= 2 * length
  claim before io.Reader.read_until(_, _, max_bytes) { max_bytes <= 65_536 }

  // A step only succeeds after a sync of each file that it wrote, and has no other way to write.
  claim if succeeds { are_writes_synced() }
  claim never uses files except [
    files.read,
    io.Folder.open_to_write,
    io.File.write_at,
    io.File.sync,
    job_files.cut_back,
    Work.publish,
    Work.remove_working_files,
  ]

  // Lines are numbered in the order that they're read, from the bookmark on. A skipped line takes
  // no index, so each point has the one that it would if those lines were deleted.
  claim before lines.read_stripped(_, place) {
    progress.stage is :reading(from) | :measuring(from, _) | :writing(from, _)
      and Track.reader(offset: from.offset) called
      and place.index == from.index + lines.read_stripped.calls.size - skipped_in_step(progress)
      and place.skipped == from.skipped + skipped_in_step(progress)
  }

  // The next step of the same pass carries on with that numbering.
  claim if succeeds {
    match (progress.stage, result.stage) {
      (:reading(from), :reading(to))
        | (:measuring(from, _), :measuring(to, _))
        | (:writing(from, _), :writing(to, _)) =>
          to.skipped == from.skipped + skipped_in_step(progress)
      else => true
    }
  }

  // Reading counts each whole line once, as skipped or else as a point.
  claim if succeeds and progress.stage is :reading(from) {
    result.skipped_count == from.skipped + lines.skipped_read()
      and result.line_count() == from.lines_passed() + lines.lines_read()
  }

  // A step that read the track only succeeds if the track passed its check afterward.
  claim if succeeds {
    after io.Reader.read_until(_, _, _) returned _ { Track.check_unchanged returned _ }
  }

  // Nothing is published until the writing is over.
  claim before Work.publish(_, size) {
    progress.stage is :publishing | :published and size == progress.result_size
  }

  // No working file is removed until then, unless the job has given up.
  claim before Work.remove_working_files(_) {
    progress.stage is :publishing | :published | :giving_up(_) | :too_big(_)
  }

  // Once the track has been read, its counts stay as they are.
  claim if succeeds and progress.stage is not :reading(_) {
    result.point_count == progress.point_count and result.skipped_count == progress.skipped_count
  }

  // Only measuring sets the header's size, and only choosing sets the tolerance to search with.
  claim if succeeds and progress.stage is not :measuring(_, _) {
    result.header_size == progress.header_size
  }

  claim if succeeds and progress.stage is not :choosing(_) { result.chosen == progress.chosen }

  // A draft that's over the budget never gets as far as publishing.
  claim if succeeds and @options is :fitted(budget) and progress.keeps_to(budget) {
    result.keeps_to(budget)
  }

  // A step of the search keeps it on course. Even one that dies only marks points that the saved
  // search would have gone on to find.
  claim if succeeds and progress.stage is :searching(from) {
    has_kept_course(from, result.stage, @search_tolerance(progress))
  }

  claim before PointFile.keep(_, index) {
    progress.stage is :searching(from) and every all: List<Point> {
      if reads_gave_points(all) and is_search_of(from, all, @search_tolerance(progress)) {
        is_to_come(from, all, @search_tolerance(progress), index)
      }
    }
  }

  // A step of writing adds just the header, the endpoints and the marked points, in order, from
  // where the last one stopped.
  claim before Draft.save(output) {
    progress.stage is :writing(from, draft_size)
      and output.start == draft_size
      and is_part_of_result(
        output.added,
        from,
        from.index + lines.read_stripped.calls.size - skipped_in_step(progress),
        progress,
      )
      and lines.read_stripped.calls.size
        == (progress.line_count() - from.lines_passed()).clamp(0, length)
  }

  claim if succeeds and progress.stage is :writing(from, _) {
    last Draft.save returned size
      and if result.stage is :writing(_, noted_size) {
        noted_size == size
      } else {
        from.index + lines.read_stripped.calls.size - skipped_in_step(progress)
            == progress.point_count
          and result.result_size == size
      }
  }

  match progress.stage {
    :reading(from) => @read_points(progress, from, length)
    :measuring(from, checksum) => @measure_lines(progress, from, checksum, length)
    :ranking(ranking) => Progress { ..progress, stage: @rank_points(progress, ranking, length) }
    :choosing(choice) => @choose(progress, choice, length)
    :searching(search) => Progress {
      ..progress,
      stage: @search_points(search, @search_tolerance(progress), length),
    }
    :writing(from, draft_size) => @write_points(progress, from, draft_size, length)
    :publishing | :published => {
      @publish(progress.result_size)
      Progress { ..progress, stage: :published }
    }
    :giving_up(size) | :too_big(size) => {
      @remove_working_files()
      Progress { ..progress, stage: :too_big(size) }
    }
  }
}

// Starts a step of measuring or writing, which goes no further than reading did.
fn Work.walk_again(
  self,
  progress: Progress,
  from: Bookmark,
  checksum: u32,
  length: StepPoints,
) -> Walk {
  Walk(@track, from, checksum, min(from.lines_passed() + length, progress.line_count()))
}

// Returns whether such a step has ended its pass, which then has to have found what reading found.
fn Work.end_walk(self, progress: Progress, walk: Walk) -> Bool {
  claim if succeeds and result { walk.place.index == progress.point_count }

  @track.check_unchanged()
  if walk.end < progress.line_count() { return false }
  if walk.place.index != progress.point_count or walk.checksum != progress.reading_checksum {
    fail Problem.changed
  }

  true
}
