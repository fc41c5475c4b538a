// One run of a job: it finds the last note, and takes steps until the track is published or found
// too big, or the power goes.
import file_trees
import io
import system
import ./notes { Note, Notebook }
import ./options { Options }
import ./report
import ./steps { Work }
import ./track

pub type Refusal =
  | no_job
  | folder_in_use
  | other_options(Options)  // the ones that the job began with
  | too_big(Size)
  | result_gone

pub Refusal is Shown {
  fn text(self) -> LogLine {
    match self {
      :no_job => "no job has begun in that folder"
      :folder_in_use => "a new job needs an empty folder"
      :other_options(options) =>
        "this job began with {options}, so keep to that or use a new folder"
      :too_big(size) => system.unquoted_line(report.too_big(size))
      :result_gone => "this job has been published, but simplified.csv is no longer in its folder"
    }
  }
}

// Returns the last note, once the simplified track is in the folder.
pub fn run(
  track_path: Path,
  folder_path: Path,
  options: Options,
  is_verbose: Bool = false,
) -> Note {
  // No step is taken on a track, or with options, other than those in the job's notes.
  claim before Work.take_step(work, _, _) {
    any notes.open(_) returned found {
      found.latest.track == work.track.fingerprint and found.latest.options == work.options
    }
  }

  source = track.open(track_path)
  make_folder(folder_path)
  work = Work { track: source, options, folder: io.Folder.open_to_edit(folder_path) }

  // The kernel drops this lock when its holder dies. So an open note that's found under the lock
  // can't belong to a run that's still going.
  _lock = work.folder.lock()
  var notebook = open_notebook(work)
  if not notebook.latest.progress.stage.is_final() { take_steps(work, edit notebook, is_verbose) }

  if notebook.latest.progress.stage is :too_big(size) { fail Refusal.too_big(size) }
  if not work.folder.exists(steps.result_name) { fail Refusal.result_gone }
  notebook.latest
}

// A folder that has notes is already durable, so a later run saves that sync.
fn make_folder(path: Path) {
  if not io.exists("{path}/{notes.file_name}") { io.make_folders(path) }
}

fn open_notebook(work: Work) -> Notebook {
  if not work.folder.exists(notes.file_name) {
    // The job overwrites and removes files in its folder, so none may be anyone else's.
    if not work.folder.list_names().all(name => file_trees.is_unfinished(name)) {
      fail Refusal.folder_in_use
    }

    // Notes that outlasted their track in a power cut would be refused for ever.
    work.track.sync()
    notes.create(work.folder, Note { track: work.track.fingerprint, options: work.options })
  }

  notebook = notes.open(work.folder)
  found = notebook.latest
  if found.track != work.track.fingerprint { fail track.Problem.changed }
  if found.options != work.options { fail Refusal.other_options(found.options) }
  notebook
}

fn take_steps(work: Work, edit notebook: Notebook, is_verbose: Bool) {
  // No step starts until a note that announces that very step has been written.
  claim before Work.take_step(_, progress, length) {
    last Notebook.write(_, _, written) returned _
      and written.is_step_open
      and written.progress == progress
      and written.pace.points == length
  }

  // A run's first note accounts for the one that it found. Each later one saves the progress that
  // the last step returned, or withdraws a step that failed.
  claim before Notebook.write(book, _, next) {
    if Work.take_step never called {
      Notebook.write never called and next.resumes((old notebook).latest)
    } else if Work.take_step failed _ {
      next.withdraws(book.latest)
    } else {
      next.saves(book.latest) and last Work.take_step returned reached and next.progress == reached
    }
  }

  // No note changes the job's track or options, and only an error stops a run before the end.
  claim before Notebook.write(book, _, next) {
    next.track == book.latest.track and next.options == book.latest.options
  }

  claim if succeeds { notebook.latest.progress.stage.is_final() }

  var note = notebook.latest.as_found().opened()
  notebook.write(work.folder, note)
  while note.is_step_open {
    invariant notebook.latest == note and Work.take_step never failed

    if is_verbose { io.print_error(report.next_step(note)) }
    progress = work.take_step(note.progress, note.pace.points) catch e {
      notebook.write(work.folder, note.withdrawn()) catch lost {
        Log.line("brownout: the next run may count this error as a death: {lost}")
      }

      fail e
    }

    note = note.after_step(progress)
    notebook.write(work.folder, note)
  }
}

pub data Status { note: Note, is_running: Bool }

// Changes nothing, and doesn't wait for a run to end.
pub fn status(path: Path) -> Status {
  folder = io.Folder.open_to_read(path) catch io.Error { reason: :missing | :not_folder, .. } {
    fail Refusal.no_job
  }

  if not folder.exists(notes.file_name) { fail Refusal.no_job }
  _lock = folder.lock(0s, shared: true) catch io.Error { reason: :busy, .. } {
    return Status { note: notes.read_latest(folder), is_running: true }
  }

  Status { note: notes.read_latest(folder).as_found(), is_running: false }
}
