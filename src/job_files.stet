// What a job's own files share, which are its notes, points, ranks and draft.
import io

// One of the job's own files doesn't hold what the job saved in it.
pub data Damaged { file_name: Text }

pub Damaged is Shown {
  fn text(self) -> LogLine { "{@file_name} is damaged, so start again in a new folder" }
}

// Returns the size of a file, which mustn't have lost any of the bytes that were saved in it.
pub fn checked_size(file: io.File, saved_size: Size) -> Size {
  size = file.size()
  if size < saved_size { fail Damaged { file_name: file.name } }
  size
}

// Removes whatever a step that died added to a file. Overwriting it wouldn't do, since space that a
// file gained before a failed sync can stay lost until it's cut off.
pub fn cut_back(file: io.File, saved_size: Size) {
  if checked_size(file, saved_size) > saved_size { file.resize(saved_size) }
}

// Each write so far has been followed by a sync of the file that it went to.
pub spec fn are_writes_synced() -> Bool {
  after io.File.write_at(written, _, _) returned _ {
    any io.File.sync(synced) returned _ { synced.name == written.name }
  }
}
