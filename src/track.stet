// The track's file, which mustn't change during a job, and all that can be wrong with it.
import crc
import io
import system

// The shortest step still reads a whole line, so without a limit it might never fit in a spell of
// power, or in memory. This counts the line feed.
pub const max_line_bytes = 65_536

pub type Problem =
  | no_line_feed
  | bad_header
  | position_in_header
  | bad_line(Size)
  | extra_columns(Size)
  | bad_quote(Size)
  | long_line(Size)
  | changed

pub Problem is Shown {
  fn text(self) -> LogLine {
    match self {
      :no_line_feed => "the track has no line feed, and every line must end in one"
      :bad_header => "the track's first line must begin with the columns time,x,y"
      :position_in_header => "line 1 has a column that would pass as an x or y, but the track's first line must begin with the columns time,x,y and have only names"
      :bad_line(number) => "line {number}: expected time,x,y in metres from -10000000 to 10000000, with at most two decimals"
      :extra_columns(number) => "line {number} has more columns than the header"
      :bad_quote(number) =>
        "line {number} has a quoted column that doesn't end with its closing quote"
      :long_line(1) => "line 1 is longer than {max_line_bytes} bytes, and may lack its line feed"
      :long_line(number) => "line {number} is longer than {max_line_bytes} bytes"
      :changed => "the track isn't the one that this job began with, so use a new folder"
    }
  }
}

// What can be learned about a track without reading it all. A collar may have no clock, which
// makes its files' times alike, so this also has a checksum of both ends.
pub data Fingerprint { size: Size, modified: system.FileTime, ends_checksum: u32 }

const sampled_bytes = 4096

pub type Track { file: io.File, pub readonly fingerprint: Fingerprint }

pub fn open(path: Path) -> Track {
  // Opening a pipe would wait for its writer, and a pipe can't be resumed anyway.
  if io.stat(path) is some(stat) and stat.kind is not :file { fail io.error(path, :not_file) }

  file = io.open(path)
  fingerprint = fingerprint_of(file)
  Track { file, fingerprint }
}

fn fingerprint_of(file: io.File) -> Fingerprint {
  size = file.size()
  sample_size = min(size, sampled_bytes)
  head = file.read_exact(0, sample_size) else fail Problem.changed
  tail = file.read_exact(size - sample_size, sample_size) else fail Problem.changed
  ends_checksum = crc.crc32c(crc.crc32c(0, head), tail)
  Fingerprint { size, modified: file.stat().modified, ends_checksum }
}

// Makes the track's bytes durable, which its logger may not have done. Its name is left to the
// logger, since the program's limits don't reach the track's folder.
pub fn Track.sync(self) {
  // A disk that's read-only, or that has no syncs, has nothing waiting to be saved.
  @file.sync() catch io.Error { reason: :read_only | :invalid | :unsupported, .. } {}
}

pub fn Track.check_unchanged(self) {
  if fingerprint_of(@file) != @fingerprint { fail Problem.changed }
}

pub fn Track.reader(self, offset: Size) -> io.Reader { @file.reader(at: offset) }

// Whether its last line was left without a line feed.
pub fn Track.has_unfinished_line(self) -> Bool {
  if @fingerprint.size == 0 { return false }
  last_byte = @file.read_exact(@fingerprint.size - 1, 1) else fail Problem.changed
  last_byte != ['\n']
}
