// The simplified track, while it's being written. Each step opens it, adds lines and saves them.
import io
import ./job_files

pub const file_name = "draft"

// At most this many bytes wait to be written, so that long lines don't pile up in memory.
const buffer_bytes = 65_536

pub type Draft {
  file: io.File,
  size: Size,
  pending: List<u8> = [],
  pub readonly start: ProofOnly<Size>,                       // the size when it was opened
  pub readonly added: ProofOnly<List<u8>> = proof_only([]),  // all that's been added since
}
  // What's pending is the part of `added` that `flush` hasn't written.
  claim @start <= @size and @size + @pending.size == @start + @added.size
  claim @pending == @added[@size - @start..]

// Carries on from the last save. A draft starts with its header, so only a new one has no bytes.
pub fn open(folder: io.Folder, saved_size: Size) -> Draft {
  file = folder.open_to_write(file_name, create: saved_size == 0)
  job_files.cut_back(file, saved_size)
  Draft { file, size: saved_size, start: proof_only(saved_size) }
}

// Every write so far has been to this draft, and `save` won't skip its sync.
pub spec fn Draft.will_sync_writes(self) -> Bool {
  every io.File.write_at(file, _, _) returned _ {
    file.name == @file.name and not @pending.is_empty()
  }
}

pub fn Draft.add_line(edit self, line: [u8]) {
  claim if succeeds {
    @start == old @start and @added == old @added + line + ['\n']
  }

  claim if succeeds { @will_sync_writes() and @file.name == old @file.name }
  claim if succeeds and line.size < buffer_bytes { @pending.size <= buffer_bytes }

  // Flushing first leaves something pending whenever there's something to sync.
  if @pending.size + line.size >= buffer_bytes { @flush() }
  @pending.extend(line)
  @pending.push('\n')
  @added = proof_only(@added + line + ['\n'])
}

// Makes the lines durable, and returns the draft's size.
pub fn Draft.save(edit self) -> Size {
  claim if succeeds { result == @size == @start + @added.size }
  claim @start == old @start and @added == old @added

  if not @pending.is_empty() {
    @flush()
    @file.sync()
  }

  @size
}

fn Draft.flush(edit self) {
  claim before io.File.write_at(_, at, written) { at == old @size and written == old @pending }
  claim if succeeds { io.File.write_at returned _ }

  @file.write_at(@size, @pending)
  @size += @pending.size
  @pending.clear()
}
