// The working file of a job that chooses its distance: a record for each point, which has the
// length of its line and its rank.
import io
import ./choice { Line }
import ./geometry { Rank }
import ./job_files { Damaged }

pub const file_name = "ranks"

// The length leaves out the line feed, so that the longest fits in two bytes. No point's line is
// empty, so a block that the disk has lost doesn't read as records.
const record_size = 6
const rank_offset = 2

pub type RankFile { pub readonly file: io.File }

pub fn open(folder: io.Folder, create: Bool) -> RankFile {
  RankFile { file: folder.open_to_write(file_name, create: create) }
}

pub fn RankFile.cut_to(self, saved_count: Size) {
  job_files.cut_back(@file, saved_count * record_size)
}

pub fn RankFile.write(self, first: Size, lines: [Line]) {
  var records = List<u8>()
  for line in lines {
    records.put_le16(u16(line.size - 1))
    records.put_le32(u32(line.rank))
  }

  @file.write_at(first * record_size, records)
}

// A power cut can tear a rank. The step that was setting it is then taken again before any is read.
pub fn RankFile.set_rank(self, index: Size, rank: Rank) {
  @file.write_at(index * record_size + rank_offset, u32(rank).le_bytes())
}

pub fn RankFile.read(self, first: Size, count: Size) -> List<Line> {
  claim if succeeds { result.size == count }

  records = @file.read_exact(first * record_size, count * record_size) else fail @damaged()
  var lines = List<Line>()
  lines.reserve(count)
  for record in records.chunks(record_size) { lines.push(decode(record) else fail @damaged()) }
  lines
}

fn RankFile.damaged(self) -> Damaged { Damaged { file_name: @file.name } }

fn decode(record: [u8]) -> Line? {
  length = try record.le16(0)
  if length == 0 { return none }
  Line { size: Int(length) + 1, rank: try Rank.of(try record.le32(rank_offset)) }
}
