// The job's working copy of the track: a record of fixed size for each point, so that a step can
// start at any of them. A record is x, y and a mark that says whether the search has kept it.
import io
import ./geometry { Coordinate, Point, max_centimetres }
import ./job_files { Damaged }

pub const file_name = "points"

const record_size = 9
const mark_offset = 8

// Neither mark is 0, so a block that the disk has lost doesn't read as points.
const unkept_mark: u8 = '-'
const kept_mark: u8 = 'K'

// The record at this position in `records` is of this point, whether or not it's been kept.
spec fn has_point(records: [u8], position: Int, point: Point) -> Bool {
  records.le32(position * record_size) is some(x)
    and x == point.x + max_centimetres
    and records.le32(position * record_size + 4) is some(y)
    and y == point.y + max_centimetres
}

spec fn mark_at(records: [u8], position: Int) -> u8? {
  records.get(position * record_size + mark_offset)
}

pub type PointFile { pub readonly file: io.File }

pub fn open(folder: io.Folder, create: Bool) -> PointFile {
  PointFile { file: folder.open_to_write(file_name, create: create) }
}

pub fn PointFile.cut_to(self, saved_count: Size) {
  job_files.cut_back(@file, saved_count * record_size)
}

pub fn PointFile.write(self, first: Size, points: [Point]) {
  claim if succeeds { io.File.write_at returned _ }
  claim every io.File.write_at(file, _, _) returned _ { file.name == @file.name }
  claim before io.File.write_at(_, at, written) {
    at == first * record_size
      and written.size == points.size * record_size
      and every position, point in points {
        has_point(written, position, point) and mark_at(written, position) == unkept_mark
      }
  }

  var records = List<u8>()
  for done, point in points {
    invariant records.size == done * record_size

    records.put_le32(u32(point.x + max_centimetres))
    records.put_le32(u32(point.y + max_centimetres))
    records.push(unkept_mark)
  }

  @file.write_at(first * record_size, records)
}

pub fn PointFile.keep(self, index: Size) {
  // Only the mark is written, so a search never changes the points that it reads.
  claim if succeeds { io.File.write_at returned _ }
  claim before io.File.write_at(_, at, written) {
    at == index * record_size + mark_offset and written == [kept_mark]
  }

  @file.write_at(index * record_size + mark_offset, [kept_mark])
}

pub fn PointFile.read(self, first: Size, count: Size) -> List<Point> {
  claim if succeeds { result.size == count }
  claim if succeeds {
    any PointFile.read_records(_, from, _) returned found {
      from == first and every position, point in result { has_point(found, position, point) }
    }
  }

  records = @read_records(first, count)
  var points = List<Point>()
  points.reserve(count)
  for record in records.chunks(record_size) { points.push(decode(record) else fail @damaged()) }
  points
}

pub fn PointFile.point(self, index: Size) -> Point {
  claim if succeeds {
    any PointFile.read_records(_, from, _) returned found {
      from == index and has_point(found, 0, result)
    }
  }

  decode(@read_records(index, 1)) else fail @damaged()
}

// Returns whether each of these points has been kept.
pub fn PointFile.read_marks(self, first: Size, count: Size) -> List<Bool> {
  claim if succeeds { result.size == count }
  claim if succeeds {
    any PointFile.read_records(_, from, _) returned found {
      from == first and every position, is_marked in result {
        is_marked == (mark_at(found, position) == kept_mark)
      }
    }
  }

  records = @read_records(first, count)
  var marks = List<Bool>()
  for record in records.chunks(record_size) {
    if decode(record) is none { fail @damaged() }
    marks.push(record[mark_offset] == kept_mark)
  }

  marks
}

fn PointFile.read_records(self, first: Size, count: Size) -> List<u8> {
  claim never uses files except [files.read]
  claim every contents: List<u8> {
    if succeeds and count > 0 and io.holds(@file.name, contents) {
      (first + count) * record_size <= contents.size
        and result == contents[first * record_size..(first + count) * record_size]
    }
  }

  @file.read_exact(first * record_size, count * record_size) else fail @damaged()
}

fn PointFile.damaged(self) -> Damaged { Damaged { file_name: @file.name } }

fn decode(record: [u8]) -> Point? {
  mark = record[mark_offset]
  if mark != unkept_mark and mark != kept_mark { return none }
  Point {
    x: try Coordinate.of(Int(try record.le32(0)) - max_centimetres),
    y: try Coordinate.of(Int(try record.le32(4)) - max_centimetres),
  }
}
