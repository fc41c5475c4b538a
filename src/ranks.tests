import system { FakeDisk }
import ./job_files { here }
import ./geometry { top_rank }
import ./track { max_line_bytes }

with Fs, Disk, FileInfo, FileControl = FakeDisk.new()

const three: List<Line> = [
  Line { size: max_line_bytes, rank: top_rank },
  Line { size: 5, rank: 0 },
  Line { size: 257, rank: 785 },
]

test "lines read back, wherever the writes were cut" {
  cut = each(0..=3)
  stored = open(here(), create: true)
  stored.write(0, three[..cut])
  stored.write(cut, three[cut..])
  expect stored.read(0, 3) == three and stored.read(1, 2) == three[1..]
}

test "setting a rank changes nothing else, and mends one that's torn" (rank: Rank, torn: [u8; 4]) {
  stored = open(here(), create: true)
  stored.write(0, three)
  stored.file.write_at(record_size + rank_offset, torn)
  stored.set_rank(1, rank)
  expect stored.read(0, 3) == [three[0], Line { size: 5, rank }, three[2]]
}

test "a file that's cut short, zeroed or has an impossible rank is damaged" {
  stored = open(here(), create: true)
  stored.write(0, three)
  match each(0..3) {
    0 => stored.file.resize(17)
    1 => stored.file.write_at(record_size, [0; record_size])
    else => stored.file.write_at(rank_offset, [255; 4])
  }

  expect stored.read(0, 3) fails Damaged { .. }
}
