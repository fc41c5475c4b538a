import system { FakeDisk }
import ./job_files { here }

with Fs, Disk, FileInfo, FileControl = FakeDisk.new()

test "saved lines outlast a power cut, wherever the buffer filled" {
  line = "x".repeat(each(0, buffer_bytes / 2 - 1, buffer_bytes - 2, buffer_bytes - 1))
  count = each(1..=3)
  var draft = open(here(), 0)
  for _ in 0..count { draft.add_line(line) }
  expect draft.save() == count * (line.size + 1)

  Disk.restart(each(0..4))
  expect io.read_text("draft") == "{line}\n".repeat(count)
}

test "long lines don't wait in memory for the save" {
  var draft = open(here(), 0)
  for count in 1..=10 {
    draft.add_line("x".repeat(29_999))
    expect count * 30_000 - Fs.files["draft"].size < 65_536
  }
}
