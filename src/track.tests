import file_details
import system { FakeDisk }

test "a track that's edited is noticed" with Fs, Disk, FileInfo, FileControl = FakeDisk.new() {
  io.save("track", "time,x,y\na,1,2\n")
  track = open("track")
  track.check_unchanged()

  io.open_to_write("track").write_at(each(11, 15), "7")
  expect track.check_unchanged() fails Problem.changed
}

test "a folder isn't a track" with Fs, Disk, FileInfo, FileControl = FakeDisk.new() {
  io.make_folders("track")
  expect open("track") fails io.Error { reason: :not_file, .. }
}

type Edit = head | tail | size | time

test "each part of the fingerprint notices an edit that the others miss"
    with Fs, Disk, FileInfo, FileControl = FakeDisk.new() {
  io.save("track", "0".repeat(20_000))
  track = open("track")
  file = io.open_to_write("track")
  var modified = track.fingerprint.modified
  match each(Edit.all) {
    :head => file.write_at(4095, "7")
    :tail => file.write_at(20_000 - 4096, "7")
    :size => file.add("0")
    :time => modified = system.FileTime.from_seconds(1)
  }

  file_details.set_times("track", modified, modified)
  expect track.check_unchanged() fails Problem.changed
}

test "a track on a disk that takes no syncs is fine, but one on a failing disk isn't"
    with Fs, Disk, FileInfo, FileControl = FakeDisk.new() {
  io.save("track", "time,x,y\n")
  track = open("track")
  Disk.sync_yielding.answer_next(:failed(each(:read_only, :invalid, :unsupported)))
  track.sync()

  Disk.failing_syncs = 1
  expect track.sync() fails io.Error { reason: :other, .. }
}
