// A test that says `with job` gets an empty disk, on which to take a job's steps or runs directly.
import system { FakeDisk }

with Fs, Disk, FileInfo, FileControl = FakeDisk.new()
