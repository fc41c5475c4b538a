# Notes

## Open questions
- Does a quote after a tab begin a quoted column? It does here, since the rule for quotes sets white
  space aside.
- A torn quote can be closed by a quote that ends the next line's plain text, as when `2,,,"no f` runs
  into `3,50,20,5"`. That's a good missed fix to any reader, so it's skipped. Is that acceptable?

## Rules that must always hold
1. The finished track is the same, ties included, byte for byte, wherever the kills and power cuts
   fell. So are the distance that a job chooses for `--max-bytes`, and its refusal if nothing fits.
2. Every dropped point lies within the chosen distance of the finished track, and both endpoints
   stay. With `--max-bytes`, that's the distance in the summary.
3. A step that keeps dying gets shorter, down to a single point, and a saved step makes the next
   one longer.
4. If the power lasts long enough for one point, the job advances. Nothing that a run has to do
   in one go grows with the track, with a run of skipped lines or with `--max-bytes`, and saved work
   isn't done again. That doesn't cover the file system's own work in first syncing the track, or in
   removing working files.
5. No step starts until its note is on the disk, so every death in a step is counted.
6. Nobody ever sees half a published track, or one that mixes two tracks or two distances.
7. Wherever after its header a good track is cut off, the result is that of its whole lines alone.
8. A published track never has more bytes than `--max-bytes`, and no smaller allowed distance would
   have fitted. It's exactly what a plain job with the chosen distance would publish.
9. The published track, and any chosen distance or size needed, are exactly those of the same track
   with its skipped lines deleted.
10. A line with a position, or half of one, is never skipped, and the count of skipped lines is exact.
11. A job's result depends on its own track and options alone, whatever becomes of its folder's name.
12. A line with a badly closed quoted column is never skipped or published.
13. The published track, and any chosen distance or size needed, are exactly those of the same track
    without the zeros at the starts of its lines after the header, unless they make a line too long.

## Other rules
- Positions are metres on a flat grid, so latitude and longitude have to be projected first.
- Distance is to the segment between two kept points, and not to the endless line through them.
- A line of more than 65,536 bytes, counting any line feed, stops the job, finished or not.
- The disk is trusted as README.md says, so changed bytes in a working file can go unnoticed. FAT
  isn't supported.
- A point at exactly the chosen distance is dropped.
- Of equally far points, the one whose place among the points is nearest to halfway between those of
  the segment's ends is kept, or the earlier of two. A point that's farther by any amount wins.
- Points are taken in the file's order. The time column is copied, and never read.
- Missed fixes and blank lines after the header are skipped. Any other line with no exact position
  stops the job, and its number is reported. No position is rounded.
- White space is what may surround a number: spaces, tabs, carriage returns and form feeds. An x or
  y of `""` isn't empty, so it stops the job.
- A skipped line counts as one point toward a step's length, so it can add to a job's steps. The
  point that `status` and `--verbose` name stays the same through a run of them.
- A line with more columns than the header is bad, even with no position, since its x and y may have
  shifted. It may have fewer. A comma in the time or in another column needs double quotes around
  that column, and quotes can't hold a line feed. Any white space may come before or after them.
- A track that isn't empty but has no line feed is refused. Only 65,536 bytes are searched for one,
  so the message for any overlong first line mentions the line feed too.
- Line numbers count every line of the file, and have no commas, even in the summary.
- The track mustn't change, even by growing, until the job is done, so the logger has to move on to
  a new file first. A change to its size, its modification time or its first or last 4 KB is
  noticed at once. Any other is noticed by a checksum when the writing ends, unless it's to lines
  that were already written or ignored, or hadn't yet been read. The result is then one version's,
  whole. With `--max-bytes` the checksum is also compared before choosing, so a refusal is too.
  The checksum leaves out the lines' leading zeros.
- A new job first syncs the track's bytes, so that its notes can't outlast them. A power cut before
  that may lose what the logger hadn't synced. The logger has to sync the track's name itself.
- A job's first step is 1,000 points. Every job learns its pace afresh.
- Any signal that ends a step counts as a death. An error doesn't, unless it's in writing a note,
  which can leave the one before open. A run that dies before its first note isn't counted.
- A second run in the same folder waits for the first. `status` doesn't wait.
- A run keeps to the folder that had the name when it opened it, before its first note. It follows no
  link inside that folder.
- A command that can't print its answer says so on standard error, if it can.
- Running a published job again changes nothing. If simplified.csv has been taken away, that's an
  error, and it isn't published again. So upload it after a run has exited with 0.
- A job from a build with other rules for ties or lines starts over by itself, and keeps its counts
  of steps and deaths. If its writing was over, or it had been found too big, its answer stays the
  old one, and only a new folder gives today's.
- A job keeps to its `--max-bytes`, `--finest` and `--within`. A run that changes one, or adds or
  drops the limit, is refused. Giving a default outright is no change, and the refusal names the
  defaults too.
- A job that's too big removes its working files and keeps its notes, so that later runs can say the
  same. The size that it needs has commas, like other counts.
- On a wandering track of a million points, a job with `--max-bytes` takes at most four times as
  long as a plain one with `--within 0`.
