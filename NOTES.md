# Notes

## Rules that must always hold
1. A job's answer depends on its own track and options alone, wherever the kills and power cuts fell,
   and whatever becomes of its folder's name. That covers the published track, byte for byte and ties
   included, the distance chosen for `--max-bytes`, and the refusal if nothing fits.
2. Every dropped point lies within the chosen distance of the published track, and both endpoints
   stay. With `--max-bytes`, that's the distance in the summary.
3. No step starts until its note is on the disk, so every death in a step is counted. A step that
   keeps dying gets shorter, down to a single point, and a saved step makes the next one longer.
4. If the power lasts long enough for one point, the job advances. Nothing that a run has to do
   in one go grows with the track, with a run of skipped lines or with `--max-bytes`, and saved work
   isn't done again. That doesn't cover the file system's own work in first syncing the track, or in
   removing working files.
5. Nobody ever sees half a published track, or one that mixes two tracks or two distances.
6. A published track never has more bytes than `--max-bytes`, and no smaller allowed distance would
   have fitted. It's exactly what a plain job with the chosen distance would publish.
7. The published track, and any chosen distance or size needed, are exactly those of the same track
   without its skipped lines, its unfinished last line and the zeros at the starts of its lines after
   the header, unless a line is too long. So a good track may be cut off anywhere after its header.
8. A line with a position, or half of one, is never skipped, and the count of skipped lines is exact.
   A line with a badly closed quoted column is never skipped or published.

## Other rules

### Distances
- Distance is to the segment between two kept points, and not to the endless line through them.
- A point at exactly the chosen distance is dropped. No position is rounded.
- Of equally far points, the one whose place among the points is nearest to halfway between those of
  the segment's ends is kept, or the earlier of two. A point that's farther by any amount wins.

### Lines
- Points are taken in the file's order. The time column is copied, and never read.
- White space is what may surround a number: spaces, tabs, carriage returns and form feeds. An x or
  y of `""` isn't empty, so it stops the job.
- A line with more columns than the header is bad even with no position, since its x and y may have
  shifted.
- Any white space may come before or after a column's quotes, so a quote after a tab begins a quoted
  column. Quotes can't hold a line feed.
- The limit on a line counts any line feed, and holds for an unfinished line too.
- A track that isn't empty but has no line feed is refused. Only 65,536 bytes are searched for one,
  so the message for any overlong first line mentions the line feed too.
- Line numbers count every line of the file, and have no commas, even in the summary.

### A track that changes
- A change to the track's size, its modification time or its first or last 4 KB is noticed at once.
  Any other is noticed by a checksum when the writing ends, unless it's to lines that were already
  written or ignored, or hadn't yet been read. The result is then one version's, whole. With
  `--max-bytes` the checksum is also compared before choosing, so a refusal is one version's too. The
  checksum leaves out the lines' leading zeros.
- A new job first syncs the track's bytes, so that its notes can't outlast them. A power cut before
  that may lose what the logger hadn't synced. The logger has to sync the track's name itself.

### Steps and deaths
- A job's first step is 1,000 points. Every job learns its pace afresh.
- A saved step makes the next one half as long again. A death halves it, or takes off a quarter if
  that run had saved something.
- A skipped line counts as one point toward a step's length, so it can add to a job's steps. The
  point that `status` and `--verbose` name stays the same through a run of them.
- Any signal that ends a step counts as a death. An error doesn't, unless it's in writing a note,
  which can leave the one before open. A run that dies before its first note isn't counted.

### Jobs and their folders
- A second run in the same folder waits for the first. `status` doesn't wait.
- A run keeps to the folder that had the name when it opened it, before its first note. It follows no
  link inside that folder.
- Giving an option's default outright doesn't change a job's options. The refusal of other options
  names the defaults too.
- Running a published job again changes nothing.
- A job that's too big removes its working files and keeps its notes, so that later runs can say the
  same. The size that it needs is the one at the greatest distance, and has commas, like other counts.
- A job from a build with other rules for ties or lines starts over by itself, and keeps its counts
  of steps and deaths. If its writing was over, or it had been found too big, its answer stays the
  old one, and only a new folder gives today's.
- A command that can't print its answer says so on standard error, if it can.
