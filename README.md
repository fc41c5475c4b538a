# brownout

Simplifies an animal's track on a collar that only gets moments of power. It keeps the point
farthest from a straight line, again and again (Douglas-Peucker), in steps that it saves as it goes,
even halfway through a search. Run the same command at every boot, until it exits with 0, or says
that the track is too big.

## Running it

Build it with `stet release -o out/brownout`. Then make up a track, and give it 20 ms at a time:

    awk 'BEGIN { print "time,x,y"; for (t = 0; t < 1000000; t++) {
      a += rand() - 0.5; x += 5 * cos(a); y += 5 * sin(a); printf "%d,%.2f,%.2f\n", t, x, y } }' > track.csv
    until timeout -s KILL 0.02 out/brownout run track.csv job --within 100; do
      out/brownout status job
    done

On a slow disk, allow it longer. `status` shows how often it has died and how long its next step is,
and `run --verbose` shows the same before every step:

    stopped after 11 steps and 1 death: up to 65,115 points, reading from point 171,602
    stopped after 13 steps and 2 deaths: up to 109,884 points, reading from point 334,391

- **The track** is CSV whose header begins `time,x,y`. x and y are metres on a flat grid such as
  UTM, with up to two decimals and within 10,000 km of zero. `--within` is in metres too.
  A line can have up to 65,536 bytes, and no more columns than the header. It may have fewer.
- **The header has only names.** One with a column that would pass as an x or y is refused, since it
  has probably run into a fix. Names like `temp2` and `"2"` are fine.
- **A column that begins with a double quote has to end with its closing one,** white space aside.
  Otherwise the job stops and names the line, even a missed fix or the header. `""` inside quotes
  doesn't close them, and a quote elsewhere, as in `5" snow`, is plain text.
- **Missed fixes and blank lines are skipped.** A missed fix has both its x and y columns, with at
  most white space in them, as in `06:05,,`. The result is that of the track without those lines, and
  the summary adds `; skipped 2 lines`, say. Any other bad line, such as `3,50,` or `3,`, stops the job.
- **Zero bytes at the start of a whole line** after the header, which a power cut can leave, are no
  part of it. They aren't published, and count toward no size but the limit on a line. A whole line of
  only zeros is blank. Zeros anywhere else are ordinary bytes, and not white space: in the time or a
  further column they're published and counted, and in an x or y or before the header they stop the job.
- **The logger has to end every line** with a line feed. Whatever follows the last one is ignored,
  even if it looks whole, and the summary then ends with `; ignored unfinished line 4`, say.
- **Not every torn line can be noticed.** Tears and stray commas are only sure to give no false
  position if the header is whole, every line has all its columns, missed fixes too, and the logger
  never follows a torn line with a bare line ending. Under a header of five columns, say,
  `101,512350.5,46` running into `102,,` looks like a good line, and is taken as it stands.
- **The result** is `job/simplified.csv`: the header and the lines that stay, with any other columns.
  It appears whole or not at all. Each job needs a new or empty folder.
- **A job's folder can be moved,** even during a run, which then finishes under the new name. If it's
  removed before the job is done, the run exits with 1. Neither disturbs a new job under the old name.
- **Exit codes** are 0 once it's published, 1 for an error or a track that's too big, and 2 for a
  wrong command line. They're the same for a `run` that can't print, as when its log is full. A
  `status` that can't print exits with 1.
- **Until it ends,** a job's folder holds 9 bytes for each point, or 15 with `--max-bytes`, besides
  8 KB of notes and the result.

## Fitting an upload

    brownout run TRACK FOLDER --max-bytes N [--finest METRES] [--within METRES]

This chooses the smallest distance, in whole centimetres, whose result has at most N bytes, and
publishes just what a plain job with that `--within` would. N is from 1 to 1000000000, and every byte
of the result counts. The distance is at least `--finest`, which is 0 if left out, and at most
`--within`, which is then 10000000.

    kept 82 of 1,000,000 points within 2872.54 m, in 1,990 of 2,000 bytes, after 91 deaths

If nothing fits, nothing is published. That run and every later one exit with 1 and say
`too big: needs at least 47 bytes`, which is the size at the greatest distance. `status` says the
same, and exits with 0.

After reading the track, such a job *measures* its lines, and *ranks* each point by the least distance
that drops it, in one search at `--finest`. It *chooses* in at most six passes over the ranks, and
then searches and writes as a plain job does. All of that is done in the same saved steps.

A million wandering points took 1.2 s to fit 2,000 bytes and 1.3 s to fit 2,000,000, where a plain job
with `--within 0` took 1.0 s. Ten million took 11 to 20 s, and no more memory than a plain job.
Ranking takes as long as a plain search at `--finest`, however small N is, so raising that saves power.

## How it keeps advancing

Before each step it syncs a note of where it is and how many points it will try. A note that's still
open at the next start means that the step died. A saved step makes the next one half as long again,
up to a million points. A death halves it, or takes off a quarter if that run had saved something.

Reading the track and writing the result are done in steps too, and a run starts by reading only a
few blocks. So a spell of power only has to cover a start, one point and about five syncs. A skipped
line counts as one point toward a step's length, so that holds in a long run of them too.

On a development machine, ten million points took 4 s and 14 MB of memory, or 7 s when killed every
20 ms. Of equally far points it keeps the one nearest the middle, so a resting animal whose positions
hop about a coarse grid is quick too: 0.2 s for 200,000 points, and 10 s for ten million. As with any
Douglas-Peucker, a track whose farthest point is always near one end, such as a widening zigzag,
takes time in proportion to the square of its length.

## What's proved

The proofs are about the calls that the program makes, one step or one run at a time. They can't see
the disk, so they suppose that reads give back the track's points and lines, and what earlier steps
saved. That the steps add up to a finished job, across real kills, is only tested.

Below, a *span* is the stretch between two kept points, a *mark* records that a point stays, and the
*draft* is the result before it's published. A job is *on course* if finishing it from there would
give the same answer as doing it all in one go.

- **The same points stay, wherever the kills fall.** Each step of the search, of any length, keeps
  it on course for the points that Douglas-Peucker keeps in one go. A step that dies only leaves
  marks that would have been made anyway. Both endpoints stay, and every dropped point is within the
  distance of the segment between the kept points on either side.
- **Ties go to the middle.** By the program's own measure of distance, no point in a span is farther
  than the one that's kept. Of those that are as far, none is nearer the middle, or as near and earlier.
- **The kept points are the ones that are written.** Reading stores each point that it reads, under
  its index. Writing adds the header, the endpoints' lines and the marked lines to the draft, in
  order, and no others. Nothing is published until the writing is over.
- **A skipped line is counted, and takes no point's place.** A step of reading counts each whole line
  once, as a point or as skipped, and fails at a line that's neither. By the program's own parsing,
  neither the x nor the y of a skipped line is a coordinate. Points are numbered, measured and written
  as if the skipped lines had been deleted.
- **A badly closed quote stops the reading.** A step of reading fails at a line after the header that
  has one, by the program's own parsing, even if it would otherwise be skipped.
- **A line loses its leading zeros, and nothing else.** Reading, measuring and writing all get each
  line after the header from its first byte that isn't zero.
- **The smallest distance that fits is chosen, wherever the kills fall.** Measuring stores the size
  of each point's line. Ranking stays on course to say just which points a plain job keeps, at every
  distance from `--finest` up, and a step that dies only sets ranks that will be set again. Choosing
  stays on course for the smallest allowed distance whose result fits. It only gives up if none
  fits, and then gives the size at the greatest distance. The search uses the chosen distance, so the
  rules above hold for that.
- **A saved step advances the job.** It does as many lines or points as its note announced, or
  finishes its stage or a pass of choosing. For searching and ranking, the proof only shows that a
  generous bound on the work left falls by that many, so they end, but a step might do fewer.
- **A step is no longer than announced.** It reads no more lines or points than its note said,
  besides the header and the ends of its spans, and no line of more than 65,536 bytes.
- **Deaths set the pace.** A run counts an open note as exactly one death, and shortens the next
  step. A saved step lengthens it, and the note after an error does neither. Steps stay between one
  point and a million, and twenty deaths in a row leave a single point.
- **Work is synced before it counts.** No step starts until its note has been written and synced,
  without overwriting the note before. A step only succeeds after a sync of each file that it wrote
  bytes to. That the files' names survive a power cut too, the result's included, is only tested.
- **A note stays small.** At most 56 spans are ever waiting to be searched.
- **A job keeps to its notes' track and options.** No step is taken unless the distances, the limit and
  the track's fingerprint (its size, time and ends) are those in the notes. A step that reads lines
  checks the fingerprint again afterward. That this notices a changed track is only tested.
- **A command opens its folder at most once,** and reaches the job's files only through that. Its
  only other use of the folder's name is to make the folder, if there are no notes under that name.

## What's only tested

- Parsing the track, finding its end, and resuming at the right byte of it. That a step opens the
  right files, cuts off what a dead step added, and gets the draft's buffer into its file. The whole
  program is compared with a plain model.
- That a track that's cut off anywhere after its header, or ends in rubbish, gives the result of its
  whole lines alone, and that one with no line feed is refused.
- That leading zeros change no result, distance or size needed, and count toward the limit on a line.
- That a run whose folder is moved or removed, before any of its file operations, finishes its own job
  or exits with 1, and leaves alone the job that takes the name.
- Just which lines are skipped, and the line numbers in messages. That across kills and power cuts,
  the count adds up, and the result, distance and size needed are those of the track without them.
- That a line with a stray comma, or a half-written one that runs into the next, never gives a
  position that wasn't logged. That's within the limit under "Not every torn line can be noticed".
  That a header with an x or y in it, or a badly closed quote, is refused.
- Just which quotes are badly closed, and that a line torn inside its quotes doesn't swallow the next
  fix. It still can if a column of that fix's plain text ends with a quote, as `5"` does.
- That the point that stays is really the farthest, and that no near one stays. The proofs use the
  program's own measure of distance, which is only proved never to call a far point near.
- That the work for n positions that hop at random about a small grid only grows as n log n.
- That sizes and ranks read back from their file, that choosing takes at most six passes, and that
  the spells of power that finish a plain job finish one with a limit. That a job with a limit takes
  at most four times as long as one with `--within 0`, on a million wandering points.
- The command line, its defaults and the summaries, and the exit codes when output is lost.
- That a job from a build with other rules for ties or lines starts over, unless it had been written
  or found too big, and keeps none of its old marks or lines.
- That notes read back, and that a note with the most waiting spans fits its 4 KB slot. It takes
  less than half.
- That the steps add up, across runs, to a job that finishes and publishes the same bytes, whole, or
  gives the same refusal. Tests mix kills, power cuts, torn writes and disk faults on a simulated
  machine, run two at once, and kill the built program on a track of 200,000 points.
- That the fingerprint notices a change to the track's size, time or ends, and that whatever else
  changes in it, the result never mixes two versions.
- That a job's notes never outlast its track's bytes in a power cut, and that no part of a result is
  published if a working file is cut short.
- That a short run reads few bytes, even in a long run of skipped lines or if the track ends in one
  of zeros, and that with spells of even length the steps settle where about half of the work that
  fits gets saved, or more.

## What's checked as it runs

Each run checks its notes' checksums, that a note fits its slot, and that the stored points are well
formed. Before it publishes, it checks that reading and writing saw as many points, and lines with
the same checksum, skipped ones included, and that the draft hasn't been cut short. With
`--max-bytes`, measuring has to see the same too, and the draft has to have exactly the size that was
chosen. So even a damaged rank can't take a result over its limit.

It trusts the disk to keep what was synced, to leave each byte either old or new when a write is cut
off, and to rename a file safely. FAT doesn't, so it isn't supported. No real collar or real power
cut has been tried.
