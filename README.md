# brownout

A solar tracking collar may get only moments of power in which to reduce an animal's positions to a
short upload. This Linux program does that job, and can be killed at any moment. It keeps the point
farthest from a straight line, again and again (Douglas-Peucker), in steps that it saves as it goes.
A note left before each step shows whether that step died, so it shortens its steps after deaths and
lengthens them after successes.

## Simplifying a track

Build the program, write a track, and drop the points that lie within 5 m of what's left:

    $ stet release -o out/brownout
    $ cat > track.csv <<END
    time,x,y
    06:00,0,0
    06:05,40,1
    06:10,80,0
    06:15,82,30
    06:20,80,60
    END
    $ out/brownout run track.csv job --within 5
    kept 3 of 5 points, after 4 steps and 0 deaths
    $ cat job/simplified.csv
    time,x,y
    06:00,0,0
    06:10,80,0
    06:20,80,60

Each job needs a new or empty folder, here `job`. The result has the header and the lines that stay,
and appears whole or not at all. The track mustn't change until then, even by growing, so the logger
has to move on to a new file first.

### Fitting an upload

Give `--max-bytes` a budget from 1 to 1000000000, and the job chooses the smallest distance, in whole
centimetres, whose result fits. It chooses between `--finest`, which is 0 if left out, and `--within`,
which is then 10000000.

    $ out/brownout run track.csv upload --max-bytes 50
    kept 3 of 5 points within 2.00 m, in 42 of 50 bytes, after 0 deaths
    $ out/brownout run track.csv tiny --max-bytes 20
    brownout: too big: needs at least 31 bytes

### When the power fails

Run the same command at every boot, and upload the result once a run exits with 0. To watch that,
give a long track 20 ms at a time, or longer on a slow disk:

    awk 'BEGIN { print "time,x,y"; for (t = 0; t < 1000000; t++) {
      a += rand() - 0.5; x += 5 * cos(a); y += 5 * sin(a); printf "%d,%.2f,%.2f\n", t, x, y } }' > long.csv
    while timeout -s KILL 0.02 out/brownout run long.csv long --within 100; [ $? = 137 ]; do
      out/brownout status long
    done

`status` says how far the job has got, how often it has died and how long its next step is, and
`run --verbose` says the same before every step. A spell of power only has to cover a start, one
point and about five syncs.

### Failures that another boot won't cure

A run exits with 2 for a wrong command line, and with 1 for any other failure. A full or failing disk
may recover, but these come back at every boot, and only the message tells them apart:

- The track has a bad line or header. Mend it, and use a new folder.
- The track is too big for its budget. Allow more bytes or a greater distance, in a new folder.
- The track or the options aren't those that the job began with. Use a new folder.
- A new job's folder isn't empty, or one of the job's files is damaged. Use a new folder.
- The result has been taken away. A job never publishes twice.

A `run` that can't print, as when its log is full, exits as it otherwise would. `status` exits with 0
once it has described a job, even one that's too big, and with 1 if it can't, or can't print.

## What a track may hold

- **It's CSV whose header begins `time,x,y`.** x and y are metres on a flat grid such as UTM, so
  latitude and longitude have to be projected first. They have up to two decimals, and lie within
  10,000 km of zero.
- **The header has only names.** One with a column that would pass as an x or y is refused, since it
  has probably run into a fix. Names like `temp2` and `"2"` are fine.
- **A line has up to 65,536 bytes,** and no more columns than the header. It may have fewer.
- **Every line ends with a line feed.** Whatever follows the last one is ignored, even if it looks
  whole, and the summary names that line.
- **A column with a comma needs double quotes.** One that begins with a quote has to end with its
  closing one, white space aside, even in a missed fix or the header. `""` inside quotes doesn't close
  them, and a quote elsewhere, as in `5" snow`, is plain text.
- **Missed fixes and blank lines are skipped,** and the summary counts them. A missed fix has both its
  x and y columns, with at most white space in them, as in `06:05,,`. Any other line without a
  position, such as `3,50,` or `3,`, is bad, and the job stops and names it.
- **Zero bytes at the start of a line** after the header, which a power cut can leave, are no part of
  it, except that they count toward its 65,536. Zeros anywhere else are ordinary bytes, so in an x or
  y or before the header they stop the job.

## Limits

- **Not every torn line can be noticed.** Tears and stray commas are only sure to give no false
  position if the header is whole, every line has all its columns, missed fixes too, and the logger
  never follows a torn line with a bare line ending. Under a header of five columns, say,
  `101,512350.5,46` running into `102,,` looks like a good line, and is taken as it stands.
- **A torn quote can swallow the next fix,** if a column of that fix's plain text ends with a quote.
  `2,,,"no f` running into `3,50,20,5"` looks like a good missed fix, and is skipped.
- **Some tracks are slow.** If the farthest point is always near one end, as in a widening zigzag or
  in steady straight travel, the time grows with the square of the track's length. For a job with
  `--max-bytes`, the remedy is `--finest`. With x = t and y = t/3 to two decimals, 200,000 points took
  76 s to fit 2,000 bytes, and 0.04 s with `--finest 0.02`.
- **Other tracks take seconds.** On a development machine, ten million wandering points took 4 s and
  14 MB of memory, or 11 to 20 s with `--max-bytes`. A resting animal's ten million took 10 s.
- **A job needs room.** Until it ends, its folder holds 9 bytes for each point, or 15 with
  `--max-bytes`, besides 8 KB of notes and the result.
- **The disk is trusted** to keep what was synced, to leave each byte either old or new when a write
  is cut off, and to rename a file safely. So changed bytes in a job's files can go unnoticed, and FAT
  isn't supported. No real collar or real power cut has been tried.

## What's proved, and what's only tested

The proofs cover one step or one run at a time. They can't see the disk, so they suppose that reads
give back the track and what earlier steps saved. SPEC.md makes three promises:

1. **The finished track is identical wherever the kills fell.** It's proved that a step of any length,
   saved or not, leaves the search on course for the points that Douglas-Peucker keeps in one go, and
   that writing adds just the header and those points' lines, in order. That the steps add up to the
   same published bytes is only tested, with kills, power cuts, torn writes and disk faults on a
   simulated machine, and by killing the built program.
2. **Every dropped point lies within the chosen distance, and both endpoints stay.** This is proved of
   the points that the search keeps. So is the rule that ties go to the middle, by the program's own
   measure of distance. That this measure picks the truly farthest point, and keeps no near one, is
   only tested.
3. **A step that keeps dying is reduced, down to a single point.** It's proved that no step starts
   until its note is synced, that a note left open counts as one death and shortens the next step, and
   that twenty deaths in a row leave a single point. A saved step is proved to lengthen the next, up to
   a million points. That steps settle at a length that uses the power well is only tested.

These are proved too:

- A step reads no more than its note announced, besides the header and the ends of the stretches that
  it searches. A saved one does that much, or finishes its stage or pass. Of a search, it's only proved
  that a generous bound on the work left falls by that much, so that it ends.
- A job with a budget chooses the smallest allowed distance that fits, and only gives up if none does.
- Each whole line is counted once, as a point or as skipped, and loses only its leading zeros. By the
  program's own parsing, no line with an x or y is skipped, and a badly closed quote after the header
  stops the job.
- A step only succeeds once the bytes that it wrote are synced, and nothing is published until the
  writing is over.
- No step is taken with other options than the job began with, or on a track with another
  fingerprint (its size, time and ends). A command opens its folder at most once.

The rest is only tested, much of it against a plain model of the whole job:

- Lines are parsed, skipped or refused as this page says, and each step resumes at the right byte.
- Notes, and the sizes and distances stored for a budget, read back as they were saved. The names of a
  job's files survive a power cut.
- A changed track never gives a mixed result, and a working file that's cut short never a partial one.
- Two runs in one folder take turns. A run whose folder is moved finishes under the new name, and one
  whose folder is removed exits with 1. Neither disturbs a new job under the old name.
- Jobs from earlier builds carry on or start over, as NOTES.md says.
- A short run reads only a few blocks, and a resting animal's track takes work in proportion to
  n log n. On a million wandering points, a job with a budget takes at most four times as long as one
  with `--within 0`.
- The options, summaries and exit codes are as this page gives them.

Some things are checked on every run instead. The notes have to match their checksums, and each pass
over the track has to see the same lines. A result mustn't have been cut short, and with a budget it
has to have exactly the size that was chosen.

`stet prove --thorough` checks the proofs, and `stet test --thorough --scripts` runs the tests. Those
in src/rules/ have a file for each rule. To read the code, start with src/job.stet and src/steps.stet.
