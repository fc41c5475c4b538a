# Reviews

## 2027-01-08, at 2eafba8

### Bug: a torn line or a stray comma can publish a position that was never logged
README.md says that "a line with a stray comma, or a half-written one that runs into the next, never
gives a position that wasn't logged". It does, with no warning, when a line has fewer columns than
the header. NOTES.md allows such lines, and a missed fix such as `06:05,,` is often one.

Here the logger died after `101,512350.5,46`, and next wrote the missed fix `102,,`:

    time,x,y,sats,volts
    100,512340.5,4649776.25,7,3.1
    101,512350.5,46102,,
    103,512370.5,4649780,7,3.1

- **Right answer:** `run track.csv job --within 10` doesn't publish y = 46102, by the rule above. With
  the header `time,x,y`, a tear like this stops the job and names the line.
- **What it did:** it exited with 0, said `kept 3 of 3 points, after 4 steps and 0 deaths`, and
  published line 3, which is 4,600 km from the animal.

The same happens under `time,x,y,note`, with lines that leave out the note:
- `101,51` runs into `102,512360.5,4649780`, and is published at x = 51102, y = 512360.5.
- `06:05,512350,5,4649780`, with a comma for the decimal point, is published at y = 5.

Each of these lines could also be a good one, byte for byte, so the owner may have to choose between
this rule and the freedom to leave columns out.

### For the owner to decide
I saw each of these. They follow README.md or NOTES.md, but could hurt a user.
1. **Steady travel can take minutes.** README.md warns of quadratic time, but its only example is a
   widening zigzag. Plainer tracks of 200,000 points do it too, where a wandering one takes 0.3 s:
   - A straight walk, with x = t and y = t/3 to two decimals, took 122 s with `--max-bytes 2000`, to
     keep two points within 0.01 m. With `--finest 0.02` it kept the same two in 0.07 s. Is 0 the
     right default for `--finest`?
   - A walk due east on a 10 m grid, with x = 10t and y at random 0, 10 or 20, starting at y = 0 and
     ending at y = 10, took 47 s with `--within 5`. At 50,000 points it took 4 s.
2. **A torn quoted column swallows the next fix.** Under `time,x,y,note`, `2,,,"no f` runs into
   `3,50,20,"ok"`. The joined line is skipped as a missed fix, and the position is lost with only
   `skipped 1 line` to show for it. Should it stop the job?
3. **Damage from a brownout can still stop the upload for good.** One torn line in mid-track does
   (`3,51` running into `4,100,0`), and so do more than 65,536 zero bytes at the track's end, though
   fewer are ignored. Should these be passed over too?
4. **Exit code 0 doesn't vouch for the result's bytes.** After I emptied a published simplified.csv,
   a repeated run still exited with 0 and said `kept 3 of 3 points`. Zeros written over the start of
   a plain job's draft, between runs, were published. Is trusting the disk this far still wanted?

### What else I tried, and found right
- 7,190 random jobs against an independent model in exact fractions, with 10,000 kills among them:
  many ties, closed loops, the grid's corners, runs of skipped lines, unfinished lines, and limits and
  distances within one unit of an edge. Results, distances, counts and refusals all agreed.
- A kill, and a full disk, at each write, sync, open, rename and removal of a plain job, of one with
  a limit and of one that's too big. Each then finished with the same result.
- Changing, growing or replacing the track, blanking or filling in a fix, and cutting each working
  file short, at each of a job's first 17 steps. None gave a mixed or partial result.
- Odd numbers, quotes, white space and line endings; lines of 65,535 to 65,537 bytes; links, pipes,
  odd paths and file times; a result as the next job's track; six other signals; and two runs at once.

I didn't try real power cuts, or jobs begun by older builds.

## 2027-01-08, a second review, at 6d301a5

The code hasn't changed since the review above, so its bug and its questions stand.

### Bug: if a running job's folder is moved aside and its name is used again, two jobs get mixed
A wrong track is then published with exit 0, against rules 2 and 6 in NOTES.md. Here someone starts a
job, moves it aside without ending its run, and starts one with another distance. STOP and CONT only
fix the timing, and this gave the same result ten times out of ten:

    awk 'BEGIN { print "time,x,y"; for (t = 0; t < 200000; t++)
      printf "%d,%.2f,%.2f\n", t, 5 * t, 500 * sin(t / 10) }' > track.csv
    reach() { until brownout status job 2>&1 | grep -q "$1"; do :; done; }
    brownout run track.csv job --within 0 & first=$!
    reach 'after 1.. steps'; kill -STOP $first; mv job old
    brownout run track.csv job --within 100 &
    reach searching; kill -CONT $first; wait

- **Right answer:** the second job has a new folder, so it publishes 6,368 points, as it does alone.
  The first publishes its own 199,918 in `old`, or stops with an error.
- **What it did:** the first run exited with 0, said `kept 168,157 of 200,000 points`, and published
  that as `job/simplified.csv`. A dropped point is 27.9 m from it, under `--within 0`. The second run
  failed with `"job/points": no such file or folder`, and so does a repeat.

It happens with no signals too. With wandering tracks of 200,000 points, and the move at a random
moment:
- With one track, 44 of 100 results were neither job's. The `--within 100` run said `kept 27,028`,
  say, where 2,556 is right, and exited with 0.
- With two tracks, **both runs exited with 0, with no warning, and the result had 14,349 lines of one
  track and 811 of the other** (3 of 150 tries mixed them). In other tries the `--within 0` run exited
  with 0 and left a dropped point 5.8 km away.
- With `rm -rf job` in place of the move, nothing wrong was published in 260 tries, but 4 of the new
  jobs failed, as with `"job/notes" is damaged`.

### More ways to the first review's bug
These publish a position that wasn't logged, with exit 0, though every whole fix has all its columns.
So refusing short lines wouldn't be enough to keep README.md's rule.
- **A torn header.** `time,x,y,sa` runs into the first fix, `1,0,0,7`, and is taken as a header of
  seven columns. The first endpoint is lost without a word, and a later tear, `3,51` running into
  `4,520,0,7`, is published at x = 514, y = 520.
- **A tear and then a blank line.** Under `time,x,y`, `101,512350.5,46` followed by a blank line is
  published at y = 46. No reader could tell this from a good line, so README.md may need to say that
  a logger mustn't end a torn line when it restarts.

### For the owner to decide
1. **Zeros in mid-track can spoil or stop an upload.** A power cut can leave zeros at the track's end.
   If the logger then appends, they become part of the next line's time, and count as its bytes. A
   walk of 10,000 points with `--max-bytes 1960` keeps 93 within 134.08 m. With 4,096 zeros before its
   farthest point it kept 2 within 2554.14 m, and with them before its last it was `too big`.
2. **One line feed gets a file of carriage returns past its refusal.**
   `time,x,y,v\ra,0,0,1\rb,1,1,1\rc,2,2,1\r\n` is all taken as the header, and is published whole as
   `kept 0 of 0 points`, with exit 0. Should a header with a carriage return inside it be refused?
3. **A published job exits with 101 if it can't print its summary,** as with `>/dev/full` or `>&-`.
   README.md lists only 0, 1 and 2. A boot script that logs to a full disk would never see the 0 that
   it waits for before uploading.

### What else I tried, and found right
- 8,392 jobs on five older builds, killed at random writes and syncs and passed through up to three
  of them to today's. Each gave today's result, or the old one if its writing was over.
- 754 jobs with 12,316 modelled power cuts among 7,945 kills. I replayed the built program's system
  calls, lost or tore unsynced writes, undid unsynced changes of name, and ran it on what was left.
  Every result and refusal matched an unbroken run's, and no partial result was ever there.
- Four runs with three sets of options racing for one new folder, 200 times, with `status` polled
  throughout. One set won, the others were refused, and `status` never saw damage or a false death.
- Rests of 400,000 points on eight grids, circling and commuting, each in under a second, with and
  without `--max-bytes`. Steady weaving, as in the bug's track, took 4 s for 200,000 points.
- Too few file descriptors, a closed or full standard error, an empty environment, and options in
  other orders and spellings.

I didn't try real power cuts, or a user other than root.
