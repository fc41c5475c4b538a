# Reviews

## 2027-01-08, at 2eafba8

### Bug: a torn line or a stray comma can publish a position that was never logged
README.md says that "a line with a stray comma, or a half-written one that runs into the next, never
gives a position that wasn't logged". It does, with no warning, when a line has fewer columns than
the header. NOTES.md allows such lines, and a missed fix such as `06:05,,` is often one.

Here the logger died after `101,512350.5,46`, and next wrote the missed fix `102,,`:

    time,x,y,sats,volts
    100,512340.5,4649776.25,7,3.1
    101,512350.5,46102,,
    103,512370.5,4649780,7,3.1

- **Right answer:** `run track.csv job --within 10` doesn't publish y = 46102, by the rule above. With
  the header `time,x,y`, a tear like this stops the job and names the line.
- **What it did:** it exited with 0, said `kept 3 of 3 points, after 4 steps and 0 deaths`, and
  published line 3, which is 4,600 km from the animal.

The same happens under `time,x,y,note`, with lines that leave out the note:
- `101,51` runs into `102,512360.5,4649780`, and is published at x = 51102, y = 512360.5.
- `06:05,512350,5,4649780`, with a comma for the decimal point, is published at y = 5.

Each of these lines could also be a good one, byte for byte, so the owner may have to choose between
this rule and the freedom to leave columns out.

### For the owner to decide
I saw each of these. They follow README.md or NOTES.md, but could hurt a user.
1. **Steady travel can take minutes.** README.md warns of quadratic time, but its only example is a
   widening zigzag. Plainer tracks of 200,000 points do it too, where a wandering one takes 0.3 s:
   - A straight walk, with x = t and y = t/3 to two decimals, took 122 s with `--max-bytes 2000`, to
     keep two points within 0.01 m. With `--finest 0.02` it kept the same two in 0.07 s. Is 0 the
     right default for `--finest`?
   - A walk due east on a 10 m grid, with x = 10t and y at random 0, 10 or 20, starting at y = 0 and
     ending at y = 10, took 47 s with `--within 5`. At 50,000 points it took 4 s.
2. **A torn quoted column swallows the next fix.** Under `time,x,y,note`, `2,,,"no f` runs into
   `3,50,20,"ok"`. The joined line is skipped as a missed fix, and the position is lost with only
   `skipped 1 line` to show for it. Should it stop the job?
3. **Damage from a brownout can still stop the upload for good.** One torn line in mid-track does
   (`3,51` running into `4,100,0`), and so do more than 65,536 zero bytes at the track's end, though
   fewer are ignored. Should these be passed over too?
4. **Exit code 0 doesn't vouch for the result's bytes.** After I emptied a published simplified.csv,
   a repeated run still exited with 0 and said `kept 3 of 3 points`. Zeros written over the start of
   a plain job's draft, between runs, were published. Is trusting the disk this far still wanted?

### What else I tried, and found right
- 7,190 random jobs against an independent model in exact fractions, with 10,000 kills among them:
  many ties, closed loops, the grid's corners, runs of skipped lines, unfinished lines, and limits and
  distances within one unit of an edge. Results, distances, counts and refusals all agreed.
- A kill, and a full disk, at each write, sync, open, rename and removal of a plain job, of one with
  a limit and of one that's too big. Each then finished with the same result.
- Changing, growing or replacing the track, blanking or filling in a fix, and cutting each working
  file short, at each of a job's first 17 steps. None gave a mixed or partial result.
- Odd numbers, quotes, white space and line endings; lines of 65,535 to 65,537 bytes; links, pipes,
  odd paths and file times; a result as the next job's track; six other signals; and two runs at once.

I didn't try real power cuts, or jobs begun by older builds.
