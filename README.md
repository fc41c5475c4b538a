# brownout

Simplifies an animal's track on a collar that only gets moments of power. It keeps the point
farthest from a straight line, again and again (Douglas-Peucker), in steps that it saves as it goes,
even halfway through a search. Run the same command at every boot, until it exits with 0.

## Running it

Build it with `stet release -o out/brownout`. Then make up a track, and give it 20 ms at a time:

    awk 'BEGIN { print "time,x,y"; for (t = 0; t < 1000000; t++) {
      a += rand() - 0.5; x += 5 * cos(a); y += 5 * sin(a); printf "%d,%.2f,%.2f\n", t, x, y } }' > track.csv
    until timeout -s KILL 0.02 out/brownout run track.csv job --within 100; do
      out/brownout status job
    done

On a slow disk, allow it longer. `status` shows how often it has died and how long its next step is,
and `run --verbose` shows the same before every step:

    stopped after 11 steps and 1 death: up to 65,115 points, reading from point 171,602
    stopped after 13 steps and 2 deaths: up to 109,884 points, reading from point 334,391

- **The track** is CSV whose header begins `time,x,y`. x and y are metres on a flat grid such as
  UTM, with up to two decimals and within 10,000 km of zero. `--within` is in metres too.
  A line can have up to 65,536 bytes.
- **The result** is `job/simplified.csv`: the header and the lines that stay, with any other columns.
  It appears whole or not at all. Each job needs a new or empty folder.
- **Exit codes** are 0 once it's published, 1 for an error and 2 for a wrong command line.

## How it keeps advancing

Before each step it syncs a note of where it is and how many points it will try. A note that's still
open at the next start means that the step died. A saved step makes the next one half as long again,
up to a million points. A death halves it, or takes off a quarter if that run had saved something.

Reading the track and writing the result are done in steps too, and a run starts by reading only a
few blocks. So a spell of power only has to cover a start, one point and about five syncs.

On a development machine, ten million points took 4 s and 14 MB of memory, or 7 s when killed every
20 ms. As with any Douglas-Peucker, a long, even zigzag that's wider than the distance takes time in
proportion to the square of its length.

## What's proved

- The search keeps the same points, however it's cut into steps and wherever it's set back to its
  last save. Both endpoints stay, and every dropped point is within the distance of the segment
  between the kept points on either side. This is proved of the real search, with a list in place of
  the disk (src/search_proof.stet).
- The rule for a step's length shortens it after every death and lengthens it after every save,
  between one point and a million. Twenty deaths in a row always leave a single point.
- No step starts until its note has been written and synced, and a step that writes only succeeds
  after a sync.

## What's only tested

- Parsing the track, storing and reading back points and notes, and copying the kept lines. The whole
  program is compared with a plain model.
- That a job finishes, counts its deaths, applies the rule above and publishes the same bytes. Tests
  cut the power, tear writes and fail the disk on a simulated machine, run two at once, and kill the
  built program on a track of 200,000 points.
- That a short run reads little, and that with spells of even length the steps settle where about
  half of the work that fits gets saved, or more.

Each run checks its notes' checksums, and that the track and the distance are the job's own. It
trusts the disk to keep what was synced, and not to damage the bytes beside a write that's cut off.
No real collar or real power cut has been tried.
