#!/usr/bin/env python3
# Times the built program, $PROGRAM, on a wandering track of a million points. Choosing a distance
# may take four times as long as a plain job with --within 0, and takes about one and a half.
import math
import os
import random
import shutil
import subprocess
import time

rng = random.Random(1)
x = y = heading = 0.0
with open("track", "w") as track:
    track.write("time,x,y\n")
    for index in range(1_000_000):
        heading += rng.uniform(-0.5, 0.5)
        x += 5 * math.cos(heading)
        y += 5 * math.sin(heading)
        track.write(f"{index},{x:.2f},{y:.2f}\n")


def seconds(options):
    start = time.monotonic()
    subprocess.run([os.environ["PROGRAM"], "run", "track", "job"] + options.split(), check=True)
    taken = time.monotonic() - start
    shutil.rmtree("job")
    return taken


# The jobs take turns, and each one's best time counts, since the machine may be busy.
jobs = ["--within 0", "--max-bytes 2000", "--max-bytes 2000000"]
rounds = [[seconds(options) for options in jobs] for _ in range(3)]
plain, *fitted = map(min, zip(*rounds))
assert max(fitted) <= 4 * plain, rounds
