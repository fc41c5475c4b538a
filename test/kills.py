#!/usr/bin/env python3
# Kills the built program, $PROGRAM, over and over on a long track at real coordinates. The result
# has to equal an undisturbed run's, and is measured against the distance in exact fractions.
# It does that for a plain job, and for one that chooses its distance, and then with missed fixes.
import math
import os
import random
import re
import subprocess
import time
from fractions import Fraction
from pathlib import Path

PROGRAM = os.environ["PROGRAM"]
POINT_COUNT = 200_000
WITHIN_CENTIMETRES = 2000
MAX_BYTES = 100_000

rng = random.Random(1)


def wander():
    """Yields positions in centimetres, as on a UTM grid."""
    x, y, heading = 50_000_000, 460_000_000, 0.0
    for _ in range(POINT_COUNT):
        heading += rng.uniform(-0.5, 0.5)
        x += round(500 * math.cos(heading))
        y += round(500 * math.sin(heading))
        yield x, y


def within(centimetres):
    return ["--within", f"{centimetres / 100:.2f}"]


def command(folder, options):
    return [PROGRAM, "run", "track", folder] + options


def status(folder):
    return subprocess.check_output([PROGRAM, "status", folder], text=True)


def run_and_kill(folder, options):
    """Kills a run soon after one of its first steps begins, however fast this machine is."""
    with subprocess.Popen(command(folder, options) + ["--verbose"], stderr=subprocess.PIPE) as run:
        for _ in range(rng.randint(1, 3)):
            run.stderr.readline()
        time.sleep(rng.uniform(0, 0.002))
        run.kill()
    assert run.returncode in (0, -9), run.returncode


def is_within(point, start, end, centimetres):
    dx, dy = end[0] - start[0], end[1] - start[1]
    px, py = point[0] - start[0], point[1] - start[1]
    share = min(max(Fraction(px * dx + py * dy, dx * dx + dy * dy or 1), 0), 1)
    return (px - share * dx) ** 2 + (py - share * dy) ** 2 <= centimetres**2


points = list(wander())
lines = [f"{index},{x / 100:.2f},{y / 100:.2f}\n" for index, (x, y) in enumerate(points)]
Path("track").write_text("time,x,y\n" + "".join(lines))


def run_calmly(folder, options):
    """Returns the summary and the result."""
    summary = subprocess.check_output(command(folder, options), text=True)
    return summary, Path(folder, "simplified.csv").read_text()


def kill_until_published(folder, options, expected):
    result = Path(folder, "simplified.csv")
    deaths = 0
    while True:
        run_and_kill(folder, options)
        assert not result.exists() or result.read_text() == expected
        report = status(folder)
        if report.startswith("published"):
            break
        deaths += 1
        assert f" and {deaths:,} death" in report, (deaths, report)
        assert deaths < 5000, "the job isn't advancing"

    assert deaths > 0 and result.read_text() == expected
    print(report, end="")
    return report


def check_distance(result, centimetres):
    kept_lines = result.splitlines(keepends=True)[1:]
    kept = [int(line.split(",")[0]) for line in kept_lines]
    assert kept_lines == [lines[index] for index in kept]
    assert kept[0] == 0 and kept[-1] == POINT_COUNT - 1 and len(kept) < POINT_COUNT / 10
    for first, last in zip(kept, kept[1:]):
        assert first < last
        for point in points[first + 1 : last]:
            assert is_within(point, points[first], points[last], centimetres), (point, first, last)


_, expected = run_calmly("calm", within(WITHIN_CENTIMETRES))
kill_until_published("killed", within(WITHIN_CENTIMETRES), expected)
check_distance(expected, WITHIN_CENTIMETRES)

budget = ["--max-bytes", str(MAX_BYTES)]
summary, expected = run_calmly("calm-fit", budget)
report = kill_until_published("killed-fit", budget, expected)
assert report.startswith("published: " + summary.removesuffix("0 deaths\n")), (report, summary)

chosen = int(re.search(r"within (\d+\.\d\d) m", summary)[1].replace(".", ""))
check_distance(expected, chosen)
assert run_calmly("chosen", within(chosen))[1] == expected
assert len(expected) <= MAX_BYTES < len(run_calmly("finer", within(chosen - 1))[1])

# The same track with missed fixes and blank lines, alone and in long runs, gives the same results.
gaps = [rng.choice(["", "", "t,,\n", "\r\n"]) for _ in lines]
gaps[0] = gaps[POINT_COUNT // 2] = gaps[-1] = "t,,\n" * 50_000
Path("track").write_text("time,x,y\n" + "".join(line + gap for line, gap in zip(lines, gaps)))
skipped = "".join(gaps).count("\n")
for calm, options in [("calm", within(WITHIN_CENTIMETRES)), ("calm-fit", budget)]:
    report = kill_until_published(f"{calm}-gaps", options, Path(calm, "simplified.csv").read_text())
    assert report.split("after")[0] == status(calm).split("after")[0], report
    assert report.endswith(f"; skipped {skipped:,} lines\n"), report
