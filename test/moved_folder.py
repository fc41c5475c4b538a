#!/usr/bin/env python3
# Pauses the built program, $PROGRAM, in mid-job, moves or removes its folder, and starts another job
# under the old name. Both runs then go on at once.
import math
import os
import shutil
import signal
import subprocess
from pathlib import Path

lines = (f"{t},{5 * t},{500 * math.sin(t / 10):.2f}\n" for t in range(100_000))
Path("track").write_text("time,x,y\n" + "".join(lines))


def command(folder, within):
    return [os.environ["PROGRAM"], "run", "track", folder, "--within", within]


def finish(folder, within):
    subprocess.run(command(folder, within), check=True)
    return Path(folder, "simplified.csv").read_bytes()


def start_searching(within):
    run = subprocess.Popen(command("job", within) + ["--verbose"], stderr=subprocess.PIPE, text=True)
    assert any("searching" in line for line in run.stderr)
    return run


def exit_code(run):
    run.communicate()
    return run.returncode


fine, coarse = finish("fine", "0"), finish("coarse", "100")
for is_removed in [False, True]:
    first = start_searching("0")
    first.send_signal(signal.SIGSTOP)
    try:
        os.rename("job", "old")
        if is_removed:
            shutil.rmtree("old")
        second = start_searching("100")
    finally:
        first.send_signal(signal.SIGCONT)

    codes = exit_code(first), exit_code(second)
    assert codes == (1 if is_removed else 0, 0), codes
    assert finish("job", "100") == coarse
    shutil.rmtree("job")
    if not is_removed:
        assert finish("old", "0") == fine
        shutil.rmtree("old")
