#!/usr/bin/env python3
# Runs the built program, $PROGRAM, on tracks that end in a gigabyte of zeros, as a logger's file
# can after a power cut. The zeros are a hole in the file, so they take no space.
import os
import subprocess
from pathlib import Path

for number, start, hint in [
    (1, "", ", and may lack its line feed"),
    (4, "time,x,y\na,0,0\nb,1,1\n", ""),
]:
    Path("track").write_text(start)
    os.truncate("track", 1 << 30)
    command = [os.environ["PROGRAM"], "run", "track", f"job{number}", "--within", "1"]
    run = subprocess.run(command, capture_output=True, text=True)
    assert run.returncode == 1, run
    assert run.stderr == f"brownout: line {number} is longer than 65536 bytes{hint}\n", run
