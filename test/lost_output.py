#!/usr/bin/env python3
# Runs the built program, $PROGRAM, with output that's full, closed or a pipe with no reader.
import os
import subprocess
from pathlib import Path

Path("track").write_text("time,x,y\na,0,0\nb,1,1\n")
reader, unread = os.pipe()
os.close(reader)

for job, redirect in enumerate([">/dev/full", ">/dev/full 2>&1", ">&-", ">&- 2>&-", "", "2>&1"]):
    for arguments, expected in [
        (f"run track job{job} --within 1 --verbose", 0),
        (f"run track job{job} --within 1", 0),
        (f"status job{job}", 1),
        (f"run track big{job} --max-bytes 1", 1),
        (f"status big{job}", 1),
        (f"run track job{job}", 2),
        ("run --help", 0),
        ("status --help", 1),
    ]:
        run = subprocess.run(f'"$PROGRAM" {arguments} {redirect}', shell=True, stdout=unread)
        assert run.returncode == expected, run

    assert Path(f"job{job}/simplified.csv").read_text() == Path("track").read_text()
