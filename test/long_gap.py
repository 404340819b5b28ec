#!/usr/bin/env python3
# Checks the longest sheet that --csv can print, which has every day from 1900 to 9999.
import os
import subprocess
import time
from datetime import date

FIRST, LAST = date(1900, 1, 1), date(9999, 12, 31)

with open("curve.csv", "w") as file:
    file.write("date,target (af),lower\n01-01,12000,11000\n")
with open("edits.csv", "w") as file:
    file.write(f"action,date,storage\nenter,{FIRST},12000\nenter,{LAST},5\n")
open("empty.mbox", "w").close()

started = time.monotonic()
command = [os.environ["PROGRAM"], "empty.mbox", "curve.csv", "--edits", "edits.csv", "--csv"]
with open("days.csv", "wb") as file:
    run = subprocess.run(command, stdout=file, stderr=subprocess.PIPE)
print(f"the sheet took {time.monotonic() - started:.1f} s")
assert run.returncode == 1, run.stderr

with open("days.csv", newline="", encoding="utf-8") as rows:
    assert next(rows).startswith("date,")
    assert next(rows) == f"{FIRST},12000.0,12000.0,11000.0,0.0,,,entered,no\n"
    for day in range(FIRST.toordinal() + 1, LAST.toordinal()):
        assert next(rows) == f"{date.fromordinal(day)},,12000.0,11000.0,,,,missing,\n"
    assert list(rows) == [f"{LAST},5.0,12000.0,11000.0,-11995.0,,,entered,yes\n"]
