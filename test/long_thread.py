#!/usr/bin/env python3
# Sends one very long thread of undated replies, newest first, through the built program.
import os
import subprocess
import time
from datetime import datetime, timedelta

REPLIES = 40_000


def mail(number):
    sent = datetime(2026, 3, 1) + timedelta(seconds=number)
    answers = f"In-Reply-To: <{number - 1}@dam.example>\n" if number else ""
    return (
        f"From ann@dam.example {sent.ctime()}\nDate: {sent:%d %b %Y %H:%M:%S} +0000\n"
        f"Message-ID: <{number}@dam.example>\n{answers}\nStorage: {number}\n\n"
    )


def run(numbers):
    with open("gauges.mbox", "w") as file:
        file.writelines(mail(number) for number in numbers)
    started = time.monotonic()
    command = [os.environ["PROGRAM"], "gauges.mbox", "curve.csv"]
    result = subprocess.run(command, capture_output=True, encoding="utf-8")
    print(f"{len(numbers)} messages took {time.monotonic() - started:.1f} s")
    assert result.stderr == "", result.stderr
    return result


with open("curve.csv", "w") as file:
    file.write("date,target (af),lower\n01-01,12000,11000\n")

whole = run(range(REPLIES, -1, -1))
assert whole.returncode == 0
assert f"\n2026-03-01  {REPLIES:,}.0 " in whole.stdout
assert f"\nConflicting readings: {REPLIES}\n" in whole.stdout

# Without the message that began the thread, none of them counts.
headless = run(range(REPLIES, 0, -1))
assert headless.returncode == 1
assert headless.stdout.startswith("No readings were found.\n")
assert headless.stdout.count("it's a reply that names no day") == REPLIES
