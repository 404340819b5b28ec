#!/usr/bin/env python3
# Sends sheets of many rows through the built program, with a very long text wherever one could be
# repeated for each row. The report has to stay in proportion to the mail.
import os
import subprocess
from datetime import date, timedelta

ROWS = 1_000
LONG = "x" * 20_000


def mail(cells, sender="ann", name="g", storage="storage", rain="rain"):
    rows = "".join(f"{date(2026, 3, 1) - timedelta(days=n)},{cells}\n" for n in range(ROWS))
    return (
        f"From - Mon Mar  2 08:00:00 2026\nFrom: {sender}@dam.example\n"
        f"Content-Type: text/csv; name={name}.csv\n\ndate,{storage},{rain}\n{rows}\n"
    )


def check(mailbox):
    with open("gauges.mbox", "w") as file:
        file.write(mailbox)
    command = [os.environ["PROGRAM"], "gauges.mbox", "curve.csv"]
    result = subprocess.run(command, capture_output=True, encoding="utf-8")
    assert result.stderr == "", result.stderr
    assert len(result.stdout) < 50 * len(mailbox), (len(mailbox), len(result.stdout))
    return result


with open("curve.csv", "w") as file:
    file.write("date,target (af),lower\n01-01,12000,11000\n")

wide = check(mail("5,1", rain=f"rain ({LONG})"))
assert wide.returncode == 1
assert wide.stdout.count("its rainfall isn't in a form that's read") == 1
assert f"Days below the lower band: {ROWS} of {ROWS}\n" in wide.stdout

# Each text is tried in a sheet whose rows are read, are refused, and are overruled by another's.
for long in [
    {"sender": LONG},
    {"name": LONG},
    {"storage": f"storage ({LONG})"},
    {"rain": f"rain ({LONG})"},
]:
    for cells in ["5,1", "5,wet", "low,1"]:
        check(mail(cells, **long))
        check(mail(cells, **long) + mail("6,1"))
        check(mail("6,1") + mail(cells, **long))

# The longest address that mail allows is shown whole.
longest = "a" * (254 - len("@dam.example"))
assert f"  {longest}@dam.example  " in check(mail("low,1", sender=longest)).stdout
