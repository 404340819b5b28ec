#!/usr/bin/env python3
# Sends a century of shuffled gauge mail, written by Python's mail library, through the built
# program, and compares the report and the --csv sheet with a plain model of the spec. Then it adds
# 30,000 edits.
import base64
import math
import os
import random
import re
import subprocess
import time
from datetime import date, datetime, timedelta
from email.mime.multipart import MIMEMultipart
from email.mime.text import MIMEText
from fractions import Fraction

rng = random.Random(1)
ONE_DAY = timedelta(days=1)
YEAR = [date(2000, 1, 1) + n * ONE_DAY for n in range(366)]


def line(start, end, step, steps):
    """Figures are in thousandths, and a half rounds up."""
    return math.floor(start + Fraction((end - start) * step, steps) + Fraction(1, 2))


def shown(thousandths):
    return f"{thousandths // 1000:,}.{thousandths % 1000:03}"


def exact(thousandths):
    return shown(thousandths).rstrip("0").rstrip(".")


def write_curve():
    points = {}
    for at in rng.sample(range(366), 12):
        target = rng.randrange(1_000_000, 2_000_000)
        points[at] = (target, target - rng.randrange(300_000))
    with open("curve.csv", "w") as file:
        file.write("date,target (af),lower\n")
        for at, (target, lower) in points.items():
            file.write(f'{YEAR[at]:%m-%d},"{shown(target)}","{shown(lower)}"\n')
    return points


def band_on(points, day):
    at = YEAR.index(day.replace(year=2000))
    back = next(n for n in range(366) if (at - n) % 366 in points)
    ahead = next(n for n in range(1, 367) if (at + n) % 366 in points)
    pairs = zip(points[(at - back) % 366], points[(at + ahead) % 366])
    return [line(a, b, back, back + ahead) for a, b in pairs]


def email_for(day, storage):
    text = f"Date: {day:%B %d, %Y}\nStorage: {shown(storage)} af\n"
    style = rng.randrange(4)
    if style == 0:
        return MIMEText(f"{text}\n> Date: {day}\n> Storage: 1\n")
    if style == 1:
        return MIMEText(f"Grüezi\n{text}", "plain", rng.choice(["utf-8", "iso-8859-1"]))
    if style == 2:
        return MIMEText(text.replace("\n", "<br>"), "html")
    sheet = MIMEText(f'Date,Storage\r\n{day},"{shown(storage)}"\r\n', "csv", "utf-8")
    sheet.add_header("Content-Disposition", "attachment", filename="gauge.csv")
    return MIMEMultipart(_subparts=[MIMEText("See attached."), sheet])


def write_mailbox():
    sent, day = [], date(1975, 1, 1)
    while day.year < 2075:
        for _ in range(rng.choice([1, 1, 1, 2, 3])):
            received = datetime(day.year, day.month, day.day, 9) + rng.randrange(3) * ONE_DAY
            sent.append((day, rng.randrange(700_000, 2_000_000), received))
        day += rng.choice([1] * 30 + [2, 3, 4, 5, 6]) * ONE_DAY
    rng.shuffle(sent)

    with open("gauges.mbox", "w") as file:
        for day, storage, received in sent:
            file.write(f"From ann@dam.example {received.ctime()}\n{email_for(day, storage)}\n\n")
        # One message of 40 MB, which has no reading.
        file.write("From bob@dam.example Mon Mar  1 08:00:00 2027\nContent-Type: image/jpeg\n")
        file.write("Content-Transfer-Encoding: base64\n\n")
        file.write(base64.encodebytes(bytes(30_000_000)).decode())
    return sent


def model(sent, entered, points):
    """Returns the table's rows, the days below the band, and the days that stay empty."""
    standing = {}
    for day, storage, received in sent:
        if day not in standing or received > standing[day][1]:
            standing[day] = (storage, received)
    standing.update((day, (storage, None)) for day, storage in entered.items())

    rows, low, empty = [], [], []
    for day in days_in(min(standing), max(standing)):
        back = next(n for n in range(99) if day - n * ONE_DAY in standing)
        ahead = next(n for n in range(99) if day + n * ONE_DAY in standing)
        if back + ahead - 1 > 3:
            empty.append(day)
            continue
        before, after = standing[day - back * ONE_DAY][0], standing[day + ahead * ONE_DAY][0]
        storage = line(before, after, back, back + ahead) if back else before
        target, lower = band_on(points, day)
        sign = "+" if storage > target else "-" if storage < target else ""
        notes = ["BELOW BAND"] * (storage < lower) + ["interpolated"] * (back > 0)
        notes += ["entered"] * (day in entered)
        figures = [shown(storage), shown(target), shown(lower), sign + shown(abs(storage - target))]
        rows.append(f"{day} {' '.join(figures)} {', '.join(notes)}".split())
        if storage < lower:
            low.append(day)
    return rows, low, empty


def conflicts_in(sent, entered):
    """Returns the two rows for each figure that was overruled, by day and then by receipt."""
    by_day = {}
    for day, storage, received in sent:
        by_day.setdefault(day, []).append((storage, received))

    def cells(storage, received):
        origin = f"ann@dam.example received {received.isoformat()}Z" if received else "entered"
        return f"{exact(storage)} {origin}"

    rows = []
    for day, readings in sorted(by_day.items()):
        kept = max(readings, key=lambda reading: reading[1])
        if day in entered:
            kept = (entered[day], None)
        seen = {kept[0]}
        for storage, received in sorted(readings, key=lambda reading: reading[1]):
            if storage not in seen:
                seen.add(storage)
                if day in entered:
                    verdict = "overruled"
                else:
                    verdict = "replaced" if received < kept[1] else "not later"
                rows += [f"{day} kept {cells(*kept)}", f"{verdict} {cells(storage, received)}"]
    return rows


def days_in(first, last):
    return [first + n * ONE_DAY for n in range((last - first).days + 1)]


def days_listed(section):
    days = []
    for row in section.splitlines()[1:]:
        ends = [date.fromisoformat(end) for end in re.findall(r"\d+-\d+-\d+", row)]
        span = days_in(ends[0], ends[-1])
        assert int(row.split()[-2]) == len(span), row
        days += span
    return days


def write_edits(sent):
    """Returns the mail that isn't struck, the entered storages, and the report's line for each row."""
    struck = rng.sample([(day, storage) for day, storage, _ in sent], 15_000)
    days = rng.sample(days_in(date(1974, 12, 1), date(2075, 2, 1)), 10_000)
    entered = {day: rng.randrange(700_000, 2_000_000) for day in days}
    rows = [
        (f'strike,{day},"{shown(storage)}"', f"struck {exact(storage)} for {day} from ann@dam.example")
        for day, storage in struck
    ]
    rows += [
        (f'enter,{day},"{shown(storage)}"', f"entered {exact(storage)} for {day}")
        for day, storage in entered.items()
    ]
    bob, received = "bob@dam.example", "2027-03-01T08:00:00Z"
    rows += [(f"dismiss,,,{bob},{received}", f"dismissed {bob} received {received}")] * 5_000
    rng.shuffle(rows)
    with open("edits.csv", "w") as file:
        file.write("action,date,storage,sender,received\n")
        file.writelines(f"{cells}\n" for cells, _ in rows)

    gone = set(struck)
    left = [mail for mail in sent if mail[:2] not in gone]
    return left, entered, [f"  row {at + 2}: {effect}" for at, (_, effect) in enumerate(rows)]


def model_sheet(rows, empty):
    """Takes the table's rows and the empty days from `model`."""
    lines = []
    for day, *words in rows:
        figures = [word.replace(",", "").lstrip("+") for word in words[:4]]
        source = next((word for word in words if word in ("entered", "interpolated")), "mailed")
        lines.append([day, *figures, "", "", source, "yes" if "BELOW" in words else "no"])
    for day in empty:
        band = [shown(figure).replace(",", "") for figure in band_on(points, day)]
        lines.append([str(day), "", *band, "", "", "", "missing", ""])
    headings = "date,storage (af),target,lower,vs target,rain,rain unit,source,below band\n"
    return headings + "".join(",".join(cells) + "\n" for cells in sorted(lines))


def run_program(options):
    started = time.monotonic()
    command = [os.environ["PROGRAM"], "gauges.mbox", "curve.csv", *options]
    run = subprocess.run(command, capture_output=True, encoding="utf-8")
    print(f"{' '.join(command[1:])} took {time.monotonic() - started:.1f} s")
    return run


def check_record(options, exit_code, sent, entered):
    """Returns the lines of the sections that follow the conflicts."""
    rows, low, empty = model(sent, entered, points)

    run = run_program(options)
    assert (run.returncode, run.stderr) == (exit_code, ""), run.stderr

    table, below, gaps, conflicts, *rest = run.stdout.split("\n\n")
    printed = [row.split() for row in table.splitlines()[2:] if "no readings" not in row]
    assert len(printed) == len(rows)
    for got, expected in zip(printed, rows):
        assert got == expected, (got, expected)
    assert below.startswith(f"Days below the lower band: {len(low)} of {len(rows)} ")
    assert low and days_listed(below) == low
    assert empty and days_listed(gaps) == empty
    overruled = conflicts_in(sent, entered)
    title, *listed = [" ".join(row.split()) for row in conflicts.splitlines()]
    assert title == f"Conflicting readings: {len(overruled) // 2}", title
    assert overruled and listed == overruled

    sheet = run_program([*options, "--csv"])
    assert sheet.returncode == exit_code
    assert sheet.stdout == model_sheet(rows, empty)
    assert sheet.stderr == "\n\n".join(rest)
    return [section.splitlines() for section in rest]


points = write_curve()
sent = write_mailbox()
listing = ["  bob@dam.example  received 2027-03-01T08:00:00Z", "    no storage figure was found"]

rest = check_record([], 1, sent, {})
assert rest == [[f"Messages that couldn't be read in full: 1 of {len(sent) + 1}", *listing]], rest

left, entered, effects = write_edits(sent)
assert check_record(["--edits", "edits.csv"], 0, left, entered) == [
    [f"Messages that couldn't be read in full: 0 of {len(sent) + 1}"],
    ["Dismissed messages: 1", *listing],
    [f"Edits: {len(effects)}", *effects],
]
