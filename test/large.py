#!/usr/bin/env python3
# Runs the built program on ten years of five-minute records, each uploaded twice and out of order.
# Each check after the first adds a file of its own to those records.
import os
import random
import subprocess
from datetime import datetime, timedelta

NIGHTS = 3650
STEP = timedelta(minutes=5)

# Each day's steps begin at 22:00 UTC.
EVENINGS = [datetime(2020, 1, 1, 22) + timedelta(days=night) for night in range(NIGHTS)]


def at(evening, step):
    return f"{(evening + step * STEP).isoformat()}Z"


def write(name, lines):
    with open(name, "w") as file:
        file.writelines(f"{line}\n" for line in lines)


def state_at(step):
    """A day's first 96 steps are a night with 450 minutes of sleep."""
    if step in (20, 21, 22, 23):
        return "awake"
    if step in (60, 61):
        return "off"
    return "asleep" if step < 96 else "awake"


def write_uploads():
    lines = ["zone 2020-01-01T00:00Z Europe/Berlin"]
    for evening in EVENINGS:
        for step in range(288):
            lines.append(f"{state_at(step)} {at(evening, step)} {at(evening, step + 1)}")

    write("first", lines)
    random.Random(1).shuffle(lines)
    write("second", lines)


def diary_with(lines=(), options=()):
    """Returns the diary of both uploads and these further lines."""
    write("further", lines)
    command = [os.environ["PROGRAM"], *options, "second", "first", "further"]
    return subprocess.run(command, check=True, capture_output=True, text=True, timeout=120).stdout


def check_repeated_uploads():
    diary = diary_with()
    assert diary.count("Main sleep: 7h 30m asleep") == NIGHTS
    assert diary.count("Joined: ") == 2 * NIGHTS
    assert diary.count("Repeats: 7h 30m ") == NIGHTS
    assert diary.count("Clock: ") == 20
    assert diary.endswith("Total: 27375h asleep, in 3,650 main sleeps, 0 extra sleeps and 0 naps.\n")


def check_every_night_corrected():
    """Every night is corrected in all five ways, and each correction is sent ten times."""
    fixes = []
    for evening in EVENINGS:
        fixes.append(f"fix asleep {at(evening, 20)} {at(evening, 24)}")
        fixes.append(f"fix awake {at(evening, 30)} {at(evening, 48)}")
        fixes.append(f"fix split {at(evening, 40)}")
        fixes.append(f"fix date {at(evening, 60)} {evening.date() + timedelta(days=1)}")
        fixes.append(f"fix main {at(evening, 0)}")

    fixes *= 10
    random.Random(2).shuffle(fixes)
    diary = diary_with(fixes)
    assert diary.count("Corrected: 20m, ") == NIGHTS
    assert diary.count("Corrected: 1h 30m, ") == NIGHTS
    assert diary.count("1h 30m awake, by a correction.") == NIGHTS
    assert diary.count("Date: set by a correction") == NIGHTS
    assert diary.count("Main sleep: 2h 30m asleep") == NIGHTS
    assert diary.count("a correction chose another main sleep.") == NIGHTS
    assert diary.endswith("in 3,650 main sleeps, 0 extra sleeps and 3,650 naps.\n")


def check_dozes_on_every_day():
    """Every day has eight five-minute naps, 90 minutes apart from 08:00. The last is given its
    date, and so stays listed."""
    starts = [120 + 18 * nap for nap in range(8)]
    naps = []
    for evening in EVENINGS:
        for start in starts:
            naps.append(f"fix asleep {at(evening, start)} {at(evening, start + 1)}")
        naps.append(f"fix date {at(evening, starts[-1])} {evening.date() + timedelta(days=1)}")

    diary = diary_with(naps, options=["--min-nap", "20m"])
    assert diary.count(": 8h 10m asleep\n") == NIGHTS
    assert diary.count("Dozes: 35m asleep, in 7 naps under 20m.") == NIGHTS
    assert diary.count("Nap: ") == diary.count("Date: set by a correction") == NIGHTS
    assert diary.endswith("in 3,650 main sleeps, 0 extra sleeps and 29,200 naps.\n")


def check_every_other_night_lost():
    """Every other night is overruled after its first five minutes, which are a nap on the day
    before. The days of the other nights have four hours off the finger."""
    losses = ["zone 2020-01-01T01:00Z UTC"]
    for night, evening in enumerate(EVENINGS):
        if night % 2 == 0:
            losses.append(f"off {at(evening, 144)} {at(evening, 192)}")
        else:
            losses.append(f"fix awake {at(evening, 1)} {at(evening, 96)}")

    diary = diary_with(losses)
    assert diary.count("Off the finger: 4h 10m of this date.") == NIGHTS // 2
    assert diary.count("No main sleep: ") == diary.count("  See ") == NIGHTS // 2
    assert diary.count("Corrected: 7h 55m, ") == NIGHTS


def check_one_long_sleep():
    """A mistyped year makes one sleep of all ten, with a gap wherever the ring was off. The waking
    before it starts an entry for the dates that it hides."""
    diary = diary_with([
        "awake 2020-01-01T21:00Z 2020-01-01T22:00Z",
        "fix asleep 2020-01-01T22:00Z 2030-01-01T06:00Z",
    ])
    assert "Wed 2020-01-01 23:00 to Tue 2030-01-01 07:00 (UTC+01:00)\n    Check: it spans 87656h," in diary
    assert diary.count("  See Tue 2030-01-01: Not counted: 10m, ") == NIGHTS
    assert diary.endswith("in 1 main sleep, 0 extra sleeps and 0 naps.\n")


write_uploads()
check_repeated_uploads()
check_every_night_corrected()
check_dozes_on_every_day()
check_every_other_night_lost()
check_one_long_sleep()
