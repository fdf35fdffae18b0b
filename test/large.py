#!/usr/bin/env python3
# Runs the built program on ten years of five-minute records, each uploaded twice and out of order,
# then again with corrections to every night, with dozes on every day, with every other night lost,
# and with one record that's stuck throughout.
import os
import random
import subprocess
from datetime import datetime, timedelta

NIGHTS = 3650
STEP = timedelta(minutes=5)


def state_at(step):
    """A day's steps begin at 22:00 UTC. The first 96 are a night with 450 minutes of sleep."""
    if step in (20, 21, 22, 23):
        return "awake"
    if step in (60, 61):
        return "off"
    return "asleep" if step < 96 else "awake"


lines = ["zone 2020-01-01T00:00Z Europe/Berlin\n"]
start = datetime(2020, 1, 1, 22)
for step in range(NIGHTS * 288):
    end = start + STEP
    lines.append(f"{state_at(step % 288)} {start.isoformat()}Z {end.isoformat()}Z\n")
    start = end

with open("first", "w") as file:
    file.writelines(lines)
random.Random(1).shuffle(lines)
with open("second", "w") as file:
    file.writelines(lines)

command = [os.environ["PROGRAM"], "second", "first"]
diary = subprocess.run(command, check=True, capture_output=True, text=True, timeout=120).stdout

assert diary.count("Main sleep: 7h 30m asleep") == NIGHTS
assert diary.count("Joined: ") == 2 * NIGHTS
assert diary.count("Repeats: 7h 30m ") == NIGHTS
assert diary.count("Clock: ") == 20
assert diary.endswith("Total: 27375h asleep, in 3,650 main sleeps, 0 extra sleeps and 0 naps.\n")

# Every night is corrected in all five ways, and each correction is sent ten times.
fixes = []
for night in range(NIGHTS):
    evening = datetime(2020, 1, 1, 22) + timedelta(days=night)

    def at(step):
        return f"{(evening + step * STEP).isoformat()}Z"

    fixes.append(f"fix asleep {at(20)} {at(24)}\n")
    fixes.append(f"fix awake {at(30)} {at(48)}\n")
    fixes.append(f"fix split {at(40)}\n")
    fixes.append(f"fix date {at(60)} {evening.date() + timedelta(days=1)}\n")
    fixes.append(f"fix main {at(0)}\n")

fixes *= 10
random.Random(2).shuffle(fixes)
with open("fixes", "w") as file:
    file.writelines(fixes)

command.append("fixes")
diary = subprocess.run(command, check=True, capture_output=True, text=True, timeout=120).stdout

assert diary.count("Corrected: 20m, ") == NIGHTS
assert diary.count("Corrected: 1h 30m, ") == NIGHTS
assert diary.count("1h 30m awake, by a correction.") == NIGHTS
assert diary.count("Date: set by a correction") == NIGHTS
assert diary.count("Main sleep: 2h 30m asleep") == NIGHTS
assert diary.count("a correction chose another main sleep.") == NIGHTS
assert diary.endswith("in 3,650 main sleeps, 0 extra sleeps and 3,650 naps.\n")

# Every day also has eight five-minute naps. The last is given its date, and so stays listed.
dozes = []
for night in range(NIGHTS):
    morning = datetime(2020, 1, 2, 8) + timedelta(days=night)
    for doze in range(8):
        start = morning + doze * timedelta(minutes=90)
        dozes.append(f"fix asleep {start.isoformat()}Z {(start + STEP).isoformat()}Z\n")
    dozes.append(f"fix date {start.isoformat()}Z {start.date()}\n")

with open("dozes", "w") as file:
    file.writelines(dozes)

command = [os.environ["PROGRAM"], "--min-nap", "20m", "second", "first", "dozes"]
diary = subprocess.run(command, check=True, capture_output=True, text=True, timeout=120).stdout

assert diary.count(": 8h 10m asleep\n") == NIGHTS
assert diary.count("Dozes: 35m asleep, in 7 naps under 20m.") == NIGHTS
assert diary.count("Nap: ") == diary.count("Date: set by a correction") == NIGHTS
assert diary.endswith("in 3,650 main sleeps, 0 extra sleeps and 29,200 naps.\n")

# Every other night is overruled after its first five minutes, which are a nap on the day before.
# The days of the other nights have four hours off the finger.
losses = []
for night in range(NIGHTS):
    evening = datetime(2020, 1, 1, 22) + timedelta(days=night)
    if night % 2 == 0:
        start, end, state = evening + 144 * STEP, evening + 192 * STEP, "off"
    else:
        start, end, state = evening + STEP, evening + 96 * STEP, "fix awake"
    losses.append(f"{state} {start.isoformat()}Z {end.isoformat()}Z\n")

with open("losses", "w") as file:
    file.write("zone 2020-01-01T01:00Z UTC\n")
    file.writelines(losses)

command = [os.environ["PROGRAM"], "second", "first", "losses"]
diary = subprocess.run(command, check=True, capture_output=True, text=True, timeout=120).stdout

assert diary.count("Off the finger: 4h 10m of this date.") == NIGHTS // 2
assert diary.count("No main sleep: ") == diary.count("  See ") == NIGHTS // 2
assert diary.count("Corrected: 7h 55m, ") == NIGHTS

# A mistyped year makes one sleep of all ten, with a gap wherever the ring was off. The
# waking before it starts an entry for the dates that it hides.
with open("stuck", "w") as file:
    file.write("awake 2020-01-01T21:00Z 2020-01-01T22:00Z\n")
    file.write("fix asleep 2020-01-01T22:00Z 2030-01-01T06:00Z\n")

command = [os.environ["PROGRAM"], "second", "first", "stuck"]
diary = subprocess.run(command, check=True, capture_output=True, text=True, timeout=120).stdout

assert "Wed 2020-01-01 23:00 to Tue 2030-01-01 07:00 (UTC+01:00)\n    Check: it spans 87656h," in diary
assert diary.count("  See Tue 2030-01-01: Not counted: 10m, ") == NIGHTS
assert diary.endswith("in 1 main sleep, 0 extra sleeps and 0 naps.\n")
