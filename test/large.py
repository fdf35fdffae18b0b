#!/usr/bin/env python3
# Runs the built program on ten years of five-minute records, each uploaded twice and out of order.
import os
import random
import subprocess
from datetime import datetime, timedelta

NIGHTS = 3650
STEP = timedelta(minutes=5)


def state_at(step):
    """A day's steps begin at 22:00 UTC. The first 96 are a night with 450 minutes of sleep."""
    if step in (20, 21, 22, 23):
        return "awake"
    if step in (60, 61):
        return "off"
    return "asleep" if step < 96 else "awake"


lines = ["zone 2020-01-01T00:00Z Europe/Berlin\n"]
start = datetime(2020, 1, 1, 22)
for step in range(NIGHTS * 288):
    end = start + STEP
    lines.append(f"{state_at(step % 288)} {start.isoformat()}Z {end.isoformat()}Z\n")
    start = end

with open("first", "w") as file:
    file.writelines(lines)
random.Random(1).shuffle(lines)
with open("second", "w") as file:
    file.writelines(lines)

command = [os.environ["PROGRAM"], "second", "first"]
diary = subprocess.run(command, check=True, capture_output=True, text=True, timeout=120).stdout

assert diary.count("Main sleep: 7h 30m asleep") == NIGHTS
assert diary.count("Joined: ") == 2 * NIGHTS
assert diary.count("Repeats: 7h 30m ") == NIGHTS
assert diary.count("Clock: ") == 20
assert diary.endswith("Total: 27375h asleep, in 3,650 main sleeps, 0 extra sleeps and 0 naps.\n")
