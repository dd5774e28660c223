# What the scripts share: running and timing the built program, writing its files and making up showings.
import csv
import os
import resource
import subprocess
from collections import namedtuple
from datetime import datetime, timedelta

# Days count from START. With its leap day, TODAY is one more than FIVE_YEARS.
START, NOW = datetime(2022, 1, 1), datetime(2027, 1, 1)
FIVE_YEARS, TODAY = 5 * 365, (NOW - START).days
CHANNELS, PROGRAMS = 5, 2000
SHOWING_HEADER = "time,channel,program"

# `seconds` is processor time, which other work on the machine hardly changes.
Ran = namedtuple("Ran", "output exit_code seconds")

# A script that compares times ends by asserting that this is empty.
too_slow = []


def plays(*arguments, exit_codes=(0,)):
    def used():
        return resource.getrusage(resource.RUSAGE_CHILDREN).ru_utime

    before = used()
    ran = subprocess.run([os.environ["PROGRAM"], "--now", str(NOW), *arguments], capture_output=True, encoding="utf-8-sig")
    assert ran.returncode in exit_codes, (arguments, ran.returncode, ran.stderr)
    seconds = used() - before
    print(f"{seconds:5.1f} s  {' '.join(arguments[:5])}", flush=True)
    return Ran(ran.stdout, ran.returncode, seconds)


def compare_time(name, seconds, baseline, factor, slack):
    print(f"{seconds:5.1f} s against {baseline:.1f} s  {name}", flush=True)
    if seconds > factor * baseline + slack:
        too_slow.append(name)


def start_ledger():
    if os.path.exists("plays.ledger"):
        os.remove("plays.ledger")
    plays("init", "UTC")


# Each row is a tuple of cells.
def write(name, header, rows):
    with open(name, "w", newline="") as file:
        csv.writer(file).writerows([header.split(","), *rows])


def load(kind, header, rows, *flags):
    write(f"{kind}.csv", header, rows)
    return plays("load", kind, f"{kind}.csv", *flags)


# A showing every hour on each channel, going round the programs.
def hourly(first_day, days, programs=PROGRAMS):
    return [
        (START + timedelta(hours=hour), f"channel {channel}", f"program {(hour + 7 * channel) % programs}")
        for hour in range(24 * first_day, 24 * (first_day + days))
        for channel in range(CHANNELS)
    ]
