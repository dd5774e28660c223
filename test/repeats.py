#!/usr/bin/env python3
# Looking for free repeats mustn't take much longer than the rest of the work. This times five years
# of a clip that's in every program, against the same years with no free repeats.
import os
import resource
import subprocess
from datetime import datetime, timedelta

HOURS, CHANNELS = 5 * 365 * 24, 5
START = datetime(2022, 1, 1)
too_slow = []


# Returns the processor time that it took, which other work on the machine hardly changes.
def plays(*arguments):
    def used():
        return resource.getrusage(resource.RUSAGE_CHILDREN).ru_utime

    before = used()
    subprocess.run([os.environ["PROGRAM"], "--now", "2027-01-01 00:00", *arguments], check=True, capture_output=True)
    return used() - before


def load(kind, header, rows, *flags):
    with open("in.csv", "w") as file:
        file.write("\n".join([header, *rows]))
    return plays("load", kind, "in.csv", *flags)


def load_license(clause):
    header = "license,clip,channels,from,until,plays,free_repeats,repeat_hours,repeat_channel"
    return load("licenses", header, [f"L,ident,all,2022-01-01,perpetual,unlimited,{clause}"], "--correct")


def compare(name, is_logged, clauses):
    slots = [(hour, channel) for hour in range(HOURS) for channel in range(CHANNELS)]
    rows = {slot: f"{START + timedelta(hours=slot[0])},channel {slot[1]},show" for slot in slots}
    plays("init", "UTC")
    load("programs", "program,kind,name", ["show,clip,ident"])
    load("schedule", "time,channel,program", rows.values())
    load("log", "time,channel,program", [row for slot, row in rows.items() if is_logged(*slot)])
    plain = load_license(",,")
    for clause in clauses:
        took = load_license(clause)
        print(f"{took:5.1f} s against {plain:.1f} s  {name}, repeats {clause}")
        if took > 4 * plain + 0.5:
            too_slow.append((name, clause))
    os.remove("plays.ledger")


# Periods that are short or long, and that fill up or stay open.
CLAUSES = [
    f"{repeats},{hours},{channel}"
    for repeats, channel in [(1, "same"), (1, "any"), ("unlimited", "same")]
    for hours in [1, 24, 8760]
]

compare("all is logged", lambda hour, channel: True, CLAUSES)
compare("one channel is never logged", lambda hour, channel: channel > 0, CLAUSES)
compare("the logs begin late", lambda hour, channel: hour > HOURS // 2, CLAUSES)
compare("nothing is logged", lambda hour, channel: False, CLAUSES)
assert not too_slow, too_slow
