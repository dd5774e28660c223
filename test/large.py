#!/usr/bin/env python3
# Runs every command on five years of five channels, and checks the totals.
import csv
import io
from datetime import timedelta

from helpers import FIVE_YEARS, PROGRAMS, SHOWING_HEADER, hourly, load, plays, start_ledger, write

CLIPS, PLANNED_DAYS, PLAYS = 6000, 60, 80


def report(*command, exit_code=0):
    return list(csv.DictReader(io.StringIO(plays(*command, "--csv", exit_codes=[exit_code]).output)))


# Every program has the station's ident in it.
start_ledger()
load("licenses", "license,clip,channels,from,until,plays,free_repeats,repeat_hours,repeat_channel", [
    ("ident", "ident", "all", "2022-01-01", "perpetual", "unlimited", "unlimited", 720, "same"),
    *[(f"L{n}", f"clip {n}", "all", "2022-01-01", "2027-12-31", PLAYS, n % 2, 24, "any") for n in range(CLIPS)],
])
load("programs", "program,kind,name", [
    ("opening", "clip", "ident"),
    *[(f"program {n}", "program", "opening") for n in range(PROGRAMS)],
    *[(f"program {n % PROGRAMS}", "clip", f"clip {n}") for n in range(CLIPS)],
])
log, schedule = hourly(0, FIVE_YEARS), hourly(FIVE_YEARS, PLANNED_DAYS)
load("log", SHOWING_HEADER, log)
load("schedule", SHOWING_HEADER, schedule)

history, planned, remaining = report("history"), report("planned"), report("remaining")
assert len(history) == 4 * len(log) and len(planned) == 4 * len(schedule)


def count(rows, cover):
    return sum(row["cover"] == cover for row in rows)


def total(rows, column):
    return sum(int(row[column]) for row in rows)


assert total(remaining, "spent") == count(history, "charged")
assert total(remaining, "reserved") == count(planned, "reserved")
assert all(int(row["spent"]) + int(row["reserved"]) <= PLAYS for row in remaining if row["clip"] != "ident")
gaps = report("relicense")
assert total(gaps, "aired") == count(history, "uncovered") > 0
assert total(gaps, "planned") == count(planned, "uncovered") == len(report("check", exit_code=1)) > 0
assert report("unlisted") == []

# The first channel is renamed so that it would sort last. Nothing changes but its name, and the
# files below still have the old one.
before = plays("history", "--csv").output
plays("rename", "channel", "channel 0", "yesterday")
assert plays("history", "--csv").output == before.replace("channel 0", "yesterday")

plays("remove", "transmission", "2022-01-01 00:00", "channel 0", "program 0")

# Every row is corrected by 12 seconds, in a file for each day.
days = [f"day{day}.csv" for day in range(FIVE_YEARS)]
for day, name in enumerate(days):
    write(name, SHOWING_HEADER, [(at + timedelta(seconds=12), *rest) for at, *rest in hourly(day, 1)])
plays("load", "log", *days, exit_codes=[2])
summary = plays("load", "log", "--correct", *days).output
assert summary.startswith(f"Read {len(log):,} transmissions: {len(log)} new. Replaced {len(log) - 1}.\n")

# One contract now pools all the clips, each for its own program. The ident is cleared for half of
# the programs, and every program is also in one huge compilation, which is planned 20 times.
# The pool has plays for 10 of those, after the plans of the day that awaits its log.
overdue = hourly(FIVE_YEARS, 1)
SPECIALS, RESERVED = 20, len(overdue) + 10
terms = ("all", "2022-01-01", "2027-06-30")
load("licenses", "license,clip,cleared_for,counting,channels,from,until,plays", [
    *[("pool", f"clip {n}", f"program {n % PROGRAMS}", "shared", *terms, len(log) + RESERVED) for n in range(CLIPS)],
    *[("ident", "ident", f"program {n}", "", *terms, "unlimited") for n in range(0, PROGRAMS, 2)],
    *[(f"L{n}", f"clip {n}", "all", "", *terms, 0) for n in range(CLIPS)],
], "--correct")
load("programs", "program,kind,name", [("special", "program", f"program {n}") for n in range(PROGRAMS)])
load("schedule", SHOWING_HEADER, [(f"2027-01-{day + 1:02} 20:00", "channel 0", "special") for day in range(SPECIALS)])

pooled = [row for row in report("remaining") if row["license"] == "pool"]
assert len(pooled) == CLIPS
assert {(row["spent"], row["reserved"], row["status"]) for row in pooled} == {(str(len(log)), str(RESERVED), "all reserved (shared)")}
clips = report("license", "pool")
assert total(clips, "charged") == 3 * len(log) and total(clips, "reserved") == 3 * len(overdue) + 10 * CLIPS
assert total(report("license", "ident"), "charged") == len(log) // 2
problems = [row["problem"] for row in report("check", exit_code=1)]
assert problems.count("no license cleared for special") == SPECIALS
assert len(problems) == len(overdue) // 2 + SPECIALS + (SPECIALS - 10) * CLIPS
assert total(report("relicense"), "planned") == len(problems)

# Every program loses its clips, and the load names them all.
emptied = [(f"program {n}", "program", "opening") for n in range(PROGRAMS)]
summary = load("programs", "program,kind,name", emptied, "--correct").output.splitlines()
held = sorted((f"program {n % PROGRAMS}", f"clip {n}") for n in range(CLIPS))
assert summary[1:CLIPS + 1] == [f"Dropped the clip {clip} from {program}." for program, clip in held]
