#!/usr/bin/env python3
# A report mustn't take much longer than the counting that it's made from, which `remaining` times.
import os
import resource
import subprocess
from datetime import datetime, timedelta

START, NOW = datetime(2022, 1, 1), datetime(2027, 1, 1)
REPORTS = ["history", "planned", "check", "relicense", "unlisted", "license L"]
too_slow = []


# Returns the processor time that it took, which other work on the machine hardly changes, and the
# lines that it printed.
def plays(*arguments):
    def used():
        return resource.getrusage(resource.RUSAGE_CHILDREN).ru_utime

    before = used()
    ran = subprocess.run([os.environ["PROGRAM"], "--now", str(NOW), *arguments], capture_output=True, encoding="utf-8")
    lines = ran.stdout.splitlines()
    assert ran.returncode == (1 if arguments == ("check",) and len(lines) > 1 else 0), (arguments, ran.stderr)
    return used() - before, lines


def load(kind, header, rows):
    with open("in.csv", "w") as file:
        file.write("\n".join([header, *rows]))
    plays("load", kind, "in.csv")


# Returns each report's rows.
def time_reports(name, reports, licenses=(), programs=(), log=(), schedule=()):
    plays("init", "UTC")
    load("licenses", "license,clip,cleared_for,channels,from,until,plays", licenses)
    load("programs", "program,kind,name,until", programs)
    load("log", "time,channel,program", log)
    load("schedule", "time,channel,program", schedule)
    counting, _ = plays("remaining")
    rows = {}
    for report in reports:
        took, lines = plays(*report.split())
        rows[report] = lines[1:]
        print(f"{took:5.1f} s against {counting:.1f} s  {report}, {name}", flush=True)
        if took > 8 * counting + 1:
            too_slow.append((report, name))
    os.remove("plays.ledger")
    return rows


TITLES = [f"program {n},clip,Titles," for n in range(2000)]


def hourly(start, days):
    return [
        f"{start + timedelta(hours=hour)},channel {channel},program {(hour + 7 * channel) % len(TITLES)}"
        for hour in range(24 * days)
        for channel in range(5)
    ]


def yearly_licenses(cleared_for):
    return time_reports(
        f"five licenses that are each cleared for {len(cleared_for)}",
        ["history", "planned", "check"],
        [f"L{year},Titles,{name},all,{year}-01-01,{year}-12-31,1000" for year in range(2022, 2027) for name in cleared_for],
        TITLES,
        hourly(START, (NOW - START).days),
        hourly(NOW, 365),
    )


EVERY_PROGRAM = [f"program {n}" for n in range(len(TITLES))]
assert yearly_licenses(EVERY_PROGRAM) == yearly_licenses(["all"])

# Whatever a big license does for a showing, and whichever reason it gives for not covering one.
OTHER_PROGRAMS = [f"other {n}" for n in range(10_000)]
for detail, terms, cleared_for in [
    ("reserved L", "all,2022-01-01,perpetual,unlimited", EVERY_PROGRAM),
    ("no plays left on L", "all,2022-01-01,perpetual,0", EVERY_PROGRAM),
    ("L is good only until 2022-12-31", "all,2022-01-01,2022-12-31,9", EVERY_PROGRAM),
    ("L is good only from 2030-01-01", "all,2030-01-01,perpetual,9", EVERY_PROGRAM),
    ("no license for channel 4", "another,2022-01-01,perpetual,9", EVERY_PROGRAM),
    ("no license cleared for program 787", "all,2022-01-01,perpetual,9", []),
]:
    licenses = [f"L,Titles,{name},{terms}" for name in cleared_for + OTHER_PROGRAMS]
    rows = time_reports(detail, REPORTS, licenses, TITLES, hourly(datetime(2026, 1, 1), 365), hourly(NOW, 365))
    assert " ".join(rows["planned"][-1].split()).endswith(detail), rows["planned"][-1]


def episodes(count, clips):
    return [f"episode {n},clip,clip {n} {clip}," for n in range(count) for clip in range(clips)]


def compilation(count):
    return [f"special,program,episode {n}," for n in range(count)]


def daily(days):
    return [f"{NOW + timedelta(days=day)},One,special" for day in range(days)]


rows = time_reports("a compilation of 365 programs", ["relicense"], [], episodes(365, 10) + compilation(365), [], daily(90))
assert [" ".join(row.split()) for row in rows["relicense"]] == sorted(
    f"clip {n} {clip} One 2027-01-01 2027-03-31 0 90 relicense, or replace in episode {n}" for n in range(365) for clip in range(10)
)

# Whatever the shape of a compilation, aired or planned.
CHAIN = ["special,program,episode 0,", *[f"episode {n},program,episode {n + 1}," for n in range(999)]]
IDENTS = [f"episode {n},clip,ident {ident}," for n in range(500) for ident in range(20)]
RECUT = [f"episode {n},clip,cut {n} {day},{(NOW + timedelta(days=day)).date()}" for n in range(200) for day in range(30)]
for shape, programs in [
    ("wide", episodes(1000, 2) + compilation(1000)),
    ("deep", episodes(1000, 2) + CHAIN),
    ("flat", episodes(1, 4000) + compilation(1)),
    ("made of the same clips throughout", IDENTS + compilation(500)),
    ("re-edited daily", RECUT + compilation(200)),
]:
    aired = [f"{START + timedelta(days=day)},One,special" for day in range(10)]
    time_reports(f"a compilation that's {shape}", REPORTS, ["L,other,all,all,2022-01-01,perpetual,1"], programs, aired, daily(30))

assert not too_slow, too_slow
