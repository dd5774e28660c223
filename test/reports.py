#!/usr/bin/env python3
# A report mustn't take much longer than the counting that it's made from, which `remaining` times.
from datetime import timedelta

from helpers import NOW, PROGRAMS, SHOWING_HEADER, START, TODAY, compare_time, hourly, load, plays, start_ledger, too_slow

REPORTS = ["history", "planned", "check", "relicense", "unlisted", "license L"]


# Returns each report's rows.
def time_reports(name, reports, licenses=(), programs=(), log=(), schedule=()):
    start_ledger()
    load("licenses", "license,clip,cleared_for,channels,from,until,plays", licenses)
    load("programs", "program,kind,name,until", programs)
    load("log", SHOWING_HEADER, log)
    load("schedule", SHOWING_HEADER, schedule)
    counting = plays("remaining").seconds
    rows = {}
    for report in reports:
        ran = plays(*report.split(), exit_codes=[0, 1])
        rows[report] = ran.output.splitlines()[1:]
        assert ran.exit_code == (1 if report == "check" and rows[report] else 0), (report, name)
        compare_time(f"{report}, {name}", ran.seconds, counting, factor=8, slack=1)
    return rows


EVERY_PROGRAM = [f"program {n}" for n in range(PROGRAMS)]
TITLES = [(program, "clip", "Titles", "") for program in EVERY_PROGRAM]


def yearly_licenses(cleared_for):
    return time_reports(
        f"five licenses that are each cleared for {len(cleared_for)}",
        ["history", "planned", "check"],
        [(f"L{year}", "Titles", name, "all", f"{year}-01-01", f"{year}-12-31", 1000) for year in range(2022, 2027) for name in cleared_for],
        TITLES,
        hourly(0, TODAY),
        hourly(TODAY, 365),
    )


assert yearly_licenses(EVERY_PROGRAM) == yearly_licenses(["all"])

# Whatever a big license does for a showing, and whichever reason it gives for not covering one.
OTHER_PROGRAMS = [f"other {n}" for n in range(10_000)]
for detail, terms, cleared_for in [
    ("reserved L", ("all", "2022-01-01", "perpetual", "unlimited"), EVERY_PROGRAM),
    ("no plays left on L", ("all", "2022-01-01", "perpetual", 0), EVERY_PROGRAM),
    ("L is good only until 2022-12-31", ("all", "2022-01-01", "2022-12-31", 9), EVERY_PROGRAM),
    ("L is good only from 2030-01-01", ("all", "2030-01-01", "perpetual", 9), EVERY_PROGRAM),
    ("no license for channel 4", ("another", "2022-01-01", "perpetual", 9), EVERY_PROGRAM),
    ("no license cleared for program 611", ("all", "2022-01-01", "perpetual", 9), []),
]:
    licenses = [("L", "Titles", name, *terms) for name in cleared_for + OTHER_PROGRAMS]
    rows = time_reports(detail, REPORTS, licenses, TITLES, hourly(TODAY - 365, 365), hourly(TODAY, 365))
    assert " ".join(rows["planned"][-1].split()).endswith(detail), rows["planned"][-1]


def episodes(count, clips):
    return [(f"episode {n}", "clip", f"clip {n} {clip}", "") for n in range(count) for clip in range(clips)]


def compilation(count):
    return [("special", "program", f"episode {n}", "") for n in range(count)]


def daily(start, days):
    return [(start + timedelta(days=day), "One", "special") for day in range(days)]


rows = time_reports("a compilation of 365 programs", ["relicense"], [], episodes(365, 10) + compilation(365), [], daily(NOW, 90))
assert [" ".join(row.split()) for row in rows["relicense"]] == sorted(
    f"clip {n} {clip} One 2027-01-01 2027-03-31 0 90 relicense, or replace in episode {n}" for n in range(365) for clip in range(10)
)

# Whatever the shape of a compilation, aired or planned.
CHAIN = compilation(1) + [(f"episode {n}", "program", f"episode {n + 1}", "") for n in range(999)]
IDENTS = [(f"episode {n}", "clip", f"ident {ident}", "") for n in range(500) for ident in range(20)]
RECUT = [(f"episode {n}", "clip", f"cut {n} {day}", (NOW + timedelta(days=day)).date()) for n in range(200) for day in range(30)]
for shape, programs in [
    ("wide", episodes(1000, 2) + compilation(1000)),
    ("deep", episodes(1000, 2) + CHAIN),
    ("flat", episodes(1, 4000) + compilation(1)),
    ("made of the same clips throughout", IDENTS + compilation(500)),
    ("re-edited daily", RECUT + compilation(200)),
]:
    licenses = [("L", "other", "all", "all", "2022-01-01", "perpetual", 1)]
    time_reports(f"a compilation that's {shape}", REPORTS, licenses, programs, daily(START, 10), daily(NOW, 30))

assert not too_slow, too_slow
