#!/usr/bin/env python3
# Looking for free repeats mustn't take much longer than the rest of the work. This times five years
# of a clip that's in every program, against the same years with no free repeats.
from helpers import FIVE_YEARS, SHOWING_HEADER, compare_time, hourly, load, start_ledger, too_slow

SHOWINGS = hourly(0, FIVE_YEARS, programs=1)
HALFWAY = SHOWINGS[len(SHOWINGS) // 2][0]


def time_license(clause):
    header = "license,clip,channels,from,until,plays,free_repeats,repeat_hours,repeat_channel"
    row = ("L", "ident", "all", "2022-01-01", "perpetual", "unlimited", *clause)
    return load("licenses", header, [row], "--correct").seconds


def compare(name, is_logged, clauses):
    start_ledger()
    load("programs", "program,kind,name", [("program 0", "clip", "ident")])
    load("schedule", SHOWING_HEADER, SHOWINGS)
    load("log", SHOWING_HEADER, [(at, channel, program) for at, channel, program in SHOWINGS if is_logged(at, channel)])
    plain = time_license(("", "", ""))
    for clause in clauses:
        compare_time(f"{name}, repeats {clause}", time_license(clause), plain, factor=4, slack=0.5)


# Periods that are short or long, and that fill up or stay open.
CLAUSES = [
    (repeats, hours, channel)
    for repeats, channel in [(1, "same"), (1, "any"), ("unlimited", "same")]
    for hours in [1, 24, 8760]
]

compare("all is logged", lambda at, channel: True, CLAUSES)
compare("one channel is never logged", lambda at, channel: channel != "channel 0", CLAUSES)
compare("the logs begin late", lambda at, channel: at > HALFWAY, CLAUSES)
compare("nothing is logged", lambda at, channel: False, CLAUSES)
assert not too_slow, too_slow
