# Reviews

## 2027-01-09, at 7d23f4b
Two bugs, neither in `rename`. All runs used a release build, a London or UTC ledger, and
`--now "2027-01-08 09:00"` unless another is given.

I tried odd times, changes of the clocks and the largest numbers; odd names, headers and broken CSV; a
report piped back in; renames that are refused, repeated, undone or made on older ledgers; 40 loads and
renames at once, some through a link; a ledger that's cut short, replaced in use or killed during a
change; programs 100,000 deep; and five years of logs with big compilations, daily re-edits and many
licenses. Nothing panicked, and no ledger was damaged.

### Bugs
**1. Some kinds of quotes and dashes make a title a different program, so its broadcasts aren't counted.**
Load these, in this order:

    licenses  license,clip,channels,from,until,plays
              A,Convoy,One,2027-01-01,2027-12-31,1
    programs  program,kind,name
              "Operation ""Neptun""",clip,Convoy
    log       time,channel,program
              2027-01-02 20:00,One,Operation „Neptun“
    schedule  time,channel,program
              2027-02-01 20:00,One,Operation “Neptun”

- Right answer: A's one play is spent, and `check` lists the plan and exits with 1. README.md says that
  names match whatever "their kind of spaces, quotes and dashes", and „ “ is what a German word
  processor makes of straight quotes.
- What it did: `load log` said that Operation „Neptun“ is taken to have no clips. `remaining` has 0
  spent, and `check --strict` prints "No planned showing lacks cover (1 checked).", with no note, and
  exits with 0.
- These don't match either: `«Few»` or `‘Few’` with `"Few"`, `‚Many‘` with `'Many'`, and `Sea―Wars`
  (U+2015) or `Sea−Wars` (U+2212) with `Sea-Wars`. Nor does the Turkish `IŞIK` with `Işık`, which
  differ only in case.

**2. `relicense` takes up to minutes when a big compilation is planned without cover.** Load no licenses
and no log. List N programs with C clips each, all different, and one compilation of them all. Plan that
daily for D days from 2027-01-02, and pass `--now "2027-01-01 00:00"`.

| N | C | D | `check` | `relicense` |
|-|-|-|-|-|
| 24 | 40 | 365 | 0.4 s | 8 s |
| 365 | 10 | 90 | 0.5 s | 33 s |
| 2,000 | 3 | 60 | 0.6 s | 100 s |

- Right answer: a few seconds. README.md gives about 2 for each command on a larger ledger, and its one
  exception is a clip with hundreds of licenses.
- It also takes 21 s on the ledger that test/large.py leaves, where `check` takes 1 s.

### For the owner to decide
I saw each of these. Most are deliberate, but each could hurt. The worst are first.

1. **A channel never gives up a name, even one that it had by mistake.** Rename One to Three, and back.
   Later a real channel Three starts. Its rows are taken as One's without a word: a plan on Three passes
   `check --strict` on a license for One alone, and a simulcast on both is counted as one broadcast. No
   command frees the name while One is in use. The same goes for a new channel that takes over an old
   brand, and after One becomes Yesterday, Two can't be renamed One (the open question in NOTES.md).
2. **A header that's nearly `cleared_for` clears every program.** `Cleared For` works. But with a hyphen,
   two spaces, a no-break space or a line break between the words, the column is ignored without a word.
   A clip that's cleared only for Sea Wars then passes `check --strict` in any program.
3. **A misspelled title in a log doesn't trouble `check --strict`.** With `Sea War` logged twice, a
   two-play license for Sea Wars's clip still covers a plan, and the exit code is 0. Only that load's
   summary and `unlisted` tell of it.
4. **A short hole in a log gives a false all-clear.** With rows at 18:00 and 23:00 only, a plan at 20:00
   is taken as canceled. `check --strict` went from 1 to 0, and the load didn't say that a plan had ended.
5. **One channel's schedule drops the other channels' plans,** unless you pass `--add`. The load only
   counts them, as in "Dropped 1", and `check --strict` no longer sees them.
6. **A correction can be counted twice, or undone.** Moving a row from 18:00 to 18:06 under `--correct`
   spends two plays. And a transmission that was removed comes back when its old log is loaded again.
7. **A charge doesn't look ahead.** A has one play on One or Two, and ends first. B has five on One. A
   showing on One takes A's play, so the next day's on Two is uncovered, though both could have had cover.
8. **A rename can be blocked by rows that no report shows.** If a log with the new name came first, and
   its programs have the kind `none`, the refusal doesn't say where the name is used. Each row has to be
   found in the file and removed by a command of its own.
9. **`2027-01-05 20:00:00-21:00` is read as 17:00 the next day,** since with seconds the end is taken as an
   offset, even one that no place has.
10. **A clip with a license for each of its programs slows every command.** On five years of five
    channels, `check` takes 3 s with 300 such licenses, and 21 s with 2,000.

## 2027-01-09, at a2fc290
One new bug, which is about speed. I found no wrong count, panic or lost data. This review looked where
the one above didn't, and doesn't repeat its findings. The build, ledgers and `--now` were as above.

I tried logs in different orders; corrections after a new license; programs that are loaded in pieces;
odd command lines and line endings; a failed write, a full output and a hard link; four years of times
in 17 zones; 2,116 one-bit changes to a ledger from before checksums; and large ledgers with rolling
news, accented names and licenses that name thousands of programs. In 2,500 random ledgers, loading the
same files again changed nothing, `remaining` agreed with `history` and `planned`, and airing the
schedule as planned gave just the covers that `planned` had listed.

### Bugs
**1. `history`, `planned` and `check` are slow when a license that names many programs has run out.**
Use a UTC ledger and `--now "2027-01-01 00:00"`. List 2,000 programs that each have the clip Titles. Log
one every hour on each of five channels, for 1,825 days from 2022-01-01, and plan the same for all of
2027. License Titles on `all` channels, with 1,000 plays a license, in one of these ways:

| Licenses | `cleared_for` | `history` | `planned` | `check` |
|-|-|-|-|-|
| one for each year, 2022 to 2026 | `all` | 0.5 s | 0.3 s | 0.2 s |
| one for each year, 2022 to 2026 | a row for each program | 37 s | 10 s | 9 s |
| one for all five years | a row for each program | 9 s | 1.5 s | 1.5 s |

- Right answer: about 2 seconds at most. README.md gives that for a ledger with four times as many clip
  broadcasts, and its one exception is a clip with hundreds of licenses. Here there are five, or one.
- What it did: the times above. The loads, `remaining` and `relicense` each took under a second, so this
  isn't the earlier review's bug 2.

### For the owner to decide
I saw each of these. The worst are first. Numbers 1 to 4 give an all-clear with no warning.

1. **A program can lose a clip unnoticed, if it hasn't aired yet.** Sea Wars has the unlicensed Convoy,
   and `check --strict` exits with 1. Load a file with only `Sea Wars,clip,Harbor`, meaning to add that
   licensed clip. The load says "1 changed", without naming Convoy, and `check --strict` exits with 0.
   Nor is there a note for a plan on a date when all of its program's rows have ended.
2. **A plan is passed as a free repeat with no margin.** A has one play, and one free repeat within 24
   hours. Plans for 20:00 on two days running pass `check --strict`. They air at 20:00:05 and 20:00:12,
   and the second goes out uncovered.
3. **Months of missing logs don't trouble `check --strict`,** if no schedule was loaded for them. With
   the log ending on January 2, a schedule that's loaded on June 1 passes. `check` doesn't say how far
   each channel's log goes.
4. **A plan that's still to come can be taken as carried out.** At 09:00, the log has Sea Wars at 08:55,
   which spent the last play. A schedule with it again at 09:10 passes, with "0 checked". This matters
   for trailers and other short items.
5. **A play that's freed isn't used by later broadcasts, so it can expire.** A and B have one play each.
   A ends on January 31, and B in December. Broadcasts on January 2 and 5 take A and B. Correct the first
   to News: the second stays on B, and a plan for March is uncovered, while A's play goes unused. Loading
   the licenses again with `--correct` doesn't move it. A late log that makes showings free does the same,
   so the same two logs gave `check` 0 in one order and 1 in the other. README.md's proved section allows
   this, but it also says that logs can "come in any order", and rule 4 in NOTES.md has no such exception.
6. **A correction of 12 seconds can move a charge, and uncover another broadcast.** A showing on One is
   charged to B. Then A is loaded, which ends sooner, and its one play covers a later showing on Two,
   where B isn't good. Correct the first to 20:00:12, and it moves to A, leaving the one on Two uncovered.
   The load reports that, but says only that the first is "off the record", and not that A now pays.
7. **Rows of one log are never questioned.** Sea Wars at 20:00, at 20:00:01 and, after a break, at 20:17
   spends three plays without a word. A playout log that has a row for each part would do this.
8. **A new clip with no `from` date spends plays in the past.** Adding Convoy to News charged both of its
   old broadcasts, and the load said only "1 changed". Undoing it needs `--correct`. Likewise, changing a
   used-up license from `shared` to `each` reopened it, with no `--correct` and the same summary.
9. **Ditto marks in an ignored column hide a row.** If two rows running have just `"` as a note, they're
   read as one, and the second's broadcast isn't counted. That's valid CSV, but a hand-edited log could
   mean otherwise.
10. **A ledger from before checksums can still be wrong without warning.** Of the 2,116 changes, 502 gave
    a different answer with no refusal from the reports, and 116 of those were then saved with a checksum.
11. **`plays license` pads every row to its longest list of programs.** With 6,000 clips, one of them
    cleared for 2,000 programs, the table is 460 MB and takes 1.3 GB of memory.
