# plays

`plays` is a command for a broadcaster's archive librarians. Documentaries contain borrowed clips, and
each clip is licensed for certain channels, dates and numbers of plays. You load your licenses, what each
program contains, the transmission logs and the coming schedule. `plays` follows each clip through
programs and compilations, charges each broadcast to the suitable license that ends first, and warns you
before a rerun would go out without cover.

## Try it
Build it with `stet release -o out/plays`, and put out/ on your PATH. Then run these commands in this
folder. The demo is set in January 2027, so `--now` stands in for the clock. Leave that out in real use.

```sh
plays init Europe/London
plays load licenses demo/licenses.csv
plays load programs demo/programs.csv
plays load log demo/log.csv --now "2027-01-08 09:00"
plays load schedule demo/schedule.csv --now "2027-01-08 09:00"
plays check --now "2027-01-08 09:00"
```

The last command finds two planned showings that lack cover, and says why.

```text
TIME              CHANNEL  PROGRAM        CLIP             PROBLEM
2027-02-20 20:00  One      The War Years  Victory parade   PA-52 is good only until 2027-01-31
2027-03-06 20:00  One      Sea Wars       Atlantic convoy  no plays left on NR-188
```

Everything that you load is kept in one file, which is called the *ledger*. It's plays.ledger, unless
`--ledger` names another. Delete the demo's before you start your own.

## Everyday use
Load licenses and programs when they're new or have changed. Load each transmission log as it arrives,
and the schedule whenever it changes. A transmission *spends* a play of a license, unless the contract
makes it a free repeat. A planned showing, or *plan*, only *reserves* one, and *waits* until the log shows
what went out. After loading, run `plays check`, and use the other reports to see what to do about it.

| Report | What it lists |
|-|-|
| `plays check` | planned showings that lack cover, and why |
| `plays remaining [CLIP]` | each license's plays, for each of its clips: spent, left, reserved by plans, and spare after those |
| `plays license ID` | a license's clips, with their programs, the transmissions that were charged or free, and the plans that reserve a play |
| `plays relicense` | the clips to relicense or replace, with channels, dates and the programs to edit |
| `plays history [CLIP]` | each broadcast of a clip: charged, free or uncovered |
| `plays planned [CLIP]` | the same for the schedule |
| `plays unlisted` | programs whose contents you haven't loaded. They count as having no clips, so look here for misspelled titles |

Add `--csv` to any report to print it as CSV, for a spreadsheet.

`check` knows only what has been loaded. It adds a note on standard error if a waiting plan's program is
unlisted, or if any plan is *overdue*, which means that it's still waiting, has a clip, and its time is
before now. That usually means that a log is missing. In a script, use `check --strict`, which prints the
same, but doesn't exit with 0 while there's such a doubt.

| Exit code | What it means |
|-|-|
| 0 | The command worked. |
| 1 | `check` found a planned showing that lacks cover. |
| 2 | The command was refused, or failed. |
| 3 | `check --strict` found no such showing, but a plan is overdue or its program is unlisted. |

`check` is about plans, so a broadcast that has already gone out without cover doesn't change its exit
code, even with `--strict`. `relicense` lists those.

## The files
The files are UTF-8 CSV with a header, as in demo/. `load` takes several files at once, and one mistake
in them means that nothing is loaded. Case doesn't matter in headers or names.

**Licenses** have a row for each clip, or for each program that a clip is cleared for. A license's rows
are gathered from all the files of a load, and replace all that it had. They have to agree in all but
`clip` and `cleared_for`. No row can be repeated, and a clip can't have both `all` and a program.

| Column | Holds |
|-|-|
| license, clip | the license's id, and the clip's name |
| cleared_for | one program that the clip may be used in, listed yet or not, or `all`. A file without this column means `all`, but a cell can't be blank |
| counting | `each` if each clip has the plays to itself, or `shared`. With several clips, every row has to give it. With one it's optional, and means `each` |
| channels | names such as `One;Two`, or `all` |
| from, until | the first and last days, such as `2027-01-31`. `until` may be `perpetual` |
| plays | a number, or `unlimited` |
| free_repeats, repeat_hours | optional: how many repeats are free (or `unlimited`), within how many hours of a charged showing |
| repeat_channel | optional: `same`, which is the default, or `any` of the license's channels |

**Programs** have a row for each part: `program`, `kind` (`clip` or `program`) and `name`. The kind
`none` lists a program with no archive clips. Loading a program replaces all of its rows. To replace
a clip, keep its row with an `until` date, and add the new clip with a `from` date. The load names every
part that had a row in a program and now has none there, as in "Dropped the clip Convoy from Sea Wars."
A part whose dates only change isn't dropped.

**Logs and schedules** have `time`, `channel` and `program`. A time such as `2027-01-31 20:00` is in
the ledger's time zone, unless it has an offset. Logs can overlap and come in any order, but one with a
time in the future is refused. A schedule replaces the whole coming schedule, on every channel, unless
you pass `--add`.

## When `check --strict` can pass wrongly
In each of these cases it can exit with 0, and give no note, though a plan really lacks cover.

1. **A log is missing, or has a hole.** Nothing tells you so unless a plan with clips waits there. Even
   that plan is taken as canceled if the rows on either side of it are at most six hours apart.
2. **A title in a log is misspelled.** It counts as having no clips, and so spends no plays. Only that
   load's summary and `plays unlisted` name it.
3. **An optional column's header isn't recognized.** It's ignored without a word, so with `cleared` in
   place of `cleared_for`, every clip is cleared for `all`. `plays license` would show that.
4. **A schedule for one channel was loaded without `--add`.** That drops the other channels' coming
   plans, and the summary only counts them.
5. **A program's rows leave a clip out.** If you load part of a program, it loses the rest, and only that
   load's summary says so. Nor is there a note for a plan on a date when all its rows have ended.
6. **A new channel has a name that another once had,** even by mistake. Its rows are taken as the other's.
7. **A plan is a free repeat with no time to spare.** If it airs a few seconds late, it needs a play.
8. **A plan is within 15 minutes of an unplanned showing of its program on its channel.** It's taken as
   carried out, even if it's still to come. This matters for trailers and other short items.
9. **A file says something that you didn't mean.** Ditto marks (`"`) in two rows running join them into
   one, even in an ignored column. In `20:00:00-21:00`, the end is read as an offset.
10. **The ledger was damaged before it had a checksum.** See "Older ledgers" below.

## Mending mistakes
The *record* is what the ledger has saved of each clip's cover in each transmission. A change to licenses
or programs is refused if it would move or erase a charge that's on record. Pass `--correct` if the record
really is wrong. These commands take something out of the ledger:

    plays remove plan "2027-03-06 20:00" One "Sea Wars"
    plays remove transmission "2027-01-05 20:00" Two "Coming Home"
    plays remove license PA-52

A transmission that you've removed comes back if you load a log that still has it.

A row that's new to the log *clashes* with a logged transmission on its channel that the row's own
file doesn't have, if they start at the same second, or are the same program at most five minutes
apart. `load log` refuses a clash. Pass `--correct` to take out every transmission that a new row
clashes with, or `--add` to keep both. Files are taken in the order given, so a later one can clash
with an earlier one, but rows of one file never clash.

These corrections go unnoticed, and the old row counts until you use `remove transmission`:
- one that moves a program by more than five minutes, or to another channel
- one that changes both the title and the time, even by a second
- one that only leaves a row out, or whose file still has the old row
- one whose new row is already in the log, from `--add` or an earlier version

And a short program that really aired twice in five minutes clashes if the two are in different
files, so load that with `--add`.

The ledger's file has a checksum. Every command refuses one that's damaged and leaves it alone, so
restore it from a backup.

## Renaming a channel
    plays rename channel One Yesterday

It's still the same channel, with the same licenses, transmissions, plans and free periods, and no
charge or reservation moves. Reports and messages show the new name, also for the past. Files and
commands can use the new name or any earlier one, so an old log that's loaded again isn't counted twice.
You can rename it again, or back, or just change its spelling, as from `bbc one` to `BBC One`.

**Rename a channel before you load files that have its new name.** Otherwise that name becomes a second
channel, and two channels are never merged. The rename is then refused until you've taken the second
out of every license, transmission and plan.

A rename is refused if the channel isn't in any license, transmission or plan, or if the new name is,
or was, the name of another that is. So a channel can't take a former name of another that's in use, and
two channels can't swap names. The new name can't be blank or `all`, or have a `;`. Programs, clips and
licenses can't be renamed.

## Finer points
NOTES.md has the rules that are finer still, such as which of two licenses is charged in a tie.

### Named programs and shared plays
A license is *cleared* for a clip in a showing if the clip has `all`, or if every way that the showing
gets the clip, in that day's cut, goes through a program that the license names for it. The showing's
own program counts. Only a cleared license is charged or reserved, or gives a free repeat. So a license
for Sea Wars covers Convoy in a compilation of Sea Wars, unless that also gets Convoy another way.

Two licenses never combine to cover one clip's showing. If a compilation gets Convoy from both Sea Wars
and Coming Home, a license for each isn't enough. One license has to name both, or the compilation.

A showing takes one play of a shared license, however many of its clips are charged to it, so the last
play covers them all. Each clip still chooses its own license, even if another clip's shared play would
have covered it, and every charged clip starts its own free period. A late log can take a shared play
from another clip's later broadcast, and says so. `remaining` shows the whole pool's figures on each of
the license's rows, and ends their status with "(shared)". `plays license` counts by clip, so its
columns can add up to more than the pool has used.

### When a plan stops reserving
A plan *waits*, and holds its plays, until you remove or reschedule it, or the log does one of these:
- It carries the plan out, with its program on its channel within 15 minutes of its time.
- It encloses the plan, with a transmission on its channel before it and another after it, at most six
  real hours apart, whatever their dates. One at the plan's very time is on neither side.

An enclosed plan is taken as canceled, and its plays are freed. If that was really a hole in the log,
they stay free until the missing rows are loaded. A canceled plan in a gap of over six hours, as on a
channel that closes for the night, waits until you use `remove plan`.

### The order of loading
A log that comes late is counted in its place in time. It can make a later showing free, or take the play
that it had, and the load says what it revised.

The order of loading can still matter, because a charge stays put while its license can take it. It doesn't
move when a late log or a correction frees a play on a license that ends sooner, or when such a license
is loaded later. That play may then expire unused, and a plan lack the one that was spent instead. But a
transmission whose time is corrected is a new one, and so may be charged to another license.

### How headers, names and times are read
A header matches a column whatever its case, spaces, line breaks, dashes, underscores and invisible
marks, so `Cleared-For` and `ClearedFor` are `cleared_for`. A file with two headers for one of its
columns is refused, even if it has no rows. Any other header, such as `Clip #`, is ignored, even if it's
there twice or is a column of another kind of file.

Names match whatever their case, their kind of spaces, quotes and dashes, or any invisible marks in them.
All of Unicode's quotation marks, single or double, match each other and `` ` ``, `´`, `′`, `″` and `ʼ`.
All of its dashes match `-`. But the spaces in `« Few »` count, so that isn't `"Few"`, and Turkish `IŞIK`
isn't `Işık`.

If a time has a `T` or seconds, an ending such as `-07:00` is always an offset.

## Older ledgers
A ledger that an earlier version saved still opens and answers as before, and loading its logs again
counts nothing twice.

- A ledger from before checksums gets one at its next change, after which earlier versions can't read it.
  Damage from before then may go unnoticed.
- In a ledger from when a license had one clip, every clip is cleared for `all`. Those versions can't read
  its licenses after its next change.
- Versions without `rename` can't read a ledger that this one has saved, even if no channel was renamed.
- Earlier versions matched fewer spellings, so a ledger may have look-alike names as two, such as "Few"
  and «Few», or "Sea Wars" with an ordinary and a no-break space. They stay two. If one is in
  `plays unlisted`, list it as a program that contains the other.

## Speed
Each command takes up to about 2 seconds and 1 GB on five years of five channels, with 876,000 clip
broadcasts. Scripts check that no report takes much longer than the counting, on licenses that name
thousands of programs and on big compilations.

Two cases are known to cost more. Every command takes longer if a clip that's often shown has hundreds of
licenses that name programs. And `plays license` pads every row to its longest list of programs, so use
`--csv` for a license with thousands of clips and programs.

## What's proved, and what's tested
The compiler proves some rules for every possible input, and the rest are tested on chosen and random
examples. In short, the counting is proved, apart from how it breaks ties. So are the figures of
`remaining` and the rows and exit code of `check`. Reading the files, printing, and most of the other
reports are only tested.

The proofs start from the licenses, programs and showings as they were read, each with its time and
date. They end at the ledger that's handed over to be saved, and at a report's cells. They're about
commands that finish, and know only what's loaded: a title that matches no listed program has no clips.

Below, a *showing* is a transmission or a waiting plan. A license is *suitable* for a clip in a showing
if it's cleared for it, and good on that channel and day.

**These are proved of the counting,** for any ledger:
- A program's clips are just those that it or its parts list for that date, however deep.
- Each clip in each showing is counted once: charged to one license, recorded as a free repeat or left
  uncovered. Transmissions take their turns first, in time order, and then plans do.
- Only a suitable license covers a clip, even as a free repeat.
- A license's spent plays are the transmissions that are charged to it, and its reserved plays are the
  plans. Together they're never more than it has. They're counted for each clip, unless it's shared.
  Then they're counted across all its clips, and a showing counts once.
- A free repeat follows a charged showing of the same clip on the same license, within the contract's
  hours, channels and number of repeats. So a free repeat never starts another free period. A plan never
  makes a transmission free.
- A showing is free whenever a suitable license has such a period with room for it.
- Otherwise a transmission stays on the license that the record has it on, if that's still suitable and
  has a play in its turn. A new charge goes to the license that ends first, of the suitable ones that
  have a play. A clip is uncovered only if there's none.
- A shared license has a play for all of a showing's clips, unless earlier turns took them all.
- A plan waits until the log carries it out or encloses it, and no longer. One transmission carries out
  one plan at most. So a plan always waits if it's over 15 minutes after the log's last transmission, or
  over three hours from every transmission on its channel.

**These are proved of the commands:**
- Every saved ledger's record is just what that counting gives, for every broadcast of every clip. It
  has no plans.
- Only loading a log or removing a transmission changes the log. Loading adds only transmissions that
  were read, and never one from the future. Without `--correct`, it adds them all and takes none out.
- With `--correct`, a transmission is taken out only if one of the files lacks it and has a row that
  clashes with it. Without `--add`, no load puts two rows that clash in the log, unless one file has
  both.
- Loading a schedule keeps every plan that was read, and every old one whose time has passed. Only
  that and `remove plan` change the schedule.
- Only loading programs changes a program. If that leaves a program with no row for a part that it had,
  the load's summary has a line that says so.
- A rename changes no license, program, transmission or plan, and a refused one saves nothing.
- A rename is accepted only for a channel that's in use, in a license, transmission or plan, and only if
  the new name doesn't mean another that is. It gives that channel the new name, and the others in use
  keep theirs.
- In each row of `check`, `history` and `planned`, the channel column has the channel's latest name.
- `remaining` has one row for each clip of each license. Its plays, spent, left, reserved and spare
  follow the counting above. It says "open", or "open (shared)", just when the license is in date and
  has a play to spare.
- `check` has one row for each clip that lacks cover in a waiting plan, and no others. Unless it
  fails, it exits with 1 if there's such a row. Otherwise it exits with 3 if it's strict and a waiting
  plan is overdue or unlisted, and else with 0.

**The checksum is proved** to accept a file as this version wrote it, and to refuse it if any one byte
has changed.

**One rule is checked on every change.** Only a log, removing a transmission or `--correct` can take a
broadcast off the record or change a cover that it has. It's proved that no command saves a ledger that
breaks this rule.

**These are only tested:**
- Files, names and times are read rightly. That includes which spellings are one header or one name, and
  which day a time falls on.
- A command line leads to the right kind of load, ledger and time, and its `--add` is heeded.
- A license's rows are gathered, and those that don't agree are refused.
- Loading licenses or programs stores what was read, `remove` takes out the thing that you name, and a
  loop of programs is refused.
- A fair change or rename is accepted, and a row that's already in the log replaces nothing.
- A rename is of the channel that you name, changes no plan's cover, and is refused if no license could
  list the new name.
- A new name is saved, lasts through later commands, and is shown everywhere else in reports and messages.
  Earlier names still find the channel.
- Ties between licenses are broken as NOTES.md says, and the oldest free period is chosen.
- A report, which does the counting again, agrees with the record.
- `history` and `planned` list every showing of a clip, with the right cover and license.
- `relicense`, `license` and `unlisted` are right, and so are the other columns of `check` and `remaining`,
  such as the reason that a showing is uncovered.
- A report's rows are in order, times are written and printed rightly, and all else that notes and
  summaries say is true. So each dropped part is named just once and in order, and no part that was kept.
- The ledger's file reads back, every command writes and tests its checksum, and older files open.
- A crash, a power cut or two runs at once leave the ledger whole.

Random sessions of commands are also compared with a separate, slow model, from the files' text to the
reports' cells. They include dated re-edits, late and corrected logs, plans that air off their time,
both changes of the clocks, renamed channels, and licenses that come, change and go, with several clips,
named programs and shared plays.

## For programmers
`stet prove --thorough` proves the claims, and `stet test --thorough --scripts` runs all the tests.

| Where | What's there |
|-|-|
| src/main.stet | the command line, and the claims about every command |
| src/changes.stet, src/reports/ | the commands that change the ledger, and those that only read it |
| src/ledger.stet, src/account.stet | what's saved and how it's counted, and how a clip's cover is chosen |
| src/rules/, src/proofs/ | the terms that the claims use, and the lemmas that prove them |
| src/commands/ | tests of the whole command, with a file for each feature |
| src/model.tests, src/librarian.tests | slow models of the charging rule and of whole sessions |
| test/ | scripts that try the built program on the demo and the largest inputs |
