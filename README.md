# plays

Counts broadcasts of archive clips against their licenses. Load your licenses, what each program
contains, the transmission logs and the coming schedule. It follows each clip through programs and
compilations, charges each broadcast to the license that ends first, and warns before a rerun would
go out without cover.

Build it with `stet release -o out/plays`, and put out/ on your PATH.

## Try it

    plays init Europe/London
    plays load licenses demo/licenses.csv
    plays load programs demo/programs.csv
    plays load log demo/log.csv
    plays load schedule demo/schedule.csv
    plays check

```text
TIME              CHANNEL  PROGRAM        CLIP             PROBLEM
2027-02-20 20:00  One      The War Years  Victory parade   PA-52 is good only until 2027-01-31
2027-03-06 20:00  One      Sea Wars       Atlantic convoy  no plays left on NR-188
```

| Report | What it lists |
|-|-|
| `plays check` | planned showings that lack cover, and why |
| `plays remaining [CLIP]` | each license's plays, for each of its clips: spent, left, reserved by plans, and spare after those |
| `plays license ID` | a license's clips, with their programs, the transmissions that were charged or free, and the plans that reserve a play |
| `plays relicense` | the clips to relicense or replace, with channels, dates and the programs to edit |
| `plays history [CLIP]` | each broadcast of a clip: charged, free or uncovered |
| `plays planned [CLIP]` | the same for the schedule |
| `plays unlisted` | programs whose contents you haven't loaded. They count as having no clips, so look here for misspelled titles |

`check` knows only what has been loaded. It adds a note on standard error if a waiting plan's program
is unlisted, or if any plan is *overdue*: it's still waiting, has a clip, and its time is before now.
That usually means that a log is missing. In a script, use `check --strict`, which prints the same, but
doesn't exit with 0 while there's such a note. `check` is about plans, so a broadcast that has already gone
out without cover doesn't change its exit code, even with `--strict`. `relicense` lists those.

Add `--csv` for a spreadsheet. Everything is kept in plays.ledger, or in the file that `--ledger`
names. `--now "2027-01-08 09:00"` stands in for the clock. The exit code is 1 if `check` finds a
showing that lacks cover, and 2 if a command is refused or fails. It's 3 if `check --strict` finds no
such showing, but a plan is overdue or unlisted.

## The files
They're UTF-8 CSV with a header, as in demo/. `load` takes several files at once, and one mistake in
them means that nothing is loaded.

A header matches a column whatever its case, spaces, line breaks, dashes, underscores and invisible
marks, so `Cleared-For` and `ClearedFor` are `cleared_for`. A file with two headers for one of its
columns is refused, even if it has no rows. **Any other header, such as `cleared` or `Clip #`, is ignored
without a word,** even if it's there twice or is a column of another kind of file. So
with `cleared` in place of `cleared_for`, every clip is cleared for `all`, as `plays license` would show.

Names match whatever their case, their kind of spaces, quotes and dashes, or any invisible marks in them.
All of Unicode's quotation marks, single or double, match each other and `` ` ``, `´`, `′`, `″` and `ʼ`.
All of its dashes match `-`. But the spaces in `« Few »` count, so that isn't `"Few"`, and Turkish `IŞIK`
isn't `Işık`. Names that a ledger already has as two stay two. If one is in `plays unlisted`, list it as a
program that contains the other.

**Licenses** have a row for each clip, or for each program that a clip is cleared for. A license's rows
are gathered from all the files of a load, and replace all that it had. They have to agree in all but
`clip` and `cleared_for`. No row can be repeated, and a clip can't have both `all` and a program.

| Column | Holds |
|-|-|
| license, clip | the license's id, and the clip's name |
| cleared_for | one program that the clip may be used in, listed yet or not, or `all`. A file without this column means `all`, but a cell can't be blank |
| counting | `each` if each clip has the plays to itself, or `shared`. With several clips, every row has to give it. With one it's optional, and means `each` |
| channels | names such as `One;Two`, or `all` |
| from, until | the first and last days, such as `2027-01-31`. `until` may be `perpetual` |
| plays | a number, or `unlimited` |
| free_repeats, repeat_hours | optional: how many repeats are free (or `unlimited`), within how many hours of a charged showing |
| repeat_channel | optional: `same`, which is the default, or `any` of the license's channels |

**Programs** have a row for each part: `program`, `kind` (`clip` or `program`) and `name`. The kind
`none` lists a program with no archive clips. Loading a program replaces all of its rows. To replace
a clip, keep its row with an `until` date, and add the new clip with a `from` date. The load names every
part that had a row in a program and now has none there, as in "Dropped the clip Convoy from Sea Wars."
A part whose dates only change isn't dropped.

**Logs and schedules** have `time`, `channel` and `program`. A time such as `2027-01-31 20:00` is in
the ledger's time zone, unless it has an offset. With a `T` or with seconds, an ending such as `-07:00`
is always an offset. A log with a time in the future is refused. Logs can overlap and come in any order.
One that comes late is counted in its place in time, so it can make a later showing free, or take the
play that it had, and the load says what it revised. A schedule
replaces the whole coming schedule, on every channel, unless you pass `--add`.

**The order of loading can matter,** because a charge stays put while its license can take it. It doesn't
move when a late log or a correction frees a play on a license that ends sooner, or when such a license
is loaded later. That play may then expire unused, and a plan lack the one that was spent instead.

## Named programs and shared plays
A license is *cleared* for a clip in a showing if the clip has `all`, or if every way that the showing
gets the clip, in that day's cut, goes through a program that the license names for it. The showing's
own program counts. Only a cleared license is charged or reserved, or gives a free repeat. So a license
for Sea Wars covers Convoy in a compilation of Sea Wars, unless that also gets Convoy another way.

Two licenses never combine to cover one clip's showing. If a compilation gets Convoy from both Sea Wars
and Coming Home, a license for each isn't enough. One license has to name both, or the compilation.

A showing takes one play of a shared license, however many of its clips are charged to it, so the last
play covers them all. Each clip still chooses its own license, even if another clip's shared play would
have covered it, and every charged clip starts its own free period. A late log
can take a shared play from another clip's later broadcast, and says so. `remaining` shows the whole
pool's figures on each of the license's rows, and ends their status with "(shared)". `plays license`
counts by clip, so its columns can add up to more than the pool has used.

## When a plan stops reserving
A plan *waits*, and holds its plays, until you remove or reschedule it, or the log does one of these:
- It carries the plan out, with its program on its channel within 15 minutes of its time.
- It encloses the plan, with a transmission on its channel before it and another after it, at most six
  real hours apart, whatever their dates. One at the plan's very time is on neither side.

So a hole in a log goes unnoticed if the rows on either side of it are at most six hours apart. A plan
in that hole is taken as canceled, and its plays are freed until the missing rows are loaded. A hole
of any length goes unnoticed if no plan waits in it, and so does any unplanned showing that it hides.
The other way round, a canceled plan in a gap of over six hours, as on a channel that closes for the
night, waits until you use `remove plan`.

## Renaming a channel
    plays rename channel One Yesterday

It's still the same channel, with the same licenses, transmissions, plans and free periods, and no
charge or reservation moves. Reports and messages show the new name, also for the past. Files and commands can use
the new name or any earlier one, so an old log that's loaded again isn't counted twice. You can rename
it again, or back, or just change its spelling, as from `bbc one` to `BBC One`.

**Rename a channel before you load files that have its new name.** Otherwise that name becomes a second
channel, and two channels are never merged. The rename is then refused until you've taken the second
out of every license, transmission and plan.

A rename is refused if the channel isn't in any license, transmission or plan, or if the new name is,
or was, the name of another that is. So a channel can't take a former name of another that's in use, and
two channels can't swap names. The new name can't be blank or `all`, or have a `;`. Programs, clips and
licenses can't be renamed.

## Mending mistakes
A row that's new to the log *clashes* with a logged transmission on its channel that the row's own
file doesn't have, if they start at the same second, or are the same program at most five minutes
apart. `load log` refuses a clash. Pass `--correct` to take out every transmission that a new row
clashes with, or `--add` to keep both. Files are taken in the order given, so a later one can clash
with an earlier one, but rows of one file never clash.

These corrections go unnoticed, and the old row counts until you use `remove transmission`:
- one that moves a program by more than five minutes, or to another channel
- one that changes both the title and the time, even by a second
- one that only leaves a row out, or whose file still has the old row
- one whose new row is already in the log, from `--add` or an earlier version

And a short program that really aired twice in five minutes clashes if the two are in different
files, so load that with `--add`.

A change to licenses or programs is refused if it would move or erase a past charge. Pass `--correct`
if the record really is wrong. To take something out:

    plays remove plan "2027-03-06 20:00" One "Sea Wars"
    plays remove transmission "2027-01-05 20:00" Two "Coming Home"
    plays remove license PA-52

The ledger's file has a checksum. Every command refuses one that's damaged and leaves it alone, so
restore it from a backup. A ledger from before checksums still opens, and gets one at its next change,
after which earlier versions can't read it. Damage from before then may go unnoticed. A ledger from when
a license had one clip opens too, with every clip cleared for `all`. Those versions can't read its
licenses after its next change. Likewise, versions without `rename` can't read a ledger that this one
has saved, even if no channel was renamed.

NOTES.md has the finer rules, such as which of two licenses is charged.

## What's proved, and what's tested
The proofs start from the licenses, programs and showings as they were read, each with its time and
date. They end at the ledger that's handed over to be saved, and at a report's cells. They're about
commands that finish, and know only what's loaded: a title that matches no listed program has no clips.

Below, a *showing* is a transmission or a waiting plan. A license is *suitable* for a clip in a showing
if it's cleared for it, and good on that channel and day. The *record* is what the ledger has saved of
each clip's cover in each transmission.

**Proved of the counting,** for any ledger:
- A program's clips are just those that it or its parts list for that date, however deep.
- Each clip in each showing is counted once: charged to one license, recorded as a free repeat or left
  uncovered. Transmissions take their turns first, in time order, and then plans do.
- Only a suitable license covers a clip, even as a free repeat.
- A license's spent plays are the transmissions that are charged to it, and its reserved plays are the
  plans. Together they're never more than it has. They're counted for each clip, unless it's shared.
  Then they're counted across all its clips, and a showing counts once.
- A free repeat follows a charged showing of the same clip on the same license, within the contract's
  hours, channels and number of repeats. So a free repeat never starts another free period. A plan never
  makes a transmission free.
- A showing is free whenever a suitable license has such a period with room for it.
- Otherwise a transmission stays on the license that the record has it on, if that's still suitable and
  has a play in its turn. A new charge goes to the license that ends first, of the suitable ones that
  have a play. A clip is uncovered only if there's none.
- A shared license has a play for all of a showing's clips, unless earlier turns took them all.
- A plan waits until the log carries it out or encloses it, and no longer. One transmission carries out
  one plan at most. So a plan always waits if it's over 15 minutes after the log's last transmission, or
  over three hours from every transmission on its channel.

**Proved of the commands:**
- Every saved ledger's record is just what that counting gives, for every broadcast of every clip. It
  has no plans.
- Only loading a log or removing a transmission changes the log. Loading adds only transmissions that
  were read, and never one from the future. Without `--correct`, it adds them all and takes none out.
- With `--correct`, a transmission is taken out only if one of the files lacks it and has a row that
  clashes with it. Without `--add`, no load puts two rows that clash in the log, unless one file has
  both.
- Loading a schedule keeps every plan that was read, and every old one whose time has passed. Only
  that and `remove plan` change the schedule.
- Only loading programs changes a program. If that leaves a program with no row for a part that it had,
  the load's summary has a line that says so.
- A rename changes no license, program, transmission or plan, and a refused one saves nothing.
- A rename is accepted only for a channel that's in use, in a license, transmission or plan, and only if
  the new name doesn't mean another that is. It gives that channel the new name, and the others in use
  keep theirs.
- In each row of `check`, `history` and `planned`, the channel column has the channel's latest name.
- `remaining` has one row for each clip of each license. Its plays, spent, left, reserved and spare
  follow the counting above. It says "open", or "open (shared)", just when the license is in date and
  has a play to spare.
- `check` has one row for each clip that lacks cover in a waiting plan, and no others. Unless it
  fails, it exits with 1 if there's such a row. Otherwise it exits with 3 if it's strict and a waiting
  plan is overdue or unlisted, and else with 0.

**Proved of the checksum:** it accepts a file as this version wrote it, and refuses it if any one byte
has changed.

**Checked on every change:** only a log, removing a transmission or `--correct` can take a broadcast
off the record or change a cover that it has. It's proved that no command saves a ledger that
breaks this rule.

**Only tested:**
- Reading files, names and times, including which spellings are one header or one name, and which day a
  time falls on.
- Which kind of load, which ledger and which time a command line means, and whether it has `--add`.
- Gathering a license's rows, and refusing those that don't agree.
- That loading licenses or programs stores what was read, that `remove` takes out the thing that you
  name, and that a loop of programs is refused.
- That a fair change or rename is accepted, and that a row which is already in the log replaces nothing.
- That a rename is of the channel that you name, changes no plan's cover, and is refused if no license
  could list the new name.
- That a new name is saved and lasts through later commands, that it's shown everywhere else in reports
  and messages, and that earlier names still find the channel.
- Breaking ties between licenses, and choosing the oldest free period.
- That a report, which does the counting again, agrees with the record.
- That `history` and `planned` list every showing of a clip, with the right cover and license.
- All of `relicense`, `license` and `unlisted`, and the other columns of `check` and `remaining`, such as
  the reason that a showing is uncovered.
- The order of a report's rows, how times are written, printing, and all else that notes and summaries
  say. That includes naming each dropped part just once and in order, and no part that was kept.
- That the ledger's file reads back, that every command writes and tests its checksum, and that older
  files open.
- That a crash, a power cut or two runs at once leave the ledger whole.

Random sessions of commands are also compared with a separate, slow model, from the files' text to the
reports' cells. They include dated re-edits, late and corrected logs, plans that air off their time,
both changes of the clocks, renamed channels, and licenses that come, change and go, with several clips,
named programs and shared plays. Each command takes up to about 2 seconds and 1 GB on five years of five
channels, with 876,000 clip broadcasts. It takes longer if a clip that's often shown has hundreds of
licenses that name programs. Scripts check that no report takes much longer than the counting, on
licenses that name thousands of programs and on big compilations.
