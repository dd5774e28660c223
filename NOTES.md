# Notes

## Open questions about the spec
None.

## Rules that must always hold
1. Every broadcast of a clip, however deep inside a compilation, is counted exactly once: it's
   charged to one license, recorded as a free repeat or reported as uncovered.
2. No license is used outside its channels or dates, or for more plays than it has. Unless it's
   shared, each of its clips has that many.
3. A repeat is free only if the contract says so, and a free repeat never starts another free period.
4. A showing is never reported as uncovered while a license could cover it, and the license that's
   charged is the suitable one that ends first. But a charge that's on record stays put while its
   license can take it.
5. A planned showing only reserves a play. Nothing but a real transmission spends one.
6. What has been used isn't forgotten or counted twice, whether a log is loaded again, a program is
   re-edited, a channel is renamed or the power fails.
7. A transmission leaves the log only by `remove transmission`, or by a clash under `--correct`.
8. A plan keeps its plays until the log carries it out or encloses it within six hours, or it's removed
   or rescheduled. But a real transmission takes a play that a plan had reserved.
9. `check --strict` exits with 0 only if no waiting plan is uncovered, overdue or unlisted.
10. No clip is ever covered by a license that isn't cleared for it in that showing.
11. A showing never takes two plays of a shared license, whose spent and reserved plays, across all
    clips, never exceed what it has.
12. After a rename, every report shows the channel by its new name alone.
13. A refused rename changes nothing.
14. Matching spellings of a header or a name always give the same counts, except for names that a ledger
    already has as two.
15. An older ledger answers as before, and loading one of its logs again counts nothing twice.
16. No program loses a part without the load naming it.

## Other rules
- A clip counts once in a broadcast, even if a compilation gets it from two programs.
- A charge doesn't look ahead. The most perishable suitable license is charged, even if a later
  showing on another channel could have used no other.
- A free period runs from the start of the charged showing, and includes its last instant. A simulcast
  isn't a free repeat. Nor is a repeat outside the license's own dates and channels, such as one that
  runs just after its last midnight.
- Of licenses that end on the same day, an unlimited one is charged first, then one that names
  programs for the clip, then the one with the fewest channels, and then the first by id. A perpetual
  license comes last.
- Showings take a shared license's plays in one order, whatever their clips: transmissions before
  plans, and then by time, channel and program.
- Each clip chooses its own license, even if another clip's shared play would have covered it. Free
  periods are per clip, and every charged clip starts its own.
- A license that's loaded later covers past broadcasts that were uncovered, if its dates allow. If
  that would make a showing that's already charged a free repeat, the load needs `--correct`.
- A log that comes late is counted in its place in time. It can make a later showing free, or take the
  play that it had, even a shared one from another clip, and the load says what it revised.
- The record is each clip's cover in each broadcast. So a change between `each` and `shared` needs
  `--correct` only if it changes a cover, though it may change the plays that count as spent.
- A free repeat is used before any play, and comes from the oldest period that has room. A plan tries
  the periods of real transmissions before those of other plans.
- Plans reserve what transmissions have left, earliest first.
- A plan whose time has passed goes on waiting after a new schedule has been loaded. One that the log
  has ended waits again if a correction or a removal takes out what ended it.
- A transmission carries out only one plan: the earliest that it fits and that no earlier transmission
  carried out.
- Rows with the same time, to the second, and the same channel and program are one showing.
- A refused load names the first clash, in the first file that has any, and counts that file's clashes.
- `load log --correct` always says how many it replaced, even 0. With several files, a row counts as
  new if it was new in its file's turn, and as replaced if a later file took it out. The charges are
  worked out once, after the last file.
- A log with a time in the future is refused.
- A showing's date is the calendar day on which it starts. A free period counts real hours, across a
  change of the clocks. A time that the clocks show twice needs an offset, and one that they skip is
  refused.
- A time such as `2027-01-31 06:00-07:00` is refused, since it could be a start and an end, unless
  -07:00 is the ledger's own offset at that time. With a `T` or with seconds, it's always an offset.
- A program's dated parts go by the date of the broadcast, so a compilation follows a re-edit of its
  programs. If it keeps an old cut, list that cut as a program of its own.
- A file with two headers for one of its columns is refused even if it has no rows. Any other header can
  be there twice, even one that's a column of another kind of file.
- A license's rows are compared by what they mean, so `One;Two` agrees with `two;one`, and with one clip
  a blank `counting` agrees with `each`. With several clips, every row has to give it. A row is repeated
  even if the two are in different files. The order of the rows is no change.
- In `cleared_for`, `all` in any case is never a program's name, and a `;` is part of the name.
- A program that's in several files of one load has the rows of them all.
- Dropped parts are named straight after the "Read" line, by program, then clips before programs, then by
  name. A compilation isn't named for a part that's dropped from one of its programs.
- A part with no dates counts for past broadcasts too. A program can't contain itself, or a program
  that isn't listed.
- Names are printed as they were first spelled, or as a channel was last renamed, with single spaces
  and no direction marks.
- A channel's earlier names go on meaning it, in files and commands, even as the OLD of a rename.
- A rename moves no charge or reservation. Showings at the same instant take their turns, and are
  listed, in the order of their channels' first names. `relicense` sorts by the new names.
- A channel that's no longer in any license, transmission or plan can't be renamed. Another can take
  one of its names, and then the rest are forgotten.
- A new name counts as blank, or as `all`, if it matches that as names do.
- Look-alike names that an older ledger already has as two, such as "Sea Wars" with an ordinary and a
  no-break space, or "Few" and «Few», stay two. Each keeps the spellings that meant it, and any other
  look-alike always means the same one of them. If one is in `unlisted`, list it as a program that
  contains the other.
- A quotation mark or a dash is a character with Unicode's property Quotation_Mark or Dash. So 「 and 〜
  count, but an ornament such as ❝ doesn't. Two marks never match one, so `''` isn't `"`.
- A change is saved before its summary is printed, so it stands even if printing fails.
- An expired license still shows the plays that it didn't use, with the status "expired".
- `check` is about plans. A broadcast that has already gone out without cover doesn't change its exit
  code, even with `--strict`. `relicense` lists those.
- An uncovered showing's reason looks only at the licenses that are cleared for it. If the clip has
  licenses, but none is cleared, it's "no license cleared for" the showing's own program.
- In `relicense`, "replace in" names every program that holds the clip in an uncovered plan, even one
  that it's cleared for.
- `relicense` counts every uncovered showing, including any that a new contract might make a free repeat.
