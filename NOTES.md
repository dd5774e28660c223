# Notes

## Open questions about the spec
None.

## Rules that must always hold
1. Every broadcast of a clip is counted exactly once, however deep it is in a compilation, and however
   many ways that gets it. It's charged to one license, recorded as a free repeat or reported as uncovered.
2. No license is used outside its channels or dates, in a showing that it isn't cleared for, or for more
   plays than it has, spent and reserved together. Each of its clips has that many, unless it's shared.
   Then they have that many between them, and a showing never takes two.
3. A repeat is free only if the contract says so, and a free repeat never starts another free period.
4. A showing is never reported as uncovered while a license could cover it, and the license that's
   charged is the suitable one that ends first. But a charge that's on record stays put while its
   license can take it.
5. Only a real transmission spends a play, and it may take one that a plan had reserved. Otherwise a plan
   keeps its plays until the log carries it out or encloses it within six hours, or it's removed or
   rescheduled.
6. What has been used isn't forgotten or counted twice, whether a log is loaded again, a program is
   re-edited, a channel is renamed, the power fails or the ledger is from an earlier version. A
   transmission leaves the log only by `remove transmission`, or by a clash under `--correct`.
7. `check --strict` exits with 0 only if no waiting plan is uncovered, overdue or unlisted.
8. After a rename, every report shows the channel by its new name alone. A refused one changes nothing.
9. Matching spellings of a header or a name always give the same counts, except for names that a ledger
   already has as two.
10. No program loses a part without the load naming it.

## Other rules

### Charging
- A charge doesn't look ahead. The most perishable suitable license is charged, even if a later
  showing on another channel could have used no other.
- Of licenses that end on the same day, an unlimited one is charged first, then one that names
  programs for the clip, then the one with the fewest channels, and then the first by id. A perpetual
  license comes last.
- Showings at the same instant take their turns, and are listed, in the order of their channels' first
  names, and then by program. They take a shared license's plays in that order, whatever their clips.
- A free period runs from the start of the charged showing, and includes its last instant. A simulcast
  isn't a free repeat. Nor is a repeat outside the license's own dates and channels, such as one that
  runs just after its last midnight.
- A free repeat comes from the oldest period that has room. A plan tries the periods of real
  transmissions before those of other plans.
- A license that's loaded later covers past broadcasts that were uncovered, if its dates allow. If
  that would make a showing that's already charged a free repeat, the load needs `--correct`.
- A change between `each` and `shared` needs `--correct` only if it changes a cover on record, though it
  may change the plays that count as spent.

### Logs and plans
- Rows with the same time, to the second, and the same channel and program are one showing.
- A refused load names the first clash, in the first file that has any, and counts that file's clashes.
- `load log --correct` always says how many it replaced, even 0. With several files, a row counts as
  new if it was new in its file's turn, and as replaced if a later file took it out. The charges are
  worked out once, after the last file.
- A transmission carries out the earliest plan that it fits and that no earlier transmission carried out.
- A plan that the log has ended waits again if a correction or a removal takes out what ended it.

### Times
- A showing's date is the calendar day on which it starts. A free period counts real hours, across a
  change of the clocks. A time that the clocks show twice needs an offset, and one that they skip is
  refused.
- A time such as `2027-01-31 06:00-07:00` is refused, since it could be a start and an end, unless
  -07:00 is the ledger's own offset at that time.

### Licenses and programs
- A license's rows are compared by what they mean, so `One;Two` agrees with `two;one`, and with one clip
  a blank `counting` agrees with `each`. A row is repeated even if the two are in different files. The
  order of the rows is no change.
- In `cleared_for`, `all` in any case is never a program's name, and a `;` is part of the name.
- A program that's in several files of one load has the rows of them all.
- A program can't contain itself, or a program that isn't listed.
- A program's dated parts go by the date of the broadcast, so a compilation follows a re-edit of its
  programs. If it keeps an old cut, list that cut as a program of its own. A part with no dates counts
  for past broadcasts too.
- Dropped parts are named straight after the "Read" line, by program, then clips before programs, then by
  name. A compilation isn't named for a part that's dropped from one of its programs.

### Names
- Names are printed as they were first spelled, unless they're a renamed channel's, with single spaces
  and no direction marks.
- A quotation mark or a dash is a character with Unicode's property Quotation_Mark or Dash. So 「 and 〜
  count, but an ornament such as ❝ doesn't. Two marks never match one, so `''` isn't `"`.
- Where an older ledger has look-alike names as two, each keeps the spellings that meant it, and any other
  look-alike always means the same one of them.
- A channel can take a name of one that's no longer in any license, transmission or plan, and then that
  one's other names are forgotten.
- A channel's new name counts as blank, or as `all`, if it matches that as names do.

### Reports and summaries
- A change is saved before its summary is printed, so it stands even if printing fails.
- An expired license still shows the plays that it didn't use, with the status "expired".
- An uncovered showing's reason looks only at the licenses that are cleared for it. If the clip has
  licenses, but none is cleared, it's "no license cleared for" the showing's own program.
- `relicense` counts every uncovered showing, including any that a new contract might make a free repeat.
  Its "replace in" names every program that holds the clip in an uncovered plan, even one that it's
  cleared for. It sorts renamed channels by their new names.
