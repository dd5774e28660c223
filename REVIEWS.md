# Reviews

## 2027-01-09, at 7d23f4b
Two bugs, neither in `rename`. All runs used a release build, a London or UTC ledger, and
`--now "2027-01-08 09:00"` unless another is given.

I tried odd times, changes of the clocks and the largest numbers; odd names, headers and broken CSV; a
report piped back in; renames that are refused, repeated, undone or made on older ledgers; 40 loads and
renames at once, some through a link; a ledger that's cut short, replaced in use or killed during a
change; programs 100,000 deep; and five years of logs with big compilations, daily re-edits and many
licenses. Nothing panicked, and no ledger was damaged.

### Bugs
**1. Some kinds of quotes and dashes make a title a different program, so its broadcasts aren't counted.**
Load these, in this order:

    licenses  license,clip,channels,from,until,plays
              A,Convoy,One,2027-01-01,2027-12-31,1
    programs  program,kind,name
              "Operation ""Neptun""",clip,Convoy
    log       time,channel,program
              2027-01-02 20:00,One,Operation „Neptun“
    schedule  time,channel,program
              2027-02-01 20:00,One,Operation “Neptun”

- Right answer: A's one play is spent, and `check` lists the plan and exits with 1. README.md says that
  names match whatever "their kind of spaces, quotes and dashes", and „ “ is what a German word
  processor makes of straight quotes.
- What it did: `load log` said that Operation „Neptun“ is taken to have no clips. `remaining` has 0
  spent, and `check --strict` prints "No planned showing lacks cover (1 checked).", with no note, and
  exits with 0.
- These don't match either: `«Few»` or `‘Few’` with `"Few"`, `‚Many‘` with `'Many'`, and `Sea―Wars`
  (U+2015) or `Sea−Wars` (U+2212) with `Sea-Wars`. Nor does the Turkish `IŞIK` with `Işık`, which
  differ only in case.

**2. `relicense` takes up to minutes when a big compilation is planned without cover.** Load no licenses
and no log. List N programs with C clips each, all different, and one compilation of them all. Plan that
daily for D days from 2027-01-02, and pass `--now "2027-01-01 00:00"`.

| N | C | D | `check` | `relicense` |
|-|-|-|-|-|
| 24 | 40 | 365 | 0.4 s | 8 s |
| 365 | 10 | 90 | 0.5 s | 33 s |
| 2,000 | 3 | 60 | 0.6 s | 100 s |

- Right answer: a few seconds. README.md gives about 2 for each command on a larger ledger, and its one
  exception is a clip with hundreds of licenses.
- It also takes 21 s on the ledger that test/large.py leaves, where `check` takes 1 s.

### For the owner to decide
I saw each of these. Most are deliberate, but each could hurt. The worst are first.

1. **A channel never gives up a name, even one that it had by mistake.** Rename One to Three, and back.
   Later a real channel Three starts. Its rows are taken as One's without a word: a plan on Three passes
   `check --strict` on a license for One alone, and a simulcast on both is counted as one broadcast. No
   command frees the name while One is in use. The same goes for a new channel that takes over an old
   brand, and after One becomes Yesterday, Two can't be renamed One (the open question in NOTES.md).
2. **A header that's nearly `cleared_for` clears every program.** `Cleared For` works. But with a hyphen,
   two spaces, a no-break space or a line break between the words, the column is ignored without a word.
   A clip that's cleared only for Sea Wars then passes `check --strict` in any program.
3. **A misspelled title in a log doesn't trouble `check --strict`.** With `Sea War` logged twice, a
   two-play license for Sea Wars's clip still covers a plan, and the exit code is 0. Only that load's
   summary and `unlisted` tell of it.
4. **A short hole in a log gives a false all-clear.** With rows at 18:00 and 23:00 only, a plan at 20:00
   is taken as canceled. `check --strict` went from 1 to 0, and the load didn't say that a plan had ended.
5. **One channel's schedule drops the other channels' plans,** unless you pass `--add`. The load only
   counts them, as in "Dropped 1", and `check --strict` no longer sees them.
6. **A correction can be counted twice, or undone.** Moving a row from 18:00 to 18:06 under `--correct`
   spends two plays. And a transmission that was removed comes back when its old log is loaded again.
7. **A charge doesn't look ahead.** A has one play on One or Two, and ends first. B has five on One. A
   showing on One takes A's play, so the next day's on Two is uncovered, though both could have had cover.
8. **A rename can be blocked by rows that no report shows.** If a log with the new name came first, and
   its programs have the kind `none`, the refusal doesn't say where the name is used. Each row has to be
   found in the file and removed by a command of its own.
9. **`2027-01-05 20:00:00-21:00` is read as 17:00 the next day,** since with seconds the end is taken as an
   offset, even one that no place has.
10. **A clip with a license for each of its programs slows every command.** On five years of five
    channels, `check` takes 3 s with 300 such licenses, and 21 s with 2,000.
