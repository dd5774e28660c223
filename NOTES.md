# Notes

## Open questions about the spec
- **Is a clip that appears twice in one broadcast shown once or twice?** Once, even if a compilation
  gets it from two programs.
- **Should a charge look ahead?** It doesn't. The spec says to charge the most perishable suitable
  license, so that one is charged even if a later showing on another channel could have used no other.
- **When does a free period start and end?** It runs from the start of the charged showing, and
  includes its last instant. A simulcast isn't a repeat. A repeat has to be within the license's own
  dates and channels, so one that runs just after the license's last midnight isn't free.

## Rules that must always hold
1. Every broadcast of a clip, however deep inside a compilation, is counted exactly once: it's
   charged to one license, recorded as a free repeat or reported as uncovered.
2. No license is used outside its channels or dates, or for more plays than it has.
3. A repeat is free only if the contract says so, and a free repeat never starts another free period.
4. A showing is never reported as uncovered while a license could cover it, and the license that's
   charged is the suitable one that ends first.
5. A planned showing only reserves a play. Nothing but a real transmission spends one.
6. What has been used isn't forgotten or counted twice, whether a log is loaded again, a program is
   re-edited or the power fails.
