// The commands that only read the ledger. Each is a function of its own name in reports/, and this
// file has what several of them share.
import time
import ./account { Account }
import ./catalog { Cut }
import ./clocks { Clocks }
import ./ledger { Books, Ledger, Use }
import ./license { Allowance, Channels, Grant, Programs, Terms }
import ./names { Names }
import ./pool { Pools }
import ./printing { Report }
import ./showing { Showing }

part reports/check, reports/history, reports/license, reports/relicense, reports/remaining
part reports/unlisted, rules/reports

// The ledger as a report sees it. If a command names a clip, the books have only that account.
pub data View { current: Ledger, books: Books, local: Clocks, now: Moment }

fn showing_cells(use: Use, names: Names, local: Clocks) -> List<Text> {
  showing = use.entry.showing
  [local.text(showing.at), names.channel_name(showing.channel), showing.program, use.clip]
}

// Names the cleared license that came nearest to covering it. It doesn't `filter` the licenses,
// since that would copy all the programs that they name, for each row of a report.
fn why_uncovered(use: Use, names: Names) -> Text {
  showing = use.entry.showing
  grants = use.account.grants
  if grants.is_empty() { return "no license" }
  if not grants.any(grant => use.entry.is_cleared(grant)) {
    return "no license cleared for {showing.program}"
  }

  var without_plays = List<Str>()
  var ends = List<(time.Date, Str)>()
  var starts = List<(time.Date, Str)>()
  for grant in grants {
    Grant { id, terms, .. } = grant
    if not use.entry.is_cleared(grant) or not terms.channels.has(showing.channel) { continue }
    if terms.permits(showing) {
      without_plays.push(id)
    } else if terms.last_day is some(day) and day < showing.date {
      ends.push((day, id))
    } else {
      starts.push((terms.first_day, id))
    }
  }

  if not without_plays.is_empty() { return "no plays left on {without_plays.join(", ")}" }
  if ends.max() is some((day, id)) { return "{id} is good only until {day}" }
  if starts.min() is some((day, id)) { return "{id} is good only from {day}" }
  "no license for {names.channel_name(showing.channel)}"
}
