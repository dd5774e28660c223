import time
import ./account { Account }
import ./catalog { Cut }
import ./clocks { Clocks }
import ./ledger { Books, Ledger, Use }
import ./license { Allowance, Channels, Grant, Programs, Terms }
import ./names { Names }
import ./pool { Pools }
import ./printing { Report }
import ./showing { Showing }

// The ledger as a report sees it. If a command names a clip, the books have only that account.
pub data View { current: Ledger, books: Books, local: Clocks, now: Moment }

// What's written for the plays that a license has after some are used.
spec fn is_figure(cell: Text, plays: Allowance, used: Int) -> Bool {
  match plays {
    :up_to(limit) => used <= limit and cell == signed_decimal(limit - used)
    :unlimited => cell == "unlimited"
  }
}

// The row's figures are counted from the account's entries, or from a shared license's whole pool.
spec fn is_balance(
  row: [Text],
  clip: Text,
  account: Account,
  grant_index: Int,
  pools: Pools,
  today: time.Date,
) -> Bool {
  opaque
  Grant { id, terms, .. } = account.grants.get(grant_index) else return false
  is_shared = terms.counting == :shared
  spent = (if is_shared { pools.get(id)?.aired.size } else { account.charges(:aired, grant_index) })
    else return false
  reserved = (if is_shared {
    pools.get(id)?.planned.size
  } else {
    account.charges(:planned, grant_index)
  }) else return false

  row.size == 10
    and row[0] == clip
    and row[1] == id
    and is_figure(row[4], terms.plays, 0)
    and row[5] == signed_decimal(spent)
    and is_figure(row[6], terms.plays, spent)
    and row[7] == signed_decimal(reserved)
    and is_figure(row[8], terms.plays, spent + reserved)
    and (row[9] == if is_shared { "open (shared)" } else { "open" })
      == is_usable(terms, spent + reserved, today)
}

spec fn is_usable(terms: Terms, used: Int, today: time.Date) -> Bool {
  terms.first_day <= today
    and (if terms.last_day is some(last_day) { today <= last_day })
    and (if terms.plays is :up_to(limit) { used < limit })
}

// There's one row for each license of each account, and it's that license's balance.
spec fn lists_balances(
  report: Report,
  accounts: [(Text, Account)],
  pools: Pools,
  today: time.Date,
) -> Bool {
  opaque
  report.columns.size == 10
    and report.columns[4..9] == [
      :number("plays"),
      :number("spent"),
      :number("left"),
      :number("reserved"),
      :number("spare"),
    ]
    and are_balances(report.rows, accounts, pools, today)
}

spec fn are_balances(
  rows: [List<Text>],
  accounts: [(Text, Account)],
  pools: Pools,
  today: time.Date,
) -> Bool {
  (clip, account) = accounts.last() else return rows.size == 0
  first = rows.size - account.grants.size
  first >= 0
    and are_balances(rows[..first], accounts[..accounts.size - 1], pools, today)
    and every grant_index in 0..account.grants.size {
      is_balance(rows[first + grant_index], clip, account, grant_index, pools, today)
    }
}

// Each license's plays, with a row for each of its clips.
pub fn remaining(view: View) -> Report {
  claim lists_balances(result, view.books.accounts, view.books.pools, view.local.date(view.now))

  View { current, books, local, now } = view
  today = local.date(now)
  var rows = List<List<Text>>()
  for (clip, account) in books.accounts {
    spec before = rows
    for grant_index in 0..account.grants.size {
      invariant rows.size == before.size + grant_index and rows[..before.size] == before

      rows.push(balance(clip, account, grant_index, books.pools, current.names, today))
    }
  }

  Report {
    columns: [
      :text("clip"),
      :text("license"),
      :text("channels"),
      :text("until"),
      :number("plays"),
      :number("spent"),
      :number("left"),
      :number("reserved"),
      :number("spare"),
      :text("status"),
    ],
    rows,
    if_empty: "There are no licenses.",
  }
}

fn balance(
  clip: Text,
  account: Account,
  grant_index: Size,
  pools: Pools,
  names: Names,
  today: time.Date,
) -> List<Text> {
  require grant_index < account.grants.size
  claim is_balance(result, clip, account, grant_index, pools, today)

  Grant { id, terms, .. } = account.grants[grant_index]
  (spent, reserved, mark) = match terms.counting {
    :each => (account.spent[grant_index], account.reserved[grant_index], "")
    :shared => {
      pool = pools[id]

      // `Ledger.books` is proved to make these equal, but a View could hold any books. A pool keeps
      // only to its own limit, so if they differed, the row could show fewer than no plays left.
      if pool.plays != terms.plays { panic("a pool has its license's plays") }
      (pool.aired.size, pool.planned.size, " (shared)")
    }
  }

  [
    clip,
    id,
    channel_list(terms.channels, names),
    if terms.last_day is some(day) { "{day}" } else { "perpetual" },
    plays_after(terms.plays, 0),
    "{spent}",
    plays_after(terms.plays, spent),
    "{reserved}",
    plays_after(terms.plays, spent + reserved),
    status(terms, spent, reserved, today) + mark,
  ]
}

fn channel_list(channels: Channels, names: Names) -> Text {
  match channels {
    :only(listed) => listed.map(channel => names.channel_name(channel)).sorted().join("; ")
    :all => "all"
  }
}

fn plays_after(plays: Allowance, used: Int) -> Text {
  match plays {
    :up_to(limit) => "{limit - used}"
    :unlimited => "unlimited"
  }
}

fn status(terms: Terms, spent: Int, reserved: Int, today: time.Date) -> Text {
  if terms.has_ended(today) { return "expired" }
  if not terms.plays.has_more(spent) { return "used up" }
  if not terms.plays.has_more(spent + reserved) { return "all reserved" }
  if today < terms.first_day { "starts {terms.first_day}" } else { "open" }
}

// What each of a license's clips has had from it.
pub fn license(view: View, typed_id: Str) -> Report {
  id = view.current.license_id(typed_id)
  var report = Report {
    columns: [
      :text("clip"),
      :text("programs"),
      :number("charged"),
      :number("free"),
      :number("reserved"),
    ],
    if_empty: "The license has no clips.",
  }

  for (clip, account) in view.books.accounts {
    grant_index = account.grants.find_where(grant => grant.id == id) else continue
    free = account.entries.count(
      entry => entry.stage == :aired and entry.cover is :free(under, _) and under == grant_index
    )
    report.rows.push([
      clip,
      program_list(account.grants[grant_index].cleared_for),
      "{account.spent[grant_index]}",
      "{free}",
      "{account.reserved[grant_index]}",
    ])
  }

  report
}

fn program_list(programs: Programs) -> Text {
  match programs {
    :only(names) => names.keys().sorted().join("; ")
    :all => "all"
  }
}

spec fn is_row_for(row: [Text], use: Use, names: Names, local: Clocks) -> Bool {
  row.size == 5 and begins_with_showing(row, use, names, local)
}

spec fn begins_with_showing(row: [Text], use: Use, names: Names, local: Clocks) -> Bool {
  showing = use.entry.showing
  row.size >= 4
    and row[0] == local.text(showing.at)
    and row[1] == names.channel_name(showing.channel)
    and row[2] == showing.program
    and row[3] == use.clip
}

// It's in doubt if no plan lacks cover, but something that hasn't been loaded could hide one.
pub type Verdict = lacks_cover | in_doubt | all_clear

pub data Checked { report: Report, verdict: Verdict }

// The planned showings that lack cover, with a row for each clip that's the cause. The report's
// note gives every doubt, whatever the verdict.
pub fn check(view: View) -> Checked {
  claim result.report.rows.size == view.books.gaps(:planned).size
  claim every gap in view.books.gaps(:planned) {
    any row in result.report.rows { is_row_for(row, gap, view.current.names, view.local) }
  }

  claim every row in result.report.rows {
    any gap in view.books.gaps(:planned) { is_row_for(row, gap, view.current.names, view.local) }
  }

  claim result.report.rows.is_empty() == not view.books.has_uncovered_plan()
  claim (result.report.note is not none) == view.current.has_doubtful_plan(view.books, view.now)
  claim result.verdict
    == if view.books.has_uncovered_plan() {
      :lacks_cover
    } else if view.current.has_doubtful_plan(view.books, view.now) {
      :in_doubt
    } else {
      :all_clear
    }

  View { current, books, local, now } = view
  gaps = books.uncovered(:planned)
  doubts = find_doubts(current, books, now)
  Checked {
    report: Report {
      columns: [:text("time"), :text("channel"), :text("program"), :text("clip"), :text("problem")],
      rows: gaps.map(
        use => showing_cells(use, current.names, local) + [why_uncovered(use, current.names)]
      ),
      if_empty: "No planned showing lacks cover ({books.pending.size} checked).",
      note: if doubts.is_empty() { none } else { doubts.join("\n") },
    },
    verdict: if not gaps.is_empty() {
      :lacks_cover
    } else if not doubts.is_empty() {
      :in_doubt
    } else {
      :all_clear
    },
  }
}

// The reasons that an all-clear might be wrong.
fn find_doubts(current: Ledger, books: Books, now: Moment) -> List<Text> {
  claim result.is_empty() == not current.has_doubtful_plan(books, now)

  var notes = List<Text>()
  unknown = current.catalog.unlisted(books.pending.map(plan => plan.program)).size
  if unknown > 0 {
    programs = unknown.with_noun("planned program", "planned programs")
    notes.push("No contents are listed for {programs}. See `plays unlisted`.")
  }

  overdue = books.pending.count(
    plan => plan.at < now and not current.catalog.clips_in(plan.program, plan.date).is_empty()
  )
  if overdue > 0 {
    plans = overdue.with_noun("planned showing is", "planned showings are")
    notes.push("{plans} overdue, so logs may be missing. See `plays planned`.")
  }

  notes
}

fn showing_cells(use: Use, names: Names, local: Clocks) -> List<Text> {
  showing = use.entry.showing
  [local.text(showing.at), names.channel_name(showing.channel), showing.program, use.clip]
}

// Names the cleared license that came nearest to covering it. It doesn't `filter` the licenses,
// since that would copy all the programs that they name, for each row of a report.
fn why_uncovered(use: Use, names: Names) -> Text {
  showing = use.entry.showing
  grants = use.account.grants
  if grants.is_empty() { return "no license" }
  if not grants.any(grant => use.entry.is_cleared(grant)) {
    return "no license cleared for {showing.program}"
  }

  var without_plays = List<Str>()
  var ends = List<(time.Date, Str)>()
  var starts = List<(time.Date, Str)>()
  for grant in grants {
    Grant { id, terms, .. } = grant
    if not use.entry.is_cleared(grant) or not terms.channels.has(showing.channel) { continue }
    if terms.permits(showing) {
      without_plays.push(id)
    } else if terms.last_day is some(day) and day < showing.date {
      ends.push((day, id))
    } else {
      starts.push((terms.first_day, id))
    }
  }

  if not without_plays.is_empty() { return "no plays left on {without_plays.join(", ")}" }
  if ends.max() is some((day, id)) { return "{id} is good only until {day}" }
  if starts.min() is some((day, id)) { return "{id} is good only from {day}" }
  "no license for {names.channel_name(showing.channel)}"
}

// The uncovered showings of one clip on one channel, and the programs that hold it in the plans.
data Need {
  first_day: time.Date,
  last_day: time.Date,
  aired: Int = 0,
  planned: Int = 0,
  holders: Set<Text> = Set(),
}

// A row for each clip and channel, since that's what a new license would have to name.
pub fn relicense(view: View) -> Report {
  View { current, books, .. } = view
  var needs = Map<(Text, Text), Need>()
  gaps = books.uses(use => use.entry.cover == :uncovered)
  for uses in gaps.chunks_by(use => use.entry.showing) {
    // A showing's clips share one Cut, so that a compilation is searched once for them all.
    Showing { channel, program, date, .. } = uses[0].entry.showing
    var cut = Cut(current.catalog, program, date)
    for use in uses {
      edit need = needs.get_or_insert((use.clip, channel), Need { first_day: date, last_day: date })
      need.last_day = date
      match use.entry.stage {
        :aired => need.aired += 1
        :planned => {
          need.planned += 1
          need.holders.extend(cut.holders_of(use.clip))
        }
      }
    }
  }

  var report = Report {
    columns: [
      :text("clip"),
      :text("channel"),
      :text("from"),
      :text("until"),
      :number("aired"),
      :number("planned"),
      :text("action"),
    ],
    if_empty: "No clip needs relicensing or replacing.",
  }

  for (clip, channel), need in needs {
    report.rows.push([
      clip,
      current.names.channel_name(channel),
      "{need.first_day}",
      "{need.last_day}",
      "{need.aired}",
      "{need.planned}",
      action(need.aired > 0, need.holders.keys().sorted()),
    ])
  }

  report.rows.sort()
  report
}

// It's too late to replace a clip in what has already gone out.
fn action(has_aired: Bool, holders: [Text]) -> Text {
  if holders.is_empty() { return "relicense" }
  replacing = "replace in {holders.join("; ")}"
  if has_aired {
    "relicense all, or relicense what aired and {replacing}"
  } else {
    "relicense, or {replacing}"
  }
}

// What covered each broadcast of a clip.
pub fn history(view: View) -> Report {
  claim has_only_uses(result, view)

  list_covers(view, view.books.uses(use => use.entry.stage == :aired), "No broadcasts to list.")
}

// What covers each planned showing of a clip.
pub fn planned(view: View) -> Report {
  claim has_only_uses(result, view)

  uses = view.books.uses(use => use.entry.stage == :planned)
  var report = list_covers(view, uses, "No planned showings to list.")
  if uses.any(use => use.entry.showing.at < view.now) {
    now = view.local.text(view.now)
    report.note = "Plans from before {now} reserve plays until a log shows what aired."
  }

  report
}

// Each row begins with one of the books' uses, and has its channel's latest name.
spec fn has_only_uses(report: Report, view: View) -> Bool {
  every row in report.rows {
    any use in view.books.all_uses() {
      begins_with_showing(row, use, view.current.names, view.local)
    }
  }
}

fn list_covers(view: View, uses: [Use], if_empty: Str) -> Report {
  View { current, local, .. } = view
  Report {
    columns: [
      :text("time"),
      :text("channel"),
      :text("program"),
      :text("clip"),
      :text("cover"),
      :text("license"),
      :text("detail"),
    ],
    rows: uses.map(
      use => showing_cells(use, current.names, local) + cover_cells(use, current.names, local)
    ),
    if_empty,
  }
}

fn cover_cells(use: Use, names: Names, local: Clocks) -> List<Text> {
  match use.entry.cover {
    :charged(grant_index) => [
      if use.entry.stage == :aired { "charged" } else { "reserved" },
      use.account.grants[grant_index].id,
      "",
    ]
    :free(grant_index, first) => {
      began = use.account.entries[first].showing
      [
        "free",
        use.account.grants[grant_index].id,
        "repeats {local.text(began.at)} on {names.channel_name(began.channel)}",
      ]
    }
    :uncovered => ["uncovered", "", why_uncovered(use, names)]
  }
}

// The programs that are taken to have no clips, among which a misspelled title would hide.
pub fn unlisted(view: View) -> Report {
  View { current, books, .. } = view
  var transmissions = Map<Text, Int>(), plans = Map<Text, Int>()
  for showing in current.log { transmissions.increment(showing.program) }
  for showing in books.pending { plans.increment(showing.program) }
  Report {
    columns: [:text("program"), :number("aired"), :number("planned")],
    rows: current.catalog.unlisted(transmissions.keys() + plans.keys())
      .map(name => [name, "{transmissions.get(name) else 0}", "{plans.get(name) else 0}"]),
    if_empty: "Every program's contents are listed.",
  }
}
