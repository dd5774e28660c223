// All that's kept between runs, and the accounts that follow from it.
import bytes { Bytes }
import ./account { Account, Entry, Stage, is_due }
import ./catalog { Catalog, Cut }
import ./license { Grant, License }
import ./names { Names }
import ./plans { are_pending }
import ./pool { Pool, Pools, used_up, were_used_up }
import ./showing { Showing, in_order }

part rules/ledger, proofs/ledger

// What a broadcast of a clip came to, with its license's id.
pub type Outcome = charged(Text) | free(Text) | uncovered

// The outcome of every broadcast, by clip.
pub type History = Map<Text, Map<Showing, Outcome>>

// Every broadcast is still on record, and each that was covered has the same cover.
pub spec fn keeps_past(before: History, after: History) -> Bool {
  every clip, outcomes in before {
    every showing, was in outcomes {
      after.get(clip) is some(latest)
        and latest.get(showing) is some(now)
        and (was == :uncovered or now == was)
    }
  }
}

pub data Ledger {
  zone: Text = "UTC",  // The broadcaster's time zone.
  names: Names = Names {},
  licenses: Map<Text, License> = Map(),  // By id.
  catalog: Catalog = Catalog {},
  log: Set<Showing> = Set(),
  schedule: Set<Showing> = Set(),
  history: History = Map(),  // As it was last settled.
}

pub Ledger is Bytes { is_saved = true }

pub data Books {
  accounts: List<(Text, Account)>,  // By clip, in order of name.
  pools: Pools,
  pending: List<Showing>,
}

// One clip in one showing.
pub data Use { clip: Str, account: read Account, entry: read Entry }

// A recorded broadcast that a change took the cover of, moved or erased.
pub data Revision { clip: Text, showing: Showing, was: Outcome, now: Outcome? }

pub fn outcome(account: Account, entry: Entry) -> Outcome {
  match entry.cover {
    :charged(license) => :charged(account.licenses[license].id)
    :free(license, _) => :free(account.licenses[license].id)
    :uncovered => :uncovered
  }
}

// The accounts are worked out again in time order, so a log that comes late takes its true place.
// Every transmission is counted before any plan, even an earlier one, so plans can't affect them.
pub fn Ledger.books(self) -> Books {
  claim @is_booked_in(result)

  pending = plans.pending(@schedule, @log)
  var accounts = Map<Text, Account>()
  for clip, licenses in @licenses_by_clip() { accounts[clip] = Account.new(licenses) }
  var pools = @empty_pools()
  for showing in in_order(@log) { @enter(showing, :aired, edit accounts, edit pools) }
  for showing in pending { @enter(showing, :planned, edit accounts, edit pools) }
  Books { accounts: by_name(accounts), pools, pending }
}

fn Ledger.empty_pools(self) -> Pools {
  var pools = Map<Text, Pool>()
  for id, license in @licenses {
    if license.terms.counting == :shared { pools[id] = Pool(license.terms.plays) }
  }

  pools
}

// Adds the showing to the account of each of its clips.
fn Ledger.enter(
  self,
  showing: Showing,
  stage: Stage,
  edit accounts: Map<Text, Account>,
  edit pools: Pools,
) {
  var cut = Cut(@catalog, showing.program, showing.date)
  for clip in @catalog.clips_in(showing.program, showing.date) {
    edit account = accounts.get_or_insert_by(clip, () => Account.new([]))
    earlier = if stage == :aired { @earlier_charge(clip, showing, account) } else { none }
    cleared = cleared_by_name(account.licenses, clip, edit cut)
    gone = used_up(pools, account.licenses, showing, stage)
    :charged(at) = account.add(Entry { showing, stage, cleared }, earlier, gone) else continue
    license = account.licenses[at]
    if license.terms.counting == :shared { pools[license.id].charge(showing, stage) }
  }
}

// The ids of the licenses that name programs, and are cleared for the clip in this cut.
fn cleared_by_name(licenses: [Grant], clip: Text, edit cut: Cut) -> List<Text> {
  var cleared = List<Text>()
  for license in licenses {
    if license.cleared_for is :only(named) and cut.gets_only_through(named, clip) {
      cleared.push(license.id)
    }
  }

  cleared
}

// The license that the record has a transmission on. Looking there is slow, so it's only done if
// there's a choice of license.
fn Ledger.earlier_charge(self, clip: Text, showing: Showing, account: Account) -> Size? {
  if account.licenses.count(license => license.terms.permits(showing)) < 2 { return none }
  record = try @history.get(clip)

  // The record is in the order of the entries, unless the log or a program has changed.
  next = account.entries.size
  at = if next < record.size and record.key_at(next) == showing {
    next
  } else {
    try record.position(showing)
  }

  :charged(id) = record.value_at(at) else return none
  account.licenses.find_where(license => license.id == id)
}

fn by_name(take accounts: Map<Text, Account>) -> List<(Text, Account)> {
  var listed = List<(Text, Account)>()
  for clip, account in take accounts { listed.push((clip, account)) }
  listed.sort_with((a, b) => a.0 < b.0)
  listed
}

// Each clip's are in order of id.
fn Ledger.licenses_by_clip(self) -> Map<Text, List<Grant>> {
  claim every clip: Text { @are_licenses_of(clip, result.get(clip) else []) }

  var found = Map<Text, List<Grant>>()
  for id in @licenses.keys().sorted() {
    license = @licenses[id]
    for clip, cleared_for in license.clips {
      found.get_or_insert(clip, []).push(Grant { id, terms: license.terms, cleared_for })
    }
  }

  found
}

// Lists the uses that `wanted` accepts, in order of time and then of clip.
pub fn Books.uses(self, wanted: fn(Use) -> Bool) -> List<Use> {
  claim is_permutation(result, every_use(@accounts).filter(wanted))

  var found = List<Use>()
  for at, (clip, account) in @accounts {
    invariant identical(found, every_use(@accounts[..at]).filter(wanted))

    spec before = found
    for next, entry in account.entries {
      invariant identical(found, before + uses_of(clip, account)[..next].filter(wanted))

      use = Use { clip, account, entry }
      if wanted(use) { found.push(use) }
    }
  }

  found.sort_with((a, b) => a.entry.showing < b.entry.showing)
  found
}

pub fn Books.uncovered(self, stage: Stage) -> List<Use> {
  claim is_permutation(result, @gaps(stage))

  @uses(use => use.entry.stage == stage and use.entry.cover == :uncovered)
}

// Remembers what the books say of each transmission, and returns how that differs from before. It
// isn't a revision when an uncovered broadcast gains cover, since that's what relicensing is for.
pub fn Ledger.remember(edit self, books: Books) -> List<Revision> {
  proved require @is_booked_in(books)
  claim identical(self, Ledger { ..old self, history: @history })
  claim books.are_recorded_in(@history)
  claim @has_every_broadcast()
  claim result.is_empty() == keeps_past(old @history, @history)

  history = books.history()
  proof record_has_every_broadcast(self, books, history)
  revised = revisions(@history, history)
  @history = history
  revised
}

fn Books.history(self) -> History {
  proved require @accounts.all_distinct(each => each.0)
  proved require every (_, account) in @accounts { are_ordered(account.entries) }
  claim @are_recorded_in(result)

  var history = Map<Text, Map<Showing, Outcome>>()
  for at, (clip, account) in @accounts {
    invariant every (done, its) in @accounts[..at] { is_record_of(history.get(done), its) }
    invariant every done, _ in history {
      any each in @accounts[..at] { each.0 == done }
    }

    record = record_of(account)
    if not record.is_empty() { history[clip] = record }
  }

  history
}

fn record_of(account: Account) -> Map<Showing, Outcome> {
  proved require are_ordered(account.entries)
  claim is_record_of(result, account)
  claim if result.is_empty() { is_record_of(none, account) }

  var record = Map<Showing, Outcome>()
  for at, entry in account.entries {
    invariant every done in account.entries[..at] {
      if done.stage == :aired {
        record.get(done.showing) is some(was) and is_outcome_of(was, done, account)
      }
    }

    if entry.stage == :aired { record[entry.showing] = outcome(account, entry) }
  }

  record
}

fn revisions(before: History, after: History) -> List<Revision> {
  claim result.is_empty() == keeps_past(before, after)

  var found = List<Revision>()
  for clip, outcomes in before {
    for showing, was in outcomes {
      now: Outcome? = if after.get(clip) is some(latest) { latest.get(showing) } else { none }
      if now is none or (was != :uncovered and now != was) {
        found.push(Revision { clip, showing, was, now })
      }
    }
  }

  found
}
