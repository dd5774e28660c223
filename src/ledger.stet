// All that's kept between runs, and the accounts that follow from it.
import bytes { Bytes }
import ./account { Account, Entry, Stage, is_due, one_choice_needs_no_record }
import ./catalog { Catalog, Cut, no_way_around }
import ./license { Grant, License, Programs }
import ./names { Names }
import ./plans { are_pending }
import ./pool { Pool, Pools, find_used_up, is_earlier, were_used_up }
import ./problem { Problem }
import ./showing { Showing, in_order, is_in_order }

part rules/ledger, proofs/ledger, proofs/books

// What a broadcast of a clip came to, with its license's id.
pub type Outcome = charged(Text) | free(Text) | uncovered

// What each broadcast of one clip came to.
pub type Outcomes = Map<Showing, Outcome>

// The outcomes of every clip, as the last change saved them. The `history` report doesn't list
// these, but works the books out again.
pub type Record = Map<Text, Outcomes>

// Every broadcast is still on record, and each that was covered has the same cover.
pub spec fn keeps_past(before: Record, after: Record) -> Bool {
  every clip, outcomes in before {
    every showing, was in outcomes {
      after.get(clip) is some(latest)
        and latest.get(showing) is some(now)
        and (was == :uncovered or now == was)
    }
  }
}

pub data Ledger {
  zone: Text = "UTC",  // The broadcaster's time zone.
  names: Names = Names {},
  licenses: Map<Text, License> = Map(),  // By id.
  catalog: Catalog = Catalog {},
  log: Set<Showing> = Set(),
  schedule: Set<Showing> = Set(),
  record: Record = Map(),
}

pub Ledger is Bytes {
  is_saved = true
  record as "history"  // Ledgers have been saved with this name.
}

// The names still have a license that has been removed, so finding it there isn't enough.
pub fn Ledger.license_id(self, typed: Str) -> Text {
  id = @names.find(:license, typed)
  if not @licenses.has(id) { fail Problem("there's no license named {id}") }
  id
}

// The channels that any license, transmission or plan has.
pub fn Ledger.channels(self) -> Set<Text> {
  claim every channel: Text { result.has(channel) == @has_channel(channel) }

  var found = Set<Text>()
  for _, license in @licenses {
    invariant every channel: Text {
      found.has(channel) == any id, done in @licenses {
        not _rest.has(id) and done.terms.channels is :only(listed) and listed.has(channel)
      }
    }

    if license.terms.channels is :only(listed) { found.extend(listed) }
  }

  found.extend(@log.map(aired => aired.channel))
  found.extend(@schedule.map(plan => plan.channel))
  found
}

pub data Books {
  accounts: List<(Text, Account)>,  // By clip, in order of name.
  pools: Pools,
  pending: List<Showing>,
}

// One clip in one showing.
pub data Use { clip: Str, account: read Account, entry: read Entry }

// A recorded broadcast that a change took the cover of, moved or erased.
pub data Revision { clip: Text, showing: Showing, was: Outcome, now: Outcome? }

pub fn outcome(account: Account, entry: Entry) -> Outcome {
  match entry.cover {
    :charged(grant_index) => :charged(account.grants[grant_index].id)
    :free(grant_index, _) => :free(account.grants[grant_index].id)
    :uncovered => :uncovered
  }
}

// The accounts are worked out again in time order, so a log that comes late takes its true place.
// Every transmission is counted before any plan, even an earlier one, so plans can't affect them.
pub fn Ledger.books(self) -> Books {
  claim @is_booked_in(result)

  pending = plans.pending(@schedule, @log)
  log = in_order(@log)
  var accounts = @empty_accounts(), pools = @empty_pools()
  for at, showing in log {
    // The accounts and the pools are right for the showings so far, and have no others.
    invariant @is_tally(accounts, pools) and @has_entered(accounts, log[..at], [])

    spec before = accounts
    proof comes_next(self, accounts, log[..at], [], showing, :aired)
    @enter(showing, :aired, edit accounts, edit pools)
    proof entering_adds_one(self, before, accounts, log[..at], [], showing, :aired)
  }

  for at, showing in pending {
    // The same, for the whole log and the plans so far.
    invariant @is_tally(accounts, pools) and @has_entered(accounts, log, pending[..at])

    spec before = accounts
    proof comes_next(self, accounts, log, pending[..at], showing, :planned)
    @enter(showing, :planned, edit accounts, edit pools)
    proof entering_adds_one(self, before, accounts, log, pending[..at], showing, :planned)
  }

  spec tally = accounts
  books = Books { accounts: by_name(accounts), pools, pending }
  proof tally_gives_books(self, tally, log, books)
  books
}

fn Ledger.empty_accounts(self) -> Map<Text, Account> {
  claim @has_accounts(result)
  claim every clip, account in result {
    account.entries.is_empty() and @are_grants_of(clip, account.grants)
  }

  var accounts = Map<Text, Account>()
  for clip, grants in @grants_by_clip() { accounts[clip] = Account.new(grants) }
  accounts
}

fn Ledger.empty_pools(self) -> Pools {
  claim @has_pools(result)
  claim every _, pool in result { pool.aired.size == 0 and pool.planned.size == 0 }

  var pools = Map<Text, Pool>()
  for id, license in @licenses {
    if license.terms.counting == :shared { pools[id] = Pool(license.terms.plays) }
  }

  pools
}

// Adds the showing to the account of each of its clips.
fn Ledger.enter(
  self,
  showing: Showing,
  stage: Stage,
  edit accounts: Map<Text, Account>,
  edit pools: Pools,
) {
  proved require @is_tally(accounts, pools), are_all_earlier(accounts, showing, stage)
  claim @is_tally(accounts, pools)
  claim @adds_showing(old accounts, accounts, showing, stage)

  var cut = Cut(@catalog, showing.program, showing.date)
  clips = @catalog.clips_in(showing.program, showing.date).keys()
  for at, clip in clips {
    invariant @is_cut_of(cut, showing)
    invariant @is_tally(accounts, pools)
    invariant adds_entries(old accounts, accounts, clips[..at], showing, stage)

    spec before = accounts
    spec pools_before = pools
    proof clip_is_ready(self, old accounts, accounts, pools, clips[..at], clip, showing, stage)
    edit account = accounts.get_or_insert_by(clip, () => Account.new([]))
    @enter_clip(clip, showing, stage, edit cut, edit account, edit pools)
    proof clip_keeps_tally(self, before, accounts, pools_before, pools, clip, showing, stage)
    proof clip_adds_entry(old accounts, before, accounts, clips[..at], clip, showing, stage)
  }
}

fn Ledger.enter_clip(
  self,
  clip: Text,
  showing: Showing,
  stage: Stage,
  edit cut: Cut,
  edit account: Account,
  edit pools: Pools,
) {
  proved require @is_cut_of(cut, showing)
  proved require @has_pools(pools), @are_grants_of(clip, account.grants)
  proved require every _, pool in pools { pool.ends_by(showing, stage) }
  claim @is_cut_of(cut, showing)
  claim @is_step(clip, old account, account, old pools, pools, showing, stage)

  on_record = if stage == :aired { @find_charge_on_record(clip, showing, account) } else { none }
  cleared = cleared_by_name(account.grants, clip, edit cut)
  used_up = find_used_up(pools, account.grants, showing, stage)
  cover = account.add(Entry { showing, stage, cleared }, on_record, used_up)
  spec entry = account.entries[account.entries.size - 1]
  proof one_choice_needs_no_record(
    entry,
    on_record,
    charge_on_record(entry, account.grants, @record.get(clip)),
    account.grants,
    (old account).entries,
    used_up,
  )
  prove @knows_clearances(clip, [entry], account.grants)
  :charged(grant_index) = cover else return
  grant = account.grants[grant_index]
  if grant.terms.counting == :shared { pools[grant.id].charge(showing, stage) }
}

// The ids of the licenses that name programs, and are cleared for the clip in this cut.
fn cleared_by_name(grants: [Grant], clip: Text, edit cut: Cut) -> List<Text> {
  claim identical(cut.catalog, old cut.catalog)
    and cut.program == old cut.program
    and cut.date == old cut.date
  claim every id: Text {
    result.has(id) == any grant in grants {
      grant.id == id
        and grant.cleared_for is :only(named)
        and cut.catalog.gets_only_through(named, cut.program, clip, cut.date)
    }
  }

  var cleared = List<Text>()
  for grant in grants {
    if grant.cleared_for is :only(named) and cut.gets_only_through(named, clip) {
      cleared.push(grant.id)
    }
  }

  cleared
}

// The license that the record has a transmission on. Looking there is slow, so it's only done if
// there's a choice of license.
fn Ledger.find_charge_on_record(self, clip: Text, showing: Showing, account: Account) -> Size? {
  claim if account.grants.count(grant => grant.terms.permits(showing)) < 2 {
    result is none
  } else {
    result == charge_on_record(Entry { showing, stage: :aired }, account.grants, @record.get(clip))
  }

  if account.grants.count(grant => grant.terms.permits(showing)) < 2 { return none }
  outcomes = try @record.get(clip)

  // The record is in the order of the entries, unless the log or a program has changed.
  next = account.entries.size
  at = if next < outcomes.size and outcomes.key_at(next) == showing {
    next
  } else {
    try outcomes.position(showing)
  }

  :charged(id) = outcomes.value_at(at) else return none
  account.grants.find_where(grant => grant.id == id)
}

fn by_name(take accounts: Map<Text, Account>) -> List<(Text, Account)> {
  claim lists_accounts(result, old accounts)

  var listed = List<(Text, Account)>()
  for clip, account in take accounts { listed.push((clip, account)) }
  listed.sort_with((a, b) => a.0 < b.0)
  listed
}

// Each clip's are in order of id.
fn Ledger.grants_by_clip(self) -> Map<Text, List<Grant>> {
  claim every clip: Text { @are_grants_of(clip, result.get(clip) else []) }

  var found = Map<Text, List<Grant>>()
  ids = @licenses.keys().sorted()
  for at, id in ids {
    invariant every clip: Text { @are_granted_by(ids[..at], clip, found.get(clip) else []) }

    spec before = found
    license = @licenses[id]
    for clip, cleared_for in license.clips {
      invariant every other: Text {
        identical(
          found.get(other) else [],
          (before.get(other) else [])
            + if license.clips.get(other) is some(programs) and not _rest.has(other) {
              [Grant { id, terms: license.terms, cleared_for: programs }]
            } else {
              []
            },
        )
      }

      found.get_or_insert(clip, []).push(Grant { id, terms: license.terms, cleared_for })
    }
  }

  found
}

// Lists the uses that `wanted` accepts, in order of time and then of clip.
pub fn Books.uses(self, wanted: fn(Use) -> Bool) -> List<Use> {
  claim is_permutation(result, every_use(@accounts).filter(wanted))

  var found = List<Use>()
  for at, (clip, account) in @accounts {
    invariant identical(found, every_use(@accounts[..at]).filter(wanted))

    spec before = found
    for next, entry in account.entries {
      invariant identical(found, before + uses_of(clip, account)[..next].filter(wanted))

      use = Use { clip, account, entry }
      if wanted(use) { found.push(use) }
    }
  }

  found.sort_with((a, b) => a.entry.showing < b.entry.showing)
  found
}

pub fn Books.uncovered(self, stage: Stage) -> List<Use> {
  claim is_permutation(result, @gaps(stage))

  @uses(use => use.entry.stage == stage and use.entry.cover == :uncovered)
}

// Records what the books say of each transmission, and returns how that differs from before. It
// isn't a revision when an uncovered broadcast gains cover, since that's what relicensing is for.
pub fn Ledger.update_record(edit self, books: Books) -> List<Revision> {
  proved require @is_booked_in(books)
  claim identical(self, Ledger { ..old self, record: @record })
  claim books.are_recorded_in(@record)
  claim @has_every_broadcast()
  claim result.is_empty() == keeps_past(old @record, @record)

  record = books.record()
  proof record_has_every_broadcast(self, books, record)
  revised = revisions(@record, record)
  @record = record
  revised
}

fn Books.record(self) -> Record {
  proved require @accounts.all_distinct(each => each.0)
  proved require every (_, account) in @accounts { are_ordered(account.entries) }
  claim @are_recorded_in(result)

  var record = Record()
  for at, (clip, account) in @accounts {
    invariant every (done, its) in @accounts[..at] { are_outcomes_of(record.get(done), its) }
    invariant every done, _ in record {
      any each in @accounts[..at] { each.0 == done }
    }

    outcomes = outcomes_of(account)
    if not outcomes.is_empty() { record[clip] = outcomes }
  }

  record
}

fn outcomes_of(account: Account) -> Outcomes {
  proved require are_ordered(account.entries)
  claim are_outcomes_of(result, account)
  claim if result.is_empty() { are_outcomes_of(none, account) }

  var outcomes = Outcomes()
  for at, entry in account.entries {
    invariant every done in account.entries[..at] {
      if done.stage == :aired {
        outcomes.get(done.showing) is some(was) and is_outcome_of(was, done, account)
      }
    }

    if entry.stage == :aired { outcomes[entry.showing] = outcome(account, entry) }
  }

  outcomes
}

fn revisions(before: Record, after: Record) -> List<Revision> {
  claim result.is_empty() == keeps_past(before, after)

  var found = List<Revision>()
  for clip, outcomes in before {
    for showing, was in outcomes {
      now: Outcome? = if after.get(clip) is some(latest) { latest.get(showing) } else { none }
      if now is none or (was != :uncovered and now != was) {
        found.push(Revision { clip, showing, was, now })
      }
    }
  }

  found
}
