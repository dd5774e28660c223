// What it means for the books and the record to be right. The claims in ledger.stet are in these
// terms.
part of ledger

// Whether the clip goes out in the showing, however deep in a compilation.
pub spec fn Ledger.shows(self, showing: Showing, clip: Text) -> Bool {
  @catalog.carries(showing.program, clip, showing.date)
}

// A license for all channels names none of them.
spec fn Ledger.has_channel(self, channel: Text) -> Bool {
  (any _, license in @licenses {
    license.terms.channels is :only(listed) and listed.has(channel)
  })
    or (any aired in @log { aired.channel == channel })
    or any plan in @schedule { plan.channel == channel }
}

// The entries are every transmission of the clip and then every plan for it, each once and in
// order.
spec fn Ledger.enters_all(self, clip: Text, entries: [Entry], pending: [Showing]) -> Bool {
  opaque
  are_ordered(entries)
    and (every entry in entries { @is_owed(clip, entry.showing, entry.stage, pending) })
    and every showing: Showing {
      every stage: Stage {
        if @is_owed(clip, showing, stage, pending) {
          any entry in entries { entry.showing == showing and entry.stage == stage }
        }
      }
    }
}

spec fn are_ordered(entries: [Entry]) -> Bool {
  every later in 0..entries.size {
    every earlier in 0..later { comes_before(entries[earlier], entries[later]) }
  }
}

spec fn comes_before(a: Entry, b: Entry) -> Bool {
  is_earlier(a.showing, a.stage, b.showing, b.stage)
}

spec fn Ledger.is_owed(
  self,
  clip: Text,
  showing: Showing,
  stage: Stage,
  pending: [Showing],
) -> Bool {
  @shows(showing, clip) and if stage == :aired { @log.has(showing) } else { pending.has(showing) }
}

// The license that the record has a transmission charged to.
spec fn charge_on_record(entry: Entry, grants: [Grant], outcomes: read Outcomes?) -> Size? {
  if entry.stage == :aired and outcomes?.get(entry.showing) is some(:charged(id)) {
    grants.find_where(grant => grant.id == id)
  } else {
    none
  }
}

// Each entry has the cover that's due to it in its turn, given the clip's outcomes on record.
spec fn follows_rules(
  entries: [Entry],
  grants: [Grant],
  outcomes: read Outcomes?,
  pools: Pools,
) -> Bool {
  every at, entry in entries {
    is_due(
      entry,
      charge_on_record(entry, grants, outcomes),
      grants,
      entries[..at],
      were_used_up(pools, grants, entry.showing, entry.stage),
    )
  }
}

// Whether the license is cleared for the clip in the showing.
spec fn Ledger.clears(self, cleared_for: Programs, clip: Text, showing: Showing) -> Bool {
  if cleared_for is :only(named) {
    @catalog.gets_only_through(named, showing.program, clip, showing.date)
  }
}

// Each entry has it right which of the licenses are cleared for it.
spec fn Ledger.knows_clearances(self, clip: Text, entries: [Entry], grants: [Grant]) -> Bool {
  every entry in entries {
    every grant in grants {
      entry.is_cleared(grant) == @clears(grant.cleared_for, clip, entry.showing)
    }
  }
}

// Whether the ledger has a license that grants just this for the clip.
spec fn Ledger.is_grant_of(self, clip: Text, grant: Grant) -> Bool {
  @licenses.get(grant.id) is some(license)
    and license.terms == grant.terms
    and license.clips.get(clip) is some(programs)
    and identical(programs, grant.cleared_for)
}

// They're the grants of all of the clip's licenses, once each, and no others.
spec fn Ledger.are_grants_of(self, clip: Text, grants: [Grant]) -> Bool {
  grants.all_distinct(grant => grant.id)
    and (every grant in grants { @is_grant_of(clip, grant) })
    and every id, license in @licenses {
      if license.clips.has(clip) {
        any grant in grants { grant.id == id }
      }
    }
}

spec fn Ledger.is_account_of(
  self,
  clip: Text,
  account: Account,
  pending: [Showing],
  pools: Pools,
) -> Bool {
  opaque
  @are_grants_of(clip, account.grants)
    and @enters_all(clip, account.entries, pending)
    and @knows_clearances(clip, account.entries, account.grants)
    and follows_rules(account.entries, account.grants, @record.get(clip), pools)
}

// Whether the account's clip is charged to the license in that showing.
spec fn is_charged(account: Account, id: Text, showing: Showing, stage: Stage) -> Bool {
  any entry in account.entries {
    entry.showing == showing and entry.stage == stage and is_charged_to(entry, account.grants, id)
  }
}

spec fn is_charged_to(entry: Entry, grants: [Grant], id: Text) -> Bool {
  entry.cover is :charged(grant_index) and grants.get(grant_index)?.id == id
}

// Each shared license has a pool of its plays, and no other license has.
spec fn Ledger.has_pools(self, pools: Pools) -> Bool {
  every id: Text {
    if @licenses.get(id) is some(license) and license.terms.counting == :shared {
      pools.get(id)?.plays == license.terms.plays
    } else {
      not pools.has(id)
    }
  }
}

// A showing has one of a pool's plays just if any of its clips is charged to that license.
spec fn Books.pools_every_charge(self) -> Bool {
  opaque
  every id, pool in @pools {
    every showing: Showing {
      every stage: Stage {
        pool.is_taken_by(showing, stage)
          == any (_, account) in @accounts { is_charged(account, id, showing, stage) }
      }
    }
  }
}

// The books have the right plans and pools, and one right account for each clip that's licensed or
// shown.
pub spec fn Ledger.is_booked_in(self, books: Books) -> Bool {
  opaque
  are_pending(books.pending, @schedule, @log)
    and @has_pools(books.pools)
    and books.pools_every_charge()
    and books.accounts.all_distinct(each => each.0)
    and (every (clip, account) in books.accounts {
      @is_account_of(clip, account, books.pending, books.pools)
    })
    and every clip: Text {
      if @needs_account(clip, books.pending) {
        any each in books.accounts { each.0 == clip }
      }
    }
}

spec fn Ledger.needs_account(self, clip: Text, pending: [Showing]) -> Bool {
  (any _, license in @licenses { license.clips.has(clip) })
    or (any aired in @log { @shows(aired, clip) })
    or any plan in pending { @shows(plan, clip) }
}

// A licensor is never underpaid, and no broadcast is paid for twice or made up.
pub proof fn each_broadcast_counts_once(
  current: Ledger,
  books: Books,
  showing: Showing,
  clip: Text,
) {
  require current.is_booked_in(books)
  claim books.accounts
      .filter(each => each.0 == clip)
      .sum(
        each => each.1.entries.count(entry => entry.stage == :aired and entry.showing == showing)
      )
    == if current.log.has(showing) and current.shows(showing, clip) { 1 } else { 0 }

  own = books.accounts.filter(each => each.0 == clip)
  prove own.size <= 1
  if own.first() is some((_, account)) {
    prove current.enters_all(clip, account.entries, books.pending)
    ordered_entries_differ(account.entries, showing)
  }
}

// A clip is never passed in a program that it wasn't cleared for, by whatever way it gets there.
pub proof fn no_cover_without_clearance(
  current: Ledger,
  books: Books,
  clip: Text,
  account: Account,
  entry: Entry,
  way: List<Text>,
) {
  require current.is_booked_in(books)
  require any each in books.accounts { each.0 == clip and identical(each.1, account) }
  require account.entries.has(entry)
  require current.catalog.is_way(way, clip, entry.showing.date), way[0] == entry.showing.program
  claim if entry.cover is :charged(grant_index) | :free(grant_index, _) {
    account.grants.get(grant_index) is some(grant)
      and current.licenses.get(grant.id) is some(license)
      and license.terms.permits(entry.showing)
      and license.clips.get(clip) is some(cleared_for)
      and if cleared_for is :only(named) {
        any program in way { named.has(program) }
      }
  }

  :charged(grant_index) | :free(grant_index, _) = entry.cover else return
  grant = account.grants[grant_index]
  prove current.is_grant_of(clip, grant) and entry.fits(grant)
  if grant.cleared_for is :only(named) {
    no_way_around(current.catalog, named, way, clip, entry.showing.date)
  }
}

// However a shared license's clips are mixed, no more showings are charged to it than it has plays.
pub proof fn no_pool_is_overdrawn(
  current: Ledger,
  books: Books,
  id: Text,
  aired: Set<Showing>,
  planned: Set<Showing>,
) {
  require current.is_booked_in(books), current.licenses.get(id)?.terms.counting == :shared
  require every showing in aired {
    any (_, account) in books.accounts { is_charged(account, id, showing, :aired) }
  }

  require every showing in planned {
    any (_, account) in books.accounts { is_charged(account, id, showing, :planned) }
  }

  claim if current.licenses[id].terms.plays is :up_to(plays) { aired.size + planned.size <= plays }

  prove books.pools_every_charge() and books.pools.has(id)

  shared_plays = books.pools[id]
  prove every showing in aired { shared_plays.is_taken_by(showing, :aired) }
  prove every showing in planned { shared_plays.is_taken_by(showing, :planned) }
  pigeonhole(aired.keys(), showing => showing, shared_plays.aired.keys())
  pigeonhole(planned.keys(), showing => showing, shared_plays.planned.keys())
}

// Nobody is told to relicense a clip while a shared license that's good for it has a play to spare.
pub proof fn no_shared_play_is_withheld(
  current: Ledger,
  books: Books,
  clip: Text,
  account: Account,
  entry: Entry,
  id: Text,
) {
  require current.is_booked_in(books)
  require any each in books.accounts { each.0 == clip and identical(each.1, account) }
  require account.entries.has(entry), entry.cover == :uncovered
  require current.licenses.get(id) is some(license)
    and license.terms.counting == :shared
    and license.terms.permits(entry.showing)
    and license.clips.get(clip) is some(cleared_for)
    and current.clears(cleared_for, clip, entry.showing)
  claim books.pools.get(id) is some(pool)
    and pool.was_used_up(entry.showing, entry.stage)
    and not pool.is_taken_by(entry.showing, entry.stage)

  prove current.is_account_of(clip, account, books.pending, books.pools)

  at = account.entries.find(entry) else return
  grant_index = account.grants.find_where(grant => grant.id == id) else return
  prove current.is_grant_of(clip, account.grants[grant_index])
    and entry.fits(account.grants[grant_index])
  used_up = were_used_up(books.pools, account.grants, entry.showing, entry.stage)
  prove is_due(
    entry,
    charge_on_record(entry, account.grants, current.record.get(clip)),
    account.grants,
    account.entries[..at],
    used_up,
  )
  prove used_up.has(id)
}

spec fn is_outcome_of(recorded: Outcome, entry: Entry, account: Account) -> Bool {
  match recorded {
    :charged(id) =>
      entry.cover is :charged(grant_index) and account.grants.get(grant_index)?.id == id
    :free(id) => entry.cover is :free(grant_index, _) and account.grants.get(grant_index)?.id == id
    :uncovered => entry.cover == :uncovered
  }
}

// They're what each of the account's transmissions came to, and nothing else.
spec fn are_outcomes_of(outcomes: read Outcomes?, account: Account) -> Bool {
  opaque
  (every entry in account.entries {
    if entry.stage == :aired {
      outcomes?.get(entry.showing) is some(recorded) and is_outcome_of(recorded, entry, account)
    }
  })
    and if outcomes is some(recorded) {
      every showing, _ in recorded {
        any entry in account.entries { entry.stage == :aired and entry.showing == showing }
      }
    }
}

pub spec fn Books.are_recorded_in(self, record: Record) -> Bool {
  opaque
  (every (clip, account) in @accounts { are_outcomes_of(record.get(clip), account) })
    and every clip, _ in record {
      any each in @accounts { each.0 == clip }
    }
}

// No broadcast of a clip is missing from the record, and nothing else is in it, such as a plan.
pub spec fn Ledger.has_every_broadcast(self) -> Bool {
  every clip: Text {
    every showing: Showing {
      (@record.get(clip)?.get(showing) is not none) == (@log.has(showing) and @shows(showing, clip))
    }
  }
}

// The record is what the accounts come to, when `before` is the record of their earlier charges.
pub spec fn Ledger.is_settled_from(self, before: Record) -> Bool {
  opaque
  @has_every_broadcast() and any books: Books {
    Ledger { ..self, record: before }.is_booked_in(books) and books.are_recorded_in(@record)
  }
}

spec fn uses_of(clip: Str, account: Account) -> [Use] {
  account.entries.map(entry => Use { clip, account, entry })
}

spec fn every_use(accounts: [(Text, Account)]) -> [Use] {
  accounts.flat_map(each => uses_of(each.0, each.1))
}

pub spec fn Books.all_uses(self) -> [Use] { every_use(@accounts) }

pub spec fn Books.gaps(self, stage: Stage) -> [Use] {
  every_use(@accounts).filter(use => use.entry.stage == stage and use.entry.cover == :uncovered)
}

pub spec fn Books.has_uncovered_plan(self) -> Bool {
  any (_, account) in @accounts {
    any entry in account.entries { entry.stage == :planned and entry.cover == :uncovered }
  }
}

// Whether any waiting plan is overdue, or is for a program whose contents aren't listed.
pub spec fn Ledger.has_doubtful_plan(self, books: Books, now: Moment) -> Bool {
  any plan in books.pending {
    (plan.at < now and any clip: Text { @shows(plan, clip) })
      or not @catalog.programs.has(plan.program)
  }
}

// If no plan is reported, each clip in each rerun that's still to come has a license of its own
// that's good on that channel and day, and cleared for that program.
pub proof fn no_rerun_goes_unwarned(current: Ledger, books: Books, plan: Showing, clip: Text) {
  require current.is_booked_in(books), not books.has_uncovered_plan()
  require current.schedule.has(plan), current.shows(plan, clip)
  require every aired in current.log { plan.at - aired.at > 15m }
  claim any _, license in current.licenses {
    license.clips.get(clip) is some(cleared_for)
      and current.clears(cleared_for, clip, plan)
      and license.terms.permits(plan)
  }

  plans.reruns_are_pending(books.pending, current.schedule, current.log)
  (_, account) = books.accounts.first_where(each => each.0 == clip) else return
  prove current.is_account_of(clip, account, books.pending, books.pools)
  prove current.enters_all(clip, account.entries, books.pending)
  prove any entry in account.entries { entry.showing == plan and entry.cover != :uncovered }
  prove any grant in account.grants {
    grant.terms.permits(plan) and current.clears(grant.cleared_for, clip, plan)
  }
}
