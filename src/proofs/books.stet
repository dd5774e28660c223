// Why the books are right: each showing keeps the accounts and the pools in step.
part of ledger

type Accounts = Map<Text, Account>

// They're the clip's grants from the licenses with these ids.
spec fn Ledger.are_granted_by(self, ids: [Text], clip: Text, grants: [Grant]) -> Bool {
  grants.all_distinct(grant => grant.id)
    and (every grant in grants { ids.has(grant.id) and @is_grant_of(clip, grant) })
    and every id in ids {
      if @licenses.get(id) is some(license) and license.clips.has(clip) {
        any grant in grants { grant.id == id }
      }
    }
}

spec fn Ledger.is_cut_of(self, cut: Cut, showing: Showing) -> Bool {
  identical(cut.catalog, @catalog) and cut.program == showing.program and cut.date == showing.date
}

spec fn Ledger.has_accounts(self, accounts: Accounts) -> Bool {
  every _, license in @licenses {
    every clip, _ in license.clips { accounts.has(clip) }
  }
}

// The account is right for the showings that it has so far.
spec fn Ledger.is_sound(self, clip: Text, account: Account, pools: Pools) -> Bool {
  opaque
  @are_grants_of(clip, account.grants)
    and are_ordered(account.entries)
    and @knows_clearances(clip, account.entries, account.grants)
    and follows_rules(account.entries, account.grants, @record.get(clip), pools)
}

spec fn are_pooled(accounts: Accounts, pools: Pools) -> Bool {
  opaque
  every id, pool in pools {
    every showing: Showing {
      every stage: Stage {
        pool.is_taken_by(showing, stage)
          == any _, account in accounts { is_charged(account, id, showing, stage) }
      }
    }
  }
}

// What holds between one clip and the next, as the books are worked out.
spec fn Ledger.is_tally(self, accounts: Accounts, pools: Pools) -> Bool {
  opaque
  @has_accounts(accounts)
    and @has_pools(pools)
    and (every clip, account in accounts { @is_sound(clip, account, pools) })
    and are_pooled(accounts, pools)
}

spec fn has_entry(accounts: Accounts, clip: Text, showing: Showing, stage: Stage) -> Bool {
  accounts.get(clip) is some(account)
    and any entry in account.entries { entry.showing == showing and entry.stage == stage }
}

// The accounts have every clip of these showings, and nothing else.
spec fn Ledger.has_entered(self, accounts: Accounts, aired: [Showing], planned: [Showing]) -> Bool {
  opaque
  every clip: Text {
    every showing: Showing {
      every stage: Stage {
        has_entry(accounts, clip, showing, stage)
          == (@shows(showing, clip)
            and if stage == :aired { aired.has(showing) } else { planned.has(showing) })
      }
    }
  }
}

spec fn are_all_earlier(accounts: Accounts, showing: Showing, stage: Stage) -> Bool {
  opaque
  every clip: Text {
    every other: Showing {
      every its_stage: Stage {
        if has_entry(accounts, clip, other, its_stage) {
          is_earlier(other, its_stage, showing, stage)
        }
      }
    }
  }
}

spec fn adds_entries(
  before: Accounts,
  after: Accounts,
  clips: [Text],
  showing: Showing,
  stage: Stage,
) -> Bool {
  opaque
  every clip: Text {
    every other: Showing {
      every its_stage: Stage {
        has_entry(after, clip, other, its_stage)
          == (has_entry(before, clip, other, its_stage)
            or (other == showing and its_stage == stage and clips.has(clip)))
      }
    }
  }
}

spec fn Ledger.adds_showing(
  self,
  before: Accounts,
  after: Accounts,
  showing: Showing,
  stage: Stage,
) -> Bool {
  opaque
  every clip: Text {
    every other: Showing {
      every its_stage: Stage {
        has_entry(after, clip, other, its_stage)
          == (has_entry(before, clip, other, its_stage)
            or (other == showing and its_stage == stage and @shows(showing, clip)))
      }
    }
  }
}

spec fn is_one_longer(was: [Entry], entries: [Entry], showing: Showing, stage: Stage) -> Bool {
  entries.last() is some(entry)
    and entries == was + [entry]
    and entry.showing == showing
    and entry.stage == stage
}

spec fn pools_follow(before: Pools, pools: Pools, entry: Entry, grants: [Grant]) -> Bool {
  every id: Text {
    if before.get(id) is some(was) {
      pools.get(id) is some(pool)
        and pool.is_after(was, entry.showing, entry.stage, is_charged_to(entry, grants, id))
    } else {
      not pools.has(id)
    }
  }
}

// What entering one clip of a showing does to its account and the pools.
spec fn Ledger.is_step(
  self,
  clip: Text,
  was: Account,
  account: Account,
  before: Pools,
  pools: Pools,
  showing: Showing,
  stage: Stage,
) -> Bool {
  identical(account.grants, was.grants)
    and is_one_longer(was.entries, account.entries, showing, stage)
    and account.entries.last() is some(entry)
    and @knows_clearances(clip, [entry], account.grants)
    and is_due(
      entry,
      charge_on_record(entry, account.grants, @record.get(clip)),
      account.grants,
      was.entries,
      were_used_up(before, account.grants, showing, stage),
    )
    and pools_follow(before, pools, entry, account.grants)
}

spec fn lists_accounts(listed: [(Text, Account)], accounts: Accounts) -> Bool {
  listed.all_distinct(each => each.0)
    and (every (clip, account) in listed {
      accounts.get(clip) is some(its) and identical(its, account)
    })
    and every clip, _ in accounts {
      any each in listed { each.0 == clip }
    }
}

spec fn account_for(accounts: Accounts, clip: Text) -> Account {
  accounts.get(clip) else Account.new([])
}

// No entry is later than the showing, and the clip has none for it yet.
spec fn is_turn_of(accounts: Accounts, clip: Text, showing: Showing, stage: Stage) -> Bool {
  opaque
  every name, account in accounts {
    every entry in account.entries {
      is_earlier(entry.showing, entry.stage, showing, stage)
        or (name != clip and entry.showing == showing and entry.stage == stage)
    }
  }
}

spec fn differ_only_in(before: Accounts, after: Accounts, clip: Text) -> Bool {
  after.has(clip) and every other: Text {
    other == clip or identical(after.get(other), before.get(other))
  }
}

proof fn comes_next(
  current: Ledger,
  accounts: Accounts,
  aired: [Showing],
  planned: [Showing],
  showing: Showing,
  stage: Stage,
) {
  require current.has_entered(accounts, aired, planned)
  require every other in aired { is_earlier(other, :aired, showing, stage) }
  require every other in planned { is_earlier(other, :planned, showing, stage) }
  claim are_all_earlier(accounts, showing, stage)
}

proof fn entering_adds_one(
  current: Ledger,
  before: Accounts,
  after: Accounts,
  aired: [Showing],
  planned: [Showing],
  showing: Showing,
  stage: Stage,
) {
  require current.has_entered(before, aired, planned),
    current.adds_showing(before, after, showing, stage)
  claim if stage == :aired {
    current.has_entered(after, aired + [showing], planned)
  } else {
    current.has_entered(after, aired, planned + [showing])
  }
}

proof fn clip_is_ready(
  current: Ledger,
  first: Accounts,
  accounts: Accounts,
  pools: Pools,
  done: [Text],
  clip: Text,
  showing: Showing,
  stage: Stage,
) {
  require current.is_tally(accounts, pools), are_all_earlier(first, showing, stage)
  require adds_entries(first, accounts, done, showing, stage), not done.has(clip)
  claim is_turn_of(accounts, clip, showing, stage)
  claim current.has_pools(pools)
  claim current.are_grants_of(clip, accounts.get(clip)?.grants else [])
  claim every _, pool in pools { pool.ends_by(showing, stage) }

  prove every name, account in accounts {
    every entry in account.entries { has_entry(accounts, name, entry.showing, entry.stage) }
  }

  prove is_turn_of(accounts, clip, showing, stage)
  prove are_pooled(accounts, pools)

  if accounts.get(clip) is some(account) { prove current.is_sound(clip, account, pools) }
}

proof fn clip_adds_entry(
  first: Accounts,
  before: Accounts,
  after: Accounts,
  done: [Text],
  clip: Text,
  showing: Showing,
  stage: Stage,
) {
  require adds_entries(first, before, done, showing, stage)
  require differ_only_in(before, after, clip)
  require is_one_longer(before.get(clip)?.entries else [], after[clip].entries, showing, stage)
  claim adds_entries(first, after, done + [clip], showing, stage)
}

// A play that's taken later doesn't change what was due to earlier entries.
proof fn past_stays_due(
  entries: [Entry],
  grants: [Grant],
  outcomes: read Outcomes?,
  before: Pools,
  pools: Pools,
  latest: Entry,
  its_grants: [Grant],
) {
  require follows_rules(entries, grants, outcomes, before),
    pools_follow(before, pools, latest, its_grants)
  require every entry in entries {
    not is_earlier(latest.showing, latest.stage, entry.showing, entry.stage)
  }

  claim follows_rules(entries, grants, outcomes, pools)

  // This spells out follows_rules, since the search is slow without it.
  prove every at, entry in entries {
    is_due(
      entry,
      charge_on_record(entry, grants, outcomes),
      grants,
      entries[..at],
      were_used_up(pools, grants, entry.showing, entry.stage),
    )
  } by {
    same_were_used_up(grants, before, pools, entry.showing, entry.stage)
  }
}

proof fn same_were_used_up(
  grants: [Grant],
  before: Pools,
  pools: Pools,
  showing: Showing,
  stage: Stage,
) {
  require every id: Text {
    (pools.get(id) is some(pool) and pool.was_used_up(showing, stage))
      == (before.get(id) is some(was) and was.was_used_up(showing, stage))
  }

  claim were_used_up(pools, grants, showing, stage) == were_used_up(before, grants, showing, stage)

  if grants.size > 0 {
    same_were_used_up(grants[..grants.size - 1], before, pools, showing, stage)
  }
}

proof fn step_keeps_sound(
  current: Ledger,
  clip: Text,
  was: Account,
  account: Account,
  before: Pools,
  pools: Pools,
  showing: Showing,
  stage: Stage,
) {
  require current.is_sound(clip, was, before),
    current.is_step(clip, was, account, before, pools, showing, stage)
  require every entry in was.entries { is_earlier(entry.showing, entry.stage, showing, stage) }
  claim current.is_sound(clip, account, pools)

  latest = account.entries.last() else return
  prove follows_rules(account.entries, account.grants, current.record.get(clip), before)
  past_stays_due(
    account.entries,
    account.grants,
    current.record.get(clip),
    before,
    pools,
    latest,
    account.grants,
  )
}

proof fn step_keeps_pooled(
  before: Accounts,
  after: Accounts,
  pools_before: Pools,
  pools: Pools,
  clip: Text,
  was: Account,
  latest: Entry,
) {
  require are_pooled(before, pools_before), differ_only_in(before, after, clip)
  require if before.get(clip) is some(its) { identical(its, was) } else { was.entries.size == 0 }
  require identical(after[clip].grants, was.grants), after[clip].entries == was.entries + [latest]
  require pools_follow(pools_before, pools, latest, was.grants)
  claim are_pooled(after, pools)

  prove every id, pool in pools {
    every showing: Showing {
      every stage: Stage {
        pool.is_taken_by(showing, stage)
          == any _, account in after { is_charged(account, id, showing, stage) }
      }
    }
  } by {
    spec is_latest =
      latest.showing == showing and latest.stage == stage and is_charged_to(latest, was.grants, id)
    prove pool.is_taken_by(showing, stage)
      == (pools_before[id].is_taken_by(showing, stage) or is_latest)
    prove pools_before[id].is_taken_by(showing, stage)
      == any _, account in before { is_charged(account, id, showing, stage) }
  }
}

proof fn clip_keeps_tally(
  current: Ledger,
  before: Accounts,
  after: Accounts,
  pools_before: Pools,
  pools: Pools,
  clip: Text,
  showing: Showing,
  stage: Stage,
) {
  require current.is_tally(before, pools_before), is_turn_of(before, clip, showing, stage)
  require differ_only_in(before, after, clip)
  require current.is_step(
    clip,
    account_for(before, clip),
    after[clip],
    pools_before,
    pools,
    showing,
    stage,
  )
  claim current.is_tally(after, pools)

  was = account_for(before, clip)
  latest = after[clip].entries.last() else return
  step_keeps_sound(current, clip, was, after[clip], pools_before, pools, showing, stage)
  step_keeps_pooled(before, after, pools_before, pools, clip, was, latest)
  prove every other, account in before { current.is_sound(other, account, pools) } by {
    past_stays_due(
      account.entries,
      account.grants,
      current.record.get(other),
      pools_before,
      pools,
      latest,
      was.grants,
    )
  }
}

proof fn tally_gives_books(current: Ledger, accounts: Accounts, log: [Showing], books: Books) {
  require current.is_tally(accounts, books.pools), current.has_entered(accounts, log, books.pending)
  require every showing: Showing { log.has(showing) == current.log.has(showing) }
  require are_pending(books.pending, current.schedule, current.log),
    lists_accounts(books.accounts, accounts)
  claim current.is_booked_in(books)

  prove every (clip, account) in books.accounts {
    current.is_account_of(clip, account, books.pending, books.pools)
  } by {
    prove current.is_sound(clip, account, books.pools)
    prove every entry in account.entries { has_entry(accounts, clip, entry.showing, entry.stage) }
    prove every showing: Showing {
      every stage: Stage {
        has_entry(accounts, clip, showing, stage)
          == current.is_owed(clip, showing, stage, books.pending)
      }
    }
  }

  prove every clip: Text {
    if current.needs_account(clip, books.pending) { accounts.has(clip) }
  }
}
