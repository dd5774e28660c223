// All that's kept between runs, and the accounts that follow from it.
import bytes { Bytes }
import ./account { Account, Entry, Stage, is_due }
import ./catalog { Catalog }
import ./license { License }
import ./names { Names }
import ./plans
import ./showing { Showing }

// What a broadcast of a clip came to, with its license's id.
pub type Outcome = charged(Text) | free(Text) | uncovered

// The outcome of every broadcast, by clip.
pub type History = Map<Text, Map<Showing, Outcome>>

// Every broadcast is still on record, and each that was covered has the same cover.
pub spec fn keeps_past(before: History, after: History) -> Bool {
  every clip, outcomes in before {
    every showing, was in outcomes {
      after.get(clip) is some(latest)
        and latest.get(showing) is some(now)
        and (was == :uncovered or now == was)
    }
  }
}

pub data Ledger {
  zone: Text = "UTC",  // The broadcaster's time zone.
  names: Names = Names {},
  licenses: Map<Text, License> = Map(),
  catalog: Catalog = Catalog {},
  log: Set<Showing> = Set(),
  schedule: Set<Showing> = Set(),
  history: History = Map(),  // As it was last settled.
}

pub Ledger is Bytes { is_saved = true }

pub data Books {
  accounts: List<(Text, Account)>,  // By clip, in order of name.
  pending: List<Showing>,
}

// One clip in one showing.
pub data Use { clip: Str, account: read Account, entry: read Entry }

// A recorded broadcast that a change took the cover of, moved or erased.
pub data Revision { clip: Text, showing: Showing, was: Outcome, now: Outcome? }

data Usage { licenses: List<License> = [], aired: List<Showing> = [], planned: List<Showing> = [] }

pub fn outcome(account: Account, entry: Entry) -> Outcome {
  match entry.cover {
    :charged(license) => :charged(account.licenses[license].id)
    :free(license, _) => :free(account.licenses[license].id)
    :uncovered => :uncovered
  }
}

// The license that the record has a transmission charged to.
spec fn charge_on_record(
  entry: Entry,
  licenses: [License],
  record: Map<Showing, Outcome>,
) -> Size? {
  if entry.stage == :aired and record.get(entry.showing) is some(:charged(id)) {
    licenses.find_where(license => license.id == id)
  } else {
    none
  }
}

// Each entry has the cover that's due to it in its turn, given the clip's record.
spec fn follows_rules(
  entries: [Entry],
  licenses: [License],
  record: Map<Showing, Outcome>,
) -> Bool {
  every at, entry in entries {
    is_due(entry, charge_on_record(entry, licenses, record), licenses, entries[..at])
  }
}

// Every transmission is counted before any plan, even an earlier one, so plans can't affect them.
fn Usage.account(self, history: Map<Showing, Outcome>) -> Account {
  claim result.licenses == @licenses
  claim result.entries.map(entry => entry.showing) == @aired + @planned
  claim every at, entry in result.entries { (entry.stage == :aired) == (at < @aired.size) }
  claim follows_rules(result.entries, @licenses, history)

  var account = Account.new(@licenses)
  for showing in @aired {
    earlier = if history.get(showing) is some(:charged(id)) {
      @licenses.find_where(license => license.id == id)
    } else {
      none
    }

    _ = account.add(showing, :aired, earlier)
  }

  for showing in @planned { _ = account.add(showing, :planned) }
  account
}

// The accounts are worked out again in time order, so a log that comes late takes its true place.
pub fn Ledger.books(self) -> Books {
  var usages = Map<Text, Usage>()
  for license in @licenses.values().sorted_by(each => each.id) {
    usages.get_or_insert(license.clip, Usage {}).licenses.push(license)
  }

  for showing in @log.keys().sorted() {
    for clip in @catalog.clips_in(showing.program, showing.date) {
      usages.get_or_insert(clip, Usage {}).aired.push(showing)
    }
  }

  pending = plans.pending(@schedule, @log)
  for showing in pending {
    for clip in @catalog.clips_in(showing.program, showing.date) {
      usages.get_or_insert(clip, Usage {}).planned.push(showing)
    }
  }

  no_history = Map<Showing, Outcome>()
  var accounts = List<(Text, Account)>()
  for clip, usage in take usages {
    accounts.push((clip, usage.account(@history.get(clip) else no_history)))
  }

  accounts.sort_by(((clip, _)) => clip[..])
  Books { accounts, pending }
}

// Lists the uses that `wanted` accepts, in order of time and then of clip.
pub fn Books.uses(self, wanted: fn(Use) -> Bool) -> List<Use> {
  var found = List<Use>()
  for (clip, account) in @accounts {
    for entry in account.entries {
      use = Use { clip, account, entry }
      if wanted(use) { found.push(use) }
    }
  }

  found.sort_with((a, b) => a.entry.showing < b.entry.showing)
  found
}

pub fn Books.uncovered(self, stage: Stage) -> List<Use> {
  @uses(use => use.entry.stage == stage and use.entry.cover == :uncovered)
}

// Remembers what the books say of each transmission, and returns how that differs from before. It
// isn't a revision when an uncovered broadcast gains cover, since that's what relicensing is for.
pub fn Ledger.remember(edit self, books: Books) -> List<Revision> {
  claim if result.is_empty() { keeps_past(old @history, @history) }

  var history = Map<Text, Map<Showing, Outcome>>()
  for (clip, account) in books.accounts {
    for entry in account.entries {
      if entry.stage == :planned { continue }
      history.get_or_insert(clip, Map()).put(entry.showing, outcome(account, entry))
    }
  }

  revised = revisions(@history, history)
  @history = history
  revised
}

fn revisions(before: History, after: History) -> List<Revision> {
  claim if result.is_empty() { keeps_past(before, after) }

  var found = List<Revision>()
  for clip, outcomes in before {
    for showing, was in outcomes {
      now: Outcome? = if after.get(clip) is some(latest) { latest.get(showing) } else { none }
      if now is none or (was != :uncovered and now != was) {
        found.push(Revision { clip, showing, was, now })
      }
    }
  }

  found
}
