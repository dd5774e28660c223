// The account of one clip: its licenses, and what covers each of its showings.
import ./license { Grant, Terms }
import ./showing { Showing }

pub type Stage = aired | planned

// `license` is a position in the account's licenses, and `first` is the position of the entry that
// began the free period.
pub type Cover = charged(license: Size) | free(license: Size, first: Size) | uncovered

pub data Entry {
  showing: Showing,
  stage: Stage,
  cleared: List<Text> = [],  // The ids of the licenses whose named programs clear it.
  cover: Cover = :uncovered,
}

pub fn Entry.is_cleared(self, grant: Grant) -> Bool {
  grant.cleared_for is :all or @cleared.has(grant.id)
}

// Whether the license could cover it, whatever plays are left.
pub fn Entry.fits(self, grant: Grant) -> Bool {
  grant.terms.permits(@showing) and @is_cleared(grant)
}

pub type Account {
  pub readonly licenses: List<Grant>,
  // These count this clip's charges to each license. A shared license's plays are in its Pool.
  pub readonly spent: List<Size>,     // By transmissions.
  pub readonly reserved: List<Size>,  // By plans.
  pub readonly entries: List<Entry> = [],
  repeats: List<Size> = [],  // The free repeats that each entry has had.
  // These only save searching years of entries for each showing. They have the position of every
  // entry whose free period still has room at `clock`. Plans are added after all transmissions, so
  // an overdue plan sets the clock back, and then some periods are yet to begin.
  begun: List<Size> = [],
  upcoming: List<(Moment, Size)> = [],  // With their starts, latest first.
  clock: Moment = Moment.epoch(),
}
  claim @spent.size == @licenses.size and @reserved.size == @licenses.size
  // Only transmissions spend plays, and only plans reserve them.
  claim every license in 0..@licenses.size {
    @spent[license] == @entries.count(entry => is_charge(entry, :aired, license))
      and @reserved[license] == @entries.count(entry => is_charge(entry, :planned, license))
  }
  // No license is overdrawn. Pool has this rule for the shared ones.
  claim every license, grant in @licenses {
    if grant.terms.counting == :each and grant.terms.plays is :up_to(plays) {
      @spent[license] + @reserved[license] <= plays
    }
  }
  // No license is used outside its channels or dates, or where it isn't cleared.
  claim every entry in @entries {
    if entry.cover is :charged(license) {
      license < @licenses.size and entry.fits(@licenses[license])
    }
  }
  // Nothing is uncovered while a license that it fits has a play to spare. For a shared one,
  // that's part of is_due.
  claim every entry in @entries {
    every license, grant in @licenses {
      if entry.cover == :uncovered and entry.fits(grant) and grant.terms.counting == :each {
        grant.terms.plays is :up_to(plays) and @spent[license] + @reserved[license] == plays
      }
    }
  }
  // Every free repeat is one that the contract gives.
  claim every at, entry in @entries {
    if entry.cover is :free(license, first) {
      first < at
        and license < @licenses.size
        and is_repeat_of(@entries[first], entry, license, @licenses[license])
    }
  }
  // No free period has more repeats than the contract gives.
  claim @repeats.size == @entries.size
  claim every first in 0..@entries.size {
    @repeats[first] == @entries.count(entry => is_free_after(entry, first))
  }
  claim every first, entry in @entries {
    if entry.cover is :charged(license)
        and @licenses[license].terms.free_repeats is some(clause)
        and clause.repeats is :up_to(limit) {
      @repeats[first] <= limit
    }
  }
  claim every first in @begun { first < @entries.size }
  claim is_latest_first(@upcoming)
  claim every (start, first) in @upcoming {
    first < @entries.size and start == @entries[first].showing.at and @clock <= start
  }
  claim every first, entry in @entries {
    if has_room(entry, @repeats[first], @licenses, @clock) {
      @begun.has(first) or @upcoming.has((entry.showing.at, first))
    }
  }

spec fn is_latest_first(periods: [(Moment, Size)]) -> Bool {
  every b in 0..periods.size {
    every a in 0..b { periods[b].0 <= periods[a].0 }
  }
}

// The contract's terms for a free repeat. `first` has to have been charged, so a free repeat starts
// no period of its own, and it has to have aired if the repeat has.
spec fn is_repeat_of(first: Entry, repeat: Entry, license: Int, grant: Grant) -> Bool {
  first.cover is :charged(charged)
    and charged == license
    and (if repeat.stage == :aired { first.stage == :aired })
    and repeat.fits(grant)
    and grant.terms.free_repeats is some(clause)
    and first.showing.at < repeat.showing.at
    and repeat.showing.at - first.showing.at <= 1h * clause.hours
    and (if clause.channel == :same { first.showing.channel == repeat.showing.channel })
}

spec fn is_free_after(entry: Entry, first: Int) -> Bool {
  entry.cover is :free(_, began) and began == first
}

spec fn is_charge(entry: Entry, stage: Stage, license: Int) -> Bool {
  entry.stage == stage and entry.cover is :charged(charged) and charged == license
}

pub spec fn Account.charges(self, stage: Stage, license: Int) -> Int {
  @entries.count(entry => is_charge(entry, stage, license))
}

// Whether the license can take the entry, after the charges in `before`. `used_up` has the ids of
// the shared licenses whose plays had all gone to earlier showings.
spec fn has_play_for(
  entry: Entry,
  license: Int,
  licenses: [Grant],
  before: [Entry],
  used_up: [Text],
) -> Bool {
  licenses.get(license) is some(grant) and entry.fits(grant) and match grant.terms.counting {
    :shared => not used_up.has(grant.id)
    :each => if grant.terms.plays is :up_to(plays) {
      before.count(each => is_charge(each, :aired, license))
          + before.count(each => is_charge(each, :planned, license))
        < plays
    }
  }
}

// Whether the free period that began at `first` can take the entry, after the repeats in `before`.
spec fn has_repeat_for(entry: Entry, first: Int, licenses: [Grant], before: [Entry]) -> Bool {
  before.get(first) is some(began)
    and began.cover is :charged(license)
    and licenses.get(license) is some(grant)
    and is_repeat_of(began, entry, license, grant)
    and grant.terms.free_repeats is some(clause)
    and (if clause.repeats is :up_to(limit) {
      before.count(each => is_free_after(each, first)) < limit
    })
}

// Whether the entry has the cover that's due to it after those in `before`. That's a free repeat,
// or else the charge that's `on_record`, or else the license that ends first, or else none.
pub spec fn is_due(
  entry: Entry,
  on_record: Size?,
  licenses: [Grant],
  before: [Entry],
  used_up: [Text],
) -> Bool {
  opaque
  if entry.cover is :free(_, first) { return has_repeat_for(entry, first, licenses, before) }
  if any first in 0..before.size { has_repeat_for(entry, first, licenses, before) } { return false }
  if on_record is some(kept) and has_play_for(entry, kept, licenses, before, used_up) {
    return entry.cover == :charged(kept)
  }

  every other in 0..licenses.size {
    if has_play_for(entry, other, licenses, before, used_up) {
      entry.cover is :charged(chosen)
        and has_play_for(entry, chosen, licenses, before, used_up)
        and not ends_before(licenses[other].terms, licenses[chosen].terms)
    }
  }
}

// If one license at most is good for the showing, it makes no difference where it was charged
// before.
pub proof fn one_choice_needs_no_record(
  entry: Entry,
  given: Size?,
  on_record: Size?,
  licenses: [Grant],
  before: [Entry],
  used_up: [Text],
) {
  require is_due(entry, given, licenses, before, used_up)
  require given == on_record
    or (given is none and licenses.count(license => license.terms.permits(entry.showing)) < 2)
  claim is_due(entry, on_record, licenses, before, used_up)
}

pub fn Account.new(licenses: [Grant]) -> Account {
  claim identical(result.licenses, licenses) and result.entries.is_empty()

  Account {
    licenses: copy licenses,
    spent: List.filled(licenses.size, 0),
    reserved: List.filled(licenses.size, 0),
  }
}

fn Account.can_charge(self, license: Size, entry: Entry, used_up: [Text]) -> Bool {
  require license < @licenses.size
  claim result == has_play_for(entry, license, @licenses, @entries, used_up)

  grant = @licenses[license]
  entry.fits(grant) and match grant.terms.counting {
    :each => grant.terms.plays.has_more(@spent[license] + @reserved[license])
    :shared => not used_up.has(grant.id)
  }
}

spec fn ends_before(a: Terms, b: Terms) -> Bool {
  a.last_day is some(a_ends) and (if b.last_day is some(b_ends) { a_ends < b_ends })
}

fn Account.most_perishable(self, entry: Entry, used_up: [Text]) -> Size? {
  claim if result is some(chosen) {
    chosen < @licenses.size and @can_charge(chosen, entry, used_up)
  }

  claim every other in 0..@licenses.size {
    if @can_charge(other, entry, used_up) {
      result is some(chosen) and not ends_before(@licenses[other].terms, @licenses[chosen].terms)
    }
  }

  var best: Size? = none
  for license, grant in @licenses {
    if not @can_charge(license, entry, used_up) { continue }
    if best is some(rival) and @licenses[rival].charging_order() <= grant.charging_order() {
      continue
    }

    best = license
  }

  best
}

// Whether the entry has a free period that isn't full after `repeats`, and hasn't closed by `now`.
fn has_room(entry: Entry, repeats: Size, licenses: [Grant], now: Moment) -> Bool {
  entry.cover is :charged(license)
    and licenses.get(license)?.terms.free_repeats is some(clause)
    and clause.repeats.has_more(repeats)
    and not clause.has_closed(entry.showing, now)
}

fn Account.set_clock(edit self, now: Moment) {
  claim @clock == now
  claim identical(self, Account { ..old self, begun: @begun, upcoming: @upcoming, clock: @clock })

  if now < @clock {
    @begun.clear()
    @upcoming = periods_with_room(@entries, @repeats, @licenses, now)
  }

  take_begun(edit @upcoming, now, edit @begun)
  @begun.retain(first => has_room(@entries[first], @repeats[first], @licenses, now))
  @clock = now
}

// Moves the periods that start before `now`.
fn take_begun(edit upcoming: List<(Moment, Size)>, now: Moment, edit begun: List<Size>) {
  proved require is_latest_first(upcoming)
  claim is_latest_first(upcoming)
  claim every period in upcoming { (old upcoming).has(period) and now <= period.0 }
  claim every period in old upcoming { upcoming.has(period) or begun.has(period.1) }
  claim every first in old begun { begun.has(first) }
  claim every first in begun {
    (old begun).has(first) or any period in old upcoming { period.1 == first }
  }

  while upcoming.last() is some((start, first)) and start < now {
    begun.push(first)
    _ = upcoming.pop()
  }
}

fn periods_with_room(
  entries: [Entry],
  repeats: [Size],
  licenses: [Grant],
  now: Moment,
) -> List<(Moment, Size)> {
  require repeats.size == entries.size
  claim is_latest_first(result)
  claim every (start, first) in result {
    first < entries.size and start == entries[first].showing.at
  }

  claim every first, entry in entries {
    if has_room(entry, repeats[first], licenses, now) { result.has((entry.showing.at, first)) }
  }

  var periods = List<(Moment, Size)>()
  for first, entry in entries {
    if has_room(entry, repeats[first], licenses, now) { periods.push((entry.showing.at, first)) }
  }

  periods.sort_with((a, b) => a.0 > b.0)
  periods
}

// Whether the contract would make the showing a free repeat of the entry at `first`.
spec fn Account.can_repeat(self, first: Int, entry: Entry) -> Bool {
  0 <= first < @entries.size
    and @entries[first].cover is :charged(license)
    and is_repeat_of(@entries[first], entry, license, @licenses[license])
    and @licenses[license].terms.free_repeats is some(clause)
    and (if clause.repeats is :up_to(limit) { @repeats[first] < limit })
}

// Finds the free period that has room for the showing, and was added first.
fn Account.free_repeat(self, entry: Entry) -> Cover? {
  require @clock == entry.showing.at
  claim if result is some(cover) {
    cover is :free(license, first)
      and @can_repeat(first, entry)
      and @entries[first].cover == :charged(license)
      and every earlier in 0..first { not @can_repeat(earlier, entry) }
  }

  claim if result is none {
    every first in 0..@entries.size { not @can_repeat(first, entry) }
  }

  var found: Cover? = none
  for at, first in @begun {
    invariant every tried in @begun[..at] {
      if @can_repeat(tried, entry) { found is some(:free(_, best)) and best <= tried }
    }

    if found is some(:free(_, earlier)) and earlier < first { continue }
    began = @entries[first]
    :charged(license) = began.cover else continue
    grant = @licenses[license]
    clause = grant.terms.free_repeats else continue
    if entry.stage == :aired and began.stage == :planned { continue }
    if clause.repeats.has_more(@repeats[first])
        and clause.reaches(began.showing, entry.showing)
        and entry.fits(grant) {
      found = :free(license, first)
    }
  }

  found
}

fn Account.choose_cover(self, entry: Entry, on_record: Size?, used_up: [Text]) -> Cover {
  require @clock == entry.showing.at

  if @free_repeat(entry) is some(free) { return free }
  if on_record is some(license)
      and license < @licenses.size
      and @can_charge(license, entry, used_up) {
    return :charged(license)
  }

  :charged(@most_perishable(entry, used_up) else return :uncovered)
}

// Adds a showing's entry, and covers it if it can be covered. `on_record` is the license that the
// record has it charged to. It stays there if it can, since the licensor may have been told.
pub fn Account.add(
  edit self,
  take entry: Entry,
  on_record: Size? = none,
  used_up: [Text] = [],
) -> Cover {
  claim identical(@licenses, old @licenses)
  claim if entry.stage == :planned { @spent == old @spent }

  // The showing gets exactly one entry.
  claim @entries == old @entries + [Entry { ..entry, cover: result }]

  claim is_due(Entry { ..entry, cover: result }, on_record, @licenses, old @entries, used_up)

  // It's free whenever a contract says so.
  claim every first in 0..(old @entries).size {
    if (old self).can_repeat(first, entry) { result is :free(_, _) }
  }

  // It's uncovered only if no license can take it, and none that can ends before a new charge's.
  claim every other in 0..@licenses.size {
    if (old self).can_charge(other, entry, used_up) {
      result is not :uncovered
        and (if result is :charged(chosen) and on_record != chosen {
          not ends_before(@licenses[other].terms, @licenses[chosen].terms)
        })
    }
  }

  // A charge doesn't move while its license can take it.
  claim if on_record is some(kept)
      and kept < @licenses.size
      and (old self).can_charge(kept, entry, used_up) {
    result is :free(_, _) or result == :charged(kept)
  }

  @set_clock(entry.showing.at)
  cover = @choose_cover(entry, on_record, used_up)
  match cover {
    :charged(license) if entry.stage == :aired => @spent[license] += 1
    :charged(license) => @reserved[license] += 1
    :free(_, first) => @repeats[first] += 1
    :uncovered => {}
  }

  if cover is :charged(_) { @begun.push(@entries.size) }
  @entries.push(Entry { ..entry, cover })
  @repeats.push(0)
  cover
}
