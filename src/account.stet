// The account of one clip: its licenses, and what covers each of its showings.
import ./license { License }
import ./showing { Showing }

pub type Stage = aired | planned

// `license` is a position in the account's licenses, and `first` is the position of the entry that
// began the free period.
pub type Cover = charged(license: Size) | free(license: Size, first: Size) | uncovered

pub data Entry { showing: Showing, stage: Stage, cover: Cover }

pub type Account {
  pub readonly licenses: List<License>,
  pub readonly spent: List<Size>,     // The plays of each license that transmissions have used.
  pub readonly reserved: List<Size>,  // The plays of each license that plans are holding.
  pub readonly entries: List<Entry> = [],
  repeats: List<Size> = [],  // The free repeats that each entry has had.
  // No entry before `first_open` has a free period that's open at `clock` or later. This only saves
  // searching years of entries for each showing.
  first_open: Size = 0,
  clock: Moment = Moment.epoch(),
}
  claim @spent.size == @licenses.size and @reserved.size == @licenses.size
  // Only transmissions spend plays, and only plans reserve them.
  claim every license in 0..@licenses.size {
    @spent[license] == @entries.count(entry => is_charge(entry, :aired, license))
      and @reserved[license] == @entries.count(entry => is_charge(entry, :planned, license))
  }
  // No license is overdrawn.
  claim every license in 0..@licenses.size {
    if @licenses[license].plays is :up_to(plays) { @spent[license] + @reserved[license] <= plays }
  }
  // No license is used outside its channels or dates.
  claim every entry in @entries {
    if entry.cover is :charged(license) {
      license < @licenses.size and @licenses[license].permits(entry.showing)
    }
  }
  // Nothing is uncovered while a license that permits it has a play to spare.
  claim every entry in @entries {
    every license, terms in @licenses {
      if entry.cover == :uncovered and terms.permits(entry.showing) {
        terms.plays is :up_to(plays) and @spent[license] + @reserved[license] == plays
      }
    }
  }
  // Every free repeat is one that the contract gives.
  claim every at, entry in @entries {
    if entry.cover is :free(license, first) {
      first < at
        and license < @licenses.size
        and is_repeat_of(@entries[first], entry.showing, entry.stage, license, @licenses[license])
    }
  }
  // No free period has more repeats than the contract gives.
  claim @repeats.size == @entries.size
  claim every first in 0..@entries.size {
    @repeats[first] == @entries.count(entry => is_free_after(entry, first))
  }
  claim every first, entry in @entries {
    if entry.cover is :charged(license)
        and @licenses[license].free_repeats is some(clause)
        and clause.repeats is :up_to(limit) {
      @repeats[first] <= limit
    }
  }
  claim @first_open <= @entries.size
  claim every first in 0..@first_open { not is_open(@entries[first], @licenses, @clock) }

// The contract's terms for a free repeat. `first` has to have been charged, so a free repeat starts
// no period of its own, and it has to have aired if the repeat has.
spec fn is_repeat_of(
  first: Entry,
  repeat: Showing,
  stage: Stage,
  license: Int,
  terms: License,
) -> Bool {
  first.cover is :charged(charged)
    and charged == license
    and (if stage == :aired { first.stage == :aired })
    and terms.permits(repeat)
    and terms.free_repeats is some(clause)
    and first.showing.at < repeat.at
    and repeat.at - first.showing.at <= 1h * clause.hours
    and (if clause.channel == :same { first.showing.channel == repeat.channel })
}

spec fn is_free_after(entry: Entry, first: Int) -> Bool {
  entry.cover is :free(_, began) and began == first
}

spec fn is_charge(entry: Entry, stage: Stage, license: Int) -> Bool {
  entry.stage == stage and entry.cover is :charged(charged) and charged == license
}

pub spec fn Account.charges(self, stage: Stage, license: Int) -> Int {
  @entries.count(entry => is_charge(entry, stage, license))
}

// Whether the license can take the showing, after the charges in `before`.
spec fn has_play_for(showing: Showing, license: Int, licenses: [License], before: [Entry]) -> Bool {
  0 <= license < licenses.size
    and licenses[license].permits(showing)
    and (if licenses[license].plays is :up_to(plays) {
      before.count(each => is_charge(each, :aired, license))
          + before.count(each => is_charge(each, :planned, license))
        < plays
    })
}

// Whether the free period that began at `first` can take the entry, after the repeats in `before`.
spec fn has_repeat_for(entry: Entry, first: Int, licenses: [License], before: [Entry]) -> Bool {
  before.get(first) is some(began)
    and began.cover is :charged(license)
    and licenses.get(license) is some(terms)
    and is_repeat_of(began, entry.showing, entry.stage, license, terms)
    and terms.free_repeats is some(clause)
    and (if clause.repeats is :up_to(limit) {
      before.count(each => is_free_after(each, first)) < limit
    })
}

// Whether the entry has the cover that's due to it after those in `before`. That's a free repeat,
// or else the license of its `earlier` charge, or else the license that ends first, or else none.
pub spec fn is_due(entry: Entry, earlier: Size?, licenses: [License], before: [Entry]) -> Bool {
  opaque
  if entry.cover is :free(_, first) { return has_repeat_for(entry, first, licenses, before) }
  if any first in 0..before.size { has_repeat_for(entry, first, licenses, before) } { return false }
  if earlier is some(kept) and has_play_for(entry.showing, kept, licenses, before) {
    return entry.cover == :charged(kept)
  }

  every other in 0..licenses.size {
    if has_play_for(entry.showing, other, licenses, before) {
      entry.cover is :charged(chosen)
        and has_play_for(entry.showing, chosen, licenses, before)
        and not ends_before(licenses[other], licenses[chosen])
    }
  }
}

pub fn Account.new(licenses: [License]) -> Account {
  claim result.licenses == licenses and result.entries.is_empty()

  Account {
    licenses: copy licenses,
    spent: List.filled(licenses.size, 0),
    reserved: List.filled(licenses.size, 0),
  }
}

fn Account.can_charge(self, license: Size, showing: Showing) -> Bool {
  require license < @licenses.size
  claim result
    == (@licenses[license].permits(showing)
      and (if @licenses[license].plays is :up_to(plays) {
        @spent[license] + @reserved[license] < plays
      }))

  terms = @licenses[license]
  terms.permits(showing) and terms.plays.has_more(@spent[license] + @reserved[license])
}

spec fn ends_before(a: License, b: License) -> Bool {
  a.last_day is some(a_ends) and (if b.last_day is some(b_ends) { a_ends < b_ends })
}

fn Account.most_perishable(self, showing: Showing) -> Size? {
  claim if result is some(chosen) { chosen < @licenses.size and @can_charge(chosen, showing) }
  claim every other in 0..@licenses.size {
    if @can_charge(other, showing) {
      result is some(chosen) and not ends_before(@licenses[other], @licenses[chosen])
    }
  }

  var best: Size? = none
  for license, terms in @licenses {
    if not @can_charge(license, showing) { continue }
    if best is some(rival) and @licenses[rival].charging_order() <= terms.charging_order() {
      continue
    }

    best = license
  }

  best
}

// Whether the entry began a free period that hasn't closed by `now`.
fn is_open(entry: Entry, licenses: [License], now: Moment) -> Bool {
  entry.cover is :charged(license)
    and licenses[license].free_repeats is some(clause)
    and not clause.has_closed(entry.showing, now)
}

fn Account.set_clock(edit self, now: Moment) {
  claim @clock == now
  claim identical(self, Account { ..old self, first_open: @first_open, clock: @clock })

  var first_open: Size = if now < @clock { 0 } else { @first_open }
  while first_open < @entries.size and not is_open(@entries[first_open], @licenses, now) {
    first_open += 1
  }

  @first_open = first_open
  @clock = now
}

// Whether the contract would make the showing a free repeat of the entry at `first`.
spec fn Account.can_repeat(self, first: Int, showing: Showing, stage: Stage) -> Bool {
  0 <= first < @entries.size
    and @entries[first].cover is :charged(license)
    and is_repeat_of(@entries[first], showing, stage, license, @licenses[license])
    and @licenses[license].free_repeats is some(clause)
    and (if clause.repeats is :up_to(limit) { @repeats[first] < limit })
}

// Finds the oldest free period that has room for the showing.
fn Account.free_repeat(self, showing: Showing, stage: Stage) -> Cover? {
  require @clock == showing.at
  claim if result is some(cover) {
    cover is :free(license, first)
      and @can_repeat(first, showing, stage)
      and @entries[first].cover == :charged(license)
  }

  claim if result is none {
    every first in 0..@entries.size { not @can_repeat(first, showing, stage) }
  }

  for first in @first_open..@entries.size {
    entry = @entries[first]
    :charged(license) = entry.cover else continue
    terms = @licenses[license]
    clause = terms.free_repeats else continue
    if stage == :aired and entry.stage == :planned { continue }
    if clause.repeats.has_more(@repeats[first])
        and clause.reaches(entry.showing, showing)
        and terms.permits(showing) {
      return :free(license, first)
    }
  }

  none
}

fn Account.choose_cover(self, showing: Showing, stage: Stage, earlier: Size?) -> Cover {
  require @clock == showing.at

  if @free_repeat(showing, stage) is some(free) { return free }
  if earlier is some(license) and license < @licenses.size and @can_charge(license, showing) {
    return :charged(license)
  }

  :charged(@most_perishable(showing) else return :uncovered)
}

// Adds a showing, and covers it if it can be covered. `earlier` is the license that an earlier run
// charged it to. It stays there if it can, since the licensor may have been told.
pub fn Account.add(edit self, showing: Showing, stage: Stage, earlier: Size? = none) -> Cover {
  claim @licenses == old @licenses
  claim if stage == :planned { @spent == old @spent }

  // The showing gets exactly one entry.
  claim @entries == old @entries + [Entry { showing, stage, cover: result }]

  claim is_due(Entry { showing, stage, cover: result }, earlier, @licenses, old @entries)

  // It's free whenever a contract says so.
  claim every first in 0..(old @entries).size {
    if (old self).can_repeat(first, showing, stage) { result is :free(_, _) }
  }

  // It's uncovered only if no license can take it, and none that can ends before a new charge's.
  claim every other in 0..@licenses.size {
    if (old self).can_charge(other, showing) {
      result is not :uncovered
        and (if result is :charged(chosen) and earlier != chosen {
          not ends_before(@licenses[other], @licenses[chosen])
        })
    }
  }

  // A charge doesn't move while its license can take it.
  claim if earlier is some(kept)
      and kept < @licenses.size
      and (old self).can_charge(kept, showing) {
    result is :free(_, _) or result == :charged(kept)
  }

  @set_clock(showing.at)
  cover = @choose_cover(showing, stage, earlier)
  match cover {
    :charged(license) if stage == :aired => @spent[license] += 1
    :charged(license) => @reserved[license] += 1
    :free(_, first) => @repeats[first] += 1
    :uncovered => {}
  }

  @entries.push(Entry { showing, stage, cover })
  @repeats.push(0)
  cover
}
