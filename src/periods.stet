// Finds the free period that takes a repeat, without searching years of entries for each showing.
import ./account { Cover, Entry, has_repeat_for, is_free_after }
import ./license { Grant }

// The free periods of one account. Each goes by the position of the entry that began it.
pub type Periods {
  repeats: List<Size> = [],  // The free repeats that each entry has had.
  // Every period that still has room at `clock` is in one of these two. Plans are added after all
  // transmissions, so an overdue plan sets the clock back, and then some periods are yet to begin.
  begun: List<Size> = [],
  upcoming: List<(Moment, Size)> = [],  // With their starts, latest first.
  clock: Moment = Moment.epoch(),
}
  claim every first in @begun { first < @repeats.size }
  claim is_latest_first(@upcoming)
  claim every (start, first) in @upcoming { first < @repeats.size and @clock <= start }

// They have the right counts and starts for these entries, and leave out none that has room.
pub spec fn Periods.are_of(self, entries: [Entry], grants: [Grant]) -> Bool {
  @repeats.size == entries.size
    and (every first in 0..entries.size {
      @repeats[first] == entries.count(entry => is_free_after(entry, first))
    })
    and (every (start, first) in @upcoming { start == entries[first].showing.at })
    and every first, entry in entries {
      if has_room(entry, @repeats[first], grants, @clock) {
        @begun.has(first) or @upcoming.has((entry.showing.at, first))
      }
    }
}

pub fn Periods.new() -> Periods { Periods {} }

// Takes note of the cover of the account's next entry.
pub fn Periods.add(edit self, cover: Cover) {
  match cover {
    :charged(_) => @begun.push(@repeats.size)
    :free(_, first) => @repeats[first] += 1
    :uncovered => {}
  }

  @repeats.push(0)
}

// Finds the free period that has room for the showing, and was added first.
pub fn Periods.free_repeat(edit self, entry: Entry, entries: [Entry], grants: [Grant]) -> Cover? {
  proved require @are_of(entries, grants)
  claim @are_of(entries, grants)
  claim if result is some(cover) {
    cover is :free(grant_index, first)
      and has_repeat_for(entry, first, grants, entries)
      and entries[first].cover == :charged(grant_index)
      and every earlier in 0..first { not has_repeat_for(entry, earlier, grants, entries) }
  }

  claim if result is none {
    every first in 0..entries.size { not has_repeat_for(entry, first, grants, entries) }
  }

  @set_clock(entry.showing.at, entries, grants)
  var found: Cover? = none
  for at, first in @begun {
    invariant every tried in @begun[..at] {
      if has_repeat_for(entry, tried, grants, entries) {
        found is some(:free(_, best)) and best <= tried
      }
    }

    if found is some(:free(_, earlier)) and earlier < first { continue }
    began = entries[first]
    :charged(grant_index) = began.cover else continue
    grant = grants[grant_index]
    clause = grant.terms.free_repeats else continue
    if entry.stage == :aired and began.stage == :planned { continue }
    if clause.repeats.has_more(@repeats[first])
        and clause.reaches(began.showing, entry.showing)
        and entry.fits(grant) {
      found = :free(grant_index, first)
    }
  }

  found
}

fn Periods.set_clock(edit self, now: Moment, entries: [Entry], grants: [Grant]) {
  proved require @are_of(entries, grants)
  claim @are_of(entries, grants) and @clock == now

  if now < @clock {
    @begun.clear()
    @upcoming = periods_with_room(entries, @repeats, grants, now)
  }

  take_begun(edit @upcoming, now, edit @begun)
  @begun.retain(first => has_room(entries[first], @repeats[first], grants, now))
  @clock = now
}

// Whether the entry has a free period that isn't full after `repeats`, and hasn't closed by `now`.
fn has_room(entry: Entry, repeats: Size, grants: [Grant], now: Moment) -> Bool {
  entry.cover is :charged(grant_index)
    and grants.get(grant_index)?.terms.free_repeats is some(clause)
    and clause.repeats.has_more(repeats)
    and not clause.has_closed(entry.showing, now)
}

// Moves the periods that start before `now`.
fn take_begun(edit upcoming: List<(Moment, Size)>, now: Moment, edit begun: List<Size>) {
  proved require is_latest_first(upcoming)
  claim is_latest_first(upcoming)
  claim every period in upcoming { (old upcoming).has(period) and now <= period.0 }
  claim every period in old upcoming { upcoming.has(period) or begun.has(period.1) }
  claim every first in old begun { begun.has(first) }
  claim every first in begun {
    (old begun).has(first) or any period in old upcoming { period.1 == first }
  }

  while upcoming.last() is some((start, first)) and start < now {
    begun.push(first)
    _ = upcoming.pop()
  }
}

fn periods_with_room(
  entries: [Entry],
  repeats: [Size],
  grants: [Grant],
  now: Moment,
) -> List<(Moment, Size)> {
  require repeats.size == entries.size
  claim is_latest_first(result)
  claim every (start, first) in result {
    first < entries.size and start == entries[first].showing.at
  }

  claim every first, entry in entries {
    if has_room(entry, repeats[first], grants, now) { result.has((entry.showing.at, first)) }
  }

  var periods = List<(Moment, Size)>()
  for first, entry in entries {
    if has_room(entry, repeats[first], grants, now) { periods.push((entry.showing.at, first)) }
  }

  periods.sort_with((a, b) => a.0 > b.0)
  periods
}

spec fn is_latest_first(periods: [(Moment, Size)]) -> Bool {
  every b in 0..periods.size {
    every a in 0..b { periods[b].0 <= periods[a].0 }
  }
}
