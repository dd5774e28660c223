// The charging rule, in the terms that the claims in account.stet and periods.stet use.
part of account

// Whether the entry has the cover that's due to it after those in `before`. That's a free repeat,
// or else the charge that's `on_record`, or else the license that ends first, or else none.
pub spec fn is_due(
  entry: Entry,
  on_record: Size?,
  grants: [Grant],
  before: [Entry],
  used_up: [Text],
) -> Bool {
  opaque
  if entry.cover is :free(_, first) { return has_repeat_for(entry, first, grants, before) }
  if any first in 0..before.size { has_repeat_for(entry, first, grants, before) } { return false }
  if on_record is some(kept) and has_play_for(entry, kept, grants, before, used_up) {
    return entry.cover == :charged(kept)
  }

  every other in 0..grants.size {
    if has_play_for(entry, other, grants, before, used_up) {
      entry.cover is :charged(chosen)
        and has_play_for(entry, chosen, grants, before, used_up)
        and not ends_before(grants[other].terms, grants[chosen].terms)
    }
  }
}

// Whether the free period that began at `first` can take the entry, after the repeats in `before`.
pub spec fn has_repeat_for(entry: Entry, first: Int, grants: [Grant], before: [Entry]) -> Bool {
  before.get(first) is some(began)
    and began.cover is :charged(grant_index)
    and grants.get(grant_index) is some(grant)
    and is_repeat_of(began, entry, grant_index, grant)
    and grant.terms.free_repeats is some(clause)
    and (if clause.repeats is :up_to(limit) {
      before.count(each => is_free_after(each, first)) < limit
    })
}

// The contract's terms for a free repeat. `first` has to have been charged, so a free repeat starts
// no period of its own, and it has to have aired if the repeat has.
spec fn is_repeat_of(first: Entry, repeat: Entry, grant_index: Int, grant: Grant) -> Bool {
  first.cover is :charged(charged)
    and charged == grant_index
    and (if repeat.stage == :aired { first.stage == :aired })
    and repeat.fits(grant)
    and grant.terms.free_repeats is some(clause)
    and first.showing.at < repeat.showing.at
    and repeat.showing.at - first.showing.at <= 1h * clause.hours
    and (if clause.channel == :same { first.showing.channel == repeat.showing.channel })
}

// Whether the license can take the entry, after the charges in `before`. `used_up` has the ids of
// the shared licenses whose plays had all gone to earlier showings.
spec fn has_play_for(
  entry: Entry,
  grant_index: Int,
  grants: [Grant],
  before: [Entry],
  used_up: [Text],
) -> Bool {
  grants.get(grant_index) is some(grant) and entry.fits(grant) and match grant.terms.counting {
    :shared => not used_up.has(grant.id)
    :each => if grant.terms.plays is :up_to(plays) {
      before.count(each => is_charge(each, :aired, grant_index))
          + before.count(each => is_charge(each, :planned, grant_index))
        < plays
    }
  }
}

spec fn ends_before(a: Terms, b: Terms) -> Bool {
  a.last_day is some(a_ends) and (if b.last_day is some(b_ends) { a_ends < b_ends })
}

pub spec fn is_free_after(entry: Entry, first: Int) -> Bool {
  entry.cover is :free(_, began) and began == first
}

spec fn is_charge(entry: Entry, stage: Stage, grant_index: Int) -> Bool {
  entry.stage == stage and entry.cover is :charged(charged) and charged == grant_index
}

pub spec fn Account.charges(self, stage: Stage, grant_index: Int) -> Int {
  @entries.count(entry => is_charge(entry, stage, grant_index))
}

// If one license at most is good for the showing, it makes no difference where it was charged
// before.
pub proof fn one_choice_needs_no_record(
  entry: Entry,
  given: Size?,
  on_record: Size?,
  grants: [Grant],
  before: [Entry],
  used_up: [Text],
) {
  require is_due(entry, given, grants, before, used_up)
  require given == on_record
    or (given is none and grants.count(grant => grant.terms.permits(entry.showing)) < 2)
  claim is_due(entry, on_record, grants, before, used_up)
}
