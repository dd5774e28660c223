// The account of one clip: what each of its licenses grants, and what covers each of its showings.
import ./license { Grant, Terms }
import ./periods { Periods }
import ./showing { Showing }

part rules/account

pub type Stage = aired | planned

// `grant_index` is a position in the account's grants, and `first` is the position of the entry
// that began the free period.
pub type Cover = charged(grant_index: Size) | free(grant_index: Size, first: Size) | uncovered

pub data Entry {
  showing: Showing,
  stage: Stage,
  cleared: List<Text> = [],  // The ids of the licenses whose named programs clear it.
  cover: Cover = :uncovered,
}

pub fn Entry.is_cleared(self, grant: Grant) -> Bool {
  grant.cleared_for is :all or @cleared.has(grant.id)
}

// Whether the license could cover it, whatever plays are left.
pub fn Entry.fits(self, grant: Grant) -> Bool {
  grant.terms.permits(@showing) and @is_cleared(grant)
}

pub type Account {
  pub readonly grants: List<Grant>,
  // These count this clip's charges to each license. A shared license's plays are in its Pool.
  pub readonly spent: List<Size>,     // By transmissions.
  pub readonly reserved: List<Size>,  // By plans.
  pub readonly entries: List<Entry> = [],
  periods: Periods = Periods(),
}
  claim @spent.size == @grants.size and @reserved.size == @grants.size
  // Only transmissions spend plays, and only plans reserve them.
  claim every grant_index in 0..@grants.size {
    @spent[grant_index] == @entries.count(entry => is_charge(entry, :aired, grant_index))
      and @reserved[grant_index] == @entries.count(entry => is_charge(entry, :planned, grant_index))
  }
  // No license is overdrawn. Pool has this rule for the shared ones.
  claim every grant_index, grant in @grants {
    if grant.terms.counting == :each and grant.terms.plays is :up_to(plays) {
      @spent[grant_index] + @reserved[grant_index] <= plays
    }
  }
  // No license is used outside its channels or dates, or where it isn't cleared.
  claim every entry in @entries {
    if entry.cover is :charged(grant_index) {
      grant_index < @grants.size and entry.fits(@grants[grant_index])
    }
  }
  // Nothing is uncovered while a license that it fits has a play to spare. For a shared one,
  // that's part of is_due.
  claim every entry in @entries {
    every grant_index, grant in @grants {
      if entry.cover == :uncovered and entry.fits(grant) and grant.terms.counting == :each {
        grant.terms.plays is :up_to(plays) and @spent[grant_index] + @reserved[grant_index] == plays
      }
    }
  }
  // Every free repeat is one that the contract gives.
  claim every at, entry in @entries {
    if entry.cover is :free(grant_index, first) {
      first < at
        and grant_index < @grants.size
        and is_repeat_of(@entries[first], entry, grant_index, @grants[grant_index])
    }
  }
  // No free period has more repeats than the contract gives.
  claim every first, entry in @entries {
    if entry.cover is :charged(grant_index)
        and @grants[grant_index].terms.free_repeats is some(clause)
        and clause.repeats is :up_to(limit) {
      @entries.count(each => is_free_after(each, first)) <= limit
    }
  }
  claim @periods.are_of(@entries, @grants)

pub fn Account.new(grants: [Grant]) -> Account {
  claim identical(result.grants, grants) and result.entries.is_empty()

  Account {
    grants: copy grants,
    spent: List.filled(grants.size, 0),
    reserved: List.filled(grants.size, 0),
  }
}

// Adds a showing's entry, and covers it if it can be covered. `on_record` is the license that the
// record has it charged to. `used_up` has the ids of the shared licenses that have no play for it.
pub fn Account.add(
  edit self,
  take entry: Entry,
  on_record: Size? = none,
  used_up: [Text] = [],
) -> Cover {
  claim identical(@grants, old @grants)
  claim if entry.stage == :planned { @spent == old @spent }

  // The showing gets exactly one entry.
  claim @entries == old @entries + [Entry { ..entry, cover: result }]

  claim is_due(Entry { ..entry, cover: result }, on_record, @grants, old @entries, used_up)

  cover = @periods.free_repeat(entry, @entries, @grants)
    else @kept_charge(entry, on_record, used_up)
    else @new_charge(entry, used_up)
    else :uncovered

  if cover is :charged(grant_index) {
    match entry.stage {
      :aired => @spent[grant_index] += 1
      :planned => @reserved[grant_index] += 1
    }
  }

  @periods.add(cover)
  @entries.push(Entry { ..entry, cover })
  cover
}

// A charge stays where it is if it can, since the licensor may have been told.
fn Account.kept_charge(self, entry: Entry, on_record: Size?, used_up: [Text]) -> Cover? {
  kept = try on_record
  if kept < @grants.size and @can_charge(kept, entry, used_up) { :charged(kept) } else { none }
}

// A new charge goes to the most perishable license that can take it.
fn Account.new_charge(self, entry: Entry, used_up: [Text]) -> Cover? {
  claim if result is some(cover) {
    cover is :charged(chosen) and chosen < @grants.size and @can_charge(chosen, entry, used_up)
  }

  claim every other in 0..@grants.size {
    if @can_charge(other, entry, used_up) {
      result is some(:charged(chosen))
        and not ends_before(@grants[other].terms, @grants[chosen].terms)
    }
  }

  var best: Size? = none
  for grant_index, grant in @grants {
    if not @can_charge(grant_index, entry, used_up) { continue }
    if best is some(rival) and @grants[rival].charging_order() <= grant.charging_order() {
      continue
    }

    best = grant_index
  }

  :charged(try best)
}

fn Account.can_charge(self, grant_index: Size, entry: Entry, used_up: [Text]) -> Bool {
  require grant_index < @grants.size
  claim result == has_play_for(entry, grant_index, @grants, @entries, used_up)

  grant = @grants[grant_index]
  entry.fits(grant) and match grant.terms.counting {
    :each => grant.terms.plays.has_more(@spent[grant_index] + @reserved[grant_index])
    :shared => not used_up.has(grant.id)
  }
}
