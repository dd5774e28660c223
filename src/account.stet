// The account of one clip: its licenses, and what covers each of its showings.
import ./license { License }
import ./showing { Showing }

pub type Stage = aired | planned

// `license` is a position in the account's licenses.
pub type Cover = charged(license: Size) | uncovered

pub data Entry { showing: Showing, stage: Stage, cover: Cover }

pub type Account {
  pub readonly licenses: List<License>,
  pub readonly spent: List<Size>,     // The plays of each license that transmissions have used.
  pub readonly reserved: List<Size>,  // The plays of each license that plans are holding.
  pub readonly entries: List<Entry> = [],
}
  claim @spent.size == @licenses.size and @reserved.size == @licenses.size
  // Only transmissions spend plays, and only plans reserve them.
  claim every license in 0..@licenses.size {
    @spent[license] == @entries.count(entry => is_charge(entry, :aired, license))
      and @reserved[license] == @entries.count(entry => is_charge(entry, :planned, license))
  }
  // No license is overdrawn.
  claim every license in 0..@licenses.size {
    if @licenses[license].plays is :up_to(plays) { @spent[license] + @reserved[license] <= plays }
  }
  // No license is used outside its channels or dates.
  claim every entry in @entries {
    if entry.cover is :charged(license) {
      license < @licenses.size and @licenses[license].permits(entry.showing)
    }
  }

spec fn is_charge(entry: Entry, stage: Stage, license: Int) -> Bool {
  entry.stage == stage and entry.cover is :charged(charged) and charged == license
}

pub fn Account.new(licenses: [License]) -> Account {
  claim result.licenses == licenses and result.entries.is_empty()

  Account {
    licenses: copy licenses,
    spent: List.filled(licenses.size, 0),
    reserved: List.filled(licenses.size, 0),
  }
}

fn Account.can_charge(self, license: Size, showing: Showing) -> Bool {
  require license < @licenses.size
  claim result
    == (@licenses[license].permits(showing)
      and (if @licenses[license].plays is :up_to(plays) {
        @spent[license] + @reserved[license] < plays
      }))

  terms = @licenses[license]
  terms.permits(showing) and terms.plays.has_more(@spent[license] + @reserved[license])
}

spec fn ends_before(a: License, b: License) -> Bool {
  a.last_day is some(a_ends) and (if b.last_day is some(b_ends) { a_ends < b_ends })
}

fn Account.most_perishable(self, showing: Showing) -> Size? {
  claim if result is some(chosen) { chosen < @licenses.size and @can_charge(chosen, showing) }
  claim every other in 0..@licenses.size {
    if @can_charge(other, showing) {
      result is some(chosen) and not ends_before(@licenses[other], @licenses[chosen])
    }
  }

  var best: Size? = none
  for license, terms in @licenses {
    if not @can_charge(license, showing) { continue }
    if best is some(rival) and @licenses[rival].charging_order() <= terms.charging_order() {
      continue
    }

    best = license
  }

  best
}

// Adds a showing, and covers it if it can be covered.
pub fn Account.add(edit self, showing: Showing, stage: Stage) {
  claim @licenses == old @licenses
  claim if stage == :planned { @spent == old @spent }

  cover: Cover = if @most_perishable(showing) is some(license) {
    :charged(license)
  } else {
    :uncovered
  }

  if cover is :charged(license) {
    match stage {
      :aired => @spent[license] += 1
      :planned => @reserved[license] += 1
    }
  }

  @entries.push(Entry { showing, stage, cover })
}
