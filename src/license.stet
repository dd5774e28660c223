// What one contract allows.
import bytes { Bytes }
import time
import ./showing { Showing }

pub type Allowance = up_to(Size) | unlimited
pub type Channels = only(List<Text>) | all
pub type Programs = only(Set<Text>) | all
pub type Counting = each | shared  // Whether each clip has the plays to itself.
pub type RepeatChannel = same | any

// A clause such as "one repeat within 24 hours on the same channel is free".
pub data RepeatClause { hours: u32, repeats: Allowance, channel: RepeatChannel }

// What's the same for all of a license's clips.
pub data Terms {
  channels: Channels,
  first_day: time.Date,
  last_day: time.Date?,  // A perpetual license has none.
  plays: Allowance,
  counting: Counting = :each,
  free_repeats: RepeatClause? = none,
}

// Each clip comes with the programs that it's cleared for.
pub data License { terms: Terms, clips: Map<Text, Programs> }

// What a license allows for one of its clips.
pub data Grant { id: Text, terms: Terms, cleared_for: Programs }

// Older ledgers have these. The id is also the license's key in the ledger.
data LicenseV1 {
  id: Text,
  clip: Text,
  channels: Channels,
  first_day: time.Date,
  last_day: time.Date?,
  plays: Allowance,
  free_repeats: RepeatClause? = none,
}

pub LicenseV1 is Bytes

pub License is Bytes {
  version = 2
  fn upgrade(take old: LicenseV1) -> License {
    LicenseV1 { clip, channels, first_day, last_day, plays, free_repeats, .. } = take old
    terms = Terms { channels, first_day, last_day, plays, free_repeats }
    License { terms, clips: Map.of_pairs([(clip, :all)]) }
  }
}

pub fn Allowance.has_more(self, used: Int) -> Bool {
  match self {
    :up_to(limit) => used < limit
    :unlimited => true
  }
}

pub fn Channels.has(self, channel: Str) -> Bool {
  match self {
    :only(names) => names.has(channel)
    :all => true
  }
}

pub fn Terms.has_ended(self, date: time.Date) -> Bool {
  @last_day is some(last_day) and last_day < date
}

// Whether the showing is within the license's channels and dates, whatever plays are left.
pub fn Terms.permits(self, showing: Showing) -> Bool {
  claim result
    == (@first_day <= showing.date
      and (if @last_day is some(last_day) { showing.date <= last_day })
      and (if @channels is :only(names) { names.has(showing.channel) }))

  @channels.has(showing.channel) and @first_day <= showing.date and not @has_ended(showing.date)
}

// Whether the free period that began with `first` takes in `repeat`, whatever repeats are left.
pub fn RepeatClause.reaches(self, first: Showing, repeat: Showing) -> Bool {
  first.at < repeat.at
    and not @has_closed(first, repeat.at)
    and (@channel == :any or first.channel == repeat.channel)
}

pub fn RepeatClause.has_closed(self, first: Showing, now: Moment) -> Bool {
  now - first.at > 1h * @hours
}

// The license with the lowest key is charged first. That's the one that ends first. In a tie it's
// an unlimited one, which costs nothing to use, then one that names programs, and then the one
// that's good on the fewest channels.
pub fn Grant.charging_order(self) -> (Int, Bool, Bool, Int, Str) {
  end = if @terms.last_day is some(day) { day.day_number() } else { Int.max_value() }
  breadth = if @terms.channels is :only(names) { names.size } else { Int.max_value() }
  (end, @terms.plays is :up_to(_), @cleared_for is :all, breadth, @id[..])
}
