// What one contract allows.
import time
import ./showing { Showing }

pub type Allowance = up_to(Size) | unlimited
pub type Channels = only(List<Text>) | all
pub type RepeatChannel = same | any

// A clause such as "one repeat within 24 hours on the same channel is free".
pub data RepeatClause { hours: u32, repeats: Allowance, channel: RepeatChannel }

pub data License {
  id: Text,
  clip: Text,
  channels: Channels,
  first_day: time.Date,
  last_day: time.Date?,  // A perpetual license has none.
  plays: Allowance,
  free_repeats: RepeatClause? = none,
}

pub fn Allowance.has_more(self, used: Int) -> Bool {
  match self {
    :up_to(limit) => used < limit
    :unlimited => true
  }
}

pub fn Channels.has(self, channel: Str) -> Bool {
  match self {
    :only(names) => names.has(channel)
    :all => true
  }
}

pub fn License.has_ended(self, date: time.Date) -> Bool {
  @last_day is some(last_day) and last_day < date
}

// Whether the showing is within the license's channels and dates, whatever plays are left.
pub fn License.permits(self, showing: Showing) -> Bool {
  claim result
    == (@first_day <= showing.date
      and (if @last_day is some(last_day) { showing.date <= last_day })
      and (if @channels is :only(names) { names.has(showing.channel) }))

  @channels.has(showing.channel) and @first_day <= showing.date and not @has_ended(showing.date)
}

// Whether the free period that began with `first` takes in `repeat`, whatever repeats are left.
pub fn RepeatClause.reaches(self, first: Showing, repeat: Showing) -> Bool {
  first.at < repeat.at
    and not @has_closed(first, repeat.at)
    and (@channel == :any or first.channel == repeat.channel)
}

pub fn RepeatClause.has_closed(self, first: Showing, now: Moment) -> Bool {
  now - first.at > 1h * @hours
}

// The license with the lowest key is charged first. That's the one that ends first. In a tie it's
// an unlimited one, which costs nothing to use, and then the one that's good on the fewest
// channels.
pub fn License.charging_order(self) -> (Int, Bool, Int, Str) {
  end = if @last_day is some(day) { day.day_number() } else { Int.max_value() }
  breadth = if @channels is :only(names) { names.size } else { Int.max_value() }
  (end, @plays is :up_to(_), breadth, @id[..])
}
