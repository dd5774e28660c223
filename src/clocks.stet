// Times as the broadcaster's clocks show them. They're kept as instants, so that a free period is
// as long on the night that the clocks change as on any other.
import time
import tzdata
import zone { Zone }
import ./problem { Problem }

pub type Clocks { zone: Zone }

pub fn Clocks.new(zone_name: Str) -> Clocks {
  found = tzdata.load(zone_name)
    else fail Problem("{zone_name} isn't the name of a time zone, such as Europe/London")
  Clocks { zone: found }
}

// Drops any fraction of a second, so that a time can be typed back as it's printed.
pub fn Clocks.read(self, text: Str) -> Moment {
  parsed = zone.parse_iso8601(text) else fail not_a_time(text)
  if not text.contains(":") { fail not_a_time(text) }
  match parsed.moment_in(@zone) {
    :unique(at) => Moment.from_seconds(at.seconds())
    :skipped(_, _) => fail Problem("{text} doesn't exist, since the clocks go forward")
    :ambiguous(first, second) => fail Problem(
      "{text} happens twice, since the clocks go back, so write {@text(first)} or {@text(second)}"
    )
  }
}

fn not_a_time(text: Str) -> Problem {
  Problem("\"{text}\" isn't a date and time such as 2027-01-31 20:00")
}

pub fn Clocks.date(self, at: Moment) -> time.Date { @zone.to_local(at).date }

pub fn Clocks.text(self, at: Moment) -> Text {
  wall = @zone.to_local(at)
  var text = @zone.format(if wall.time.second == 0 { "%F %H:%M" } else { "%F %T" }, at)
  if @zone.to_moment(wall) is :ambiguous(_, _) { text += @zone.format("%:z", at) }
  text
}
