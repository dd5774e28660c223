// Times as the broadcaster's clocks show them. They're kept as instants, so that a free period is
// as long on the night that the clocks change as on any other.
import time
import tzdata
import zone { Zone }
import ./problem { Problem }
import ./showing { Showing }

pub type Clocks { zone: Zone }

pub fn Clocks.new(zone_name: Str) -> Clocks {
  found = tzdata.load(zone_name)
    else fail Problem("{zone_name} isn't the name of a time zone, such as Europe/London")
  Clocks { zone: found }
}

// Drops any fraction of a second, so that a time can be typed back as it's printed.
pub fn Clocks.read(self, text: Str) -> Moment {
  parsed = zone.parse_iso8601(text) else fail not_a_time(text)
  if not text.contains(":") { fail not_a_time(text) }
  match parsed.moment_in(@zone) {
    :unique(at) => {
      if @zone.to_local(at) != parsed.local_time() { refuse_slot(text) }
      Moment.from_seconds(at.seconds())
    }
    :skipped(_, _) => fail Problem("{text} doesn't exist, since the clocks go forward")
    :ambiguous(first, second) => fail Problem(
      "{text} happens twice, since the clocks go back, so write {@text(first)} or {@text(second)}"
    )
  }
}

// In a listing, "20:00-21:00" is a start and an end, but in ISO 8601 it's 21 hours behind UTC.
fn refuse_slot(text: Str) {
  (date, some(clock)) = text.cut(' ') else return
  (start, some(_)) = clock.cut('-') else return
  if start.is_empty() or start.count(":") > 1 { return }
  fail Problem(
    "{text} could be a start and an end. "
      + "Give just the start, or if that's an offset, write {date}T{clock}"
  )
}

fn not_a_time(text: Str) -> Problem {
  Problem("\"{text}\" isn't a date and time such as 2027-01-31 20:00")
}

pub fn Clocks.date(self, at: Moment) -> time.Date { @zone.to_local(at).date }

pub fn Clocks.showing(self, at: Moment, take channel: Text, take program: Text) -> Showing {
  Showing { at, channel, program, date: @date(at) }
}

pub fn Clocks.text(self, at: Moment) -> Text {
  wall = @zone.to_local(at)
  var text = @zone.format(if wall.time.second == 0 { "%F %H:%M" } else { "%F %T" }, at)
  if @zone.to_moment(wall) is :ambiguous(_, _) { text += @zone.format("%:z", at) }
  text
}
