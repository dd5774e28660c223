// Values for the tests of several modules. Hours and days count from the start of 2027.
import time
import ./license { Allowance, Grant, License, RepeatChannel, RepeatClause, Terms }
import ./showing { Showing }

pub fn day(number: Int) -> time.Date {
  time.Date { year: 2027, month: 1, day: 1 }.plus_days(number) else panic("the day is near 2027")
}

pub fn at_hour(hour: Int, channel: Str = "One", program: Str = "Sea Wars") -> Showing {
  at = day(0).start_of_day() + 1h * hour
  Showing { at, channel, program, date: time.date(at) }
}

pub fn good_for(plays: Size, last_day: Int = 364) -> Terms {
  Terms { channels: :all, first_day: day(0), last_day: day(last_day), plays: :up_to(plays) }
}

pub fn grant(id: Str, terms: Terms) -> Grant { Grant { id, terms, cleared_for: :all } }

pub fn contract(id: Str, plays: Size, last_day: Int = 364) -> Grant {
  grant(id, good_for(plays, last_day))
}

pub fn for_convoy(terms: Terms) -> License {
  License { terms, clips: Map.of_pairs([("Convoy", :all)]) }
}

pub fn clause(hours: u32, repeats: Allowance, channel: RepeatChannel = :same) -> RepeatClause {
  RepeatClause { hours, repeats, channel }
}
