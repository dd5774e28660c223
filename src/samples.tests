// Values for the tests of several modules. Hours and days count from the start of 2027.
import time
import ./license { Allowance, Grant, License, RepeatChannel, RepeatClause, Terms }
import ./showing { Showing }

pub fn day(number: Int) -> time.Date {
  time.Date { year: 2027, month: 1, day: 1 }.plus_days(number) else panic("the day is near 2027")
}

pub fn at_hour(hour: Int, channel: Str = "One", program: Str = "Sea Wars") -> Showing {
  at = day(0).start_of_day() + 1h * hour
  Showing { at, channel, program, date: time.date(at) }
}

pub fn good_for(plays: Size, last_day: Int = 364) -> Terms {
  Terms { channels: :all, first_day: day(0), last_day: day(last_day), plays: :up_to(plays) }
}

pub fn grant(id: Str, terms: Terms) -> Grant { Grant { id, terms, cleared_for: :all } }

pub fn limited_grant(id: Str, plays: Size, last_day: Int = 364) -> Grant {
  grant(id, good_for(plays, last_day))
}

pub fn for_convoy(terms: Terms) -> License {
  License { terms, clips: Map.of_pairs([("Convoy", :all)]) }
}

pub fn clause(hours: u32, repeats: Allowance, channel: RepeatChannel = :same) -> RepeatClause {
  RepeatClause { hours, repeats, channel }
}

// Every column that a file of licenses can have.
pub const full_license_header = "license,clip,cleared_for,counting,channels,from,until,plays,free_repeats,repeat_hours,repeat_channel"

// All that have Unicode's property Dash.
pub const dashes = "-\u{58a}\u{5be}\u{1400}\u{1806}\u{2010}\u{2011}\u{2012}\u{2013}\u{2014}\u{2015}"
  + "\u{2053}\u{207b}\u{208b}\u{2212}\u{2e17}\u{2e1a}\u{2e3a}\u{2e3b}\u{2e40}\u{2e5d}\u{301c}"
  + "\u{3030}\u{30a0}\u{fe31}\u{fe32}\u{fe58}\u{fe63}\u{ff0d}\u{10d6e}\u{10ead}"

// All that have the property Quotation_Mark, and then the five that pass for them.
pub const quotes = "\"'«»\u{2018}\u{2019}\u{201a}\u{201b}\u{201c}\u{201d}\u{201e}\u{201f}"
  + "\u{2039}\u{203a}\u{2e42}\u{300c}\u{300d}\u{300e}\u{300f}\u{301d}\u{301e}\u{301f}\u{fe41}"
  + "\u{fe42}\u{fe43}\u{fe44}\u{ff02}\u{ff07}\u{ff62}\u{ff63}`\u{b4}\u{2032}\u{2033}\u{2bc}"
