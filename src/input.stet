// Reads the files that librarians load.
import time
import ./license { Allowance, Channels, License, RepeatChannel, RepeatClause }
import ./names { Names }
import ./problem { Problem }
import ./sheet { Row, Sheet, each_row }

// A blank never means "no limit", since a cell that was forgotten would then grant rights.
pub fn licenses(sheets: [Sheet], edit known: Names) -> Map<Text, License> {
  var found = Map<Text, License>()
  each_row(sheets, ["license", "clip", "channels", "from", "until", "plays"], row => {
    terms = License {
      id: known.learn(:license, row.required("license")),
      clip: known.learn(:clip, row.required("clip")),
      channels: channels(row, edit known),
      first_day: row.date("from"),
      last_day: license_end(row),
      plays: allowance(row, "plays"),
      free_repeats: repeat_clause(row),
    }

    if terms.has_ended(terms.first_day) { fail Problem("until is before from") }
    if found.has(terms.id) { fail Problem("the license {terms.id} is listed twice") }
    found[terms.id] = terms
  })

  found
}

fn channels(row: Row, edit known: Names) -> Channels {
  if row.says("channels", "all") { return :all }
  var listed = List<Text>()
  for name in row.required("channels").split(';') {
    if name.is_blank() or name.trim().equals_no_case_ascii("all") {
      fail row.misfit("channels", "\"all\", or names with ; between them")
    }

    listed.push_unique(known.learn(:channel, name))
  }

  :only(listed.sorted())
}

fn license_end(row: Row) -> time.Date? {
  if row.says("until", "perpetual") { return none }
  row.date("until", "a date such as 2027-01-31, or \"perpetual\"")
}

fn allowance(row: Row, column: Str) -> Allowance {
  if row.says(column, "unlimited") { return :unlimited }
  if row.required(column).to_int() is some(number) and Size.of(number) is some(limit) {
    return :up_to(limit)
  }

  fail row.misfit(column, "a whole number, or \"unlimited\"")
}

fn repeat_clause(row: Row) -> RepeatClause? {
  columns = ["free_repeats", "repeat_hours", "repeat_channel"]
  if row.says("free_repeats", "0") or columns.all(column => row.optional(column) is none) {
    return none
  }

  repeats = allowance(row, "free_repeats")
  channel = RepeatChannel.from_name((row.optional("repeat_channel") else "same").lower_ascii())
    else fail row.misfit("repeat_channel", "\"same\" or \"any\"")
  if row.required("repeat_hours").to_int() is some(number)
      and u32.of(number) is some(hours)
      and hours > 0 {
    return RepeatClause { hours, repeats, channel }
  }

  fail row.misfit("repeat_hours", "a whole number above 0")
}
