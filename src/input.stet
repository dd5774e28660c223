// Reads the files that librarians load.
import time
import ./catalog { Kind, Part }
import ./clocks { Clocks }
import ./license {
  Allowance, Channels, Counting, License, Programs, RepeatChannel, RepeatClause, Terms,
}
import ./names { Names }
import ./problem { Problem }
import ./sheet { Columns, Row, Sheet, each_row }
import ./showing { Showing }

const license_columns = Columns {
  required: ["license", "clip", "channels", "from", "until", "plays"],
  optional: ["cleared_for", "counting", "free_repeats", "repeat_hours", "repeat_channel"],
}

const program_columns = Columns {
  required: ["program", "kind", "name"],
  optional: ["from", "until"],
}

const showing_columns = Columns { required: ["time", "channel", "program"] }

// Gathers each license's rows. A blank never means "no limit", since a cell that was forgotten
// would then grant rights.
pub fn licenses(sheets: [Sheet], edit known: Names) -> Map<Text, License> {
  var found = Map<Text, License>(), without_counting = Set<Text>()
  each_row(sheets, license_columns, row => {
    id = known.learn(:license, row.required("license"))
    clip = known.learn(:clip, row.required("clip"))
    terms = read_terms(row, edit known)
    if row.optional("counting") is none { without_counting.add(id) }

    edit license = found.get_or_insert(id, License { terms, clips: Map() })
    if without_counting.has(id) and license.clips.any((other, _) => other != clip) {
      fail Problem(
        "the license {id} has several clips, so each row's counting must be each or shared"
      )
    }

    if license.terms != terms {
      fail Problem("the rows of the license {id} differ in more than clip and cleared_for")
    }

    add_clip(edit license.clips, clip, read_cleared_for(row, id, edit known), id)
  })

  found
}

// One row clears its clip for all programs, or for one.
fn read_cleared_for(row: Row, id: Str, edit known: Names) -> Programs {
  if not row.has_column("cleared_for") or row.says("cleared_for", "all") { return :all }
  program = row.optional("cleared_for")
    else fail Problem("cleared_for can't be blank, so give the license {id} a program or \"all\"")
  :only(Set.of([known.learn(:program, program)]))
}

fn add_clip(edit clips: Map<Text, Programs>, clip: Text, take cleared_for: Programs, id: Str) {
  edit so_far = clips.get(clip) else {
    clips[clip] = cleared_for
    return
  }

  if edit so_far is :only(named) and cleared_for is :only(more) {
    for program in more {
      if not named.add(program) {
        fail Problem("the license {id} clears {clip} for {program} twice")
      }
    }
  } else if so_far is :all and cleared_for is :all {
    fail Problem("the license {id} lists {clip} twice")
  } else {
    fail Problem("the license {id} clears {clip} both for all programs and for a named one")
  }
}

fn read_terms(row: Row, edit known: Names) -> Terms {
  terms = Terms {
    channels: channels(row, edit known),
    first_day: row.date("from"),
    last_day: license_end(row),
    plays: allowance(row, "plays"),
    counting: Counting.from_name((row.optional("counting") else "each").lower_ascii())
      else fail row.misfit("counting", "\"each\" or \"shared\""),
    free_repeats: repeat_clause(row),
  }

  if terms.has_ended(terms.first_day) { fail Problem("until is before from") }
  terms
}

fn channels(row: Row, edit known: Names) -> Channels {
  if row.says("channels", "all") { return :all }
  var listed = List<Text>()
  for name in row.required("channels").split(';') {
    if name.is_blank() or name.trim().equals_no_case_ascii("all") {
      fail row.misfit("channels", "\"all\", or names with ; between them")
    }

    listed.push_unique(known.learn(:channel, name))
  }

  :only(listed.sorted())
}

fn license_end(row: Row) -> time.Date? {
  if row.says("until", "perpetual") { return none }
  row.date("until", "a date such as 2027-01-31, or \"perpetual\"")
}

fn allowance(row: Row, column: Str) -> Allowance {
  if row.says(column, "unlimited") { return :unlimited }
  if row.required(column).to_int() is some(number) and Size.of(number) is some(limit) {
    return :up_to(limit)
  }

  fail row.misfit(column, "a whole number, or \"unlimited\"")
}

fn repeat_clause(row: Row) -> RepeatClause? {
  columns = ["free_repeats", "repeat_hours", "repeat_channel"]
  if row.says("free_repeats", "0") or columns.all(column => row.optional(column) is none) {
    return none
  }

  repeats = allowance(row, "free_repeats")
  channel = RepeatChannel.from_name((row.optional("repeat_channel") else "same").lower_ascii())
    else fail row.misfit("repeat_channel", "\"same\" or \"any\"")
  if row.required("repeat_hours").to_int() is some(number)
      and u32.of(number) is some(hours)
      and hours > 0 {
    return RepeatClause { hours, repeats, channel }
  }

  fail row.misfit("repeat_hours", "a whole number above 0")
}

// Each row gives one part of a program. The kind "none" lists a program that has no parts.
pub fn programs(sheets: [Sheet], edit known: Names) -> Map<Text, List<Part>> {
  var found = Map<Text, List<Part>>()
  each_row(sheets, program_columns, row => {
    edit parts = found.get_or_insert(known.learn(:program, row.required("program")), [])
    if not row.says("kind", "none") {
      parts.push(part(row, edit known))
    } else if row.optional("name") is not none {
      fail row.misfit("name", "blank if kind is \"none\"")
    }
  })

  found
}

fn part(row: Row, edit known: Names) -> Part {
  kind = Kind.from_name(row.required("kind").lower_ascii())
    else fail row.misfit("kind", "\"clip\", \"program\" or \"none\"")
  name = known.learn(if kind == :clip { :clip } else { :program }, row.required("name"))
  first_day = row.optional_date("from")
  last_day = row.optional_date("until")
  if first_day is some(first) and last_day is some(last) and last < first {
    fail Problem("until is before from")
  }

  Part { kind, name, first_day, last_day }
}

// Keeps each file's rows apart, since a later file can correct an earlier one.
pub fn logs(sheets: [Sheet], local: Clocks, now: Moment, edit known: Names) -> List<Set<Showing>> {
  claim if succeeds {
    every file in result {
      every aired in file { aired.at <= now }
    }
  }

  sheets.map(file => log(file, local, now, edit known))
}

// A log and a schedule have the same columns. Refusing the future stops a schedule that's loaded as
// a log from spending plays.
fn log(file: Sheet, local: Clocks, now: Moment, edit known: Names) -> Set<Showing> {
  claim if succeeds {
    every aired in result { aired.at <= now }
  }

  var found = Set<Showing>()
  file.each_row(showing_columns, row => {
    aired = read_showing(row, local, edit known)
    if aired.at > now {
      fail Problem("{local.text(aired.at)} is in the future, so it belongs in a schedule")
    }

    found.add(aired)
  })

  found
}

pub fn schedule(sheets: [Sheet], local: Clocks, edit known: Names) -> Set<Showing> {
  var found = Set<Showing>()
  each_row(sheets, showing_columns, row => { found.add(read_showing(row, local, edit known)) })
  found
}

fn read_showing(row: Row, local: Clocks, edit known: Names) -> Showing {
  local.showing(
    local.read(row.required("time")),
    known.learn(:channel, row.required("channel")),
    known.learn(:program, row.required("program")),
  )
}
