import time
import unicode { Align }
import ./clocks { Clocks }
import ./ledger { Books, Use }
import ./license { Allowance, Channels, License }

pub data Report { headings: List<Text>, rows: List<List<Text>> = [], if_empty: Text }

const number_columns: List<Text> = ["plays", "spent", "left", "reserved", "spare"]

pub fn Report.for_terminal(self) -> Text {
  if @rows.is_empty() { return "{@if_empty}\n" }
  alignments =
    @headings.map(name => if number_columns.has(name) { Align.right } else { Align.left })
  unicode.format_table([@headings.map(name => name.upper_ascii())] + @rows, alignments)
}

pub fn remaining(books: Books, today: time.Date) -> Report {
  var report = Report {
    headings: [
      "clip", "license", "channels", "until", "plays", "spent", "left", "reserved", "spare",
      "status",
    ],
    if_empty: "There are no licenses.",
  }

  for (clip, account) in books.accounts {
    for at, terms in account.licenses {
      spent = account.spent[at]
      reserved = account.reserved[at]
      report.rows.push([
        clip,
        terms.id,
        channel_list(terms.channels),
        if terms.last_day is some(day) { "{day}" } else { "perpetual" },
        plays_after(terms.plays, 0),
        "{spent}",
        plays_after(terms.plays, spent),
        "{reserved}",
        plays_after(terms.plays, spent + reserved),
        status(terms, spent, reserved, today),
      ])
    }
  }

  report
}

fn channel_list(channels: Channels) -> Text {
  match channels {
    :only(names) => names.join("; ")
    :all => "all"
  }
}

fn plays_after(plays: Allowance, used: Int) -> Text {
  match plays {
    :up_to(limit) => "{limit - used}"
    :unlimited => "unlimited"
  }
}

fn status(terms: License, spent: Int, reserved: Int, today: time.Date) -> Text {
  if terms.has_ended(today) { return "expired" }
  if not terms.plays.has_more(spent) { return "used up" }
  if not terms.plays.has_more(spent + reserved) { return "all reserved" }
  if today < terms.first_day { "starts {terms.first_day}" } else { "open" }
}

// The planned showings that lack cover, with a row for each clip that's the cause.
pub fn check(books: Books, local: Clocks) -> Report {
  Report {
    headings: ["time", "channel", "program", "clip", "problem"],
    rows: books.uncovered(:planned).map(use => showing_cells(use, local) + [why_uncovered(use)]),
    if_empty: "No planned showing lacks cover ({books.pending.size} checked).",
  }
}

fn showing_cells(use: Use, local: Clocks) -> List<Text> {
  showing = use.entry.showing
  [local.text(showing.at), showing.channel, showing.program, use.clip]
}

// Names the license that came nearest to covering it.
fn why_uncovered(use: Use) -> Text {
  showing = use.entry.showing
  licenses = use.account.licenses
  if licenses.is_empty() { return "no license" }
  on_channel = licenses.filter(terms => terms.channels.has(showing.channel))
  in_date = on_channel.filter(terms => terms.permits(showing))
  if not in_date.is_empty() {
    return "no plays left on {in_date.map(terms => terms.id).join(", ")}"
  }

  ends = on_channel.filter_map(terms => if terms.last_day is some(day) and day < showing.date {
    (day, terms.id)
  } else {
    none
  })

  if ends.max() is some((day, id)) { return "{id} is good only until {day}" }
  if on_channel.min_by(terms => terms.first_day) is some(next) {
    return "{next.id} is good only from {next.first_day}"
  }

  "no license for {showing.channel}"
}
