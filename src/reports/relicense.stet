part of reports

// The uncovered showings of one clip on one channel, and the programs that hold it in the plans.
data Need {
  first_day: time.Date,
  last_day: time.Date,
  aired: Int = 0,
  planned: Int = 0,
  holders: Set<Text> = Set(),
}

// A row for each clip and channel, since that's what a new license would have to name.
pub fn relicense(view: View) -> Report {
  View { current, books, .. } = view
  var needs = Map<(Text, Text), Need>()
  gaps = books.uses(use => use.entry.cover == :uncovered)
  for uses in gaps.chunks_by(use => use.entry.showing) {
    // A showing's clips share one Cut, so that a compilation is searched once for them all.
    Showing { channel, program, date, .. } = uses[0].entry.showing
    var cut = Cut(current.catalog, program, date)
    for use in uses {
      edit need = needs.get_or_insert((use.clip, channel), Need { first_day: date, last_day: date })
      need.last_day = date
      match use.entry.stage {
        :aired => need.aired += 1
        :planned => {
          need.planned += 1
          need.holders.extend(cut.holders_of(use.clip))
        }
      }
    }
  }

  var report = Report {
    columns: [
      :text("clip"),
      :text("channel"),
      :text("from"),
      :text("until"),
      :number("aired"),
      :number("planned"),
      :text("action"),
    ],
    if_empty: "No clip needs relicensing or replacing.",
  }

  for (clip, channel), need in needs {
    report.rows.push([
      clip,
      current.names.channel_name(channel),
      "{need.first_day}",
      "{need.last_day}",
      "{need.aired}",
      "{need.planned}",
      action(need.aired > 0, need.holders.keys().sorted()),
    ])
  }

  report.rows.sort()
  report
}

// It's too late to replace a clip in what has already gone out.
fn action(has_aired: Bool, holders: [Text]) -> Text {
  if holders.is_empty() { return "relicense" }
  replacing = "replace in {holders.join("; ")}"
  if has_aired {
    "relicense all, or relicense what aired and {replacing}"
  } else {
    "relicense, or {replacing}"
  }
}
