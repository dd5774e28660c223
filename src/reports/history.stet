// `history` and `planned` are one table, for transmissions and for plans.
part of reports

// What covered each broadcast of a clip.
pub fn history(view: View) -> Report {
  claim has_only_uses(result, view)

  list_covers(view, view.books.uses(use => use.entry.stage == :aired), "No broadcasts to list.")
}

// What covers each planned showing of a clip.
pub fn planned(view: View) -> Report {
  claim has_only_uses(result, view)

  uses = view.books.uses(use => use.entry.stage == :planned)
  var report = list_covers(view, uses, "No planned showings to list.")
  if uses.any(use => use.entry.showing.at < view.now) {
    now = view.local.text(view.now)
    report.note = "Plans from before {now} reserve plays until a log shows what aired."
  }

  report
}

fn list_covers(view: View, uses: [Use], if_empty: Str) -> Report {
  View { current, local, .. } = view
  Report {
    columns: [
      :text("time"),
      :text("channel"),
      :text("program"),
      :text("clip"),
      :text("cover"),
      :text("license"),
      :text("detail"),
    ],
    rows: uses.map(
      use => showing_cells(use, current.names, local) + cover_cells(use, current.names, local)
    ),
    if_empty,
  }
}

fn cover_cells(use: Use, names: Names, local: Clocks) -> List<Text> {
  match use.entry.cover {
    :charged(grant_index) => [
      if use.entry.stage == :aired { "charged" } else { "reserved" },
      use.account.grants[grant_index].id,
      "",
    ]
    :free(grant_index, first) => {
      began = use.account.entries[first].showing
      [
        "free",
        use.account.grants[grant_index].id,
        "repeats {local.text(began.at)} on {names.channel_name(began.channel)}",
      ]
    }
    :uncovered => ["uncovered", "", why_uncovered(use, names)]
  }
}
