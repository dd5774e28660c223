part of reports

// What each of a license's clips has had from it.
pub fn license(view: View, typed_id: Str) -> Report {
  id = view.current.license_id(typed_id)
  var report = Report {
    columns: [
      :text("clip"),
      :text("programs"),
      :number("charged"),
      :number("free"),
      :number("reserved"),
    ],
    if_empty: "The license has no clips.",
  }

  for (clip, account) in view.books.accounts {
    grant_index = account.grants.find_where(grant => grant.id == id) else continue
    free = account.entries.count(
      entry => entry.stage == :aired and entry.cover is :free(under, _) and under == grant_index
    )
    report.rows.push([
      clip,
      program_list(account.grants[grant_index].cleared_for),
      "{account.spent[grant_index]}",
      "{free}",
      "{account.reserved[grant_index]}",
    ])
  }

  report
}

fn program_list(programs: Programs) -> Text {
  match programs {
    :only(names) => names.keys().sorted().join("; ")
    :all => "all"
  }
}
