part of reports

// The programs that are taken to have no clips, among which a misspelled title would hide.
pub fn unlisted(view: View) -> Report {
  View { current, books, .. } = view
  var transmissions = Map<Text, Int>(), plans = Map<Text, Int>()
  for showing in current.log { transmissions.increment(showing.program) }
  for showing in books.pending { plans.increment(showing.program) }
  Report {
    columns: [:text("program"), :number("aired"), :number("planned")],
    rows: current.catalog.unlisted(transmissions.keys() + plans.keys())
      .map(name => [name, "{transmissions.get(name) else 0}", "{plans.get(name) else 0}"]),
    if_empty: "Every program's contents are listed.",
  }
}
