part of reports

// It's in doubt if no plan lacks cover, but something that hasn't been loaded could hide one.
pub type Verdict = lacks_cover | in_doubt | all_clear

pub data Checked { report: Report, verdict: Verdict }

// The planned showings that lack cover, with a row for each clip that's the cause. The report's
// note gives every doubt, whatever the verdict.
pub fn check(view: View) -> Checked {
  claim result.report.rows.size == view.books.gaps(:planned).size
  claim every gap in view.books.gaps(:planned) {
    any row in result.report.rows { is_row_for(row, gap, view.current.names, view.local) }
  }

  claim every row in result.report.rows {
    any gap in view.books.gaps(:planned) { is_row_for(row, gap, view.current.names, view.local) }
  }

  claim result.report.rows.is_empty() == not view.books.has_uncovered_plan()
  claim (result.report.note is not none) == view.current.has_doubtful_plan(view.books, view.now)
  claim result.verdict
    == if view.books.has_uncovered_plan() {
      :lacks_cover
    } else if view.current.has_doubtful_plan(view.books, view.now) {
      :in_doubt
    } else {
      :all_clear
    }

  View { current, books, local, now } = view
  gaps = books.uncovered(:planned)
  doubts = find_doubts(current, books, now)
  Checked {
    report: Report {
      columns: [:text("time"), :text("channel"), :text("program"), :text("clip"), :text("problem")],
      rows: gaps.map(
        use => showing_cells(use, current.names, local) + [why_uncovered(use, current.names)]
      ),
      if_empty: "No planned showing lacks cover ({books.pending.size} checked).",
      note: if doubts.is_empty() { none } else { doubts.join("\n") },
    },
    verdict: if not gaps.is_empty() {
      :lacks_cover
    } else if not doubts.is_empty() {
      :in_doubt
    } else {
      :all_clear
    },
  }
}

// The reasons that an all-clear might be wrong.
fn find_doubts(current: Ledger, books: Books, now: Moment) -> List<Text> {
  claim result.is_empty() == not current.has_doubtful_plan(books, now)

  var notes = List<Text>()
  unknown = current.catalog.unlisted(books.pending.map(plan => plan.program)).size
  if unknown > 0 {
    programs = unknown.with_noun("planned program", "planned programs")
    notes.push("No contents are listed for {programs}. See `plays unlisted`.")
  }

  overdue = books.pending.count(
    plan => plan.at < now and not current.catalog.clips_in(plan.program, plan.date).is_empty()
  )
  if overdue > 0 {
    plans = overdue.with_noun("planned showing is", "planned showings are")
    notes.push("{plans} overdue, so logs may be missing. See `plays planned`.")
  }

  notes
}
