// What `check` reports, its notes and its exit codes.
import server/scenarios { CommandResult, write_file }
import ./helpers { output, plays, sample_header, showings, with_ledger }

test "check says why a showing lacks cover" with scenarios {
  with_ledger(() => {
    write_file("quiz.csv", "program,kind,name\nQuiz,clip,Parade\n")
    _ = output("load programs quiz.csv")
    plan = showings([
      "2026-12-31 23:59,One,Sea Wars",
      "2027-02-01 20:00,Two,Sea Wars",
      "2027-02-01 20:00,One,Quiz",
      "2027-06-30 23:30Z,One,Sea Wars",
    ])
    _ = output("load schedule {plan}")
    expect plays("check").stdout == """
      TIME              CHANNEL  PROGRAM   CLIP    PROBLEM
      2026-12-31 23:59  One      Sea Wars  Convoy  A is good only from 2027-01-01
      2026-12-31 23:59  One      Sea Wars  Harbor  B is good only from 2027-01-01
      2027-02-01 20:00  One      Quiz      Parade  no license
      2027-02-01 20:00  Two      Sea Wars  Convoy  no license for Two
      2027-07-01 00:30  One      Sea Wars  Convoy  A is good only until 2027-06-30

      """
  })
}

test "check names the license that came nearest, and a showing that lacks two clips is one warning"
    with scenarios {
  with_ledger(() => {
    write_file("quiz.csv", "program,kind,name\nQuiz,clip,Parade\nQuiz,clip,Raid\n")
    _ = output("load programs quiz.csv")
    write_file(
      "near.csv",
      sample_header
        + "P1,Parade,all,2026-01-01,2026-06-30,1,,\n"
        + "P2,Parade,all,2026-01-01,2027-01-31,1,,\n"
        + "R1,Raid,all,2027-09-01,perpetual,1,,\n"
        + "R2,Raid,all,2027-02-02,perpetual,1,,\n",
    )
    _ = output("load licenses near.csv")
    expect output("load schedule {showings(["2027-02-01 20:00,One,Quiz"])}").lines()[1..]
      == ["Warning: 1 planned showing lacks cover. See `plays check`."]
    expect plays("check").stdout == """
      TIME              CHANNEL  PROGRAM  CLIP    PROBLEM
      2027-02-01 20:00  One      Quiz     Parade  P2 is good only until 2027-01-31
      2027-02-01 20:00  One      Quiz     Raid    R2 is good only from 2027-02-02

      """
  })
}

test "check owns up to programs that it knows nothing about" with scenarios {
  with_ledger(() => {
    _ = output(
      "load schedule {showings(["2027-02-01 20:00,Two,Sea Warz", "2027-02-01 21:00,Two,News"])}"
    )
    expect plays("check") == CommandResult {
      stdout: "No planned showing lacks cover (2 checked).\n",
      stderr: "No contents are listed for 1 planned program. See `plays unlisted`.\n",
    }

    expect output("unlisted") == "PROGRAM   AIRED  PLANNED\nSea Warz      0        1"
  })
}

test "check owns up to plans whose logs are missing" with scenarios {
  with_ledger(() => {
    _ = output("load schedule {showings(["2027-01-09 20:00,One,Sea Wars"])}")
    expect plays("check") == CommandResult {
      stdout: "No planned showing lacks cover (1 checked).\n",
      stderr: "1 planned showing is overdue, so logs may be missing. See `plays planned`.\n",
    }
  })
}

test "a plan is overdue only if its program has a clip on its day" with scenarios {
  with_ledger(() => {
    write_file("cut.csv", "program,kind,name,until\nSea Wars,clip,Harbor,2027-01-08\n")
    _ = output("load programs cut.csv")
    plans = showings([
      "2027-01-07 20:00,One,Sea Wars",
      "2027-01-08 20:00,One,Best Of",
      "2027-01-09 20:00,One,Best Of",
      "2027-01-09 21:00,One,Quiz",
    ])
    _ = output("load schedule {plans}")
    expect plays("check").stderr.lines() == [
      "No contents are listed for 1 planned program. See `plays unlisted`.",
      "2 planned showings are overdue, so logs may be missing. See `plays planned`.",
    ]
  })
}

test "a script can tell that a planned title was taken to have no clips" with scenarios {
  with_ledger(() => {
    _ = output("load schedule {showings(["2027-02-01 20:00,Two,Sea Wars (R)"])}")
    expect plays("check --strict").exit_code == 3
  })
}

// Convoy is licensed only on One, and the title with a mistake isn't listed.
table Booking | row: Str        | has_clips: Bool {
  covered     | "One,Best Of"   | true
  uncovered   | "Two,Sea Wars"  | true
  no_clips    | "Three,News"    | false
  unlisted    | "Four,Sea Warz" | false
}

table When    | time: Str {
  aired       | "2027-01-10 09:00"
  just_before | "2027-01-10 11:59:59"
  now         | "2027-01-10 12:00"
  later       | "2027-01-10 18:00"
}

test "check tells of every doubt, and --strict passes only if there's none" (
  drawn: List<(When, Booking)>,
) with scenarios {
  // Convoy's two plays and their repeats would do for all that can be drawn on One.
  plans = Set.of(drawn).keys()
  waiting = plans.filter(((when, _)) => when != :aired)
  overdue = waiting.count(((when, booking)) => when == :just_before and booking.has_clips)
  has_gap = waiting.any(((_, booking)) => booking == :uncovered)
  has_unlisted = waiting.any(((_, booking)) => booking == :unlisted)
  with_ledger(() => {
    rows = plans.map(((when, booking)) => "{when.time},{booking.row}")
    _ = output("load schedule {showings(rows.map(row => row[..]))}")
    _ = output(
      "load log {showings(rows.filter(row => row.starts_with(When.aired.time)).map(row => row[..]))}"
    )
    csv = each("", " --csv")
    plain = plays("check{csv}")
    expect plain.exit_code == if has_gap { 1 } else { 0 }
    expect plain.stderr.lines()
        .filter(line => line.contains("overdue"))
        .map(line => line.cut(' ').0.to_int())
      == if overdue > 0 { [some(overdue)] } else { [] }
    expect plain.stderr.contains("unlisted") == has_unlisted
    exit_code: u8 = if has_gap { 1 } else if overdue > 0 or has_unlisted { 3 } else { 0 }
    expect plays("check --strict{csv}") == CommandResult { ..plain, exit_code }
  })
}
