// Loading schedules, and how long a plan reserves its plays.
import server/scenarios { CommandResult }
import ./helpers { balance, output, plays, refusal, showings, with_ledger }

test "a schedule reserves plays, and warns of the rerun that would exceed them" with scenarios {
  with_ledger(() => {
    plan = showings([
      "2027-02-01 20:00,One,Sea Wars",
      "2027-02-02 08:00,One,Sea Wars",
      "2027-03-01 20:00,One,Best Of",
      "2027-04-01 20:00,One,Best Of",
    ])
    expect output("load schedule {plan}") == """
      Read 4 planned showings: 4 new. Dropped 0 from the old schedule.
      Warning: 1 planned showing lacks cover. See `plays check`.
      """
    expect balance() == "0 2 2 0"
    expect plays("check") == CommandResult {
      exit_code: 1,
      stdout: """
        TIME              CHANNEL  PROGRAM  CLIP    PROBLEM
        2027-04-01 20:00  One      Best Of  Convoy  no plays left on A

        """,
    }
  })
}

test "a slot's end isn't taken for an offset" with scenarios {
  with_ledger(() => {
    expect plays("load schedule {showings(["2026-12-31 20:00-21:00,One,Sea Wars"])}") == refusal(
      "showings.csv: line 2: 2026-12-31 20:00-21:00 could be a start and an end. "
        + "Give just the start, or if that's an offset, write 2026-12-31T20:00-21:00"
    )
  })
}

test "a new schedule frees the old one's plays, but not for days that await their log"
    with scenarios {
  with_ledger(() => {
    _ = output(
      "load schedule {showings(["2027-01-09 20:00,One,Sea Wars", "2027-02-01 20:00,One,Sea Wars"])}"
    )
    news = showings(["2027-02-01 20:00,Two,News"])
    _ = output("load schedule --add {news}")
    expect balance() == "0 2 2 0"
    expect output("load schedule {news}")
      == "Read 1 planned showing: 0 new. Dropped 1 from the old schedule."
    expect balance() == "0 2 1 1"
    expect plays("check") == CommandResult {
      stdout: "No planned showing lacks cover (2 checked).\n",
      stderr: "1 planned showing is overdue, so logs may be missing. See `plays planned`.\n",
    }
  })
}

test "a plan that airs is counted once, even if its schedule is loaded again" with scenarios {
  with_ledger(() => {
    plan = showings(["2027-01-09 20:00,One,Sea Wars"], "plan.csv")
    _ = output("load schedule {plan}")
    _ = output("load log {showings(["2027-01-09 19:58:30,One,Sea Wars"])}")
    expect balance() == "1 1 0 1"
    _ = output("load schedule {plan}")
    expect balance() == "1 1 0 1"
  })
}

test "a plan keeps its play while the log has a hole where it may have aired" with scenarios {
  with_ledger(() => {
    plans = showings([
      "2027-01-02 20:00,One,Sea Wars",
      "2027-02-10 20:00,One,Sea Wars",
      "2027-03-10 20:00,One,Sea Wars",
    ])
    _ = output("load schedule {plans}")
    _ = output("load log {showings(["2027-01-02 06:00,One,News", "2027-01-02 23:00,One,News"])}")
    expect plays("check").exit_code == 1
  })
}

test "a canceled plan in a day's last slot frees its play" with scenarios {
  with_ledger(() => {
    _ = output("load schedule {showings(["2027-01-02 23:30,One,Sea Wars"])}")
    log = showings([
      "2027-01-02 22:00,One,News",
      "2027-01-02 23:30,One,News",
      "2027-01-03 00:30,One,News",
    ])
    _ = output("load log {log}")
    expect balance() == "0 2 0 2"
  })
}

test "the six hours around a plan are real hours, when the clocks change" with scenarios {
  with_ledger(() => {
    (day, log_end, waiting) = each(
      ("2026-03-29", "07:00", 0),
      ("2026-03-29", "07:00:01", 1),
      ("2026-10-25", "05:00", 0),
      ("2026-10-25", "05:00:01", 1),
    )
    _ = output("load schedule {showings(["{day} 03:00,One,News"])}")
    _ = output("load log {showings(["{day} 00:00,One,News", "{day} {log_end},One,News"])}")
    expect output("check") == "No planned showing lacks cover ({waiting} checked)."
  })
}

test "a plan waits again if a correction takes out what carried it out" with scenarios {
  with_ledger(() => {
    slot = showings(["2027-01-02 20:00,One,Sea Wars"])
    _ = output("load schedule {slot}") + output("load log {slot}")
    _ = output("load log --correct {showings(["2027-01-02 20:00,One,News"])}")
    expect balance() == "0 2 1 1"
  })
}

test "an unplanned transmission warns of the plan that it leaves without cover" with scenarios {
  with_ledger(() => {
    _ = output(
      "load schedule {showings(["2027-02-01 20:00,One,Sea Wars", "2027-03-01 20:00,One,Sea Wars"])}"
    )
    expect output(
      "load log {showings(["2027-01-02 20:00,One,Sea Wars", "2027-01-02 20:00,Two,Sea Wars"])}"
    ) == """
      Read 2 transmissions: 2 new.
      Warning: 1 clip broadcast went out without cover.
      Warning: 1 planned showing lacks cover. See `plays check`.
      """
  })
}

test "an overdue plan holds its play until it's removed" with scenarios {
  with_ledger(() => {
    _ = output("load schedule {showings(["2027-01-02 20:00,One,Sea Wars"])}")
    expect plays("planned").stderr
      == "Plans from before 2027-01-10 12:00 reserve plays until a log shows what aired.\n"
    expect plays("remove plan '2027-01-02 20:01' One 'Sea Wars'")
      == refusal("the schedule has no such showing")
    expect output("remove plan '2027-01-02 20:00' One 'Sea Wars'") == "Removed the planned showing."
    expect balance() == "0 2 0 2"
  })
}
