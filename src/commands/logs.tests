// Loading logs, correcting them and removing transmissions.
import server/scenarios { CommandResult, read_file_bytes }
import ./helpers {
  balance, load_csv, output, plays, refusal, showings, with_empty_ledger, with_ledger,
}

test "a log spends plays once, however often it's loaded" with scenarios {
  with_ledger(() => {
    log = showings(["2027-01-02 20:00,one,best of", "2027-01-02 21:00,One,Quiz"])
    note = "Taken to have no clips, since their contents aren't listed: Quiz"
    expect output("load log {log}") == "Read 2 transmissions: 2 new.\n{note}"
    expect output("load log {log} {log}") == "Read 2 transmissions: 0 new.\n{note}"
    expect balance() == "1 1 0 1"
  })
}

test "a schedule can't be loaded as a log" with scenarios {
  with_ledger(() => {
    expect plays(
      "load log {showings(["2027-01-10 12:00,One,Sea Wars", "2027-01-10 12:01,One,News"])}"
    )
      == refusal(
        "showings.csv: line 3: 2027-01-10 12:01 is in the future, so it belongs in a schedule"
      )
    expect balance() == "0 2 0 2"
  })
}

test "a late log says what it revises" with scenarios {
  with_ledger(() => {
    _ = output("load log {showings(["2027-01-03 08:00,One,Sea Wars"])}")
    expect output("load log {showings(["2027-01-02 20:00,One,Sea Wars"])}") == """
      Read 1 transmission: 1 new.
      Revised 1 clip broadcast:
        Convoy on One at 2027-01-03 08:00 goes from charged to A to a free repeat under A
      """
    expect balance() == "1 1 0 1"
  })
}

test "a summary names ten revisions or unlisted programs, and counts the rest" with scenarios {
  with_ledger(() => {
    known = List.filled_by(12, n => "2027-01-02 20:{n + 10},One,Sea Wars")
    unknown = List.filled_by(13, n => "2027-01-03 20:00,One,Quiz {n + 10}")
    expect output("load log {showings(known + unknown)}").lines()[1].ends_with("Quiz 19 and 3 more")
    summary = output("remove license B --correct").lines()
    expect summary[1] == "Revised 12 clip broadcasts:" and summary[12] == "  and 2 more"
  })
}

test "a corrected row isn't counted beside the one that it corrects" with scenarios {
  with_ledger(() => {
    _ = output("load log {showings(["2027-01-02 20:00,One,Sea Wars"])}")
    fixed = showings([each("2027-01-02 20:00:12,One,Sea Wars", "2027-01-02 20:00,One,News")])
    before = read_file_bytes("plays.ledger")
    expect plays("load log {fixed}").exit_code == 2
    expect read_file_bytes("plays.ledger") == before
  })
}

test "a clash names both rows, and the ways to settle it" with scenarios {
  with_ledger(() => {
    _ = output(
      "load log {showings(["2027-01-02 20:00,One,Sea Wars", "2027-01-02 21:00,One,News"])}"
    )
    fixed = showings(["2027-01-02 20:00,one,news"])
    expect plays("load log {fixed}") == refusal(
      "nothing was loaded, since News on One at 2027-01-02 20:00 in showings.csv clashes with "
        + "Sea Wars on One at 2027-01-02 20:00. "
        + "Pass --correct to replace the old with the new, or --add to keep both"
    )
    both = plays("load log {fixed} --correct --add")
    expect both.exit_code == 2 and both.stderr.contains("can't be used together")
    two = showings(["2027-01-02 20:00,One,News", "2027-01-02 21:01,One,News"], "two.csv")
    expect plays("load log {two}").stderr
      .contains("20:00, the first of 2 that the file clashes with.")
    expect output("load log {fixed} --add") == "Read 1 transmission: 1 new."
    expect output("load log {fixed}") == "Read 1 transmission: 0 new."
    expect output("load log {fixed} --correct") == "Read 1 transmission: 0 new. Replaced 0."
    expect balance() == "1 1 0 1"
  })
}

test "a clash is at the same second, or of one program within five minutes" with scenarios {
  with_ledger(() => {
    _ = output("load log {showings(["2027-01-03 00:00,One,Sea Wars"])}")
    (row, exit_code) = each(
      ("2027-01-02 23:55:00,One,Sea Wars", 2),
      ("2027-01-03 00:05:00,One,Sea Wars", 2),
      ("2027-01-03T01:00+01:00,One,News", 2),
      ("2027-01-02 23:54:59,One,Sea Wars", 0),
      ("2027-01-03 00:05:01,One,Sea Wars", 0),
      ("2027-01-03 00:00:01,One,News", 0),
      ("2027-01-03 00:00:00,Two,Sea Wars", 0),
    )
    expect plays("load log {showings([row])}").exit_code == exit_code
  })
}

test "a correction takes out all that its new rows clash with, and nothing that it has"
    with scenarios {
  with_ledger(() => {
    first = showings([
      "2027-01-02 19:58,One,News",
      "2027-01-02 20:00,One,Sea Wars",
      "2027-01-02 20:02,One,News",
    ])
    expect output("load log {first}") == "Read 3 transmissions: 3 new."
    fixed = showings(["2027-01-02 20:00,One,News", "2027-01-02 20:02,One,News"])
    expect output("load log {fixed} --correct") == """
      Read 2 transmissions: 1 new. Replaced 2.
      Revised 2 clip broadcasts:
        Convoy on One at 2027-01-02 20:00 goes from charged to A to off the record
        Harbor on One at 2027-01-02 20:00 goes from charged to B to off the record
      """
    expect balance() == "0 2 0 2"
    expect output("load log {fixed}") == "Read 2 transmissions: 0 new."
  })
}

test "a later file can clash with an earlier one, and then neither is loaded" with scenarios {
  with_ledger(() => {
    first = showings(["2027-01-02 20:00,One,Sea Wars"], "first.csv")
    second = showings(["2027-01-02 20:00:12,One,Sea Wars"], "second.csv")
    expect plays("load log {first} {second}").stderr.contains("20:00:12 in second.csv clashes")
    expect balance() == "0 2 0 2"
    expect output("load log {first} {second} --correct")
      == "Read 2 transmissions: 2 new. Replaced 1."
    expect output("history convoy --csv").lines()[1..]
      == ["2027-01-02 20:00:12,One,Sea Wars,Convoy,charged,A,"]
  })
}

test "removing a transmission gives back its play, and its repeat is charged instead"
    with scenarios {
  with_ledger(() => {
    _ = output(
      "load log {showings(["2027-01-02 20:00,One,Sea Wars", "2027-01-03 08:00,One,Best Of"])}"
    )
    expect output("remove transmission '2027-01-02 20:00' one 'sea wars'") == """
      Removed the transmission.
      Revised 3 clip broadcasts:
        Convoy on One at 2027-01-02 20:00 goes from charged to A to off the record
        Convoy on One at 2027-01-03 08:00 goes from a free repeat under A to charged to A
        Harbor on One at 2027-01-02 20:00 goes from charged to B to off the record
      """
    expect plays("remove transmission '2027-01-02 20:00' One 'Sea Wars'")
      == refusal("the log has no such transmission")
    _ = output("remove transmission '2027-01-03 08:00' One 'Best Of'")
    expect balance() == "0 2 0 2"
  })
}

test "a corrected log, a hole in the log and a canceled plan, from start to finish" with scenarios {
  with_empty_ledger(() => {
    programs = "program,kind,name\nSea Wars,clip,Convoy\nNews,none,\n"
    expect load_csv("programs", programs) == "Read 2 programs: 2 new, 0 changed."
    licenses = "license,clip,channels,from,until,plays\nA,Convoy,One,2027-01-01,2027-12-31,4\n"
    expect load_csv("licenses", licenses) == "Read 1 license: 1 new, 0 changed."
    plans = showings([
      "2027-01-10 12:00,One,Sea Wars",
      "2027-01-10 20:00,One,Sea Wars",
      "2027-01-11 23:30,One,Sea Wars",
      "2027-02-10 20:00,One,Sea Wars",
    ])
    expect output("load schedule {plans}", now: "2027-01-08 09:00")
      == "Read 4 planned showings: 4 new. Dropped 0 from the old schedule."

    later = "2027-01-12 09:00"
    log = showings([
      "2027-01-09 20:00,One,Sea Wars",
      "2027-01-10 06:00,One,News",
      "2027-01-10 23:00,One,News",
      "2027-01-11 22:00,One,News",
      "2027-01-11 23:30,One,News",
      "2027-01-12 04:00,One,News",
    ])
    expect output("load log {log}", later) == "Read 6 transmissions: 6 new."
    fixed = showings(["2027-01-09 20:00:12,One,Sea Wars"])
    clash = plays("load log {fixed}", later)
    expect clash.exit_code == 2 and clash.stdout == "" and clash.stderr.contains("--correct")
    expect output("load log {fixed} --correct", later) == """
      Read 1 transmission: 1 new. Replaced 1.
      Revised 1 clip broadcast:
        Convoy on One at 2027-01-09 20:00 goes from charged to A to off the record
      """
    expect plays("check --strict", later) == CommandResult {
      exit_code: 3,
      stdout: "No planned showing lacks cover (3 checked).\n",
      stderr: "2 planned showings are overdue, so logs may be missing. See `plays planned`.\n",
    }
  })
}
