// Renaming a channel.
import server/scenarios { CommandResult, read_file_bytes, write_file }
import ./helpers {
  balance, contracts, licenses_csv, load_csv, output, overspend, plays, refusal, sample_header,
  showings, with_empty_ledger, with_ledger, write_logs,
}

test "a channel is renamed, from start to finish" with scenarios {
  with_empty_ledger(() => {
    licenses = sample_header
      + "A,Convoy,One;Two,2027-01-01,2027-12-31,2,1,24\n"
      + "B,Parade,Two,2027-01-01,2027-12-31,5,,\n"
    expect load_csv("licenses", licenses) == "Read 2 licenses: 2 new, 0 changed."
    programs = "program,kind,name\nSea Wars,clip,Convoy\nVictory,clip,Parade\n"
    expect load_csv("programs", programs) == "Read 2 programs: 2 new, 0 changed."
    before = showings(["2027-01-02 20:00,One,Sea Wars", "2027-01-03 09:00,Two,Victory"])
    expect output("load log {before}") == "Read 2 transmissions: 2 new."
    expect plays("rename channel One Two")
      == refusal("the name Two belongs to the channel Two, and channels are never merged")
    expect output("rename channel one Yesterday") == "Renamed the channel One to Yesterday."
    after = showings([
      "2027-01-03 14:00,Yesterday,Sea Wars",
      "2027-01-04 20:00,yesterday,Sea Wars",
      "2027-01-05 20:00,Yesterday,Victory",
      "2027-01-06 20:00,Two,Sea Wars",
    ])
    expect output("load log {after}") == """
      Read 4 transmissions: 4 new.
      Warning: 2 clip broadcasts went out without cover.
      """
    expect output("history") == """
      TIME              CHANNEL    PROGRAM   CLIP    COVER      LICENSE  DETAIL
      2027-01-02 20:00  Yesterday  Sea Wars  Convoy  charged    A
      2027-01-03 09:00  Two        Victory   Parade  charged    B
      2027-01-03 14:00  Yesterday  Sea Wars  Convoy  free       A        repeats 2027-01-02 20:00 on Yesterday
      2027-01-04 20:00  Yesterday  Sea Wars  Convoy  charged    A
      2027-01-05 20:00  Yesterday  Victory   Parade  uncovered           no license for Yesterday
      2027-01-06 20:00  Two        Sea Wars  Convoy  uncovered           no plays left on A
      """
    expect output("remaining").lines()[1].starts_with("Convoy  A        Two; Yesterday  ")
  })
}

test "every report and message has a renamed channel's new name in place of the old"
    with scenarios {
  with_ledger(() => {
    overspend()
    write_logs()
    (from, to) = each(("One", "History"), ("Two", "Yesterday"))
    commands: List<Text> = [
      "remaining",
      "license A",
      "check",
      "relicense",
      "history",
      "planned",
      "unlisted",
      "load log fixed.csv",
      "remove license A",
    ]
    before = commands.map(command => plays("--csv {command}"))
    expect output("rename channel {from} {to}") == """
      Renamed the channel {from} to {to}.
      Warning: 1 clip broadcast went out without cover.
      Warning: 3 planned showings lack cover. See `plays check`.
      """
    for at, was in before {
      expect plays("--csv {commands[at]}") == CommandResult {
        ..was,
        stdout: was.stdout.replace(from, to),
        stderr: was.stderr.replace(from, to),
      }
    }
  })
}

test "a channel can be renamed again, back, or to another spelling" with scenarios {
  with_ledger(() => {
    before = output("remaining")
    expect output("rename channel ONE ' bbc   one '") == "Renamed the channel One to bbc one."
    expect output("rename channel 'BBC ONE' 'BBC One'") == "Renamed the channel bbc one to BBC One."
    expect output("remaining --csv").lines()[1].starts_with("Convoy,A,BBC One,")
    expect output("rename channel One Yesterday") == "Renamed the channel BBC One to Yesterday."
    expect output("rename channel yesterday One") == "Renamed the channel Yesterday to One."
    expect output("remaining") == before
  })
}

test "files that are loaded again after a rename add nothing, under either name" with scenarios {
  with_ledger(() => {
    _ = output("load log {showings(["2027-01-02 20:00,One,Sea Wars"])}")
    _ = output("load schedule {showings(["2027-02-01 20:00,One,Sea Wars"])}")
    _ = output("rename channel One Yesterday")
    name = each("One", "Yesterday")
    write_file("licenses.csv", licenses_csv.replace("One", name))
    expect output("load licenses licenses.csv") == "Read 2 licenses: 0 new, 0 changed."
    expect output("load log {showings(["2027-01-02 20:00,{name},Sea Wars"])}")
      == "Read 1 transmission: 0 new."
    expect output("load schedule {showings(["2027-02-01 20:00,{name},Sea Wars"])}")
      == "Read 1 planned showing: 0 new. Dropped 0 from the old schedule."
    expect balance() == "1 1 1 0"
    expect output("remove plan '2027-02-01 20:00' {name} 'Sea Wars'")
      == "Removed the planned showing."
    expect output("remove transmission '2027-01-02 20:00' {name} 'Sea Wars'")
      .contains("Convoy on Yesterday at 2027-01-02 20:00 goes from charged to A to off the record")
  })
}

test "a rename doesn't move the last play to the other half of a simulcast" with scenarios {
  with_ledger(() => {
    _ = output("load licenses {contracts(["A,Convoy,all,{each("each", "shared")},1"])}")
    (kind, report, day) =
      each(("log", "history", "2027-01-02"), ("schedule", "planned", "2027-02-01"))
    _ = output("load {kind} {showings(["{day} 20:00,Two,Sea Wars", "{day} 20:00,One,Sea Wars"])}")
    before = output("{report} --csv")
    _ = output("rename channel One Yesterday")
    expect output("{report} --csv") == before.replace("One", "Yesterday")
  })
}

test "a refused rename gives the name that's at fault, and changes nothing" with scenarios {
  with_ledger(() => {
    _ = output("load log {showings(["2027-01-02 20:00,Two,News"])}")
    _ = output("load schedule {showings(["2027-02-01 20:00,Gone,News"])}")
    _ = output("load schedule {showings(["2027-02-01 20:00,Three,News"])}")
    _ = output("rename channel Three Four")
    saved = read_file_bytes("plays.ledger")
    never_merged = "and channels are never merged"
    unlistable = "since no license could list it"
    refusals: List<(Text, Text)> = [
      ("Five Six", "there's no channel named Five"),
      ("gone Six", "there's no channel named gone"),
      ("all Six", "there's no channel named all"),
      ("Convoy Six", "there's no channel named Convoy"),
      ("Two one", "the name one belongs to the channel One, {never_merged}"),
      ("One Two", "the name Two belongs to the channel Two, {never_merged}"),
      ("One Four", "the name Four belongs to the channel Four, {never_merged}"),
      ("One Three", "the name Three belongs to the channel Four, {never_merged}"),
      ("One ''", "a channel can't be named \"\", {unlistable}"),
      ("One ' All'", "a channel can't be named \"All\", {unlistable}"),
      ("One 'A;B'", "a channel can't be named \"A;B\", {unlistable}"),
    ]
    for (names, message) in refusals { expect plays("rename channel {names}") == refusal(message) }
    for kind in ["program News", "clip Convoy", "license A"] {
      expect plays("rename {kind} Six").exit_code == 2
    }

    expect read_file_bytes("plays.ledger") == saved
    expect output("rename channel One GONE") == "Renamed the channel One to GONE."
  })
}
