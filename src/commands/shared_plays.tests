// Licenses whose clips share their plays.
import server/scenarios { CommandResult, write_file }
import ./helpers {
  contracts, covers, load_csv, output, plays, showings, with_empty_ledger, with_ledger,
}

// Sea Wars has Convoy and Harbor, and Quiz has Parade. All three share the plays of B.
fn share(count: Int) {
  write_file("quiz.csv", "program,kind,name\nQuiz,clip,Parade\n")
  _ = output("load programs quiz.csv")
  rows = ["Convoy", "Harbor", "Parade"].map(clip => "B,{clip},all,shared,{count}")
  _ = output("load licenses {contracts(rows)}")
}

test "a showing takes one shared play, and the last play covers all its clips" with scenarios {
  with_ledger(() => {
    share(2)
    _ = output("load log {showings(["2027-01-02 20:00,Two,Quiz"])}")
    plans = showings(["2027-02-01 20:00,Two,Sea Wars", "2027-02-01 20:00,Zed,Quiz"])
    _ = output("load schedule {plans}")
    expect covers("planned") == ["Convoy reserved B", "Harbor reserved B", "Parade uncovered "]
    expect output("remaining harbor") == """
      CLIP    LICENSE  CHANNELS  UNTIL      PLAYS  SPENT  LEFT  RESERVED  SPARE  STATUS
      Harbor  B        all       perpetual      2      1     1         1      0  all reserved (shared)
      """
  })
}

test "a clip chooses its own license, even if another clip's shared play would do" with scenarios {
  with_ledger(() => {
    share(2)
    _ = output("load log {showings(["2027-01-02 20:00,One,Sea Wars"])}")
    expect covers("history") == ["Convoy charged A", "Harbor charged B"]
  })
}

test "a late log takes a shared play from another clip, but a license or a program can't"
    with scenarios {
  with_ledger(() => {
    share(1)
    _ = output("load log {showings(["2027-01-05 20:00,Two,Quiz", "2027-01-01 20:00,Two,News"])}")
    revision = "Parade on Two at 2027-01-05 20:00 goes from charged to B to uncovered"
    write_file("news.csv", "program,kind,name\nNews,clip,Harbor\n")
    refused_load = plays("load programs news.csv")
    expect refused_load.exit_code == 2 and refused_load.stderr.contains(revision)
    expect output("load log {showings(["2027-01-02 20:00,Two,Sea Wars"])}").lines()[1..3]
      == ["Revised 1 clip broadcast:", "  {revision}"]

    rows = ["Convoy", "Harbor", "Parade"].map(clip => "B,{clip},all,each,1")
    expect output("load licenses {contracts(rows)}") == "Read 1 license: 0 new, 1 changed."
    shared_rows = rows.map(row => row.replace("each", "shared"))
    pooled = contracts(shared_rows)
    expect plays("load licenses {pooled}").stderr.contains(revision)
  })
}

test "contracts for several clips, named programs and shared plays, from start to finish"
    with scenarios {
  with_empty_ledger(() => {
    licenses = """
      license,clip,cleared_for,counting,channels,from,until,plays,free_repeats,repeat_hours
      N,Convoy,Sea Wars,each,One,2027-01-01,2027-12-31,3,1,24
      N,Harbor,Sea Wars,each,One,2027-01-01,2027-12-31,3,1,24
      G,Harbor,all,,One,2027-01-01,2027-12-31,5,,
      S,Parade,all,shared,One,2027-01-01,2027-06-30,3,1,24
      S,Crowd,Victory,shared,One,2027-01-01,2027-06-30,3,1,24
      S,Crowd,Coming Home,shared,One,2027-01-01,2027-06-30,3,1,24
      """
    expect load_csv("licenses", licenses) == "Read 3 licenses: 3 new, 0 changed."
    programs = """
      program,kind,name
      Sea Wars,clip,Convoy
      Sea Wars,clip,Harbor
      Coming Home,clip,Convoy
      Coming Home,clip,Crowd
      Coming Home,clip,Parade
      Victory,clip,Parade
      Sea Night,program,Sea Wars
      War Years,program,Sea Wars
      War Years,program,Coming Home
      """
    expect load_csv("programs", programs) == "Read 5 programs: 5 new, 0 changed."
    log = showings([
      "2027-01-02 20:00,One,Sea Wars",
      "2027-01-03 10:00,One,Coming Home",
      "2027-01-03 14:00,One,Sea Night",
      "2027-01-04 20:00,One,Victory",
      "2027-01-05 08:00,One,Victory",
    ])
    expect output("load log {log}") == """
      Read 5 transmissions: 5 new.
      Warning: 1 clip broadcast went out without cover.
      """
    schedule = showings([
      "2027-02-01 20:00,One,War Years",
      "2027-02-08 20:00,One,Sea Night",
      "2027-02-15 20:00,One,Coming Home",
      "2027-02-22 20:00,One,Sea Wars",
    ])
    expect output("load schedule {schedule}") == """
      Read 4 planned showings: 4 new. Dropped 0 from the old schedule.
      Warning: 1 clip broadcast went out without cover.
      Warning: 2 planned showings lack cover. See `plays check`.
      """
    expect plays("check") == CommandResult {
      exit_code: 1,
      stdout: """
        TIME              CHANNEL  PROGRAM      CLIP    PROBLEM
        2027-02-01 20:00  One      War Years    Convoy  no license cleared for War Years
        2027-02-15 20:00  One      Coming Home  Convoy  no license cleared for Coming Home
        2027-02-15 20:00  One      Coming Home  Crowd   no plays left on S
        2027-02-15 20:00  One      Coming Home  Parade  no plays left on S

        """,
    }

    expect output("remaining") == """
      CLIP    LICENSE  CHANNELS  UNTIL       PLAYS  SPENT  LEFT  RESERVED  SPARE  STATUS
      Convoy  N        One       2027-12-31      3      1     2         2      0  all reserved
      Crowd   S        One       2027-06-30      3      2     1         1      0  all reserved (shared)
      Harbor  G        One       2027-12-31      5      0     5         1      4  open
      Harbor  N        One       2027-12-31      3      1     2         2      0  all reserved
      Parade  S        One       2027-06-30      3      2     1         1      0  all reserved (shared)
      """
    expect output("license S") == """
      CLIP    PROGRAMS              CHARGED  FREE  RESERVED
      Crowd   Coming Home; Victory        1     0         1
      Parade  all                         2     1         1
      """
  })
}
