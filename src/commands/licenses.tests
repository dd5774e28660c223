// Loading and removing licenses, and the programs that they're cleared for.
import server/scenarios { write_file }
import ./helpers {
  balance, contracts, output, plays, refusal, sample_header, showings, with_ledger,
}

test "licenses are kept, and one with the same id is amended" with scenarios {
  with_ledger(() => {
    write_file(
      "more.csv",
      sample_header
        + "a,convoy,One;Two,2027-01-01,2027-01-10,5,,\n"
        + "C,Convoy,Two,2026-01-01,2027-01-09,1,,\n"
        + "D,Convoy,Two,2027-01-11,2027-02-01,1,,\n",
    )
    expect output("load licenses more.csv") == "Read 3 licenses: 2 new, 1 changed."
    expect output("remaining") == """
      CLIP    LICENSE  CHANNELS  UNTIL           PLAYS  SPENT       LEFT  RESERVED      SPARE  STATUS
      Convoy  A        One; Two  2027-01-10          5      0          5         0          5  open
      Convoy  C        Two       2027-01-09          1      0          1         0          1  expired
      Convoy  D        Two       2027-02-01          1      0          1         0          1  starts 2027-01-11
      Harbor  B        all       perpetual   unlimited      0  unlimited         0  unlimited  open
      """
  })
}

test "each clip of a license has its own plays, and new rows replace all the old" with scenarios {
  with_ledger(() => {
    both = contracts(["B,Harbor,all,each,1", "B,Convoy,all,each,1"])
    expect output("load licenses {both}") == "Read 1 license: 0 new, 1 changed."
    _ = output("load log {showings(["2027-01-02 20:00,Two,Sea Wars"])}")
    expect output("remaining") == """
      CLIP    LICENSE  CHANNELS  UNTIL       PLAYS  SPENT  LEFT  RESERVED  SPARE  STATUS
      Convoy  A        One       2027-06-30      2      0     2         0      2  open
      Convoy  B        all       perpetual       1      1     0         0      0  used up
      Harbor  B        all       perpetual       1      1     0         0      0  used up
      """
    one = contracts(["B,Harbor,all,,1"])
    expect plays("load licenses {one}").stderr
      .contains("Convoy on Two at 2027-01-02 20:00 goes from charged to B to uncovered")
    _ = output("load licenses --correct {one}")
    expect output("remaining convoy").lines().size == 2
  })
}

test "a license covers its programs in a compilation, unless the clip also comes another way"
    with scenarios {
  with_ledger(() => {
    _ = output("load licenses {contracts(["P,Parade,victory,,9", "Q,Parade,Quiz,,9"])}")
    write_file(
      "more.csv",
      "program,kind,name\nVictory,clip,Parade\nQuiz,clip,Parade\nRerun,program,Victory\n"
        + "Both,program,Victory\nBoth,program,Quiz\nOther,clip,Parade\n",
    )
    _ = output("load programs more.csv")
    plans = showings([
      "2026-12-31 20:00,One,Quiz",
      "2027-02-01 20:00,One,Rerun",
      "2027-02-02 20:00,One,Both",
      "2027-02-03 20:00,One,Other",
    ])
    _ = output("load schedule {plans}")
    expect plays("planned --csv").stdout.lines()[1..] == [
      "2026-12-31 20:00,One,Quiz,Parade,uncovered,,Q is good only from 2027-01-01",
      "2027-02-01 20:00,One,Rerun,Parade,reserved,P,",
      "2027-02-02 20:00,One,Both,Parade,uncovered,,no license cleared for Both",
      "2027-02-03 20:00,One,Other,Parade,uncovered,,no license cleared for Other",
    ]
    _ = output("load licenses {contracts(["P,Parade,Victory,,9", "P,Parade,Quiz,,9"])}")
    expect plays("planned --csv").stdout.lines()[3]
      == "2027-02-02 20:00,One,Both,Parade,reserved,P,"
  })
}

test "a header that's nearly cleared_for doesn't clear a clip for everything" with scenarios {
  with_ledger(() => {
    header =
      each("cleared-for", "ClearedFor", "cleared  for", "cleared\u{a0}for", "\"cleared\nfor\"")
    write_file(
      "named.csv",
      "license,clip,{header},channels,from,until,plays\nA,Convoy,News,One,2027-01-01,perpetual,1\n",
    )
    _ = output("load licenses named.csv")
    _ = output("load schedule {showings(["2027-02-01 20:00,One,Sea Wars"])}")
    checked = plays("check --strict")
    expect checked.exit_code == 1 and checked.stdout.ends_with("no license cleared for Sea Wars\n")
  })
}

test "a change that leaves a past charge uncleared is a correction" with scenarios {
  with_ledger(() => {
    _ = output("load licenses {contracts(["B,Harbor,Sea Wars,,9"])}")
    _ = output("load log {showings(["2027-01-02 20:00,One,Best Of"])}")
    write_file("cut.csv", "program,kind,name\nBest Of,program,Sea Wars\nBest Of,clip,Harbor\n")
    change = each("load programs cut.csv", "load licenses {contracts(["B,Harbor,News,,9"])}")
    revision = "Harbor on One at 2027-01-02 20:00 goes from charged to B to uncovered"
    expect plays(change).exit_code == 2 and plays(change).stderr.contains(revision)
    expect output("{change} --correct").contains(revision)
  })
}

test "a renewal can't wipe a license's past" with scenarios {
  with_ledger(() => {
    _ = output("load log {showings(["2027-01-02 20:00,One,Sea Wars"])}")
    write_file("renewal.csv", sample_header + "A,Convoy,One,2027-07-01,2027-12-31,2,,\n")
    expect plays("load licenses renewal.csv").stderr.contains("from charged to A to uncovered")
    expect balance() == "1 1 0 1"
  })
}

test "a new license that would make a charged showing free is a correction" with scenarios {
  with_ledger(() => {
    _ = output(
      "load log {showings(["2027-01-02 20:00,Two,Sea Wars", "2027-01-02 22:00,One,Sea Wars"])}"
    )
    write_file(
      "wide.csv",
      "repeat_channel,{sample_header}any,C,Convoy,all,2027-01-01,perpetual,1,1,24\n",
    )
    expect plays("load licenses wide.csv").stderr
      .contains("from charged to A to a free repeat under C")
    expect balance() == "1 1 0 1"
    _ = output("load licenses --correct wide.csv")
    expect balance() == "0 2 0 2"
  })
}

test "a license that has been charged is removed only as a correction" with scenarios {
  with_ledger(() => {
    expect output("remove license b") == "Removed the license B."
    expect plays("remove license B") == refusal("there's no license named B")
    _ = output("load log {showings(["2027-01-02 20:00,One,Sea Wars"])}")
    expect plays("remove license A").stderr.contains("add --correct")
    expect balance() == "1 1 0 1"
    expect output("remove license A --correct")
      .ends_with("2 clip broadcasts went out without cover.")
  })
}
