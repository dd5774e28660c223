// The reports other than `check`.
import server/scenarios { write_file }
import ./helpers {
  contracts, output, overspend, plays, refusal, sample_header, showings, with_ledger,
}

test "remaining tells plays that are reserved from plays that are gone" with scenarios {
  with_ledger(() => {
    both = showings(["2027-01-02 20:00,One,Sea Wars", "2027-01-05 20:00,One,Sea Wars"])
    _ = output("load schedule {both}")
    expect output("remaining convoy").ends_with("  0  all reserved")
    _ = output("load log {both}")
    expect output("remaining convoy").ends_with("  0  used up")
  })
}

test "license counts a plan only if it isn't free, and refuses an id that isn't loaded"
    with scenarios {
  with_ledger(() => {
    overspend()
    _ = output("load schedule --add {showings(["2027-02-01 22:00,One,Sea Wars"])}")
    expect output("license a --csv")
      == "\u{feff}clip,programs,charged,free,reserved\nConvoy,all,1,1,1"
    expect plays("license Z") == refusal("there's no license named Z")
    _ = output("remove license A --correct")
    expect plays("license a") == refusal("there's no license named A")
  })
}

test "history and planned show what covers each showing" with scenarios {
  with_ledger(() => {
    overspend()
    expect output("history convoy") == """
      TIME              CHANNEL  PROGRAM   CLIP    COVER      LICENSE  DETAIL
      2027-01-02 20:00  One      Sea Wars  Convoy  charged    A
      2027-01-03 08:00  One      Best Of   Convoy  free       A        repeats 2027-01-02 20:00 on One
      2027-01-04 20:00  Two      Sea Wars  Convoy  uncovered           no license for Two
      """
    expect output("planned --csv").split('\n').list()[..4] == [
      "\u{feff}time,channel,program,clip,cover,license,detail",
      "2027-02-01 20:00,One,Best Of,Convoy,reserved,A,",
      "2027-02-01 20:00,One,Best Of,Harbor,reserved,B,",
      "2027-03-01 20:00,One,Best Of,Convoy,uncovered,,no plays left on A",
    ]
    expect plays("history Convy") == refusal("there's no clip named Convy")
  })
}

test "relicense names the rights to buy and the programs to edit" with scenarios {
  with_ledger(() => {
    overspend()
    expect output("relicense") == """
      CLIP    CHANNEL  FROM        UNTIL       AIRED  PLANNED  ACTION
      Convoy  One      2027-03-01  2027-08-01      0        2  relicense, or replace in Sea Wars
      Convoy  Two      2027-01-04  2027-09-01      1        1  relicense all, or relicense what aired and replace in Sea Wars
      """
    write_file(
      "cut.csv",
      "program,kind,name,until\nSea Wars,clip,Harbor,\nSea Wars,clip,Convoy,2027-02-28\n",
    )
    _ = output("load programs cut.csv")
    expect output("relicense").lines()[1..]
      == ["Convoy  Two      2027-01-04  2027-01-04      1        0  relicense"]
    write_file("new.csv", sample_header + "C,Convoy,Two,2027-01-04,2027-01-04,1,,\n")
    expect output("load licenses new.csv") == "Read 1 license: 1 new, 0 changed."
    expect output("relicense") == "No clip needs relicensing or replacing."
  })
}

test "relicense names every program that holds the clip, even one that it's cleared for"
    with scenarios {
  with_ledger(() => {
    write_file("more.csv", "program,kind,name\nBest Of,program,Sea Wars\nBest Of,clip,Convoy\n")
    _ = output("load programs more.csv")
    _ = output("load licenses {contracts(["A,Convoy,Sea Wars,,5"])}")
    _ = output("load schedule {showings(["2027-02-01 20:00,One,Best Of"])}")
    expect output("relicense").ends_with("relicense, or replace in Best Of; Sea Wars")
  })
}
