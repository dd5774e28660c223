// These tests are of the command as a whole. Each feature has a file of its own in commands/.
import server/scenarios { read_file, read_file_bytes, write_file }
import ./commands/helpers {
  damaged_ledger, licenses_csv, output, plays, refusal, sample_header, showings, with_empty_ledger,
  with_ledger,
}

test "a file with a mistake loads nothing" with scenarios {
  with_ledger(() => {
    before = output("remaining")
    write_file("bad.csv", sample_header + "C,x,all,2027-01-01,perpetual,1,,\nD,x,all,,,,,\n")
    expect plays("load licenses bad.csv") == refusal("bad.csv: line 3: from can't be blank")
    expect plays("load licenses lost.csv") == refusal("lost.csv: no such file or folder")
    expect output("remaining") == before
  })
}

test "a ledger is never made by accident, or written over" with scenarios {
  with_ledger(() => {
    expect plays("--ledger other {each("remaining", "load licenses licenses.csv")}")
      == refusal("there's no ledger here: name it with --ledger, or start one with `plays init`")
    expect plays("init UTC") == refusal("plays.ledger: it already exists")
    expect plays("--ledger licenses.csv load licenses licenses.csv") == refusal(damaged_ledger)
    expect read_file("licenses.csv") == licenses_csv
  })
}

// Runs a command that has to succeed, on a ledger that isn't the usual one.
fn in_rights(arguments: Str) -> Text {
  output("--ledger rights.ledger {arguments}", now: "2027-01-08 09:00")
}

test "a season with a re-edit and a removal, in a ledger that's named, from start to finish"
    with scenarios {
  with_empty_ledger(() => {
    usual_ledger = read_file_bytes("plays.ledger")
    expect in_rights("init Europe/London") == "Started a ledger on Europe/London time."
    write_file(
      "newsreel.csv",
      "license,clip,channels,from,until,plays,free_repeats,repeat_hours,repeat_channel\n"
        + "A,Convoy,One;Two,2026-10-01,2027-01-31,3,1,24,any\n",
    )
    write_file(
      "library.csv",
      "license,clip,channels,from,until,plays\nB,Harbor,all,2026-01-01,perpetual,unlimited\n",
    )
    expect in_rights("load licenses newsreel.csv library.csv")
      == "Read 2 licenses: 2 new, 0 changed."
    write_file(
      "programs.csv",
      "program,kind,name,from,until\nSea Wars,clip,Convoy,,2027-02-28\n"
        + "Sea Wars,clip,Harbor,2027-03-01,\nWar Years,program,Sea Wars,,\n",
    )
    expect in_rights("load programs programs.csv") == "Read 2 programs: 2 new, 0 changed."
    log = showings([
      "2026-10-24 20:00,One,Sea Wars",
      "2026-10-25 01:30+00:00,Three,Sea Wars",
      "2026-10-25 19:30,One,Sea Wars",
      "2026-10-26 10:00,Two,War Years",
      "2026-11-01 20:00,One,Sea War",
    ])
    expect in_rights("load log {log}") == """
      Read 5 transmissions: 5 new.
      Taken to have no clips, since their contents aren't listed: Sea War
      Warning: 1 clip broadcast went out without cover.
      """
    schedule = showings([
      "2027-01-20 20:00,One,War Years",
      "2027-01-21 20:00,Two,Sea Wars",
      "2027-01-21 22:00,One,Sea Wars",
      "2027-02-10 20:00,Three,War Years",
      "2027-03-01 00:00,One,War Years",
    ])
    expect in_rights("load schedule {schedule}") == """
      Read 5 planned showings: 5 new. Dropped 0 from the old schedule.
      Warning: 1 clip broadcast went out without cover.
      Warning: 2 planned showings lack cover. See `plays check`.
      """
    expect in_rights("remove transmission '2026-10-25 19:30' one 'sea wars'") == """
      Removed the transmission.
      Revised 2 clip broadcasts:
        Convoy on One at 2026-10-25 19:30 goes from charged to A to off the record
        Convoy on Two at 2026-10-26 10:00 goes from a free repeat under A to charged to A
      Warning: 1 clip broadcast went out without cover.
      Warning: 2 planned showings lack cover. See `plays check`.
      """
    expect in_rights("planned --csv") == """
      \u{feff}time,channel,program,clip,cover,license,detail
      2027-01-20 20:00,One,War Years,Convoy,reserved,A,
      2027-01-21 20:00,Two,Sea Wars,Convoy,free,A,repeats 2027-01-20 20:00 on One
      2027-01-21 22:00,One,Sea Wars,Convoy,uncovered,,no plays left on A
      2027-02-10 20:00,Three,War Years,Convoy,uncovered,,no license for Three
      2027-03-01 00:00,One,War Years,Harbor,reserved,B,
      """
    expect in_rights("relicense") == """
      CLIP    CHANNEL  FROM        UNTIL       AIRED  PLANNED  ACTION
      Convoy  One      2027-01-21  2027-01-21      0        1  relicense, or replace in Sea Wars
      Convoy  Three    2026-10-25  2027-02-10      1        1  relicense all, or relicense what aired and replace in Sea Wars
      """
    expect read_file_bytes("plays.ledger") == usual_ledger
  })
}
