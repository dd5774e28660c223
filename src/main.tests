// These tests run the real main on a simulated machine.
import server/scenarios { CommandResult, read_file, run_command, write_file }

const license_header = "license,clip,channels,from,until,plays,free_repeats,repeat_hours\n"

const licenses_csv = license_header
  + "A,Convoy,One,2027-01-01,2027-06-30,2,1,24\n"
  + "B,Harbor,all,2027-01-01,perpetual,unlimited,,\n"

// Runs a command at noon on 10 January 2027.
fn plays(arguments: Str) -> CommandResult { run_command("--now '2027-01-10 12:00' {arguments}") }

// Runs a command that has to succeed, and returns what it prints, less the last line's end.
fn output(arguments: Str) -> Text {
  ran = plays(arguments)
  expect ran.stderr == "" and ran.exit_code == 0
  ran.stdout.trim_suffix("\n")
}

fn refusal(message: Str) -> CommandResult {
  CommandResult { exit_code: 2, stderr: "plays: {message}\n" }
}

// Runs a test's commands on a machine that has a ledger with the sample's licenses.
fn with_ledger(scene: fn()) {
  scenarios.run(main, autostart: false, files: [("licenses.csv", licenses_csv)], () => {
    expect output("init Europe/London") == "Started a ledger on Europe/London time."
    expect output("load licenses licenses.csv") == "Read 2 licenses: 2 new, 0 changed."
    scene()
  })
}

test "licenses are kept, and one with the same id is amended" with scenarios {
  with_ledger(() => {
    write_file(
      "more.csv",
      license_header
        + "a,convoy,One;Two,2027-01-01,2027-01-10,5,,\n"
        + "C,Convoy,Two,2026-01-01,2027-01-09,1,,\n"
        + "D,Convoy,Two,2027-01-11,2027-02-01,1,,\n",
    )
    expect output("load licenses more.csv") == "Read 3 licenses: 2 new, 1 changed."
    expect output("remaining") == """
      CLIP    LICENSE  CHANNELS  UNTIL           PLAYS  SPENT       LEFT  RESERVED      SPARE  STATUS
      Convoy  A        One; Two  2027-01-10          5      0          5         0          5  open
      Convoy  C        Two       2027-01-09          1      0          1         0          1  expired
      Convoy  D        Two       2027-02-01          1      0          1         0          1  starts 2027-01-11
      Harbor  B        all       perpetual   unlimited      0  unlimited         0  unlimited  open
      """
  })
}

test "a file with a mistake loads nothing" with scenarios {
  with_ledger(() => {
    before = output("remaining")
    write_file("bad.csv", license_header + "C,x,all,2027-01-01,perpetual,1,,\nD,x,all,,,,,\n")
    expect plays("load licenses bad.csv") == refusal("bad.csv: line 3: from can't be blank")
    expect plays("load licenses lost.csv") == refusal("lost.csv: no such file or folder")
    expect output("remaining") == before
  })
}

test "a ledger is never made by accident, or written over" with scenarios {
  with_ledger(() => {
    expect plays("--ledger other {each("remaining", "load licenses licenses.csv")}")
      == refusal("there's no ledger here: name it with --ledger, or start one with `plays init`")
    expect plays("init UTC") == refusal("plays.ledger: it already exists")
    expect plays("--ledger licenses.csv load licenses licenses.csv")
      == refusal("the ledger's file is damaged, is from a later version or isn't a ledger")
    expect read_file("licenses.csv") == licenses_csv
  })
}
