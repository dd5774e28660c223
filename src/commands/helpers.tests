// The tests in this folder run the real main on a simulated machine, with a file for each feature.
// These are the helpers that they share.
import server/scenarios { CommandResult, read_file_bytes, run_command, write_file }
import ../main

// The sample is what `with_ledger` loads.
pub const sample_header = "license,clip,channels,from,until,plays,free_repeats,repeat_hours\n"

pub const licenses_csv = sample_header
  + "A,Convoy,One,2027-01-01,2027-06-30,2,1,24\n"
  + "B,Harbor,all,2027-01-01,perpetual,unlimited,,\n"

pub const programs_csv = """
  program,kind,name
  Sea Wars,clip,Convoy
  Sea Wars,clip,Harbor
  Best Of,program,Sea Wars
  News,none,
  """

// It's this time unless a test gives another.
const usual_now = "2027-01-10 12:00"

pub fn command_line(arguments: Str, now: Str = usual_now) -> Text { "--now '{now}' {arguments}" }

pub fn plays(arguments: Str, now: Str = usual_now) -> CommandResult {
  run_command(command_line(arguments, now))
}

// Runs a command that has to succeed, and returns what it prints, less the last line's end.
pub fn output(arguments: Str, now: Str = usual_now) -> Text {
  ran = plays(arguments, now)
  expect ran.stderr == "" and ran.exit_code == 0 and ran.stdout.ends_with("\n")
  ran.stdout.trim_suffix("\n")
}

// Writes a file that's named for its kind, such as programs.csv, and returns the load's summary.
pub fn load_csv(kind: Str, text: Str) -> Text {
  write_file("{kind}.csv", text)
  output("load {kind} {kind}.csv")
}

pub fn refusal(message: Str) -> CommandResult {
  CommandResult { exit_code: 2, stderr: "plays: {message}\n" }
}

pub const damaged_ledger = "the ledger's file is damaged, is from a later version or isn't a ledger"

// Runs a test's commands on a machine that has a new ledger, on London time.
pub fn with_empty_ledger(scene: fn()) {
  scenarios.run(main.main, autostart: false, () => {
    expect output("init Europe/London") == "Started a ledger on Europe/London time."
    scene()
  })
}

// The same, but the ledger has the sample's licenses and programs.
pub fn with_ledger(scene: fn()) {
  with_empty_ledger(() => {
    expect load_csv("licenses", licenses_csv) == "Read 2 licenses: 2 new, 0 changed."
    expect load_csv("programs", programs_csv) == "Read 3 programs: 3 new, 0 changed."
    scene()
  })
}

// Writes a log or a schedule, and returns its name.
pub fn showings(rows: [Str], name: Str = "showings.csv") -> Text {
  write_file(name, "time,channel,program\n{rows.join("\n")}\n")
  name
}

// Writes licenses that are good on every channel from 2027 on, and returns the file's name.
pub fn contracts(rows: [Str]) -> Text {
  lines = rows.map(row => "{row},all,2027-01-01,perpetual\n").join("")
  write_file(
    "contracts.csv",
    "license,clip,cleared_for,counting,plays,channels,from,until\n{lines}",
  )
  "contracts.csv"
}

// Convoy's two plays are gone, one broadcast was on the wrong channel, and more are planned.
pub fn overspend() {
  log = showings([
    "2027-01-02 20:00,One,Sea Wars",
    "2027-01-03 08:00,One,Best Of",
    "2027-01-04 20:00,Two,Sea Wars",
  ])
  _ = output("load log {log}")
  plan = showings([
    "2027-02-01 20:00,One,Best Of",
    "2027-03-01 20:00,One,Best Of",
    "2027-08-01 20:00,One,Sea Wars",
    "2027-09-01 20:00,Two,Best Of",
  ])
  _ = output("load schedule {plan}")
}

// Writes a log, a later one, a correction of the first, and one for One after it becomes Yesterday.
pub fn write_logs() {
  _ = showings(["2027-01-02 20:00,One,Sea Wars"], "first.csv")
  _ = showings(["2027-01-03 08:00,One,Best Of", "2027-01-05 20:00,One,Best Of"], "second.csv")
  _ = showings(["2027-01-02 20:00:12,One,Sea Wars"], "fixed.csv")
  _ = showings(["2027-01-04 20:00,Yesterday,Sea Wars"], "rebranded.csv")
}

pub fn flip_a_bit_of(name: Str) {
  var saved = read_file_bytes("plays.ledger") else panic("the ledger was saved")
  saved[saved.find_bytes(name) else panic("the ledger has the name")] ^= 1
  write_file("plays.ledger", saved)
}

// The columns spent, left, reserved and spare of the license A.
pub fn balance() -> Text {
  output("remaining").lines()[1].words().list()[5..9].join(" ")
}

// The columns clip, cover and license of `history` or `planned`.
pub fn covers(report: Str) -> List<Text> {
  plays("{report} --csv").stdout.lines()[1..].map(line => line.split(',').list()[3..6].join(" "))
}
