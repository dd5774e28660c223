// These tests run the real main on a simulated machine.
import bytes
import unicode
import server/scenarios {
  CommandResult, check_all_or_nothing, check_concurrent, read_file, read_file_bytes, write_file,
}
import ./commands/helpers {
  balance, command_line, contracts, damaged_ledger, flip_a_bit_of, licenses_csv, load_csv, output,
  overspend, plays, programs_csv, refusal, sample_header, showings, with_empty_ledger, with_ledger,
  write_logs,
}

test "a file with a mistake loads nothing" with scenarios {
  with_ledger(() => {
    before = output("remaining")
    write_file("bad.csv", sample_header + "C,x,all,2027-01-01,perpetual,1,,\nD,x,all,,,,,\n")
    expect plays("load licenses bad.csv") == refusal("bad.csv: line 3: from can't be blank")
    expect plays("load licenses lost.csv") == refusal("lost.csv: no such file or folder")
    expect output("remaining") == before
  })
}

test "a ledger is never made by accident, or written over" with scenarios {
  with_ledger(() => {
    expect plays("--ledger other {each("remaining", "load licenses licenses.csv")}")
      == refusal("there's no ledger here: name it with --ledger, or start one with `plays init`")
    expect plays("init UTC") == refusal("plays.ledger: it already exists")
    expect plays("--ledger licenses.csv load licenses licenses.csv") == refusal(damaged_ledger)
    expect read_file("licenses.csv") == licenses_csv
  })
}

test "an older ledger's names match their look-alikes, but two that it has stay two"
    with scenarios {
  with_ledger(() => {
    var older = Ledger {}
    for name in ["Britain’s War", "Sea Wars", "Sea  Wars"] {
      older.names.spellings[(:program, unicode.name_key(name))] = name
    }

    write_file("plays.ledger", bytes.encode(older))
    log = showings([
      "2027-01-02 20:00,One,Britain's War",
      "2027-01-03 20:00,One,sea  wars",
      "2027-01-04 20:00,One,sea wars",
      "2027-01-05 20:00,One,Sea\u{a0}Wars",
    ])
    _ = output("load log {log}")
    expect output("unlisted --csv").lines()[1..]
      == ["Britain’s War,1,0", "Sea  Wars,1,0", "Sea Wars,2,0"]
  })
}

table Sample     | arguments: Str {
  first_log      | "load log first.csv"
  second_log     | "load log second.csv"
  correction     | "load log fixed.csv --correct"
  schedule       | "load schedule first.csv"
  remove_license | "remove license A"
  rename         | "rename channel One Yesterday"
  new_name       | "load log rebranded.csv"
  history        | "history"
}

fn Sample.command(self) -> Text { command_line(@arguments) }

const state_reports: List<Text> = ["history", command_line("remaining")]

test "two commands at once act as if one ran after the other" (first: Sample, second: Sample)
    with scenarios {
  with_ledger(() => {
    write_logs()
    check_concurrent(first.command(), second.command(), reads: state_reports)
  })
}

test "whatever fails, a log is loaded whole or not at all" with scenarios {
  with_ledger(() => {
    write_logs()
    _ = output(Sample.first_log.arguments)
    check_all_or_nothing(each(Sample.second_log, Sample.correction).command(), reads: state_reports)
  })
}

test "whatever fails, a channel is renamed everywhere or nowhere" with scenarios {
  with_ledger(() => {
    overspend()
    check_all_or_nothing(Sample.rename.command(), reads: state_reports)
  })
}

table Input | text: Str {
  licenses  | licenses_csv
  programs  | programs_csv
  log       | "time,channel,program\n2027-01-02T20:00:01+01:00,One,\"Sea Wars\"\n"
  schedule  | "time,channel,program\n9999-12-31 23:59,One,Best Of\n0000-01-01 00:00,One,Best Of\n"
}

test "a damaged file is loaded or refused, and the ledger still works" (
  input: Input,
  position: u16,
  new_byte: u8?,
) with scenarios {
  var damaged = copy input.text.bytes
  index = Int(position) % damaged.size
  if new_byte is some(byte) { damaged[index] = byte } else { damaged.truncate(index) }
  with_ledger(() => {
    before = output("remaining")
    write_file("damaged.csv", damaged)
    ran = plays("load {input.name} damaged.csv")
    if ran.exit_code != 0 { expect ran.exit_code == 2 and output("remaining") == before }
    _ = output("relicense")
  })
}

test "a ledger in which a name has changed by one bit is refused" with scenarios {
  with_ledger(() => {
    flip_a_bit_of("Convoy")
    expect plays("remaining") == refusal(damaged_ledger)
  })
}

test "every command refuses a ledger with a changed byte, and leaves it alone" (
  position: u16,
  change: u8,
) with scenarios {
  with_ledger(() => {
    overspend()
    write_logs()
    var saved = read_file_bytes("plays.ledger") else panic("the ledger was saved")
    saved[Int(position) % saved.size] ^= change % 255 + 1
    write_file("plays.ledger", saved)
    commands: List<Text> = [
      "load licenses licenses.csv",
      "load programs programs.csv",
      "load log first.csv",
      "load schedule first.csv",
      "remove license B --correct",
      "remove transmission '2027-01-02 20:00' One 'Sea Wars'",
      "remove plan '2027-02-01 20:00' One 'Best Of'",
      "rename channel One Yesterday",
      "remaining",
      "license A",
      "check",
      "check --strict",
      "relicense",
      "history",
      "planned",
      "unlisted",
    ]
    for command in commands { expect plays(command) == refusal(damaged_ledger) }
    expect plays("init UTC") == refusal("plays.ledger: it already exists")
    expect read_file_bytes("plays.ledger") == saved
  })
}

// This was saved before there were checksums or clashes, when a plan ended by the day's log. It has
// Sea Wars at 20:00 and 20:00:12, a plan between 06:00 and 23:00, and one between 22:00 and 00:30.
const unchecked_ledger: [u8] = embed "golden/unchecked.ledger"

test "an older ledger opens under today's rules, and is protected from its next save"
    with scenarios {
  with_ledger(() => {
    write_file("plays.ledger", unchecked_ledger)
    planned = plays("planned --csv")
    expect planned.stdout.lines()[1..] == ["2027-01-04 20:00,One,Sea Wars,Convoy,reserved,A,"]
    expect balance() == "2 2 1 1"
    expect read_file_bytes("plays.ledger") == copy unchecked_ledger

    expect output("load log {showings(["2027-01-02 20:00:12,One,Sea Wars"])}")
      == "Read 1 transmission: 0 new."
    expect plays("planned --csv") == planned
    flip_a_bit_of("Convoy")
    expect plays("planned --csv") == refusal(damaged_ledger)
  })
}

// This is the demo, as it was saved when a license had one clip.
const one_clip_ledger: [u8] = embed "golden/one_clip.ledger"

test "a ledger from when a license had one clip answers as it did" with scenarios {
  with_ledger(() => {
    write_file("plays.ledger", one_clip_ledger)
    balances = """
      CLIP             LICENSE  CHANNELS  UNTIL           PLAYS  SPENT       LEFT  RESERVED      SPARE  STATUS
      Atlantic convoy  NR-101   One; Two  2027-02-28          2      2          0         0          0  used up
      Atlantic convoy  NR-188   One       2028-08-31          2      0          2         2          0  all reserved
      Harbor at dawn   FM-7     all       perpetual   unlimited      3  unlimited         3  unlimited  open
      Victory parade   PA-52    One       2027-01-31          3      0          3         1          2  open
      """
    expect output("remaining") == balances
    expect plays("check").stdout == """
      TIME              CHANNEL  PROGRAM        CLIP             PROBLEM
      2027-02-20 20:00  One      The War Years  Victory parade   PA-52 is good only until 2027-01-31
      2027-03-06 20:00  One      Sea Wars       Atlantic convoy  no plays left on NR-188

      """
    write_file(
      "same.csv",
      "repeat_channel,{sample_header}"
        + "any,NR-101,Atlantic convoy,One;Two,2026-06-01,2027-02-28,2,1,24\n",
    )
    expect output("load licenses same.csv").lines()[0] == "Read 1 license: 0 new, 0 changed."
    expect output("remaining") == balances
  })
}

// This was saved when few quotes and dashes matched, from the log below. Of its five programs,
// "Few" and Sea−Wars have Convoy, and 'Few' has no clips. One became «Eins», and then Yesterday.
const few_quotes_ledger: [u8] = embed "golden/few_quotes.ledger"

test "a ledger from when few quotes matched answers as it did, and its log adds nothing"
    with scenarios {
  with_ledger(() => {
    write_file("plays.ledger", few_quotes_ledger)
    log = showings([
      "2027-01-02 20:00,One,“Few”",
      "2027-01-03 20:00,One,‘Few’",
      "2027-01-04 20:00,«Eins»,„Few“",
      "2027-01-05 20:00,Kids´ TV,Sea−Wars",
      "2027-01-06 20:00,Kids’ TV,Sea–Wars",
    ])
    for _ in 0..2 {
      expect output("history") == """
        TIME              CHANNEL    PROGRAM   CLIP    COVER    LICENSE  DETAIL
        2027-01-02 20:00  Yesterday  "Few"     Convoy  charged  A
        2027-01-05 20:00  Kids´ TV   Sea−Wars  Convoy  charged  A
        """
      expect output("unlisted --csv").lines()[1..] == ["Sea–Wars,1,0", "„Few“,1,0"]
      expect output("load log {log}").lines()[0] == "Read 5 transmissions: 0 new."
    }

    expect output("load log {showings(["2027-01-02 20:00,„Eins“,“Few”"])}")
      == "Read 1 transmission: 0 new."
  })
}

test "an older ledger's channel can be renamed" with scenarios {
  with_ledger(() => {
    write_file("plays.ledger", each(unchecked_ledger, one_clip_ledger))
    before = output("history --csv")
    expect output("rename channel one Yesterday").starts_with("Renamed the channel One to")
    expect output("history --csv") == before.replace("One", "Yesterday")
  })
}

test "a channel is renamed, from start to finish" with scenarios {
  with_empty_ledger(() => {
    licenses = sample_header
      + "A,Convoy,One;Two,2027-01-01,2027-12-31,2,1,24\n"
      + "B,Parade,Two,2027-01-01,2027-12-31,5,,\n"
    expect load_csv("licenses", licenses) == "Read 2 licenses: 2 new, 0 changed."
    programs = "program,kind,name\nSea Wars,clip,Convoy\nVictory,clip,Parade\n"
    expect load_csv("programs", programs) == "Read 2 programs: 2 new, 0 changed."
    before = showings(["2027-01-02 20:00,One,Sea Wars", "2027-01-03 09:00,Two,Victory"])
    expect output("load log {before}") == "Read 2 transmissions: 2 new."
    expect plays("rename channel One Two")
      == refusal("the name Two belongs to the channel Two, and channels are never merged")
    expect output("rename channel one Yesterday") == "Renamed the channel One to Yesterday."
    after = showings([
      "2027-01-03 14:00,Yesterday,Sea Wars",
      "2027-01-04 20:00,yesterday,Sea Wars",
      "2027-01-05 20:00,Yesterday,Victory",
      "2027-01-06 20:00,Two,Sea Wars",
    ])
    expect output("load log {after}") == """
      Read 4 transmissions: 4 new.
      Warning: 2 clip broadcasts went out without cover.
      """
    expect output("history") == """
      TIME              CHANNEL    PROGRAM   CLIP    COVER      LICENSE  DETAIL
      2027-01-02 20:00  Yesterday  Sea Wars  Convoy  charged    A
      2027-01-03 09:00  Two        Victory   Parade  charged    B
      2027-01-03 14:00  Yesterday  Sea Wars  Convoy  free       A        repeats 2027-01-02 20:00 on Yesterday
      2027-01-04 20:00  Yesterday  Sea Wars  Convoy  charged    A
      2027-01-05 20:00  Yesterday  Victory   Parade  uncovered           no license for Yesterday
      2027-01-06 20:00  Two        Sea Wars  Convoy  uncovered           no plays left on A
      """
    expect output("remaining").lines()[1].starts_with("Convoy  A        Two; Yesterday  ")
  })
}

test "every report and message has a renamed channel's new name in place of the old"
    with scenarios {
  with_ledger(() => {
    overspend()
    write_logs()
    (from, to) = each(("One", "History"), ("Two", "Yesterday"))
    commands: List<Text> = [
      "remaining",
      "license A",
      "check",
      "relicense",
      "history",
      "planned",
      "unlisted",
      "load log fixed.csv",
      "remove license A",
    ]
    before = commands.map(command => plays("--csv {command}"))
    expect output("rename channel {from} {to}") == """
      Renamed the channel {from} to {to}.
      Warning: 1 clip broadcast went out without cover.
      Warning: 3 planned showings lack cover. See `plays check`.
      """
    for at, was in before {
      expect plays("--csv {commands[at]}") == CommandResult {
        ..was,
        stdout: was.stdout.replace(from, to),
        stderr: was.stderr.replace(from, to),
      }
    }
  })
}

test "a channel can be renamed again, back, or to another spelling" with scenarios {
  with_ledger(() => {
    before = output("remaining")
    expect output("rename channel ONE ' bbc   one '") == "Renamed the channel One to bbc one."
    expect output("rename channel 'BBC ONE' 'BBC One'") == "Renamed the channel bbc one to BBC One."
    expect output("remaining --csv").lines()[1].starts_with("Convoy,A,BBC One,")
    expect output("rename channel One Yesterday") == "Renamed the channel BBC One to Yesterday."
    expect output("rename channel yesterday One") == "Renamed the channel Yesterday to One."
    expect output("remaining") == before
  })
}

test "files that are loaded again after a rename add nothing, under either name" with scenarios {
  with_ledger(() => {
    _ = output("load log {showings(["2027-01-02 20:00,One,Sea Wars"])}")
    _ = output("load schedule {showings(["2027-02-01 20:00,One,Sea Wars"])}")
    _ = output("rename channel One Yesterday")
    name = each("One", "Yesterday")
    write_file("licenses.csv", licenses_csv.replace("One", name))
    expect output("load licenses licenses.csv") == "Read 2 licenses: 0 new, 0 changed."
    expect output("load log {showings(["2027-01-02 20:00,{name},Sea Wars"])}")
      == "Read 1 transmission: 0 new."
    expect output("load schedule {showings(["2027-02-01 20:00,{name},Sea Wars"])}")
      == "Read 1 planned showing: 0 new. Dropped 0 from the old schedule."
    expect balance() == "1 1 1 0"
    expect output("remove plan '2027-02-01 20:00' {name} 'Sea Wars'")
      == "Removed the planned showing."
    expect output("remove transmission '2027-01-02 20:00' {name} 'Sea Wars'")
      .contains("Convoy on Yesterday at 2027-01-02 20:00 goes from charged to A to off the record")
  })
}

test "a rename doesn't move the last play to the other half of a simulcast" with scenarios {
  with_ledger(() => {
    _ = output("load licenses {contracts(["A,Convoy,all,{each("each", "shared")},1"])}")
    (kind, report, day) =
      each(("log", "history", "2027-01-02"), ("schedule", "planned", "2027-02-01"))
    _ = output("load {kind} {showings(["{day} 20:00,Two,Sea Wars", "{day} 20:00,One,Sea Wars"])}")
    before = output("{report} --csv")
    _ = output("rename channel One Yesterday")
    expect output("{report} --csv") == before.replace("One", "Yesterday")
  })
}

test "a refused rename gives the name that's at fault, and changes nothing" with scenarios {
  with_ledger(() => {
    _ = output("load log {showings(["2027-01-02 20:00,Two,News"])}")
    _ = output("load schedule {showings(["2027-02-01 20:00,Gone,News"])}")
    _ = output("load schedule {showings(["2027-02-01 20:00,Three,News"])}")
    _ = output("rename channel Three Four")
    saved = read_file_bytes("plays.ledger")
    never_merged = "and channels are never merged"
    unlistable = "since no license could list it"
    refusals: List<(Text, Text)> = [
      ("Five Six", "there's no channel named Five"),
      ("gone Six", "there's no channel named gone"),
      ("all Six", "there's no channel named all"),
      ("Convoy Six", "there's no channel named Convoy"),
      ("Two one", "the name one belongs to the channel One, {never_merged}"),
      ("One Two", "the name Two belongs to the channel Two, {never_merged}"),
      ("One Four", "the name Four belongs to the channel Four, {never_merged}"),
      ("One Three", "the name Three belongs to the channel Four, {never_merged}"),
      ("One ''", "a channel can't be named \"\", {unlistable}"),
      ("One ' All'", "a channel can't be named \"All\", {unlistable}"),
      ("One 'A;B'", "a channel can't be named \"A;B\", {unlistable}"),
    ]
    for (names, message) in refusals { expect plays("rename channel {names}") == refusal(message) }
    for kind in ["program News", "clip Convoy", "license A"] {
      expect plays("rename {kind} Six").exit_code == 2
    }

    expect read_file_bytes("plays.ledger") == saved
    expect output("rename channel One GONE") == "Renamed the channel One to GONE."
  })
}
