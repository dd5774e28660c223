// These tests run the real main on a simulated machine.
import server/scenarios {
  check_all_or_nothing, check_concurrent, read_file, read_file_bytes, write_file,
}
import ./commands/helpers {
  command_line, damaged_ledger, flip_a_bit_of, licenses_csv, output, overspend, plays, programs_csv,
  refusal, sample_header, with_ledger, write_logs,
}

test "a file with a mistake loads nothing" with scenarios {
  with_ledger(() => {
    before = output("remaining")
    write_file("bad.csv", sample_header + "C,x,all,2027-01-01,perpetual,1,,\nD,x,all,,,,,\n")
    expect plays("load licenses bad.csv") == refusal("bad.csv: line 3: from can't be blank")
    expect plays("load licenses lost.csv") == refusal("lost.csv: no such file or folder")
    expect output("remaining") == before
  })
}

test "a ledger is never made by accident, or written over" with scenarios {
  with_ledger(() => {
    expect plays("--ledger other {each("remaining", "load licenses licenses.csv")}")
      == refusal("there's no ledger here: name it with --ledger, or start one with `plays init`")
    expect plays("init UTC") == refusal("plays.ledger: it already exists")
    expect plays("--ledger licenses.csv load licenses licenses.csv") == refusal(damaged_ledger)
    expect read_file("licenses.csv") == licenses_csv
  })
}

table Sample     | arguments: Str {
  first_log      | "load log first.csv"
  second_log     | "load log second.csv"
  correction     | "load log fixed.csv --correct"
  schedule       | "load schedule first.csv"
  remove_license | "remove license A"
  rename         | "rename channel One Yesterday"
  new_name       | "load log rebranded.csv"
  history        | "history"
}

fn Sample.command(self) -> Text { command_line(@arguments) }

const state_reports: List<Text> = ["history", command_line("remaining")]

test "two commands at once act as if one ran after the other" (first: Sample, second: Sample)
    with scenarios {
  with_ledger(() => {
    write_logs()
    check_concurrent(first.command(), second.command(), reads: state_reports)
  })
}

test "whatever fails, a log is loaded whole or not at all" with scenarios {
  with_ledger(() => {
    write_logs()
    _ = output(Sample.first_log.arguments)
    check_all_or_nothing(each(Sample.second_log, Sample.correction).command(), reads: state_reports)
  })
}

test "whatever fails, a channel is renamed everywhere or nowhere" with scenarios {
  with_ledger(() => {
    overspend()
    check_all_or_nothing(Sample.rename.command(), reads: state_reports)
  })
}

table Input | text: Str {
  licenses  | licenses_csv
  programs  | programs_csv
  log       | "time,channel,program\n2027-01-02T20:00:01+01:00,One,\"Sea Wars\"\n"
  schedule  | "time,channel,program\n9999-12-31 23:59,One,Best Of\n0000-01-01 00:00,One,Best Of\n"
}

test "a damaged file is loaded or refused, and the ledger still works" (
  input: Input,
  position: u16,
  new_byte: u8?,
) with scenarios {
  var damaged = copy input.text.bytes
  index = Int(position) % damaged.size
  if new_byte is some(byte) { damaged[index] = byte } else { damaged.truncate(index) }
  with_ledger(() => {
    before = output("remaining")
    write_file("damaged.csv", damaged)
    ran = plays("load {input.name} damaged.csv")
    if ran.exit_code != 0 { expect ran.exit_code == 2 and output("remaining") == before }
    _ = output("relicense")
  })
}

test "a ledger in which a name has changed by one bit is refused" with scenarios {
  with_ledger(() => {
    flip_a_bit_of("Convoy")
    expect plays("remaining") == refusal(damaged_ledger)
  })
}

test "every command refuses a ledger with a changed byte, and leaves it alone" (
  position: u16,
  change: u8,
) with scenarios {
  with_ledger(() => {
    overspend()
    write_logs()
    var saved = read_file_bytes("plays.ledger") else panic("the ledger was saved")
    saved[Int(position) % saved.size] ^= change % 255 + 1
    write_file("plays.ledger", saved)
    commands: List<Text> = [
      "load licenses licenses.csv",
      "load programs programs.csv",
      "load log first.csv",
      "load schedule first.csv",
      "remove license B --correct",
      "remove transmission '2027-01-02 20:00' One 'Sea Wars'",
      "remove plan '2027-02-01 20:00' One 'Best Of'",
      "rename channel One Yesterday",
      "remaining",
      "license A",
      "check",
      "check --strict",
      "relicense",
      "history",
      "planned",
      "unlisted",
    ]
    for command in commands { expect plays(command) == refusal(damaged_ledger) }
    expect plays("init UTC") == refusal("plays.ledger: it already exists")
    expect read_file_bytes("plays.ledger") == saved
  })
}
