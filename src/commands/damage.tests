// Damaged files and damaged ledgers.
import server/scenarios { read_file_bytes, write_file }
import ./helpers {
  damaged_ledger, flip_a_bit_of, licenses_csv, output, overspend, plays, programs_csv, refusal,
  with_ledger, write_logs,
}

table Input | text: Str {
  licenses  | licenses_csv
  programs  | programs_csv
  log       | "time,channel,program\n2027-01-02T20:00:01+01:00,One,\"Sea Wars\"\n"
  schedule  | "time,channel,program\n9999-12-31 23:59,One,Best Of\n0000-01-01 00:00,One,Best Of\n"
}

test "a damaged file is loaded or refused, and the ledger still works" (
  input: Input,
  position: u16,
  new_byte: u8?,
) with scenarios {
  var damaged = copy input.text.bytes
  index = Int(position) % damaged.size
  if new_byte is some(byte) { damaged[index] = byte } else { damaged.truncate(index) }
  with_ledger(() => {
    before = output("remaining")
    write_file("damaged.csv", damaged)
    ran = plays("load {input.name} damaged.csv")
    if ran.exit_code != 0 { expect ran.exit_code == 2 and output("remaining") == before }
    _ = output("relicense")
  })
}

test "a ledger in which a name has changed by one bit is refused" with scenarios {
  with_ledger(() => {
    flip_a_bit_of("Convoy")
    expect plays("remaining") == refusal(damaged_ledger)
  })
}

test "every command refuses a ledger with a changed byte, and leaves it alone" (
  position: u16,
  change: u8,
) with scenarios {
  with_ledger(() => {
    overspend()
    write_logs()
    var saved = read_file_bytes("plays.ledger") else panic("the ledger was saved")
    saved[Int(position) % saved.size] ^= change % 255 + 1
    write_file("plays.ledger", saved)
    commands: List<Text> = [
      "load licenses licenses.csv",
      "load programs programs.csv",
      "load log first.csv",
      "load schedule first.csv",
      "remove license B --correct",
      "remove transmission '2027-01-02 20:00' One 'Sea Wars'",
      "remove plan '2027-02-01 20:00' One 'Best Of'",
      "rename channel One Yesterday",
      "remaining",
      "license A",
      "check",
      "check --strict",
      "relicense",
      "history",
      "planned",
      "unlisted",
    ]
    for command in commands { expect plays(command) == refusal(damaged_ledger) }
    expect plays("init UTC") == refusal("plays.ledger: it already exists")
    expect read_file_bytes("plays.ledger") == saved
  })
}
