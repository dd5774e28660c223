// Names as they arrive from other people's files.
import server/scenarios { write_file }
import ./helpers { balance, contracts, output, plays, showings, with_ledger }

test "a title that looks like a listed one has its clips" with scenarios {
  with_ledger(() => {
    title = each("Sea\u{a0}Wars", "Sea  Wars", "Sea Wars\u{200e}")
    _ = output("load log {showings(["2027-01-02 20:00,One,{title}"])}")
    expect balance() == "1 1 0 1"
    _ = output("load schedule {showings(["2027-02-01 20:00,Two,{title}"])}")
    expect plays("check").exit_code == 1
  })
}

test "a title's quotes and dashes don't hide its broadcast" with scenarios {
  with_ledger(() => {
    (listed, logged) = each(
      (`"Operation ""Neptun"""`, "Operation „Neptun“"),
      (`"""Few"""`, "«Few»"),
      (`"""Few"""`, "‘Few’"),
      ("Sea-Wars", "Sea\u{2212}Wars"),
      ("Sea-Wars", "Sea\u{2015}Wars"),
    )
    write_file("more.csv", "program,kind,name\n{listed},clip,Convoy\n")
    _ = output("load programs more.csv") + output("load licenses {contracts(["A,Convoy,all,,1"])}")
    _ = output("load log {showings(["2027-01-02 20:00,One,{logged}"])}")
    _ = output("load schedule {showings(["2027-02-01 20:00,One,{listed}"])}")
    checked = plays("check --strict")
    expect checked.exit_code == 1 and checked.stdout.ends_with("no plays left on A\n")
  })
}

test "a name can't control the terminal or run in a spreadsheet" with scenarios {
  with_ledger(() => {
    log = showings(["2027-01-02 20:00,One,=1+1", "2027-01-02 21:00,One,a\u{1b}[2Jb"])
    printed = output("load log {log}") + output("unlisted") + output("unlisted --csv")
    expect not printed.contains("\u{1b}")
    expect output("unlisted --csv").lines()[1] == `"'=1+1","1","0"`
  })
}
