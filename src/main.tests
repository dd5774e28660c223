// These tests are of the command as a whole. Each feature has a file of its own in commands/.
import server/scenarios { read_file, write_file }
import ./commands/helpers {
  damaged_ledger, licenses_csv, output, plays, refusal, sample_header, with_ledger,
}

test "a file with a mistake loads nothing" with scenarios {
  with_ledger(() => {
    before = output("remaining")
    write_file("bad.csv", sample_header + "C,x,all,2027-01-01,perpetual,1,,\nD,x,all,,,,,\n")
    expect plays("load licenses bad.csv") == refusal("bad.csv: line 3: from can't be blank")
    expect plays("load licenses lost.csv") == refusal("lost.csv: no such file or folder")
    expect output("remaining") == before
  })
}

test "a ledger is never made by accident, or written over" with scenarios {
  with_ledger(() => {
    expect plays("--ledger other {each("remaining", "load licenses licenses.csv")}")
      == refusal("there's no ledger here: name it with --ledger, or start one with `plays init`")
    expect plays("init UTC") == refusal("plays.ledger: it already exists")
    expect plays("--ledger licenses.csv load licenses licenses.csv") == refusal(damaged_ledger)
    expect read_file("licenses.csv") == licenses_csv
  })
}
