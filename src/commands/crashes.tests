// Commands that run at the same time, are killed or meet a failing disk.
import server/scenarios { check_all_or_nothing, check_concurrent }
import ./helpers { command_line, output, overspend, with_ledger, write_logs }

table Sample     | arguments: Str {
  first_log      | "load log first.csv"
  second_log     | "load log second.csv"
  correction     | "load log fixed.csv --correct"
  schedule       | "load schedule first.csv"
  remove_license | "remove license A"
  rename         | "rename channel One Yesterday"
  new_name       | "load log rebranded.csv"
  history        | "history"
}

fn Sample.command(self) -> Text { command_line(@arguments) }

const state_reports: List<Text> = ["history", command_line("remaining")]

test "two commands at once act as if one ran after the other" (first: Sample, second: Sample)
    with scenarios {
  with_ledger(() => {
    write_logs()
    check_concurrent(first.command(), second.command(), reads: state_reports)
  })
}

test "whatever fails, a log is loaded whole or not at all" with scenarios {
  with_ledger(() => {
    write_logs()
    _ = output(Sample.first_log.arguments)
    check_all_or_nothing(each(Sample.second_log, Sample.correction).command(), reads: state_reports)
  })
}

test "whatever fails, a channel is renamed everywhere or nowhere" with scenarios {
  with_ledger(() => {
    overspend()
    check_all_or_nothing(Sample.rename.command(), reads: state_reports)
  })
}
