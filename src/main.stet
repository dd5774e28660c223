import cli
import io
import printf
import system
import ./changes
import ./clocks { Clocks }
import ./ledger { Ledger }
import ./problem { Problem }
import ./reports
import ./sheet { Sheet }
import ./store

// Counts broadcasts of archive clips against their licenses.
data Options {
  ledger: cli.File?,  // the file that everything is kept in (default: plays.ledger)
  now: Text?,         // act as if it were this time, such as "2027-01-31 09:00"
  command: Command,
}

type Command =
  | init(zone: Text)  // start a ledger, for a time zone such as Europe/London
  | load(Load)        // add CSV files to the ledger
  | remaining         // list the plays left on each license
  | check             // list the planned showings that lack cover, and exit with 1 if there are any

type Load =
  | licenses(files: Files, Correction)  // add licenses, or amend them
  | programs(files: Files, Correction)  // say which clips and programs each program contains
  | log(files: Files)                   // record transmissions, and charge their clips
  | schedule(files: Files, Addition)    // replace the coming schedule, and reserve its plays

data Correction {
  correct: Bool,  // allow this to change what's on record for past broadcasts
}

data Addition {
  add: Bool,  // keep the showings that are already planned
}

type Files = List<cli.File> where it.size > 0

Options is cli.Cli {
  ledger as "--ledger FILE", now as "--now TIME", command as "COMMAND"
}

const lacks_cover: u8 = 1
const refused: u8 = 2

// Names come from other people's files, so they mustn't be able to control the terminal.
fn print(text: Str) {
  io.with_stdout(add => for line in text.lines() { add("{printf.replace_control_chars(line)}\n") })
}

fn current_time(options: Options, current: Ledger) -> Moment {
  if options.now is some(typed) { Clocks(current.zone).read(typed) } else { Clock.now() }
}

fn read_sheets(files: [cli.File]) -> List<Sheet> {
  files.map(file => Sheet { name: file.text(), text: io.read_text(file.path()) })
}

fn load(path: Path, what: Load, options: Options) -> Text {
  sheets = read_sheets(match what {
    :licenses(files, _) | :programs(files, _) | :log(files) | :schedule(files, _) => files
  })

  store.update(path, (edit current) => {
    now = current_time(options, current)
    match what {
      :licenses(_, flags) => changes.load_licenses(edit current, sheets, flags.correct)
      :programs(_, flags) => changes.load_programs(edit current, sheets, flags.correct)
      :log(_) => changes.load_log(edit current, sheets, now)
      :schedule(_, flags) => changes.load_schedule(edit current, sheets, now, flags.add)
    }
  })
}

fn run(options: Options) -> u8 {
  path: Path = options.ledger?.path() else "plays.ledger"
  match options.command {
    :init(zone) => {
      _ = Clocks(zone)
      store.create(path, Ledger { zone })
      print("Started a ledger on {zone} time.\n")
    }
    :load(what) => print(load(path, what, options))
    :remaining => {
      current = store.load(path)
      today = Clocks(current.zone).date(current_time(options, current))
      print(reports.remaining(current.books(), today).for_terminal())
    }
    :check => {
      current = store.load(path)
      report = reports.check(current.books(), Clocks(current.zone))
      print(report.for_terminal())
      if not report.rows.is_empty() { return lacks_cover }
    }
  }

  0
}

fn main() -> u8 {
  options = cli.read<Options>("plays") catch e { return cli.report(e) }
  run(options) catch e {
    message = match e {
      Problem(problem) => problem.message
      io.Error(error) => "{error.unquoted()}"
    }

    io.report(refused, "plays: {system.unquoted_line(message)}")
  }
}
