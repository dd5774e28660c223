import cli
import io
import system
import ./changes
import ./clocks { Clocks }
import ./ledger { Ledger }
import ./problem { Problem }
import ./reports
import ./sheet { Sheet }
import ./store

// Counts broadcasts of archive clips against their licenses.
data Options {
  ledger: cli.File?,  // the file that everything is kept in (default: plays.ledger)
  now: Text?,         // act as if it were this time, such as "2027-01-31 09:00"
  command: Command,
}

type Command =
  | init(zone: Text)  // start a ledger, for a time zone such as Europe/London
  | load(Load)        // add CSV files to the ledger
  | remaining         // list the plays left on each license

type Load =
  | licenses(files: Files)  // add licenses, or amend them

type Files = List<cli.File> where it.size > 0

Options is cli.Cli {
  ledger as "--ledger FILE", now as "--now TIME", command as "COMMAND"
}

const refused: u8 = 2

fn print(text: Str) { io.with_stdout(add => add(text)) }

fn read_sheets(files: [cli.File]) -> List<Sheet> {
  files.map(file => Sheet { name: file.text(), text: io.read_text(file.path()) })
}

fn load(path: Path, what: Load) -> Text {
  match what {
    :licenses(files) => {
      sheets = read_sheets(files)
      store.update(path, (edit current) => changes.load_licenses(edit current, sheets))
    }
  }
}

fn run(options: Options) -> u8 {
  path: Path = options.ledger?.path() else "plays.ledger"
  match options.command {
    :init(zone) => {
      _ = Clocks(zone)
      store.create(path, Ledger { zone })
      print("Started a ledger on {zone} time.\n")
    }
    :load(what) => print(load(path, what))
    :remaining => {
      current = store.load(path)
      local = Clocks(current.zone)
      now = if options.now is some(typed) { local.read(typed) } else { Clock.now() }
      print(reports.remaining(current.books(), local.date(now)).for_terminal())
    }
  }

  0
}

fn main() -> u8 {
  options = cli.read<Options>("plays") catch e { return cli.report(e) }
  run(options) catch e {
    message = match e {
      Problem(problem) => problem.message
      io.Error(error) => "{error.unquoted()}"
    }

    io.report(refused, "plays: {system.unquoted_line(message)}")
  }
}
