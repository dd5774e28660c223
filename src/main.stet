import bytes
import cli
import io
import printf
import system
import ./changes { Slot }
import ./clashes { OnClash, is_contradicted }
import ./clocks { Clocks }
import ./input
import ./ledger { Ledger, keeps_past }
import ./names { Names }
import ./printing { Report }
import ./problem { Problem }
import ./reports { View }
import ./sheet { Sheet }
import ./store

// Counts broadcasts of archive clips against their licenses.
data Options {
  ledger: cli.File?,  // the file that everything is kept in (default: plays.ledger)
  now: Text?,         // act as if it were this time, such as "2027-01-31 09:00"
  csv: Bool,          // print a report as CSV, for a spreadsheet
  command: Command,
}

type Command =
  | init(zone: Text)        // start a ledger, for a time zone such as Europe/London
  | load(Load)              // add CSV files to the ledger
  | remove(Removal)         // take a mistake out of the ledger
  | rename(Renaming)        // give a channel a new name
  | remaining(clip: Text?)  // list the plays left on each license, by clip
  | license(id: Text)       // list a license's clips, their programs and what each has used
  // list the planned showings that lack cover, and exit with 1 if there are any
  | check(Strictness)
  | relicense             // list the clips to relicense or replace
  | history(clip: Text?)  // list what covered each broadcast of a clip
  | planned(clip: Text?)  // list what each planned showing of a clip reserves
  | unlisted              // list the programs whose contents haven't been loaded

type Load =
  | licenses(files: Files, Correction)  // add licenses, or amend them
  | programs(files: Files, Correction)  // say which clips and programs each program contains
  | log(files: Files, Clashes)          // record transmissions, and charge their clips
  | schedule(files: Files, Addition)    // replace the coming schedule, and reserve its plays

type Removal =
  | license(id: Text, Correction)                           // remove a license
  | transmission(time: Text, channel: Text, program: Text)  // remove one that never went out
  | plan(time: Text, channel: Text, program: Text)          // remove a planned showing

type Renaming =
  | channel(old: Text, new: Text)  // call a channel by a new name, also for the past

data Correction {
  correct: Bool,  // allow this to change what's on record for past broadcasts
}

data Clashes {
  correct: Bool,  // take out the transmissions that new rows clash with
  add: Bool,      // keep them, beside the new rows
} where not (correct and add), "--correct and --add can't be used together"

fn Clashes.choice(self) -> OnClash {
  if @correct { :replace } else if @add { :keep_both } else { :refuse }
}

data Addition {
  add: Bool,  // keep the showings that are already planned
}

data Strictness {
  strict: Bool,  // exit with 3 if none lacks cover, but a plan is overdue or its program unlisted
}

type Files = List<cli.File> where it.size > 0

Options is cli.Cli {
  ledger as "--ledger FILE", now as "--now TIME", command as "COMMAND"
}

// Whatever the command, the ledger that's saved has every broadcast of every clip on record.
claim before store.encode(saved) { saved.has_every_broadcast() }
claim never uses files except [files.read, store.create, store.update]
claim never uses bytes.encode except [store.encode]

spec fn Command.may_change_log(self) -> Bool {
  self is :load(:log(_, _)) | :remove(:transmission(_, _, _))
}

spec fn Command.is_correction(self) -> Bool {
  self is :load(:licenses(_, flags)) | :load(:programs(_, flags)) | :remove(:license(_, flags))
    and flags.correct
}

// Only real transmissions spend plays, and only they or a correction revise what's on record.
spec fn Command.allows(self, was: Ledger, saved: Ledger) -> Bool {
  saved.is_settled_from(was.record)
    and (@may_change_log()
      or (saved.log == was.log and (@is_correction() or keeps_past(was.record, saved.record))))
}

// The exit codes.
const passed: u8 = 0
const lacks_cover: u8 = 1
const refused: u8 = 2
const in_doubt: u8 = 3

// Names come from other people's files, so they mustn't be able to control the terminal.
fn print(text: Str) {
  safe = text.split('\n').map(line => printf.replace_control_chars(line)).join("\n")
  io.with_stdout(add => add(safe))
}

fn current_time(options: Options, current: Ledger) -> Moment {
  if options.now is some(typed) { Clocks(current.zone).read(typed) } else { Clock.now() }
}

fn read_sheets(files: [cli.File]) -> List<Sheet> {
  files.map(file => Sheet { name: file.text(), text: io.read_text(file.path()) })
}

fn init(path: Path, zone: Text) -> Text {
  _ = Clocks(zone)  // This refuses a zone that isn't known.
  store.create(path, Ledger { zone })
  "Started a ledger on {zone} time.\n"
}

fn load(path: Path, what: Load, options: Options) -> Text {
  sheets = read_sheets(match what {
    :licenses(files, _) | :programs(files, _) | :log(files, _) | :schedule(files, _) => files
  })

  store.update(path, (edit current) => {
    now = current_time(options, current)
    match what {
      :licenses(_, flags) => changes.load_licenses(edit current, sheets, flags.correct)
      :programs(_, flags) => changes.load_programs(edit current, sheets, flags.correct)
      :log(_, flags) => changes.load_log(edit current, sheets, now, flags.choice())
      :schedule(_, flags) => changes.load_schedule(edit current, sheets, now, flags.add)
    }
  })
}

fn remove(path: Path, what: Removal) -> Text {
  store.update(path, (edit current) => match what {
    :license(id, flags) => changes.remove_license(edit current, id, flags.correct)
    :transmission(time, channel, program) =>
      changes.remove_transmission(edit current, Slot { time, channel, program })
    :plan(time, channel, program) =>
      changes.remove_plan(edit current, Slot { time, channel, program })
  })
}

fn rename(path: Path, what: Renaming) -> Text {
  store.update(path, (edit current) => match what {
    :channel(from, to) => changes.rename_channel(edit current, from, to)
  })
}

fn finish_change(summary: Str) -> u8 {
  print(summary)
  passed
}

fn read_view(path: Path, options: Options, only_clip: Text? = none) -> View {
  current = store.load(path)
  var books = current.books()
  if only_clip is some(typed) {
    name = current.names.find(:clip, typed)
    books.accounts.retain(((clip, _)) => clip == name)
  }

  local = Clocks(current.zone)
  now = current_time(options, current)
  View { current, books, local, now }
}

// A note goes to standard error, to keep it out of a saved report.
fn show(report: Report, options: Options) {
  print(if options.csv { report.for_spreadsheet() } else { report.for_terminal() })
  if report.note is some(note) { io.print_error(note) }
}

fn check(view: View, flags: Strictness, options: Options) -> u8 {
  checked = reports.check(view)
  show(checked.report, options)
  match checked.verdict {
    :lacks_cover => lacks_cover
    :in_doubt if flags.strict => in_doubt
    :in_doubt | :all_clear => passed
  }
}

fn run(options: Options) -> u8 {
  claim before store.encode(saved) {
    options.command is :init(_)
      or (last store.decode returned was and options.command.allows(was, saved))
  }

  // A transmission leaves the log only by `remove transmission`, or by a clash under --correct.
  claim before store.encode(saved) {
    options.command is :init(_) | :remove(:transmission(_, _, _))
      or (last store.decode returned was and every aired in was.log {
        saved.log.has(aired)
          or (options.command is :load(:log(_, flags))
            and flags.correct
            and last input.logs returned files
            and is_contradicted(aired, files))
      })
  }

  // A plan leaves the schedule only if it's removed or rescheduled.
  claim before store.encode(saved) {
    options.command is :init(_) | :remove(:plan(_, _, _)) | :load(:schedule(_, _))
      or (last store.decode returned was and saved.schedule == was.schedule)
  }

  // Only `load programs` changes a program, and that names each part that it drops.
  claim before store.encode(saved) {
    options.command is :init(_) | :load(:programs(_, _))
      or (last store.decode returned was and identical(saved.catalog, was.catalog))
  }

  // A refused rename saves nothing, and one that's accepted leaves the licenses and programs alone.
  claim before store.encode(saved) {
    if options.command is :rename(_) {
      last changes.rename_channel returned _
        and last store.decode returned was
        and identical(saved, Ledger { ..was, names: saved.names, record: saved.record })
    }
  }

  // The reports take the channels' names from the ledger that was read.
  claim before reports.history(view) {
    last store.load returned current and identical(view.current, current)
  }

  claim before reports.planned(view) {
    last store.load returned current and identical(view.current, current)
  }

  // The reports are made from the right books for the ledger that was read.
  claim before reports.check(view) {
    last store.load returned current
      and identical(view.current, current)
      and current.is_booked_in(view.books)
  }

  claim before reports.remaining(view) {
    last store.load returned current
      and last Ledger.books returned all
      and current.is_booked_in(all)
      and if options.command is :remaining(some(_)) {
        last Names.find returned name
          and identical(view.books.accounts, all.accounts.filter(each => each.0 == name))
          and identical(view.books.pools, all.pools)
      } else {
        identical(view.books, all)
      }
  }

  claim if succeeds and options.command is :check(flags) {
    last store.load returned current
      and last Ledger.books returned books
      and current.is_booked_in(books)
      and last current_time returned now
      and result
        == if books.has_uncovered_plan() {
          1
        } else if flags.strict and current.has_doubtful_plan(books, now) {
          3
        } else {
          0
        }
  }

  path: Path = options.ledger?.path() else "plays.ledger"
  report = match options.command {
    :init(zone) => return finish_change(init(path, zone))
    :load(what) => return finish_change(load(path, what, options))
    :remove(what) => return finish_change(remove(path, what))
    :rename(what) => return finish_change(rename(path, what))
    :check(flags) => return check(read_view(path, options), flags, options)
    :remaining(clip) => reports.remaining(read_view(path, options, clip))
    :license(id) => reports.license(read_view(path, options), id)
    :relicense => reports.relicense(read_view(path, options))
    :history(clip) => reports.history(read_view(path, options, clip))
    :planned(clip) => reports.planned(read_view(path, options, clip))
    :unlisted => reports.unlisted(read_view(path, options))
  }

  show(report, options)
  passed
}

fn main() -> u8 {
  claim after cli.read<Options>(_, _, _, _, _) returned options { run(options) called }
  claim every run returned code { result == code }
  claim run never failed or result == 2

  options = cli.read<Options>("plays") catch e { return cli.report(e) }
  run(options) catch e {
    message = match e {
      Problem(problem) => problem.message
      io.Error(error) => "{error.unquoted()}"
    }

    io.report(refused, "plays: {system.unquoted_line(message)}")
  }
}
