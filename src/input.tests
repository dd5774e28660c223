import random { Rng }
import ./samples { clause, dashes, day, for_convoy, full_license_header, good_for }

// It leaves out cleared_for and counting.
const one_clip_header =
  "license,clip,channels,from,until,plays,free_repeats,repeat_hours,repeat_channel"

fn read_licenses(text: Str) -> List<(Text, License)> {
  var known = Names {}
  licenses([Sheet { name: "in.csv", text }], edit known).map((id, license) => (id, license))
}

fn license_problem(row: Str) -> Text {
  _ = read_licenses("{one_clip_header}\n{row}\n") catch e {
    return e.message.trim_prefix("in.csv: ")
  }

  "accepted"
}

test "a spreadsheet's licenses are read, whatever their case, spaces and other columns" {
  text = "\u{feff}Clip, License ,Notes,Channels,From,Until,Plays,Free repeats,Repeat hours\r\n"
    + "Convoy,A,\"a, b\",ALL,2027-01-01,2027-12-31, 3 ,,\r\n"
    + ",,,,,,,,\r\n"
    + "convoy,B,,Two; One;two,2027-01-01,Perpetual,unlimited,2,24\r\n"
  expect read_licenses(text) == [
    ("A", for_convoy(good_for(3))),
    (
      "B",
      for_convoy(Terms {
        ..good_for(0),
        channels: :only(["One", "Two"]),
        last_day: none,
        plays: :unlimited,
        free_repeats: clause(24, :up_to(2), :same),
      }),
    ),
  ]
}

test "a blank grants nothing" {
  expect license_problem("A,c,,2027-01-01,2027-12-31,3,,,") == "line 2: channels can't be blank"
  expect license_problem("A,c,all,2027-01-01,,3,,,") == "line 2: until can't be blank"
  expect license_problem("A,c,all,2027-01-01,2027-12-31,,,,") == "line 2: plays can't be blank"
  expect license_problem("A,c,all,2027-01-01,2027-12-31,3,,24,")
    == "line 2: free_repeats can't be blank"
  expect license_problem("A,c,all,2027-01-01,2027-12-31,3,1,,")
    == "line 2: repeat_hours can't be blank"
}

test "a mistake in a license is refused with its line" {
  expect license_problem("A,c,all,2027-02-30,2027-12-31,3,,,")
    == `line 2: from must be a date such as 2027-01-31, not "2027-02-30"`
  expect license_problem("A,c,all,2027-02-02,2027-02-01,3,,,") == "line 2: until is before from"
  plays = each("-1", "1.5", "99999999999999999999")
  expect license_problem("A,c,all,2027-01-01,perpetual,{plays},,,")
    == "line 2: plays must be a whole number, or \"unlimited\", not \"{plays}\""
  expect license_problem("A,c,One;all,2027-01-01,perpetual,1,,,")
    == `line 2: channels must be "all", or names with ; between them, not "One;all"`
  expect license_problem("A,c,all,2027-01-01,perpetual,1,1,0,")
    == `line 2: repeat_hours must be a whole number above 0, not "0"`
  expect license_problem("A,c,all,2027-01-01,perpetual,1,1,24,Two")
    == `line 2: repeat_channel must be "same" or "any", not "Two"`
  expect license_problem("A,c,all,2027-01-01,perpetual,1,,,\na,d,all,2027-01-01,perpetual,1,,,")
    == "line 3: the license A has several clips, so each row's counting must be each or shared"
}

// Reads the license A from a file for each row. A row has the cells clip, cleared_for and counting.
fn gathered(rows: [Str], last_terms: Str = "One;Two,2027-01-01,2027-12-31,3,1,24,same") -> License {
  var known = Names {}
  sheets = List.filled_by(rows.size, at => {
    terms = if at == rows.size - 1 { last_terms } else { "two;one,2027-01-01,2027-12-31,3,1,24," }
    Sheet {
      name: "{at}.csv",
      text: "{full_license_header}\n{if at == 0 { "A" } else { "a" }},{rows[at]},{terms}",
    }
  })

  licenses(sheets, edit known)["A"]
}

test "a license's rows are gathered from all the files, in any order" {
  expect gathered(["c,all,each", "d,all,Each"]).clips == Map.of_pairs([("c", :all), ("d", :all)])
  expect gathered(["c,all,each", "d,all,each"]) == gathered(["d,all,each", "c,all,each"])
  expect gathered(["c,all,"]) == gathered(["c,all,each"])
}

test "a license's rows can't differ in any term" {
  terms = each(
    "One,2027-01-01,2027-12-31,3,1,24,same",
    "One;Two,2027-01-02,2027-12-31,3,1,24,same",
    "One;Two,2027-01-01,perpetual,3,1,24,same",
    "One;Two,2027-01-01,2027-12-31,4,1,24,same",
    "One;Two,2027-01-01,2027-12-31,3,2,24,same",
    "One;Two,2027-01-01,2027-12-31,3,1,25,same",
    "One;Two,2027-01-01,2027-12-31,3,1,24,any",
  )
  expect gathered(["c,all,each", "d,all,each"], terms) fails Problem {
    message: "1.csv: line 2: the rows of the license A differ in more than clip and cleared_for",
  }
}

test "a license's rows can't differ in their counting" {
  expect gathered(["c,all,Shared", "d,all,shared"]).terms.counting == :shared
  second = each("d,all,each", "c,Air,each", "c,Air,")
  expect gathered(["c,Sea,shared", second]) fails Problem {
    message: "1.csv: line 2: the rows of the license A differ in more than clip and cleared_for",
  }
}

test "a license with several clips gives its counting in every row" {
  (first, second) = each(("", ""), ("", "each"), ("each", ""), ("shared", ""), ("", "shared"))
  expect gathered(["c,all,{first}", "d,all,{second}"]) fails Problem {
    message: "1.csv: line 2: the license A has several clips, so each row's counting must be each or shared",
  }

  expect gathered(["c,all,pooled"]) fails Problem { .. }
}

test "a license's row can't be repeated" {
  expect gathered(["c,all,each", "C,all,"]) fails Problem {
    message: "1.csv: line 2: the license A lists c twice",
  }

  expect gathered(["c,Sea,", "c,SEA,"]) fails Problem {
    message: "1.csv: line 2: the license A clears c for Sea twice",
  }
}

test "a clip has a row for each program, and one clip needs no counting" {
  expect gathered(["c,Sea,", "c,Air; Land,each"]).clips
    == Map.of_pairs([("c", :only(Set.of(["Sea", "Air; Land"])))])
  expect gathered(["c,Sea,", "c,Air,"]) == gathered(["c,Air,", "c,Sea,"])
  expect gathered(["c,Sea,each", "d,ALL,each"]).clips["d"] == :all
}

test "a clip can't be cleared for a blank, or both for all programs and for a named one" {
  expect gathered(["c, ,"]) fails Problem {
    message: `0.csv: line 2: cleared_for can't be blank, so give the license A a program or "all"`,
  }

  (first, second) = each(("all", "Sea"), ("Sea", "all"))
  expect gathered(["c,{first},", "c,{second},"]) fails Problem {
    message: "1.csv: line 2: the license A clears c both for all programs and for a named one",
  }
}

test "a file that lacks a column is refused" {
  expect read_licenses("license,clip\n") fails Problem {
    message: "in.csv: there's no column named channels",
  }

  expect read_licenses("") fails Problem { message: "in.csv: there's no column named license" }
}

fn read_programs(rows: Str) -> Map<Text, List<Part>> {
  var known = Names {}
  programs([Sheet { name: "in.csv", text: "program,kind,name,from,until\n{rows}" }], edit known)
}

test "a program's rows are gathered, wherever they are" {
  expect read_programs("Sea,clip,c,,2027-01-03\nNews,none,,,\nSEA,Program,news,2027-01-02,\n")
    == Map.of_pairs([
      (
        "Sea",
        [
          Part { kind: :clip, name: "c", last_day: day(2) },
          Part { kind: :program, name: "News", first_day: day(1) },
        ],
      ),
      ("News", []),
    ])
}

test "a mistake in a program is refused" {
  row = each(
    "Sea,film,c,,",
    "Sea,clip,,,",
    "Sea,none,c,,",
    ",clip,c,,",
    "Sea,clip,c,2027-01-02,2027-01-01",
  )
  expect read_programs(row) fails Problem { .. }
}

type Stray = Int where 0 <= it < 4

test "a file reads the same with other columns and blank lines anywhere" (
  columns: List<(u8, Stray)>,
  blank_lines: List<(u8, Stray)>,
) {
  header: List<Text> = one_clip_header.split(',').map(name => copy name)
  row: List<Text> = ["A", "Convoy", "all", "2027-01-01", "2027-12-31", "3", "1", "24", "any"]
  var wide_header = copy header, wide_row = copy row
  for (place, stray) in columns {
    at = Int(place) % (wide_header.size + 1)
    wide_header.insert(at, ["Note", "note", "", "time"][stray])
    wide_row.insert(at, "9")
  }

  var lines: List<Text> = [wide_header.join(","), wide_row.join(",")]
  for (place, stray) in blank_lines {
    lines.insert(Int(place) % (lines.size + 1), ["", " ", ",,", "\u{a0},\t"][stray])
  }

  expect read_licenses(lines.join("\n"))
    == [("A", for_convoy(Terms { ..good_for(3), free_repeats: clause(24, :up_to(1), :any) }))]
}

test "a row with a cell too many or too few is refused" {
  expect read_programs(each("War, Peace,none,,,", "Sea,clip,c")) fails Problem { .. }
}

type FileKind = licenses | programs | log | schedule

// Every column of the file, with a cell that reads differently if the column is missed.
fn FileKind.sample(self) -> List<(Text, Text)> {
  (header, row) = match self {
    :licenses => (full_license_header, "A,Convoy,Sea,shared,One,2027-01-01,2027-12-31,3,1,24,any")
    :programs => ("program,kind,name,from,until", "Sea,clip,Convoy,2027-01-01,2027-12-31")
    :log | :schedule => ("time,channel,program", "2027-01-02 20:00,One,Sea")
  }

  columns = header.split(',').list()
  cells = row.split(',').list()
  List.filled_by(columns.size, at => (copy columns[at], copy cells[at]))
}

type Contents =
  | licenses(Map<Text, License>)
  | programs(Map<Text, List<Part>>)
  | log(List<Set<Showing>>)
  | schedule(Set<Showing>)

fn FileKind.read(self, columns: [(Text, Text)], has_row: Bool = true) -> Contents {
  header = columns.map(((name, _)) => "\"{name}\"").join(",")
  row = if has_row { columns.map(((_, cell)) => cell).join(",") } else { "" }
  sheets = [Sheet { name: "in.csv", text: "{header}\n{row}" }]
  var known = Names {}
  match self {
    :licenses => :licenses(licenses(sheets, edit known))
    :programs => :programs(programs(sheets, edit known))
    :log => :log(logs(sheets, Clocks("UTC"), day(9).start_of_day(), edit known))
    :schedule => :schedule(schedule(sheets, Clocks("UTC"), edit known))
  }
}

// Underscores, spaces, line breaks and invisible marks.
const fillers = "_\u{ff3f} \t\u{a0}\u{202f}\u{3000}\r\n\u{85}\u{2028}\u{ad}\u{200b}\u{200e}\u{feff}"

fn any_filler(edit rng: Rng) -> Text {
  var text = ""
  while rng.below(3) == 0 {
    choices = if rng.below(3) == 0 { dashes.char_list() } else { fillers.char_list() }
    text.push_char(choices[rng.below(choices.size)])
  }

  text
}

fn any_header(column: Str, edit rng: Rng) -> Text {
  var text = any_filler(edit rng)
  for letter in column.replace("_", "").chars {
    text += if rng.below(2) == 0 { "{letter}" } else { "{letter}".upper_ascii() }
    text += any_filler(edit rng)
  }

  text
}

test "every file reads the same, however its headers are spelled" (kind: FileKind, seed: u64) {
  var rng = random.new(seed)
  respelled = kind.sample().map(((column, cell)) => (any_header(column, edit rng), cell))
  expect kind.read(respelled) == kind.read(kind.sample())
}

test "a file with two headers for one of its columns is refused, even if no row reads it" (
  kind: FileKind,
  has_row: Bool,
  seed: u64,
) {
  var rng = random.new(seed)
  for (column, cell) in kind.sample() {
    var columns = kind.sample()
    columns.insert(rng.below(columns.size + 1), (any_header(column, edit rng), cell))
    problem = "in.csv: two columns are named {column}"
    expect kind.read(columns, has_row) fails Problem { message } and message == problem
  }
}

test "any other header is ignored, even twice, or if it's a column of another file" {
  kind = each(FileKind.all)
  own = kind.sample()
  var others: List<Text> = [
    "Note", "note", "cleared", "Clip #", "cleared.for", "times", "from 2", "ñame", "-",
  ]
  for (column, _) in FileKind.all.flat_map(other => other.sample()) {
    if not own.any(((name, _)) => name == column) { others.push(column) }
  }

  strays: List<(Text, Text)> = others.map(name => (name, "9"))
  expect kind.read(strays + own + strays) == kind.read(own)
}
