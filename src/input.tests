import ./samples { clause, day, for_convoy, good_for }

const license_header =
  "license,clip,channels,from,until,plays,free_repeats,repeat_hours,repeat_channel"

fn read_licenses(text: Str) -> List<(Text, License)> {
  var known = Names {}
  licenses([Sheet { name: "in.csv", text }], edit known).map((id, license) => (id, license))
}

fn license_problem(row: Str) -> Text {
  _ = read_licenses("{license_header}\n{row}\n") catch e {
    return e.message.trim_prefix("in.csv: ")
  }

  "accepted"
}

test "a spreadsheet's licenses are read, whatever their case, spaces and other columns" {
  text = "\u{feff}Clip, License ,Notes,Channels,From,Until,Plays,Free repeats,Repeat hours\r\n"
    + "Convoy,A,\"a, b\",ALL,2027-01-01,2027-12-31, 3 ,,\r\n"
    + ",,,,,,,,\r\n"
    + "convoy,B,,Two; One;two,2027-01-01,Perpetual,unlimited,2,24\r\n"
  expect read_licenses(text) == [
    ("A", for_convoy(good_for(3))),
    (
      "B",
      for_convoy(Terms {
        ..good_for(0),
        channels: :only(["One", "Two"]),
        last_day: none,
        plays: :unlimited,
        free_repeats: clause(24, :up_to(2), :same),
      }),
    ),
  ]
}

test "other columns are ignored even if two have the same name" {
  text = "Note,{license_header},note\nx,A,Convoy,all,2027-01-01,2027-12-31,3,,,,y\n"
  expect read_licenses(text) == [("A", for_convoy(good_for(3)))]
}

test "a blank grants nothing" {
  expect license_problem("A,c,,2027-01-01,2027-12-31,3,,,") == "line 2: channels can't be blank"
  expect license_problem("A,c,all,2027-01-01,,3,,,") == "line 2: until can't be blank"
  expect license_problem("A,c,all,2027-01-01,2027-12-31,,,,") == "line 2: plays can't be blank"
  expect license_problem("A,c,all,2027-01-01,2027-12-31,3,,24,")
    == "line 2: free_repeats can't be blank"
  expect license_problem("A,c,all,2027-01-01,2027-12-31,3,1,,")
    == "line 2: repeat_hours can't be blank"
}

test "a mistake in a license is refused with its line" {
  expect license_problem("A,c,all,2027-02-30,2027-12-31,3,,,")
    == `line 2: from must be a date such as 2027-01-31, not "2027-02-30"`
  expect license_problem("A,c,all,2027-02-02,2027-02-01,3,,,") == "line 2: until is before from"
  plays = each("-1", "1.5", "99999999999999999999")
  expect license_problem("A,c,all,2027-01-01,perpetual,{plays},,,")
    == "line 2: plays must be a whole number, or \"unlimited\", not \"{plays}\""
  expect license_problem("A,c,One;all,2027-01-01,perpetual,1,,,")
    == `line 2: channels must be "all", or names with ; between them, not "One;all"`
  expect license_problem("A,c,all,2027-01-01,perpetual,1,1,0,")
    == `line 2: repeat_hours must be a whole number above 0, not "0"`
  expect license_problem("A,c,all,2027-01-01,perpetual,1,1,24,Two")
    == `line 2: repeat_channel must be "same" or "any", not "Two"`
  expect license_problem("A,c,all,2027-01-01,perpetual,1,,,\na,d,all,2027-01-01,perpetual,1,,,")
    == "line 3: the license A has several clips, so each row's counting must be each or shared"
}

// Reads the license A from a file for each row. A row has the cells clip, cleared_for and counting.
fn gathered(rows: [Str], last_terms: Str = "One;Two,2027-01-01,2027-12-31,3,1,24,same") -> License {
  var known = Names {}
  sheets = List.filled_by(rows.size, at => {
    terms = if at == rows.size - 1 { last_terms } else { "two;one,2027-01-01,2027-12-31,3,1,24," }
    header = "license,clip,cleared_for,counting,{license_header.trim_prefix("license,clip,")}"
    Sheet {
      name: "{at}.csv",
      text: "{header}\n{if at == 0 { "A" } else { "a" }},{rows[at]},{terms}",
    }
  })

  licenses(sheets, edit known)["A"]
}

test "a license's rows are gathered from all the files, in any order" {
  expect gathered(["c,all,each", "d,all,Each"]).clips == Map.of_pairs([("c", :all), ("d", :all)])
  expect gathered(["c,all,each", "d,all,each"]) == gathered(["d,all,each", "c,all,each"])
  expect gathered(["c,all,"]) == gathered(["c,all,each"])
}

test "a license's rows can't differ in any term" {
  terms = each(
    "One,2027-01-01,2027-12-31,3,1,24,same",
    "One;Two,2027-01-02,2027-12-31,3,1,24,same",
    "One;Two,2027-01-01,perpetual,3,1,24,same",
    "One;Two,2027-01-01,2027-12-31,4,1,24,same",
    "One;Two,2027-01-01,2027-12-31,3,2,24,same",
    "One;Two,2027-01-01,2027-12-31,3,1,25,same",
    "One;Two,2027-01-01,2027-12-31,3,1,24,any",
  )
  expect gathered(["c,all,each", "d,all,each"], terms) fails Problem {
    message: "1.csv: line 2: the rows of the license A differ in more than clip and cleared_for",
  }
}

test "a license's rows can't differ in their counting" {
  expect gathered(["c,all,Shared", "d,all,shared"]).terms.counting == :shared
  second = each("d,all,each", "c,Air,each", "c,Air,")
  expect gathered(["c,Sea,shared", second]) fails Problem {
    message: "1.csv: line 2: the rows of the license A differ in more than clip and cleared_for",
  }
}

test "a license with several clips gives its counting in every row" {
  (first, second) = each(("", ""), ("", "each"), ("each", ""), ("shared", ""), ("", "shared"))
  expect gathered(["c,all,{first}", "d,all,{second}"]) fails Problem {
    message: "1.csv: line 2: the license A has several clips, so each row's counting must be each or shared",
  }

  expect gathered(["c,all,pooled"]) fails Problem { .. }
}

test "a license's row can't be repeated" {
  expect gathered(["c,all,each", "C,all,"]) fails Problem {
    message: "1.csv: line 2: the license A lists c twice",
  }

  expect gathered(["c,Sea,", "c,SEA,"]) fails Problem {
    message: "1.csv: line 2: the license A clears c for Sea twice",
  }
}

test "a clip has a row for each program, and one clip needs no counting" {
  expect gathered(["c,Sea,", "c,Air; Land,each"]).clips
    == Map.of_pairs([("c", :only(Set.of(["Sea", "Air; Land"])))])
  expect gathered(["c,Sea,", "c,Air,"]) == gathered(["c,Air,", "c,Sea,"])
  expect gathered(["c,Sea,each", "d,ALL,each"]).clips["d"] == :all
}

test "a clip can't be cleared for a blank, or both for all programs and for a named one" {
  expect gathered(["c, ,"]) fails Problem {
    message: `0.csv: line 2: cleared_for can't be blank, so give the license A a program or "all"`,
  }

  (first, second) = each(("all", "Sea"), ("Sea", "all"))
  expect gathered(["c,{first},", "c,{second},"]) fails Problem {
    message: "1.csv: line 2: the license A clears c both for all programs and for a named one",
  }
}

test "a file that lacks a column is refused" {
  expect read_licenses("license,clip\n") fails Problem {
    message: "in.csv: there's no column named channels",
  }

  expect read_licenses("") fails Problem { message: "in.csv: there's no column named license" }
}

fn read_programs(rows: Str) -> Map<Text, List<Part>> {
  var known = Names {}
  programs([Sheet { name: "in.csv", text: "program,kind,name,from,until\n{rows}" }], edit known)
}

test "a program's rows are gathered, wherever they are" {
  expect read_programs("Sea,clip,c,,2027-01-03\nNews,none,,,\nSEA,Program,news,2027-01-02,\n")
    == Map.of_pairs([
      (
        "Sea",
        [
          Part { kind: :clip, name: "c", last_day: day(2) },
          Part { kind: :program, name: "News", first_day: day(1) },
        ],
      ),
      ("News", []),
    ])
}

test "a mistake in a program is refused" {
  row = each(
    "Sea,film,c,,",
    "Sea,clip,,,",
    "Sea,none,c,,",
    ",clip,c,,",
    "Sea,clip,c,2027-01-02,2027-01-01",
  )
  expect read_programs(row) fails Problem { .. }
}

type Stray = Int where 0 <= it < 4

test "a file reads the same with other columns and blank lines anywhere" (
  columns: List<(u8, Stray)>,
  blank_lines: List<(u8, Stray)>,
) {
  header: List<Text> = license_header.split(',').map(name => copy name)
  row: List<Text> = ["A", "Convoy", "all", "2027-01-01", "2027-12-31", "3", "1", "24", "any"]
  var wide_header = copy header, wide_row = copy row
  for (place, stray) in columns {
    at = Int(place) % (wide_header.size + 1)
    wide_header.insert(at, ["Note", "note", "", "time"][stray])
    wide_row.insert(at, "9")
  }

  var lines: List<Text> = [wide_header.join(","), wide_row.join(",")]
  for (place, stray) in blank_lines {
    lines.insert(Int(place) % (lines.size + 1), ["", " ", ",,", "\u{a0},\t"][stray])
  }

  expect read_licenses(lines.join("\n"))
    == [("A", for_convoy(Terms { ..good_for(3), free_repeats: clause(24, :up_to(1), :any) }))]
}

test "a column that's read can't be there twice" {
  name = license_header.split(',').list()[each(0..9)]
  text = "{license_header},{name.upper_ascii()}\nA,c,all,2027-01-01,perpetual,1,1,24,any,1\n"
  expect read_licenses(text) fails Problem { .. }
}

test "a row with a cell too many or too few is refused" {
  expect read_programs(each("War, Peace,none,,,", "Sea,clip,c")) fails Problem { .. }
}
