import ./samples { day }

test "a time is on the broadcaster's clocks, unless it has an offset" {
  london = Clocks("Europe/London")
  expect london.read("2027-07-01 00:30") == london.read("2027-06-30T23:30:00.4Z")
  expect "{london.date(london.read("2027-06-30T23:30Z"))}" == "2027-07-01"
}

test "a day with a change of the clocks isn't 24 hours" {
  london = Clocks("Europe/London")
  expect london.read("2027-10-31 20:00") - london.read("2027-10-30 20:00") == 25h
}

test "a time reads back as it's printed" {
  london = Clocks("Europe/London")
  text =
    each("2027-07-01 20:00", "2027-07-01 20:00:05", "2027-10-31 01:30+01:00", "9999-12-31 23:59")
  expect london.text(london.read(text)) == text
}

test "a time that's unclear is refused" {
  london = Clocks("Europe/London")
  expect london.read("2027-10-31 01:30") fails Problem {
    message: "2027-10-31 01:30 happens twice, since the clocks go back, so write 2027-10-31 01:30+01:00 or 2027-10-31 01:30+00:00",
  }

  expect london.read(each("2027-03-28 01:30", "2027-03-28", "28/03/2027 20:00", "")) fails Problem {
    ..,
  }

  expect Clocks("London") fails Problem { .. }
}

const zones: List<Text> = [
  "Europe/London", "America/New_York", "America/St_Johns", "Pacific/Honolulu", "Asia/Tokyo",
]

type Day = Int where 0 <= it < 365
type HalfHour = Int where 0 <= it < 48

fn clock_face(half_hour: HalfHour, colon: Str = ":") -> Text {
  "{(half_hour / 2).zero_pad(2)}{colon}{(half_hour % 2 * 30).zero_pad(2)}"
}

test "a slot that's written with its end is read as its start, or refused" (
  number: Day,
  start: HalfHour,
) {
  for name in zones {
    local = Clocks(name)
    began = "{day(number)} {clock_face(start)}"
    for end in 0..48 {
      for dash in ["-", " -", " - ", "–", "/"] {
        for ended in [clock_face(end), clock_face(end, colon: ""), (end / 2).zero_pad(2)] {
          at = local.read("{began}{dash}{ended}") catch _ { continue }
          expect local.text(at).starts_with(began)
        }
      }
    }
  }
}

test "a time that can only have an offset is read in any zone" (number: Day, start: HalfHour) {
  at = day(number).start_of_day() + 30m * Int(start)
  (date, face) = (day(number), clock_face(start))
  for name in zones {
    local = Clocks(name)
    expect local.read("{date}T{face}-05:00") == at + 5h
    expect local.read("{date} {face}:00-05:00") == at + 5h
    expect local.read("{date} {face}+05:00") == at - 5h
    expect local.read("{date} {face}Z") == at
    expect local.read(local.zone.format("%F %H:%M%:z", at)) == at
  }
}
