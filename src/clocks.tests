test "a time is on the broadcaster's clocks, unless it has an offset" {
  london = Clocks("Europe/London")
  expect london.read("2027-07-01 00:30") == london.read("2027-06-30T23:30:00.4Z")
  expect "{london.date(london.read("2027-06-30T23:30Z"))}" == "2027-07-01"
}

test "a day with a change of the clocks isn't 24 hours" {
  london = Clocks("Europe/London")
  expect london.read("2027-10-31 20:00") - london.read("2027-10-30 20:00") == 25h
}

test "a time reads back as it's printed" {
  london = Clocks("Europe/London")
  text =
    each("2027-07-01 20:00", "2027-07-01 20:00:05", "2027-10-31 01:30+01:00", "9999-12-31 23:59")
  expect london.text(london.read(text)) == text
}

test "a time that's unclear is refused" {
  london = Clocks("Europe/London")
  expect london.read("2027-10-31 01:30") fails Problem {
    message: "2027-10-31 01:30 happens twice, since the clocks go back, so write 2027-10-31 01:30+01:00 or 2027-10-31 01:30+00:00",
  }

  expect london.read(each("2027-03-28 01:30", "2027-03-28", "28/03/2027 20:00", "")) fails Problem {
    ..,
  }

  expect Clocks("London") fails Problem { .. }
}
