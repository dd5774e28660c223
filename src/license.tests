import ./samples { clause, day, license, showing }

test "a license includes its first and last days" {
  week = license("A", 1, last_day: 6)
  expect not week.permits(showing(-1)) and week.permits(showing(0))
  expect week.permits(showing(7 * 24 - 1)) and not week.permits(showing(7 * 24))
  expect License { ..week, last_day: none }.permits(showing(7000 * 365 * 24))
}

test "a license is only good on its channels" {
  narrow = License { ..license("A", 1), channels: :only(["One", "Two"]) }
  expect narrow.permits(showing(0, "Two")) and not narrow.permits(showing(0, "Three"))
}

test "a free period includes its last instant, but not a simulcast" {
  anywhere = clause(24, :unlimited, :any)
  expect anywhere.reaches(showing(10), showing(34, "Two"))
  expect not anywhere.reaches(showing(10), Showing { ..showing(34), at: showing(34).at + 1s })
  expect not anywhere.reaches(showing(10), showing(10, "Two"))
  expect not anywhere.reaches(showing(10), showing(9))
  expect not clause(24, :unlimited, :same).reaches(showing(10), showing(11, "Two"))
}

test "licenses are charged by their end, then unlimited first, then narrowest first" {
  licenses = [
    License { ..license("perpetual", 1), last_day: none },
    license("wide b", 1),
    license("wide a", 1),
    License { ..license("narrow", 1), channels: :only(["One"]) },
    License { ..license("unlimited", 1), plays: :unlimited },
    License { ..license("soon", 1), last_day: day(5) },
  ]
  expect licenses.sorted_by(each => each.charging_order()).map(each => each.id).join(", ")
    == "soon, unlimited, narrow, wide a, wide b, perpetual"
}
