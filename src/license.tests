import ./samples { clause, day, at_hour, good_for, grant, limited_grant }

test "a license includes its first and last days" {
  week = good_for(1, last_day: 6)
  expect not week.permits(at_hour(-1)) and week.permits(at_hour(0))
  expect week.permits(at_hour(7 * 24 - 1)) and not week.permits(at_hour(7 * 24))
  expect Terms { ..week, last_day: none }.permits(at_hour(7000 * 365 * 24))
}

test "a license is only good on its channels" {
  narrow = Terms { ..good_for(1), channels: :only(["One", "Two"]) }
  expect narrow.permits(at_hour(0, "Two")) and not narrow.permits(at_hour(0, "Three"))
}

test "a free period includes its last instant, but not a simulcast" {
  anywhere = clause(24, :unlimited, :any)
  expect anywhere.reaches(at_hour(10), at_hour(34, "Two"))
  expect not anywhere.reaches(at_hour(10), Showing { ..at_hour(34), at: at_hour(34).at + 1s })
  expect not anywhere.reaches(at_hour(10), at_hour(10, "Two"))
  expect not anywhere.reaches(at_hour(10), at_hour(9))
  expect not clause(24, :unlimited, :same).reaches(at_hour(10), at_hour(11, "Two"))
}

test "licenses are charged by their end, then unlimited, named and narrowest first" {
  grants = [
    grant("perpetual", Terms { ..good_for(1), last_day: none }),
    limited_grant("wide b", 1),
    Grant { ..limited_grant("x named", 1), cleared_for: :only(Set.of(["Sea Wars"])) },
    limited_grant("wide a", 1),
    grant("narrow", Terms { ..good_for(1), channels: :only(["One"]) }),
    grant("unlimited", Terms { ..good_for(1), plays: :unlimited }),
    grant("soon", Terms { ..good_for(1), last_day: day(5) }),
  ]
  expect grants.sorted_by(each => each.charging_order()).map(each => each.id).join(", ")
    == "soon, unlimited, x named, narrow, wide a, wide b, perpetual"
}
