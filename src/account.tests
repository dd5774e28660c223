import ./samples { day, license, showing }

// Lists each entry's license, or a dash if it's uncovered.
fn Account.summary(self) -> Text {
  @entries
    .map(entry => match entry.cover {
      :charged(charged) => "{@licenses[charged].id}"
      :uncovered => "-"
    })
    .join(" ")
}

fn aired(licenses: [License], showings: [Showing]) -> Account {
  var account = Account.new(licenses)
  for each in showings { account.add(each, :aired) }
  account
}

test "the license that ends first is used up first" {
  licenses = [license("late", 1), license("soon", 2, last_day: 30)]
  expect aired(licenses, [showing(1), showing(2), showing(3), showing(4)]).summary()
    == "soon soon late -"
}

test "a license for other channels or dates is passed over" {
  licenses = [
    License { ..license("two", 9, last_day: 1), channels: :only(["Two"]) },
    License { ..license("february", 9, last_day: 58), first_day: day(31) },
    license("year", 9),
  ]
  showings = [showing(1), showing(2, "Two"), showing(48, "Two"), showing(800), showing(9000)]
  expect aired(licenses, showings).summary() == "year two year february -"
}

test "a clip with no license, or no plays, is uncovered" {
  expect aired([], [showing(1)]).summary() == "-"
  expect aired([license("A", 0)], [showing(1)]).summary() == "-"
}

test "plans reserve what's left, and spend nothing" {
  var account = aired([license("A", 3)], [showing(1)])
  for hour in 2..5 { account.add(showing(hour), :planned) }
  expect account.summary() == "A A A -"
  expect account.spent == [1] and account.reserved == [2]
}
