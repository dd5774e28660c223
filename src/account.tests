import ./license { RepeatClause }
import ./samples { clause, day, at_hour, good_for, grant, limited_grant }

// Lists each entry's license, which is in parentheses for a free repeat, or a dash if it has none.
fn Account.summary(self) -> Text {
  @entries
    .map(entry => match entry.cover {
      :charged(grant_index) => "{@grants[grant_index].id}"
      :free(grant_index, _) => "({@grants[grant_index].id})"
      :uncovered => "-"
    })
    .join(" ")
}

fn Account.enter(edit self, showing: Showing, stage: Stage, take cleared: List<Text> = []) {
  _ = @add(Entry { showing, stage, cleared })
}

fn aired(grants: [Grant], showings: [Showing]) -> Account {
  var account = Account.new(grants)
  for each in showings { account.enter(each, :aired) }
  account
}

test "the license that ends first is used up first" {
  grants = [limited_grant("late", 1), limited_grant("soon", 2, last_day: 30)]
  expect aired(grants, [at_hour(1), at_hour(2), at_hour(3), at_hour(4)]).summary()
    == "soon soon late -"
}

test "a license for other channels or dates is passed over" {
  grants = [
    grant("two", Terms { ..good_for(9, last_day: 1), channels: :only(["Two"]) }),
    grant("february", Terms { ..good_for(9, last_day: 58), first_day: day(31) }),
    limited_grant("year", 9),
  ]
  showings = [at_hour(1), at_hour(2, "Two"), at_hour(48, "Two"), at_hour(800), at_hour(9000)]
  expect aired(grants, showings).summary() == "year two year february -"
}

test "a clip with no license, or no plays, is uncovered" {
  expect aired([], [at_hour(1)]).summary() == "-"
  expect aired([limited_grant("A", 0)], [at_hour(1)]).summary() == "-"
}

test "plans reserve what's left, and spend nothing" {
  var account = aired([limited_grant("A", 3)], [at_hour(1)])
  for hour in 2..5 { account.enter(at_hour(hour), :planned) }
  expect account.summary() == "A A A -"
  expect account.spent == [1] and account.reserved == [2]
}

fn with_repeats(plays: Size, free_repeats: RepeatClause, last_day: Int = 364) -> Grant {
  grant("A", Terms { ..good_for(plays, last_day), free_repeats })
}

test "a free repeat doesn't start another free period" {
  showings = [at_hour(0), at_hour(20), at_hour(24), at_hour(25), at_hour(44), at_hour(50)]
  expect aired([with_repeats(2, clause(24, :unlimited))], showings).summary() == "A (A) (A) A (A) -"
}

test "a period has only so many repeats, and the last play has its repeats too" {
  showings = [at_hour(0), at_hour(1), at_hour(2), at_hour(3), at_hour(4)]
  expect aired([with_repeats(2, clause(24, :up_to(1)))], showings).summary() == "A (A) A (A) -"
}

test "each channel has a period of its own, unless the contract allows any channel" {
  showings = [at_hour(0), at_hour(1, "Two"), at_hour(2), at_hour(3, "Two")]
  expect aired([with_repeats(9, clause(24, :unlimited))], showings).summary() == "A A (A) (A)"
  expect aired([with_repeats(9, clause(24, :unlimited, :any))], showings).summary()
    == "A (A) (A) (A)"
}

test "a repeat after the license has ended isn't free" {
  grants = [with_repeats(9, clause(24, :unlimited), last_day: 0)]
  expect aired(grants, [at_hour(22), at_hour(23), at_hour(24)]).summary() == "A (A) -"
}

test "a license that isn't cleared gives no play and no free repeat, even if it was charged before" {
  named = Grant { ..with_repeats(9, clause(24, :unlimited)), cleared_for: :only(Set.of(["Sea"])) }
  var account = Account.new([named])
  _ = account.add(Entry { showing: at_hour(0), stage: :aired }, on_record: 0)
  account.enter(at_hour(1), :aired, ["A"])
  account.enter(at_hour(2), :aired)
  account.enter(at_hour(3), :planned)
  account.enter(at_hour(4), :planned, ["A"])
  expect account.summary() == "- A - - (A)"
}

test "an uncovered showing starts no free period" {
  grants = [
    grant("A", Terms { ..with_repeats(9, clause(24, :unlimited)).terms, first_day: day(1) }),
  ]
  expect aired(grants, [at_hour(23), at_hour(24)]).summary() == "- A"
}

test "a plan can repeat a transmission, even an old one, but a transmission can't repeat a plan" {
  var account = aired([with_repeats(9, clause(24, :unlimited))], [at_hour(0), at_hour(100)])
  account.enter(at_hour(5), :planned)
  account.enter(at_hour(200), :planned)
  account.enter(at_hour(201), :planned)
  account.enter(at_hour(202), :aired)
  expect account.summary() == "A A (A) A (A) A"
}
