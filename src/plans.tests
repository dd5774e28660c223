import time
import ./samples { at_hour }

fn shifted(plan: Showing, by: Duration) -> Showing {
  Showing { ..plan, at: plan.at + by, date: time.date(plan.at + by) }
}

fn still_planned(schedule: [Showing], log: [Showing]) -> List<Showing> {
  pending(Set.of(schedule), Set.of(log))
}

test "a plan ends when it airs, up to a quarter of an hour early or late" {
  plan = at_hour(20)
  expect still_planned([plan], [shifted(plan, each(0s - 15m, 0s, 15m))]).is_empty()
  expect still_planned([plan], [shifted(plan, each(0s - 16m, 16m))]) == [plan]
}

test "one transmission carries out only one plan" {
  second = shifted(at_hour(20), 10m)
  expect still_planned([second, at_hour(20)], [at_hour(20)]) == [second]
}

test "a plan ends when the log has other programs before and after it" {
  log = [at_hour(21, program: "News"), at_hour(19, program: "News")]
  expect still_planned([at_hour(18), at_hour(20), at_hour(22)], log) == [at_hour(18), at_hour(22)]
}

// Steps of an hour and a half, with or without a second more, so that gaps are often near six
// hours.
type Steps = Int where -5 <= it <= 5

test "other programs end a plan just when it's in a gap of six hours or less, at any time of day" (
  hour: u8,
  others: List<(Steps, Bool)>,
) {
  plan = at_hour(hour)
  offsets = others.map(((steps, is_late)) => 90m * steps + if is_late { 1s } else { 0s })
  log = offsets.map(offset => shifted(at_hour(hour, program: "News"), offset))
  is_ended = offsets.filter(offset => offset < 0s).max() is some(before)
    and offsets.filter(offset => offset > 0s).min() is some(after)
    and after - before <= 6h
  expect still_planned([plan], log).is_empty() == is_ended
}

test "a plan outlasts the logs of other days and other channels" {
  log = [at_hour(20), at_hour(68), at_hour(43, "Two"), at_hour(44, "Two"), at_hour(45, "Two")]
  expect still_planned([at_hour(44)], log) == [at_hour(44)]
}

test "a transmission at a plan's very time isn't on both sides of it" {
  expect still_planned([at_hour(20)], [at_hour(20, program: "News")]) == [at_hour(20)]

  // Nor does it end that plan once it has carried out an earlier one.
  second = shifted(at_hour(20), 10m)
  expect still_planned([at_hour(20), second], [second]) == [second]
}
