// Which planned showings are still waiting to happen, as far as the log can tell.
import time
import ./showing { Showing }

// Programs seldom start on the dot.
const slack = 15m

// Returns the plans that still reserve plays, in order. The passing of time doesn't end a plan,
// since it may have aired on a day whose log hasn't been loaded. Only the log does, by showing that
// it aired, or that its channel showed other things.
pub fn pending(schedule: Set<Showing>, log: Set<Showing>) -> List<Showing> {
  claim every plan in result { schedule.has(plan) }

  var starts = Map<(Text, Text), Deque<Moment>>()
  var logged = Map<(Text, time.Date), (Moment, Moment)>()
  for aired in log.keys().sorted() {
    starts.get_or_insert((aired.channel, aired.program), Deque()).push_back(aired.at)
    edit span = logged.get_or_insert((aired.channel, aired.date), (aired.at, aired.at))
    span.1 = aired.at
  }

  var waiting = List<Showing>()
  for plan in schedule.keys().sorted() {
    if edit starts.get((plan.channel, plan.program)) is some(times)
        and take_match(edit times, plan.at) {
      continue
    }

    if logged.get((plan.channel, plan.date)) is some((first, last)) and first < plan.at < last {
      continue
    }

    waiting.push(plan)
  }

  waiting
}

// Removes the transmission that carried out a plan, so that it can't carry out a second one too.
fn take_match(edit times: Deque<Moment>, planned: Moment) -> Bool {
  while times.first() is some(aired) and aired <= planned + slack {
    _ = times.pop_front()
    if aired >= planned - slack { return true }
  }

  false
}
