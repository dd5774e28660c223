// Which planned showings are still waiting to happen, as far as the log can tell.
import ./showing { Showing, in_order, is_in_order }

part proofs/plans

// Programs seldom start on the dot.
const slack = 15m

// A longer gap between two transmissions is a hole in the log, in which anything may have aired.
const longest_gap = 6h

// Whether the transmission could be the one that was planned.
spec fn fits(aired: Showing, plan: Showing) -> Bool {
  aired.channel == plan.channel
    and aired.program == plan.program
    and aired.at - plan.at <= 15m
    and plan.at - aired.at <= 15m
}

// Whether the plan's channel has transmissions on both sides of it, at most six hours apart.
spec fn is_passed_over(plan: Showing, log: Set<Showing>) -> Bool {
  any earlier in log {
    any later in log {
      earlier.channel == plan.channel
        and later.channel == plan.channel
        and earlier.at < plan.at < later.at
        and later.at - earlier.at <= 6h
    }
  }
}

spec fn is_deep_in_hole(plan: Showing, log: Set<Showing>) -> Bool {
  every aired in log {
    aired.channel != plan.channel or aired.at - plan.at > 3h or plan.at - aired.at > 3h
  }
}

// Transmissions, each with the plan that it carried out.
type Pairs = SpecMap<Showing, Showing>

spec fn is_one_to_one(pairs: Pairs) -> Bool {
  every a, for_a in pairs {
    every b, for_b in pairs {
      if for_a == for_b { a == b }
    }
  }
}

// A plan waits unless it was passed over, or a transmission of its own carried it out. If it waits,
// each transmission that fits it went to an earlier plan.
spec fn explains(
  carried_out: Pairs,
  waiting: [Showing],
  plans: [Showing],
  log: Set<Showing>,
) -> Bool {
  opaque
  is_in_order(waiting)
    and is_one_to_one(carried_out)
    and (every aired, plan in carried_out {
      log.has(aired) and plans.has(plan) and fits(aired, plan) and not waiting.has(plan)
    })
    and (every plan in plans {
      waiting.has(plan)
        or is_passed_over(plan, log)
        or any aired in log { carried_out.get(aired) == plan }
    })
    and every plan in waiting {
      plans.has(plan) and not is_passed_over(plan, log) and every aired in log {
        if fits(aired, plan) { carried_out.get(aired) is some(other) and other < plan }
      }
    }
}

pub spec fn are_pending(waiting: [Showing], schedule: Set<Showing>, log: Set<Showing>) -> Bool {
  opaque
  any carried_out: Pairs { explains(carried_out, waiting, schedule.keys(), log) }
}

// Returns the plans that still reserve plays, in order. The passing of time doesn't end a plan,
// since it may have aired on a day whose log hasn't been loaded. Only the log does, by showing that
// it aired, or that its channel showed other things.
pub fn pending(schedule: Set<Showing>, log: Set<Showing>) -> List<Showing> {
  claim are_pending(result, schedule, log)
  claim is_in_order(result) and every plan in result { schedule.has(plan) }

  // A rerun that's still to come is never dropped.
  claim every plan in schedule {
    if every aired in log { plan.at - aired.at > 15m } { result.has(plan) }
  }

  // Nor is a plan that may have aired in the middle of a long hole in its channel's log.
  claim every plan in schedule {
    if is_deep_in_hole(plan, log) { result.has(plan) }
  }

  sorted = in_order(log)
  logged = by_channel(sorted)
  var unmatched = by_channel_and_program(sorted)
  var waiting = List<Showing>()
  spec var carried_out = SpecMap<Showing, Showing>()
  plans = in_order(schedule)
  for at, plan in plans {
    invariant explains(carried_out, waiting, plans[..at], log)
    invariant are_queued(unmatched, sorted)
    invariant holds_the_rest(unmatched, carried_out, log, plans[..at])

    if edit unmatched.get((plan.channel, plan.program)) is some(queue)
        and take_match(edit queue, plan.at) is some(aired) {
      proof carry_out(carried_out, waiting, plans[..at], log, plan, aired)
      spec carried_out = carried_out.with_entry(aired, plan)
      continue
    }

    if logged.get(plan.channel) is some(on_channel) and is_enclosed(plan, on_channel) {
      proof pass_over(carried_out, waiting, plans[..at], log, plan)
      continue
    }

    proof keep_waiting(carried_out, waiting, plans[..at], log, plan)
    waiting.push(plan)
  }

  proof later_plans_wait(carried_out, waiting, plans, log)
  proof same_schedule(carried_out, waiting, plans, schedule, log)
  waiting
}

// Whether the nearest transmissions before and after the plan leave no hole between them.
fn is_enclosed(plan: Showing, on_channel: [Showing]) -> Bool {
  proved require is_in_order(on_channel)
  claim result == any earlier in on_channel {
    any later in on_channel {
      earlier.at < plan.at < later.at and later.at - earlier.at <= 6h
    }
  }

  before = on_channel.partition_point(aired => aired.at < plan.at) - 1
  after = on_channel.partition_point(aired => aired.at <= plan.at)
  before >= 0
    and after < on_channel.size
    and on_channel[after].at - on_channel[before].at <= longest_gap
}

fn by_channel(sorted: [Showing]) -> Map<Text, List<Showing>> {
  proved require is_in_order(sorted)
  claim every aired in sorted { result.get(aired.channel) is some(own) and own.has(aired) }
  claim every channel, own in result {
    is_in_order(own) and every aired in own { sorted.has(aired) and aired.channel == channel }
  }

  sorted.group_by(aired => aired.channel)
}

type Queues = Map<(Text, Text), Deque<Showing>>

fn by_channel_and_program(sorted: [Showing]) -> Queues {
  proved require is_in_order(sorted)
  claim are_queued(result, sorted) and every aired in sorted { is_queued(aired, result) }

  var queues: Queues = Map()
  for at, aired in sorted {
    invariant are_queued(queues, sorted[..at])
    invariant every each in sorted[..at] { is_queued(each, queues) }

    queues.get_or_insert((aired.channel, aired.program), Deque()).push_back(aired)
  }

  queues
}

// Removes the transmission that carried out a plan, so that it can't carry out a second one too.
fn take_match(edit queue: Deque<Showing>, planned: Moment) -> Showing? {
  proved require is_in_order(queue.items())
  claim is_in_order(queue.items())
  claim every aired in queue { (old queue).has(aired) }
  claim every aired in old queue {
    queue.has(aired) or result == aired or planned - aired.at > 15m
  }

  claim if result is some(aired) {
    (old queue).has(aired)
      and not queue.has(aired)
      and aired.at - planned <= 15m
      and planned - aired.at <= 15m
  } else {
    every aired in queue { aired.at - planned > 15m }
  }

  while queue.first() is some(next) and next.at - planned <= slack {
    aired = queue.remove(0)
    if planned - aired.at <= slack { return aired }
  }

  none
}
