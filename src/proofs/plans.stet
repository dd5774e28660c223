part of plans

// Each queue has transmissions of its own channel and program, from among these, in order.
spec fn are_queued(queues: Queues, among: [Showing]) -> Bool {
  every key, queue in queues {
    is_in_order(queue.items())
      and every aired in queue { among.has(aired) and (aired.channel, aired.program) == key }
  }
}

spec fn is_queued(aired: Showing, queues: Queues) -> Bool {
  queues.get((aired.channel, aired.program)) is some(queue) and queue.has(aired)
}

// A transmission is in its queue until it carries out a plan, or is too old for the plans to come.
spec fn holds_the_rest(
  queues: Queues,
  carried_out: Pairs,
  log: Set<Showing>,
  done: [Showing],
) -> Bool {
  (every _, queue in queues {
    every aired in queue { not carried_out.has(aired) }
  })
    and every aired in log {
      is_queued(aired, queues)
        or carried_out.has(aired)
        or (done.last() is some(plan) and plan.at - aired.at > 15m)
    }
}

// `explains` stays true as each plan is decided, in any of the three ways.
proof fn carry_out(
  carried_out: Pairs,
  waiting: [Showing],
  done: [Showing],
  log: Set<Showing>,
  plan: Showing,
  aired: Showing,
) {
  require explains(carried_out, waiting, done, log), not done.has(plan)
  require log.has(aired), fits(aired, plan), not carried_out.has(aired)
  claim explains(carried_out.with_entry(aired, plan), waiting, done + [plan], log)
}

proof fn pass_over(
  carried_out: Pairs,
  waiting: [Showing],
  done: [Showing],
  log: Set<Showing>,
  plan: Showing,
) {
  require explains(carried_out, waiting, done, log), is_passed_over(plan, log)
  claim explains(carried_out, waiting, done + [plan], log)
}

proof fn keep_waiting(
  carried_out: Pairs,
  waiting: [Showing],
  done: [Showing],
  log: Set<Showing>,
  plan: Showing,
) {
  require explains(carried_out, waiting, done, log), not is_passed_over(plan, log)
  require every earlier in done { earlier < plan }
  require every aired in log {
    if fits(aired, plan) { carried_out.has(aired) }
  }

  claim explains(carried_out, waiting + [plan], done + [plan], log)
}

proof fn later_plans_wait(
  carried_out: Pairs,
  waiting: [Showing],
  plans: [Showing],
  log: Set<Showing>,
) {
  require explains(carried_out, waiting, plans, log)
  claim is_in_order(waiting) and every plan in waiting { plans.has(plan) }
  claim every plan in plans {
    if every aired in log { plan.at - aired.at > 15m } { waiting.has(plan) }
  }

  claim every plan in plans {
    if is_deep_in_hole(plan, log) { waiting.has(plan) }
  }
}

proof fn same_schedule(
  carried_out: Pairs,
  waiting: [Showing],
  plans: [Showing],
  schedule: Set<Showing>,
  log: Set<Showing>,
) {
  require explains(carried_out, waiting, plans, log)
  require every plan: Showing { plans.has(plan) == schedule.has(plan) }
  claim are_pending(waiting, schedule, log)
}

pub proof fn reruns_are_pending(waiting: [Showing], schedule: Set<Showing>, log: Set<Showing>) {
  require are_pending(waiting, schedule, log)
  claim every plan in schedule {
    if every aired in log { plan.at - aired.at > 15m } { waiting.has(plan) }
  }
}
