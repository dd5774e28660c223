// A slow model of the charging rule alone, and the tests that compare a Ledger with it. It's
// written from the spec's words, and shares no code with the program or with librarian.tests, which
// models whole commands. Its worlds are small, so that licenses and free periods often compete, and
// they're generated values, so that a failure shrinks to a few licenses and showings.
import ./catalog { Part }
import ./ledger { Ledger, outcome }
import ./license { License, RepeatClause, Terms }
import ./samples { at_hour, day }

type Few = Int where 0 <= it <= 3
type Pick = Int where 0 <= it <= 1
type Quarter = Int where 0 <= it <= 15  // Four days, in steps of six hours.

data Repeats { quarters: Few, count: Few?, on_any_channel: Bool }

data Deal {
  clip: Pick?,    // It's none for both.
  program: Few?,  // What it's cleared for, or none for all.
  is_shared: Bool,
  channel: Pick?,
  first_day: Pick,
  last_day: Few?,
  plays: Few?,
  repeats: Repeats?,
}

data Slot { quarter: Quarter, channel: Pick, program: Few }

// Programs 0 and 1 each have the clip with their number, 2 is made from both, and 3 from 2 and 0.
fn has_clip(program: Int, clip: Int) -> Bool { program >= 2 or program == clip }

// Program 3 gets clip 0 both through program 2 and around it.
fn is_cleared(named: Int, shown: Int, clip: Int) -> Bool {
  named == shown or named == clip or (named, shown, clip) == (2, 3, 1)
}

fn allows(deal: Deal, slot: Slot, clip: Int) -> Bool {
  (deal.clip else clip) == clip
    and is_cleared(deal.program else slot.program, slot.program, clip)
    and deal.first_day <= slot.quarter / 4 <= (deal.last_day else 99)
    and (deal.channel else slot.channel) == slot.channel
}

data Charge { deal: Int, slot: Slot, clip: Int, repeats: Int = 0 }

fn cover(deals: [Deal], slot: Slot, clip: Int, edit charges: List<Charge>) -> Text {
  for edit charge in charges {
    terms = deals[charge.deal].repeats else continue
    if charge.clip == clip
        and allows(deals[charge.deal], slot, clip)
        and 0 < slot.quarter - charge.slot.quarter <= terms.quarters + 1
        and (terms.on_any_channel or slot.channel == charge.slot.channel)
        and charge.repeats < (terms.count else 999) {
      charge.repeats += 1
      return "free {charge.deal.zero_pad(3)}"
    }
  }

  var suitable = List<(Int, Bool, Bool, Bool, Int)>()
  for at, deal in deals {
    rivals = charges.filter(
      each => each.deal == at and each.slot != slot and (deal.is_shared or each.clip == clip)
    )
    if allows(deal, slot, clip)
        and Set.of(rivals.map(each => each.slot)).size < (deal.plays else 999) {
      suitable.push(
        (
          deal.last_day else 99,
          deal.plays is not none,
          deal.program is none,
          deal.channel is none,
          at,
        )
      )
    }
  }

  (_, _, _, _, deal) = suitable.min() else return "uncovered"
  charges.push(Charge { deal, slot, clip })
  "charged {deal.zero_pad(3)}"
}

// Returns what covers each of the clip's showings, which have to be in order.
fn model(deals: [Deal], slots: [Slot], wanted: Int) -> List<Text> {
  var charges = List<Charge>(), found = List<Text>()
  for slot in slots {
    for clip in reverse 0..2 {
      if not has_clip(slot.program, clip) { continue }
      covered = cover(deals, slot, clip, edit charges)
      if clip == wanted { found.push(covered) }
    }
  }

  found
}

fn in_order(slots: [Slot]) -> List<Slot> {
  Set.of(slots).keys().sorted_by(slot => (slot.quarter, slot.channel, slot.program))
}

fn ledger_of(deals: [Deal]) -> Ledger {
  var real = Ledger {}
  for clip in 0..2 {
    real.catalog.programs["{clip}"] = [Part { kind: :clip, name: "{clip}" }]
  }

  real.catalog.programs["2"] = [
    Part { kind: :program, name: "0" },
    Part { kind: :program, name: "1" },
  ]
  real.catalog.programs["3"] = [
    Part { kind: :program, name: "2" },
    Part { kind: :program, name: "0" },
  ]
  for at, deal in deals {
    terms = Terms {
      channels: if deal.channel is some(channel) { :only(["{channel}"]) } else { :all },
      first_day: day(deal.first_day),
      last_day: deal.last_day.map(last => day(last)),
      plays: if deal.plays is some(plays) { :up_to(plays) } else { :unlimited },
      counting: if deal.is_shared { :shared } else { :each },
      free_repeats: deal.repeats.map(terms => RepeatClause {
        hours: u32(6 * (terms.quarters + 1)),
        repeats: if terms.count is some(count) { :up_to(count) } else { :unlimited },
        channel: if terms.on_any_channel { :any } else { :same },
      }),
    }

    var license = License { terms, clips: Map() }
    for clip in 0..2 {
      if (deal.clip else clip) != clip { continue }
      license.clips["{clip}"] = if deal.program is some(name) {
        :only(Set.of(["{name}"]))
      } else {
        :all
      }
    }

    real.licenses[at.zero_pad(3)] = license
  }

  real
}

fn transmit(edit real: Ledger, slot: Slot) {
  real.log.add(at_hour(6 * slot.quarter, "{slot.channel}", "{slot.program}"))
}

fn covers(real: Ledger, clip: Int) -> List<Text> {
  real.books().uses(use => use.clip == "{clip}").map(use => match outcome(use.account, use.entry) {
    :charged(id) => "charged {id}"
    :free(id) => "free {id}"
    :uncovered => "uncovered"
  })
}

test "a log in any order is charged as the model says" (deals: List<Deal>, slots: List<Slot>) {
  var real = ledger_of(deals)
  for slot in slots { transmit(edit real, slot) }
  for clip in 0..2 {
    expect covers(real, clip) == model(deals, in_order(slots), clip)
  }
}

test "the forecast for a schedule comes true as its logs arrive" (
  deals: List<Deal>,
  slots: List<Slot>,
) {
  var real = ledger_of(deals)
  for slot in slots {
    real.schedule.add(at_hour(6 * slot.quarter, "{slot.channel}", "{slot.program}"))
  }

  forecast = [model(deals, in_order(slots), 0), model(deals, in_order(slots), 1)]
  for quarter in 0..=16 {
    expect [covers(real, 0), covers(real, 1)] == forecast
    for slot in slots {
      if slot.quarter == quarter { transmit(edit real, slot) }
    }

    expect real.update_record(real.books()).is_empty()
  }

  expect real.books().pending.is_empty()
}

test "after late logs, settling again or planning changes nothing on record" (
  deals: List<Deal>,
  slots: List<Slot>,
  plans: List<Slot>,
) {
  var real = ledger_of(deals)
  for slot in slots {
    transmit(edit real, slot)
    _ = real.update_record(real.books())
  }

  record = real.record
  for slot in plans {
    real.schedule.add(at_hour(6 * slot.quarter, "{slot.channel}", "{slot.program}"))
  }

  expect real.update_record(real.books()).is_empty() and real.record == record
  for clip in 0..2 {
    recorded = record.get("{clip}")?.size else 0
    expect recorded == in_order(slots).count(slot => has_clip(slot.program, clip))
  }
}
