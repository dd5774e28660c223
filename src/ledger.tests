import ./catalog { Part }
import ./license { Terms }
import ./samples { at_hour, clause, day, for_convoy, good_for, grant, limited_grant }

fn ledger_with(grants: [Grant]) -> Ledger {
  var ledger = Ledger { licenses: Map.of(grants, each => (each.id, for_convoy(each.terms))) }
  ledger.catalog.programs["Sea Wars"] = [Part { kind: :clip, name: "Convoy" }]
  ledger
}

fn Ledger.settle(edit self) -> List<Revision> { @update_record(@books()) }

fn Ledger.transmit(edit self, hours: [Int]) -> List<Revision> {
  for hour in hours { @log.add(at_hour(hour)) }
  @settle()
}

fn Ledger.outcomes(self) -> List<Outcome> {
  (@record.get("Convoy") else panic("the clip has aired")).values()
}

test "a charge stays where it is when a more perishable license turns up" {
  var ledger = ledger_with([limited_grant("year", 5)])
  _ = ledger.transmit([1])
  ledger.licenses["month"] = for_convoy(good_for(5, last_day: 30))
  expect ledger.transmit([2]).is_empty()
  expect ledger.outcomes() == [:charged("year"), :charged("month")]
}

test "a new license covers broadcasts that were uncovered" {
  var ledger = ledger_with([limited_grant("A", 1)])
  _ = ledger.transmit([1, 2])
  expect ledger.outcomes() == [:charged("A"), :uncovered]
  ledger.licenses["B"] = for_convoy(good_for(1, last_day: 30))
  expect ledger.settle().is_empty()
  expect ledger.outcomes() == [:charged("A"), :charged("B")]
}

test "a late log makes a charged showing the free repeat that it really was" {
  var ledger =
    ledger_with([grant("A", Terms { ..good_for(5), free_repeats: clause(24, :up_to(1)) })])
  _ = ledger.transmit([22])
  expect ledger.transmit([10])
    == [Revision { clip: "Convoy", showing: at_hour(22), was: :charged("A"), now: :free("A") }]
}

test "taking a clip out of a program is a revision, unless it's dated" {
  var ledger = ledger_with([])
  _ = ledger.transmit([1])
  ledger.catalog.programs["Sea Wars"] = [Part { kind: :clip, name: "Convoy", last_day: day(0) }]
  expect ledger.transmit([24]).is_empty() and ledger.outcomes() == [:uncovered]
  ledger.catalog.programs["Sea Wars"] = []
  expect ledger.settle()
    == [Revision { clip: "Convoy", showing: at_hour(1), was: :uncovered, now: none }]
}

test "a transmission takes the last play, even from an earlier plan" {
  var ledger = ledger_with([limited_grant("A", 1)])
  ledger.schedule.add(at_hour(1))
  _ = ledger.transmit([50])
  expect ledger.outcomes() == [:charged("A")]
  expect ledger.books().accounts[0].1.entries[1]
    == Entry { showing: at_hour(1), stage: :planned, cover: :uncovered }
}

test "a plan that waits has a free period of its own, beside a transmission at the same time" {
  var ledger =
    ledger_with([grant("A", Terms { ..good_for(5), free_repeats: clause(24, :up_to(1)) })])
  earlier = Showing { ..at_hour(1), at: at_hour(1).at - 15m }
  ledger.schedule.extend([earlier, at_hour(1), at_hour(6), at_hour(7)])
  _ = ledger.transmit([1])
  expect ledger.books().accounts[0].1.entries.map(entry => entry.cover)
    == [:charged(0), :charged(0), :free(0, 0), :free(0, 1)]
}

test "a plan that waits needs a shared play of its own, beside a transmission at the same time" {
  var ledger = ledger_with([grant("A", Terms { ..good_for(2), counting: :shared })])
  earlier = Showing { ..at_hour(1), at: at_hour(1).at - 15m }
  ledger.schedule.extend([earlier, at_hour(1), at_hour(6)])
  _ = ledger.transmit([1])
  expect ledger.books().accounts[0].1.entries.map(entry => entry.cover)
    == [:charged(0), :charged(0), :uncovered]
}
