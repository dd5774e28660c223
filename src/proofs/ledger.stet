part of ledger

spec fn Ledger.showings_of(self, clip: Text, showings: [Showing]) -> [Showing] {
  showings.filter(each => @shows(each, clip))
}

proof fn picking_keeps_order(current: Ledger, clip: Text, showings: [Showing]) {
  require is_in_order(showings)
  claim is_in_order(current.showings_of(clip, showings))
  claim every showing: Showing {
    current.showings_of(clip, showings).has(showing)
      == (showings.has(showing) and current.shows(showing, clip))
  }
}

proof fn usage_gives_entries(
  current: Ledger,
  clip: Text,
  usage: Usage,
  entries: [Entry],
  log: [Showing],
  pending: [Showing],
) {
  require is_in_order(log), is_in_order(pending)
  require every showing: Showing { log.has(showing) == current.log.has(showing) }
  require usage.aired == current.showings_of(clip, log),
    usage.planned == current.showings_of(clip, pending)
  require entries.map(entry => entry.showing) == usage.aired + usage.planned
  require every at, entry in entries { (entry.stage == :aired) == (at < usage.aired.size) }
  claim current.enters_all(clip, entries, pending)

  picking_keeps_order(current, clip, log)
  picking_keeps_order(current, clip, pending)
}

proof fn ordered_entries_differ(entries: [Entry], showing: Showing) {
  require are_ordered(entries)
  claim entries.count(entry => entry.stage == :aired and entry.showing == showing)
    == if any entry in entries { entry.stage == :aired and entry.showing == showing } {
      1
    } else {
      0
    }

  if entries.size > 0 { ordered_entries_differ(entries[..entries.size - 1], showing) }
}

proof fn record_has_every_broadcast(current: Ledger, books: Books, history: History) {
  require current.is_booked_in(books), books.are_recorded_in(history)
  claim Ledger { ..current, history }.has_every_broadcast()

  prove every clip: Text {
    every showing: Showing {
      (history.get(clip)?.get(showing) is not none)
        == (current.log.has(showing) and current.shows(showing, clip))
    }
  } by {
    if books.accounts.first_where(each => each.0 == clip) is some((_, account)) {
      prove current.enters_all(clip, account.entries, books.pending)
      prove is_record_of(history.get(clip), account)
    }
  }
}
