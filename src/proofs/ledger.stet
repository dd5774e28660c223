part of ledger

proof fn ordered_entries_differ(entries: [Entry], showing: Showing) {
  require are_ordered(entries)
  claim entries.count(entry => entry.stage == :aired and entry.showing == showing)
    == if any entry in entries { entry.stage == :aired and entry.showing == showing } {
      1
    } else {
      0
    }

  if entries.size > 0 { ordered_entries_differ(entries[..entries.size - 1], showing) }
}

proof fn record_has_every_broadcast(current: Ledger, books: Books, record: Record) {
  require current.is_booked_in(books), books.are_recorded_in(record)
  claim Ledger { ..current, record }.has_every_broadcast()

  prove every clip: Text {
    every showing: Showing {
      (record.get(clip)?.get(showing) is not none)
        == (current.log.has(showing) and current.shows(showing, clip))
    }
  } by {
    if books.accounts.first_where(each => each.0 == clip) is some((_, account)) {
      prove current.enters_all(clip, account.entries, books.pending)
      prove are_outcomes_of(record.get(clip), account)
    }
  }
}
