import ./samples { at_hour, for_convoy, good_for }

test "a saved ledger reads back, but not if any byte is changed or the end is lost" {
  saved = Ledger {
    licenses: Map.of_pairs([("A", for_convoy(good_for(3)))]),
    log: Set.of([at_hour(20)]),
  }

  file = encode(saved)
  expect decode(file) == saved
  for at in 0..file.size {
    expect decode(file[..at]) fails Problem { .. }
    var damaged = copy file
    for change in 1..=255 {
      damaged[at] = file[at] ^ u8(change)
      expect decode(damaged) fails Problem { .. }
    }
  }
}
