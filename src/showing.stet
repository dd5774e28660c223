import time

// One broadcast of a program, whether it has happened or is only planned.
pub data Showing {
  at: Moment,
  channel: Text,
  program: Text,
  date: time.Date,  // This is the date on the broadcaster's clocks, which licenses go by.
}

// Showings sort by time. The names break ties, so that the order of a file's rows doesn't matter.
pub Showing is Ordered

// In order of time, and none twice.
pub spec fn is_in_order(showings: [Showing]) -> Bool {
  every later in 0..showings.size {
    every earlier in 0..later { showings[earlier] < showings[later] }
  }
}

pub fn in_order(showings: Set<Showing>) -> List<Showing> {
  claim is_in_order(result)
  claim every showing: Showing { result.has(showing) == showings.has(showing) }

  showings.keys().sorted()
}

// The rules that speak of time order rest on this, and so on the order of Showing's fields.
pub proof fn earlier_sorts_first(a: Showing, b: Showing) {
  claim if a.at < b.at { a < b }
}
