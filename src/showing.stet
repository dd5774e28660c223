import time

// One broadcast of a program, whether it has happened or is only planned.
pub data Showing {
  at: Moment,
  channel: Text,
  program: Text,
  date: time.Date,  // This is the date on the broadcaster's clocks, which licenses go by.
}

// Showings sort by time. The names break ties, so that the order of a file's rows doesn't matter.
pub Showing is Ordered
