// A corrected log gives a transmission a new time or title, and mustn't be counted beside the old.
import ./showing { Showing }

// Whether two rows look like two accounts of one transmission.
pub spec fn clashes(a: Showing, b: Showing) -> Bool {
  a.channel == b.channel
    and (a.at == b.at or (a.program == b.program and a.at - b.at <= 5m and b.at - a.at <= 5m))
}
