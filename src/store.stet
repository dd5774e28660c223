// The ledger's file.
import bytes
import io
import ./checksum
import ./ledger { Ledger }
import ./problem { Problem }

pub fn create(path: Path, first: Ledger) { io.save_new(path, encode(first)) }

pub fn load(path: Path) -> Ledger {
  saved = io.read(path) catch io.Error { reason: :missing, .. } { fail missing() }
  decode(saved)
}

// Other runs wait their turn, and if `change` fails, nothing is saved.
pub fn update(path: Path, change: fn(edit Ledger) -> Text fails Problem) -> Text {
  var summary = ""
  io.update(path, saved => {
    var current = decode(saved else fail missing())
    summary = change(edit current)
    encode(current)
  })

  summary
}

// A missing ledger isn't taken as an empty one, or a run in the wrong folder would say all is well.
fn missing() -> Problem {
  Problem("there's no ledger here: name it with --ledger, or start one with `plays init`")
}

fn unreadable() -> Problem {
  Problem("the ledger's file is damaged, is from a later version or isn't a ledger")
}

// All that's saved goes through here, so main.stet's claims about it cover every command.
fn encode(current: Ledger) -> List<u8> { checksum.add(bytes.encode(current)) }

fn decode(saved: [u8]) -> Ledger {
  contents = checksum.verified(saved) else fail unreadable()
  var current = bytes.try_decode<Ledger>(contents) else fail unreadable()
  current.names.add_missing_keys()
  current
}
