// A corrected log gives a transmission a new time or title, and mustn't be counted beside the old.
import ./showing { Showing }

part proofs/clashes

pub type OnClash = refuse | replace | keep_both

// A file's rows, each once.
pub type Rows = Set<Showing>

// The first clash in the file at that position, and how many transmissions the file clashes with.
pub data Clash { file: Size, row: Showing, logged: Showing, count: Size }

pub data Merged { added: Set<Showing> = Set(), replaced: Set<Showing> = Set() }

const reach = 5m

// Whether two rows look like two accounts of one transmission.
spec fn clashes(a: Showing, b: Showing) -> Bool {
  a.channel == b.channel
    and (a.at == b.at or (a.program == b.program and a.at - b.at <= 5m and b.at - a.at <= 5m))
}

// Whether a row that's new to the log clashes with this transmission, which its file doesn't have.
spec fn is_displaced(logged: Showing, log: Rows, file: Rows) -> Bool {
  log.has(logged)
    and not file.has(logged)
    and any row in file { not log.has(row) and clashes(row, logged) }
}

// Whether one of the files lacks the transmission, and has a row that clashes with it.
pub spec fn is_contradicted(aired: Showing, files: [Rows]) -> Bool {
  any file in files {
    not file.has(aired) and any row in file { clashes(row, aired) }
  }
}

pub spec fn is_read(aired: Showing, files: [Rows]) -> Bool {
  any file in files { file.has(aired) }
}

// The log gains only what was read. It loses nothing, of its own or of the files', except to a
// correction that contradicts it.
pub spec fn is_merged(log: Rows, before: Rows, files: [Rows], on_clash: OnClash) -> Bool {
  every aired: Showing {
    if before.has(aired) or is_read(aired, files) {
      log.has(aired) or (on_clash == :replace and is_contradicted(aired, files))
    } else {
      not log.has(aired)
    }
  }
}

// Two accounts of one transmission are together only if they were before, or one file has both.
pub spec fn adds_no_double(log: Rows, before: Rows, files: [Rows]) -> Bool {
  every a in log {
    every b in log {
      if clashes(a, b) {
        (before.has(a) and before.has(b)) or any file in files { file.has(a) and file.has(b) }
      }
    }
  }
}

// Adds the files to the log, one after another.
pub fn merge(edit log: Rows, files: [Rows], on_clash: OnClash) -> Merged {
  claim if succeeds { is_merged(log, old log, files, on_clash) }
  claim if succeeds and on_clash != :keep_both { adds_no_double(log, old log, files) }
  claim if succeeds and files.last() is some(file) { log.has_all(file) }
  claim if fails { on_clash == :refuse }
  claim every aired in log { (old log).has(aired) or is_read(aired, files) }

  var index = Index {}, merged = Merged {}
  for logged in log { index.add(logged) }
  for at, file in files {
    // The claims hold for the files so far.
    invariant is_merged(log, old log, files[..at], on_clash)
    invariant if on_clash != :keep_both { adds_no_double(log, old log, files[..at]) }

    spec before = log
    found: Map<Showing, Showing> = if on_clash == :keep_both {
      Map()
    } else {
      displaced(log, index, file)
    }

    for logged, row in found {
      invariant every aired: Showing {
        log.has(aired) == (before.has(aired) and not (found.has(aired) and not _rest.has(aired)))
      }

      invariant if on_clash == :refuse {
        every aired, _ in found { _rest.has(aired) }
      }

      if on_clash == :refuse { fail Clash { file: at, row, logged, count: found.size } }
      log.swap_remove(logged)
      merged.replaced.add(logged)
    }

    merged.added.extend(add_rows(edit log, edit index, file))
    proof one_more_file(log, before, old log, files, at, on_clash)
  }

  merged
}

// Returns the rows that were new.
fn add_rows(edit log: Rows, edit index: Index, file: Rows) -> List<Showing> {
  proved require every logged in log { index.has(logged) }
  claim every logged in log { index.has(logged) }
  claim every aired: Showing { log.has(aired) == ((old log).has(aired) or file.has(aired)) }

  new_rows = file.difference(log).into_list()
  for row in new_rows { index.add(row) }
  log.extend(new_rows)
  new_rows
}

// Each transmission that the file displaces, and the first new row that clashes with it.
fn displaced(log: Rows, index: Index, file: Rows) -> Map<Showing, Showing> {
  proved require every logged in log { index.has(logged) }
  claim every logged: Showing { result.has(logged) == is_displaced(logged, log, file) }
  claim every logged, row in result { file.has(row) and not log.has(row) and clashes(row, logged) }

  var found = Map<Showing, Showing>()
  for row in file {
    invariant every logged in log {
      every done in file {
        if not _rest.has(done)
            and not log.has(done)
            and not file.has(logged)
            and clashes(done, logged) {
          found.has(logged)
        }
      }
    }

    if log.has(row) { continue }
    spec before = found
    near = index.clashing_with(row)
    for at, logged in near {
      invariant every kept, _ in before { found.has(kept) }
      invariant every done in near[..at] {
        if log.has(done) and not file.has(done) { found.has(done) }
      }

      if log.has(logged) and not file.has(logged) { _ = found.get_or_insert(logged, row) }
    }
  }

  found
}

// Transmissions by channel and period, so that a row is compared with its neighbors and not with
// the whole log. One that leaves the log stays in here.
type Index { by_period: Map<(Text, Int), List<Showing>> = Map() }

// What's within reach of a time is in its period, or in the one before or after.
fn period(at: Moment) -> Int { at.micros().floor_div(reach.micros()) }

spec fn Index.has(self, aired: Showing) -> Bool {
  @by_period.get((aired.channel, period(aired.at))) is some(near) and near.has(aired)
}

fn Index.add(edit self, aired: Showing) {
  claim @has(aired) and every other: Showing {
    if (old self).has(other) { @has(other) }
  }

  @by_period.get_or_insert((aired.channel, period(aired.at)), []).push(aired)
}

fn Index.clashing_with(self, row: Showing) -> List<Showing> {
  claim every other in result { clashes(row, other) }
  claim every other: Showing {
    if @has(other) and clashes(row, other) { result.has(other) }
  }

  var found = List<Showing>()
  for number in period(row.at) - 1..period(row.at) + 2 {
    near = @by_period.get((row.channel, number)) else continue
    found.append(near.filter(other => is_clash(row, other)))
  }

  found
}

fn is_clash(a: Showing, b: Showing) -> Bool {
  apart = max(a.at, b.at) - min(a.at, b.at)
  a.channel == b.channel and apart <= if a.program == b.program { reach } else { 0s }
}
