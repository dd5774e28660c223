// The commands that change the ledger. Each returns what to tell the user.
import ./catalog { ProgramPart }
import ./clashes { Clash, OnClash, adds_no_double, is_merged }
import ./clocks { Clocks }
import ./input
import ./ledger { Books, Ledger, Outcome, Revision, keeps_past }
import ./names { Names }
import ./problem { Problem }
import ./sheet { Sheet }
import ./showing { Showing }

// A summary names this many things of a kind, and counts the rest.
const max_listed = 10

// Every command leaves the record settled, and keeps the past unless it may revise it.
spec fn settles(before: Ledger, after: Ledger, may_revise: Bool) -> Bool {
  after.is_settled_from(before.record) and (may_revise or keeps_past(before.record, after.record))
}

// A license's rows replace all that it had.
pub fn load_licenses(edit current: Ledger, sheets: [Sheet], may_revise: Bool) -> Text {
  claim if succeeds { settles(old current, current, may_revise) }
  claim current.log == old current.log and current.schedule == old current.schedule

  loaded = input.licenses(sheets, edit current.names)
  added = loaded.count((id, _) => not current.licenses.has(id))
  changed = loaded.count((id, license) => current.licenses.get(id) is some(was) and was != license)
  for id, license in loaded { current.licenses[id] = license }
  "Read {loaded.size.with_noun("license", "licenses")}: {added} new, {changed} changed.\n"
    + settle(edit current, may_revise)
}

// A program's rows replace all that it had.
pub fn load_programs(edit current: Ledger, sheets: [Sheet], may_revise: Bool) -> Text {
  claim if succeeds { settles(old current, current, may_revise) }
  claim current.schedule == old current.schedule

  // No program loses a part without the load naming it.
  claim if succeeds {
    every program, parts in old current.catalog.programs {
      every part in parts {
        current.catalog.has_row(program, part.kind, part.name)
          or result.contains("Dropped the {part.kind.name} {part.name} from {program}.\n")
      }
    }
  }

  loaded = input.programs(sheets, edit current.names)
  had = current.catalog.all_parts()
  edit listed = current.catalog.programs
  added = loaded.count((name, _) => not listed.has(name))
  changed = loaded.count((name, parts) => listed.get(name) is some(was) and was != parts)
  for name, parts in loaded { listed[name] = parts }
  current.catalog.check() catch flaw { fail Problem("{flaw}") }
  "Read {loaded.size.with_noun("program", "programs")}: {added} new, {changed} changed.\n"
    + dropped_note(had.difference(current.catalog.all_parts()))
    + settle(edit current, may_revise)
}

// This list is never cut short, since no report shows a clip that has been dropped.
fn dropped_note(dropped: Set<ProgramPart>) -> Text {
  claim every part in dropped {
    result.contains("Dropped the {part.kind.name} {part.name} from {part.program}.\n")
  }

  parts = dropped.keys().sorted_by(part => (part.program[..], part.kind != :clip, part.name[..]))
  var note = ""
  for at, part in parts {
    invariant every done in parts[..at] {
      note.contains("Dropped the {done.kind.name} {done.name} from {done.program}.\n")
    }

    note += "Dropped the {part.kind.name} {part.name} from {part.program}.\n"
  }

  note
}

// A late log may revise the showings after it, since it's news of what really happened.
pub fn load_log(edit current: Ledger, sheets: [Sheet], now: Moment, on_clash: OnClash) -> Text {
  claim if succeeds { settles(old current, current, may_revise: true) }
  claim current.schedule == old current.schedule

  // It adds what was read, forgets only what a correction contradicts, counts no broadcast twice
  // unless it's told to, and takes none from the future.
  claim if succeeds {
    last input.logs returned files
      and is_merged(current.log, old current.log, files, on_clash)
      and (on_clash == :keep_both or adds_no_double(current.log, old current.log, files))
  }

  claim every aired in current.log { (old current.log).has(aired) or aired.at <= now }

  local = Clocks(current.zone)
  files = input.logs(sheets, local, now, edit current.names)
  merged = clashes.merge(edit current.log, files, on_clash) catch clash {
    fail refusal(clash, sheets[clash.file].name, current.names, local)
  }

  var loaded = Set<Showing>()
  for file in files { loaded.add_all(file) }
  "Read {loaded.size.with_noun("transmission", "transmissions")}: {merged.added.size} new."
    + (if on_clash == :replace { " Replaced {merged.replaced.size}.\n" } else { "\n" })
    + unlisted_note(current, loaded)
    + settle(edit current, may_revise: true)
}

fn refusal(clash: Clash, file_name: Str, names: Names, local: Clocks) -> Problem {
  more = if clash.count > 1 {
    ", the first of {clash.count} that the file clashes with"
  } else {
    ""
  }

  Problem(
    "nothing was loaded, since {row_text(clash.row, names, local)} in {file_name} clashes with "
      + "{row_text(clash.logged, names, local)}{more}. "
      + "Pass --correct to replace the old with the new, or --add to keep both"
  )
}

fn row_text(row: Showing, names: Names, local: Clocks) -> Text {
  "{row.program} on {names.channel_name(row.channel)} at {local.text(row.at)}"
}

// The sheets are the whole coming schedule, unless they're an addition to it. Plans from before
// `now` stay either way, since they may have aired on a day whose log is still to come.
pub fn load_schedule(
  edit current: Ledger,
  sheets: [Sheet],
  now: Moment,
  is_addition: Bool,
) -> Text {
  claim if succeeds { settles(old current, current, may_revise: false) }
  claim current.log == old current.log

  claim if succeeds {
    last input.schedule returned loaded and every plan: Showing {
      current.schedule.has(plan)
        == (loaded.has(plan)
          or ((old current.schedule).has(plan) and (is_addition or plan.at < now)))
    }
  }

  loaded = input.schedule(sheets, Clocks(current.zone), edit current.names)
  added = loaded.count(plan => not current.schedule.has(plan))
  size_before = current.schedule.size
  if not is_addition {
    current.schedule.retain(plan => plan.at < now or loaded.has(plan))
  }

  dropped = size_before - current.schedule.size
  current.schedule.add_all(loaded)
  "Read {loaded.size.with_noun("planned showing", "planned showings")}: {added} new. "
    + "Dropped {dropped} from the old schedule.\n"
    + unlisted_note(current, loaded)
    + settle(edit current, may_revise: false)
}

pub fn remove_license(edit current: Ledger, typed_id: Str, may_revise: Bool) -> Text {
  claim if succeeds { settles(old current, current, may_revise) }
  claim current.log == old current.log and current.schedule == old current.schedule

  id = current.license_id(typed_id)
  _ = current.licenses.swap_remove(id)
  "Removed the license {id}.\n" + settle(edit current, may_revise)
}

// A showing as it's typed on the command line.
pub data Slot { time: Text, channel: Text, program: Text }

// This is always a correction, since nothing else takes back a transmission.
pub fn remove_transmission(edit current: Ledger, slot: Slot) -> Text {
  claim if succeeds { settles(old current, current, may_revise: true) }
  claim current.schedule == old current.schedule
  claim if succeeds { current.log.size == (old current.log).size - 1 }

  if not current.log.swap_remove(slot.showing(current)) {
    fail Problem("the log has no such transmission")
  }

  "Removed the transmission.\n" + settle(edit current, may_revise: true)
}

pub fn remove_plan(edit current: Ledger, slot: Slot) -> Text {
  claim if succeeds { settles(old current, current, may_revise: false) }
  claim current.log == old current.log
  claim if succeeds { current.schedule.size == (old current.schedule).size - 1 }

  if not current.schedule.swap_remove(slot.showing(current)) {
    fail Problem("the schedule has no such showing")
  }

  "Removed the planned showing.\n" + settle(edit current, may_revise: false)
}

// Unlike a file's row, it can't bring in a new name.
fn Slot.showing(self, current: Ledger) -> Showing {
  local = Clocks(current.zone)
  local.showing(
    local.read(@time),
    current.names.find(:channel, @channel),
    current.names.find(:program, @program),
  )
}

pub fn rename_channel(edit current: Ledger, typed_old: Str, typed_new: Str) -> Text {
  claim if succeeds { settles(old current, current, may_revise: false) }
  claim identical(current, Ledger { ..old current, names: current.names, record: current.record })
  claim if succeeds {
    last Names.find returned channel
      and last Ledger.channels returned in_use
      and in_use.has(channel)
      and current.names.is_renaming_of((old current).names, channel, typed_new, in_use)
  }

  channel = current.names.find(:channel, typed_old)
  in_use = current.channels()
  if not in_use.has(channel) { fail Problem("there's no channel named {typed_old}") }
  was = current.names.channel_name(channel)
  current.names.rename_channel(channel, typed_new, in_use)
  "Renamed the channel {was} to {current.names.channel_name(channel)}.\n"
    + settle(edit current, may_revise: false)
}

fn unlisted_note(current: Ledger, showings: Set<Showing>) -> Text {
  unlisted = current.catalog.unlisted(showings.map(each => each.program))
  if unlisted.is_empty() { return "" }
  var names = unlisted.first_items(max_listed).join(", ")
  if unlisted.size > max_listed { names += " and {unlisted.size - max_listed} more" }
  "Taken to have no clips, since their contents aren't listed: {names}\n"
}

// Charges whatever the change calls for. Every change ends with this.
fn settle(edit current: Ledger, may_revise: Bool) -> Text {
  claim identical(current, Ledger { ..old current, record: current.record })
  claim if succeeds { settles(old current, current, may_revise) }

  local = Clocks(current.zone)
  books = current.books()
  revisions = current.update_record(books)
  if not may_revise and revisions.first() is some(first) {
    fail Problem(
      "nothing was changed, since it would revise {broadcasts(revisions.size)} on record. "
        + "{describe(first, current.names, local)}. If the record is wrong, add --correct. "
        + "Otherwise give a renewed license a new id, or give a re-edit its dates"
    )
  }

  var notes = ""
  if not revisions.is_empty() { notes += "Revised {broadcasts(revisions.size)}:\n" }
  for revision in revisions.first_items(max_listed) {
    notes += "  {describe(revision, current.names, local)}\n"
  }

  if revisions.size > max_listed { notes += "  and {revisions.size - max_listed} more\n" }
  notes + warnings(books)
}

fn warnings(books: Books) -> Text {
  var text = ""
  aired = books.uncovered(:aired).size
  if aired > 0 {
    text += "Warning: {broadcasts(aired)} went out without cover.\n"
  }

  planned = Set.of(books.uncovered(:planned).map(use => use.entry.showing)).size
  if planned > 0 {
    lacking = planned.with_noun("planned showing lacks", "planned showings lack")
    text += "Warning: {lacking} cover. See `plays check`.\n"
  }

  text
}

fn broadcasts(count: Int) -> Text { count.with_noun("clip broadcast", "clip broadcasts") }

fn describe(revision: Revision, names: Names, local: Clocks) -> Text {
  channel = names.channel_name(revision.showing.channel)
  "{revision.clip} on {channel} at {local.text(revision.showing.at)} "
    + "goes from {standing(revision.was)} to {standing(revision.now)}"
}

fn standing(outcome: Outcome?) -> Text {
  match outcome {
    some(:charged(id)) => "charged to {id}"
    some(:free(id)) => "a free repeat under {id}"
    some(:uncovered) => "uncovered"
    none => "off the record"
  }
}
