// A slow model of the commands, for what happens when one change follows another: late and
// corrected logs, re-edits, plans that end, renames and refusals. sessions.tests compares the
// program with it. It's written from SPEC.md, README.md and NOTES.md, and shares no code with the
// program or with model.tests, which tries the charging rule alone.

// The model has a few days in London. The clocks change at 01:00 UTC on day 1.
pub table Season | days: [Str; 5] | offset_before: Int                                         | offset_after: Int {
  spring         | ["2027-03-27", "2027-03-28", "2027-03-29", "2027-03-30", "2027-03-31"] | 0  | 60
  autumn         | ["2027-10-30", "2027-10-31", "2027-11-01", "2027-11-02", "2027-11-03"] | 60 | 0
}

const minutes_a_day = 24 * 60
const clocks_change = minutes_a_day + 60

// Times are minutes from the start of day 0 in UTC.
fn Season.offset(self, minute: Int) -> Int {
  if minute < clocks_change { @offset_before } else { @offset_after }
}

pub fn Season.day(self, minute: Int) -> Int { (minute + @offset(minute)) / minutes_a_day }

pub fn Season.time(self, minute: Int) -> Text {
  wall = (minute + @offset(minute)) % minutes_a_day
  text = "{@days[@day(minute)]} {(wall / 60).zero_pad(2)}:{(wall % 60).zero_pad(2)}"
  happens_twice = self == :autumn and clocks_change - 60 <= minute < clocks_change + 60
  if happens_twice { "{text}+0{@offset(minute) / 60}:00" } else { text }
}

pub data Repeats { hours: Int, count: Int?, on_any_channel: Bool }

pub data Deal {
  clips: Map<Int, List<Int>?>,  // With the programs that each is cleared for, or none for all.
  is_shared: Bool,
  channels: List<Int>?,
  first_day: Int,
  last_day: Int?,
  plays: Int?,
  repeats: Repeats?,
}

pub data Piece { is_clip: Bool, name: Int, first_day: Int?, last_day: Int? }
pub data Airing { minute: Int, channel: Int, program: Int }
pub Airing is Ordered

// `deal` is none if it's uncovered, and `repeats` is the showing that it's a free repeat of.
pub data Line {
  airing: Airing,
  clip: Int,
  is_plan: Bool,
  deal: Int? = none,
  repeats: Airing? = none,
  repeat_count: Int = 0,  // The free repeats that have followed it.
}

pub data Librarian {
  season: Season,
  deals: Map<Int, Deal> = Map(),
  cuts: Map<Int, List<Piece>> = Map(),
  log: List<Airing> = [],
  plans: List<Airing> = [],
  lines: List<Line> = [],                                // As the last change left them.
  channel_names: List<List<Text>> = [["ch0"], ["ch1"]],  // All that each has had, the latest last.
}

pub fn Librarian.names(self) -> List<Text> { @channel_names.map(had => had[had.size - 1]) }

pub fn Librarian.has_channel(self, channel: Int) -> Bool {
  (@log + @plans).any(airing => airing.channel == channel)
    or @deals.values().any(deal => deal.channels is some(listed) and listed.has(channel))
}

// Lists the programs on each way that the program gets the clip.
fn Librarian.ways(self, program: Int, clip: Int, day: Int) -> List<List<Int>> {
  var found = List<List<Int>>()
  for piece in @cuts.get(program) else [] {
    if not ((piece.first_day else 0) <= day <= (piece.last_day else 99)) { continue }
    if not piece.is_clip {
      for way in @ways(piece.name, clip, day) { found.push(way + [program]) }
    } else if piece.name == clip {
      found.push([program])
    }
  }

  found
}

// The programs that list the line's clip themselves.
pub fn Librarian.holders(self, line: Line) -> List<Int> {
  @ways(line.airing.program, line.clip, @season.day(line.airing.minute)).map(way => way[0])
}

// A chain of parts that's longer than the list of programs has a loop in it.
pub fn Librarian.can_follow(self, program: Int, depth: Int = 0) -> Bool {
  pieces = @cuts.get(program) else return false
  depth <= @cuts.size and pieces.all(piece => piece.is_clip or @can_follow(piece.name, depth + 1))
}

// What has to be said of the parts that the programs had `before`, and have no row for now.
pub fn Librarian.dropped_since(self, before: Librarian) -> List<Text> {
  var lines = List<Text>()
  for program in before.cuts.keys().sorted() {
    for (is_clip, part) in [(true, "clip clip"), (false, "program show")] {
      for name in 0..5 {
        had = before.cuts[program].any(piece => piece.is_clip == is_clip and piece.name == name)
        has = @cuts[program].any(piece => piece.is_clip == is_clip and piece.name == name)
        if had and not has { lines.push("Dropped the {part}{name} from show{program}.") }
      }
    }
  }

  lines
}

// The transmissions that the file's new rows clash with.
pub fn Librarian.clashing(self, file: [Airing]) -> List<Airing> {
  @log.filter(
    logged => not file.has(logged)
      and file.any(
        row => not @log.has(row)
          and row.channel == logged.channel
          and (row.minute - logged.minute).abs()
            <= if row.program == logged.program { 5 } else { 0 }
      )
  )
}

// This goes through the log, where the program goes through the schedule.
pub fn Librarian.waiting(self) -> List<Airing> {
  var left = @plans.sorted()
  for aired in @log.sorted() {
    found = left.find_where(
      plan => plan.channel == aired.channel
        and plan.program == aired.program
        and (plan.minute - aired.minute).abs() <= 15
    )
    if found is some(at) { left.remove(at) }
  }

  left.filter(plan => {
    minutes = @log.filter(aired => aired.channel == plan.channel).map(aired => aired.minute)
    not minutes.any(from => minutes.any(to => from < plan.minute < to and to - from <= 6 * 60))
  })
}

pub fn Librarian.is_cleared(self, deal: Deal, line: Line) -> Bool {
  if not deal.clips.has(line.clip) { return false }
  named = deal.clips[line.clip] else return true
  @ways(line.airing.program, line.clip, @season.day(line.airing.minute))
    .all(way => way.any(program => named.has(program)))
}

fn Librarian.allows(self, deal: Deal, line: Line) -> Bool {
  @is_cleared(deal, line)
    and deal.first_day <= @season.day(line.airing.minute) <= (deal.last_day else 99)
    and (if deal.channels is some(channels) { channels.has(line.airing.channel) } else { true })
}

pub fn Line.is_charged_to(self, id: Int) -> Bool { @deal == id and @repeats is none }

// The plays that the lines take from those that the deal has for the clip.
pub fn Librarian.plays_taken(self, id: Int, clip: Int, lines: [Line]) -> Int {
  charges =
    lines.filter(line => line.is_charged_to(id) and (@deals[id].is_shared or line.clip == clip))
  Set.of(charges.map(line => (line.airing, line.is_plan))).size
}

fn Librarian.cover(self, line: Line, edit before: [Line]) -> Line {
  for edit first in before {
    id = first.deal else continue
    terms = @deals[id].repeats else continue
    if first.is_charged_to(id)
        and first.clip == line.clip
        and @allows(@deals[id], line)
        and 0 < line.airing.minute - first.airing.minute <= 60 * terms.hours
        and (terms.on_any_channel or line.airing.channel == first.airing.channel)
        and first.repeat_count < (terms.count else 999) {
      first.repeat_count += 1
      return Line { ..line, deal: id, repeats: first.airing }
    }
  }

  var suitable = List<(Bool, Int, Bool, Bool, Int, Int)>()
  for id, deal in @deals {
    charged = Line { ..line, deal: id }
    if @allows(deal, line)
        and @plays_taken(id, line.clip, before + [charged]) <= (deal.plays else 999) {
      is_new = line.is_plan or not @lines.any(was => was.keeps(charged))
      suitable.push(
        (
          is_new,
          deal.last_day else 99,
          deal.plays is not none,
          deal.clips[line.clip] is none,
          deal.channels?.size else 99,
          id,
        )
      )
    }
  }

  Line { ..line, deal: suitable.min().map(best => best.5) }
}

// Works out every line again, and returns how many on record have lost or changed their cover.
pub fn Librarian.settle(edit self) -> Int {
  var lines = List<Line>()
  for (is_plan, airings) in [(false, @log.sorted()), (true, @waiting())] {
    for airing in airings {
      for clip in 0..2 {
        if not @ways(airing.program, clip, @season.day(airing.minute)).is_empty() {
          line = @cover(Line { airing, clip, is_plan }, edit lines)
          lines.push(line)
        }
      }
    }
  }

  revised = @lines.count(was => not was.is_plan and not lines.any(now => now.keeps(was)))
  @lines = lines
  revised
}

fn Line.keeps(self, was: Line) -> Bool {
  (@airing, @clip, @is_plan) == (was.airing, was.clip, was.is_plan)
    and (was.deal is none or (@deal == was.deal and (@repeats is none) == (was.repeats is none)))
}
