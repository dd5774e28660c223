// Takes the program and the model in librarian.tests through the same commands, from the text of
// their files to the cells of the reports.
import bytes
import random { Rng }
import ./changes { Slot }
import ./clashes { OnClash }
import ./clocks { Clocks }
import ./ledger { Ledger }
import ./librarian { Airing, Deal, Librarian, Line, Piece, Repeats, Season }
import ./problem { Problem }
import ./reports { View }
import ./samples { full_license_header }
import ./sheet { Sheet }
import ./showing

type Step =
  | license(id: Int, Deal, correct: Bool)
  | program(name: Int, List<Piece>, correct: Bool)
  | log(files: List<List<Airing>>, OnClash)
  | schedule(List<Airing>, now: Int, add: Bool)
  | remove_license(id: Int, correct: Bool)
  | remove_transmission(Airing)
  | remove_plan(Airing)
  | rename(channel: Int, name: Text)

// Returns the number of broadcasts that it revises, or none if it has to be refused.
fn Librarian.apply(edit self, step: Step) -> Int? {
  var may_revise = false
  match step {
    :license(id, deal, correct) => {
      @deals[id] = deal
      may_revise = correct
    }
    :program(name, pieces, correct) => {
      @cuts[name] = pieces
      if not @can_follow(name) { return none }
      may_revise = correct
    }
    :log(files, on_clash) => {
      for file in files {
        clashing = @clashing(file)
        if on_clash == :refuse and not clashing.is_empty() { return none }
        if on_clash == :replace { @log.retain(logged => not clashing.has(logged)) }
        for airing in file { @log.push_unique(airing) }
      }

      may_revise = true
    }
    :schedule(airings, now, add) => {
      @plans.retain(plan => add or plan.minute < now)
      for airing in airings { @plans.push_unique(airing) }
    }
    :remove_license(id, correct) => {
      _ = try @deals.swap_remove(id)
      may_revise = correct
    }
    :remove_transmission(airing) => {
      @log.remove(try @log.find(airing))
      may_revise = true
    }
    :remove_plan(airing) => @plans.remove(try @plans.find(airing))
    :rename(channel, name) => {
      is_taken = @has_channel(1 - channel) and @channel_names[1 - channel].has(name)
      if is_taken or not @has_channel(channel) { return none }
      @channel_names[channel].push(name)
    }
  }

  revised = @settle()
  if revised > 0 and not may_revise { none } else { revised }
}

fn sheet(header: Str, rows: [Text]) -> List<Sheet> {
  [Sheet { name: "in.csv", text: "{header}\n{rows.join("\n")}\n" }]
}

fn number(count: Int?) -> Text {
  if count is some(n) { "{n}" } else { "unlimited" }
}

fn Season.date(self, day: Int?, otherwise: Str = "") -> Text {
  if day is some(n) { @days[n] } else { otherwise }
}

fn program_names(programs: List<Int>?) -> List<Text> {
  (programs else return ["all"]).map(name => "show{name}")
}

fn Season.license_rows(self, id: Int, deal: Deal, names: [Text]) -> List<Text> {
  channels = if deal.channels is some(listed) {
    listed.map(channel => names[channel]).join(";")
  } else {
    "all"
  }

  clause = if deal.repeats is some(terms) {
    "{number(terms.count)},{terms.hours},{if terms.on_any_channel { "any" } else { "same" }}"
  } else {
    ",,"
  }

  dates = "{@date(deal.first_day)},{@date(deal.last_day, "perpetual")}"
  counting = if deal.is_shared { "shared" } else if deal.clips.size > 1 { "each" } else { "" }
  terms = "{counting},{channels},{dates},{number(deal.plays)},{clause}"
  deal.clips.keys().flat_map(
    clip => program_names(deal.clips[clip]).map(name => "L{id},clip{clip},{name},{terms}")
  )
}

fn Season.program_rows(self, name: Int, pieces: [Piece]) -> List<Text> {
  if pieces.is_empty() { return ["show{name},none,,,"] }
  pieces.map(piece => {
    part = if piece.is_clip { "clip,clip{piece.name}" } else { "program,show{piece.name}" }
    "show{name},{part},{@date(piece.first_day)},{@date(piece.last_day)}"
  })
}

fn Season.slot(self, airing: Airing, names: [Text]) -> Slot {
  Slot {
    time: @time(airing.minute),
    channel: names[airing.channel],
    program: "show{airing.program}",
  }
}

fn Season.showings(self, airings: [Airing], names: [Text]) -> List<Sheet> {
  slots = airings.map(airing => @slot(airing, names))
  sheet("time,channel,program", slots.map(slot => "{slot.time},{slot.channel},{slot.program}"))
}

// `names` is what the command and its files call each channel.
fn run(edit real: Ledger, step: Step, season: Season, names: [Text], london: Clocks) -> Text {
  match step {
    :license(id, deal, correct) => changes.load_licenses(
      edit real,
      sheet(full_license_header, season.license_rows(id, deal, names)),
      correct,
    )
    :program(name, pieces, correct) => changes.load_programs(
      edit real,
      sheet("program,kind,name,from,until", season.program_rows(name, pieces)),
      correct,
    )
    :log(files, on_clash) => changes.load_log(
      edit real,
      files.flat_map(file => season.showings(file, names)),
      london.read("2028-01-01 00:00"),
      on_clash,
    )
    :schedule(airings, now, add) => changes.load_schedule(
      edit real,
      season.showings(airings, names),
      london.read(season.time(now)),
      add,
    )
    :remove_license(id, correct) => changes.remove_license(edit real, "L{id}", correct)
    :remove_transmission(airing) =>
      changes.remove_transmission(edit real, season.slot(airing, names))
    :remove_plan(airing) => changes.remove_plan(edit real, season.slot(airing, names))
    :rename(channel, name) => changes.rename_channel(edit real, names[channel], name)
  }
}

fn Season.cells(self, line: Line, names: [Text]) -> List<Text> {
  slot = @slot(line.airing, names)
  start: List<Text> = [slot.time, slot.channel, slot.program, "clip{line.clip}"]
  id = line.deal else return start + ["uncovered", ""]
  first = line.repeats
    else return start + [if line.is_plan { "reserved" } else { "charged" }, "L{id}", ""]
  start + ["free", "L{id}", "repeats {@time(first.minute)} on {names[first.channel]}"]
}

// The columns clip, license, channels, plays, spent, left, reserved and spare, and whether it's
// shared.
fn Librarian.balances(self) -> List<(List<Text>, Bool)> {
  var rows = List<(List<Text>, Bool)>()
  for id, deal in @deals {
    for clip, _ in deal.clips {
      spent = @plays_taken(id, clip, @lines.filter(line => not line.is_plan))
      reserved = @plays_taken(id, clip, @lines.filter(line => line.is_plan))
      cells: List<Text> = [
        "clip{clip}",
        "L{id}",
        deal.channels.map(listed => listed.map(at => @names()[at]).sorted().join("; ")) else "all",
        number(deal.plays),
        "{spent}",
        number(deal.plays.map(n => n - spent)),
        "{reserved}",
        number(deal.plays.map(n => n - spent - reserved)),
      ]
      rows.push((cells, deal.is_shared))
    }
  }

  rows.sorted()
}

// The rows of `plays license`.
fn Librarian.clip_counts(self, id: Int) -> List<Text> {
  @deals[id].clips.keys().sorted().map(clip => {
    own = @lines.filter(line => line.clip == clip and line.deal == id)
    programs = program_names(@deals[id].clips[clip]).sorted().join("; ")
    charged = own.count(line => not line.is_plan and line.repeats is none)
    free = own.count(line => not line.is_plan and line.repeats is not none)
    reserved = own.count(line => line.is_plan and line.repeats is none)
    "clip{clip}|{programs}|{charged}|{free}|{reserved}"
  })
}

// The rows of `plays relicense`.
fn Librarian.needs(self) -> List<List<Text>> {
  var rows = List<List<Text>>()
  for (clip, channel), gaps in @lines
      .filter(line => line.deal is none)
      .group_by(line => (line.clip, line.airing.channel)) {
    days = gaps.map(line => @season.day(line.airing.minute))
    planned = gaps.count(line => line.is_plan)
    holders = gaps.filter(line => line.is_plan).flat_map(line => @holders(line))
    replacing = "replace in {Set.of(holders).map(name => "show{name}").sorted().join("; ")}"
    rows.push([
      "clip{clip}",
      @names()[channel],
      @season.date(days.min()),
      @season.date(days.max()),
      "{gaps.size - planned}",
      "{planned}",
      if planned == 0 {
        "relicense"
      } else if planned == gaps.size {
        "relicense, or {replacing}"
      } else {
        "relicense all, or relicense what aired and {replacing}"
      },
    ])
  }

  rows.sorted()
}

fn compare_reports(real: Ledger, model: Librarian, london: Clocks) {
  view = View { current: real, books: real.books(), local: london, now: Moment.epoch() }
  for is_plan in [false, true] {
    rows = (if is_plan { reports.planned(view) } else { reports.history(view) }).rows
    lines = model.lines.filter(line => line.is_plan == is_plan)

    // The model doesn't say why a showing is uncovered, except that no license is cleared.
    expect rows.map(row => row.first_items(if row[4] == "uncovered" { 6 } else { 7 }).join("|"))
      == lines.map(line => model.season.cells(line, model.names()).join("|"))
    for at, line in lines {
      deals = model.deals.values().filter(deal => deal.clips.has(line.clip))
      expect (rows[at][6] == "no license cleared for show{line.airing.program}")
        == (not deals.is_empty() and not deals.any(deal => model.is_cleared(deal, line)))
      if rows[at][6].strip_prefix("no license for ") is some(name) {
        expect name == model.names()[line.airing.channel]
      }
    }
  }

  expect showing.in_order(real.log).map(aired => Slot {
    time: london.text(aired.at),
    channel: aired.channel,
    program: aired.program,
  }) == model.log.sorted().map(airing => model.season.slot(airing, ["ch0", "ch1"]))

  expect view.books.pending.size == model.waiting().size
  expect reports.check(view).report.rows.map(row => row[..4].join("|"))
    == model.lines
      .filter(line => line.is_plan and line.deal is none)
      .map(line => model.season.cells(line, model.names())[..4].join("|"))
  expect reports.remaining(view).rows
      .map(row => (row[..3] + row[4..9], row[9].ends_with(" (shared)")))
    == model.balances()
  for id, _ in model.deals {
    expect reports.license(view, "L{id}").rows.map(row => row.join("|")) == model.clip_counts(id)
  }

  expect reports.relicense(view).rows == model.needs()
}

// Makes up commands that often meet each other, and the edges of the rules.
type Dice { rng: Rng }

fn Dice.one_in(edit self, odds: Int) -> Bool { @rng.below(odds) == 0 }
fn Dice.pick(edit self, choices: [Int]) -> Int { choices[@rng.below(choices.size)] }

fn Dice.maybe(edit self, choices: [Int]) -> Int? {
  if @one_in(3) { none } else { @pick(choices) }
}

// Program 4 is never listed.
fn Dice.programs(edit self) -> List<Int>? {
  if @one_in(2) { return none }
  Set.of(List.filled_by(@pick([1, 2, 3]), _ => @rng.below(5))).keys()
}

fn Dice.deal(edit self) -> Deal {
  first_day = @pick([0, 0, 0, 1, 2])
  channels: List<Int>? = match @rng.below(5) {
    0 => [0]
    1 => [1]
    2 => [1, 0]
    else => none
  }

  terms = Repeats {
    hours: @pick([1, 23, 24, 25]),
    count: @maybe([1, 2]),
    on_any_channel: @one_in(2),
  }

  var clips = Map<Int, List<Int>?>()
  for _ in 0..@pick([1, 2, 5]) { clips[@pick([0, 0, 1])] = @programs() }
  Deal {
    clips,
    is_shared: @one_in(2),
    channels,
    first_day,
    last_day: @maybe([0, 1, 2]).map(days => first_day + days),
    plays: if @one_in(6) { none } else { @rng.below(4) },
    repeats: if @one_in(2) { terms } else { none },
  }
}

// A part is usually an earlier program, and now and then one that's unlisted or makes a loop.
fn Dice.pieces(edit self, program: Int) -> List<Piece> {
  List.filled_by(@pick([0, 1, 2, 2, 3]), _ => {
    is_clip = program == 0 or @one_in(2)
    name = if is_clip {
      @pick([0, 0, 1])
    } else {
      @rng.below(if @one_in(8) { 5 } else { program })
    }

    Piece {
      is_clip,
      name,
      first_day: if @one_in(4) { @pick([1, 2]) } else { none },
      last_day: if @one_in(4) { 2 } else { none },
    }
  })
}

const moves = [0, 0, -16, -15, -6, -5, 5, 6, 15, 16, 60, 1380, 1440, 1441, 1500]
const around_six_hours = [-301, -300, -180, -60, 60, 180, 181, 300]

// It's near midnight or the change of the clocks, or is a known showing moved a little or repeated.
fn Dice.airing(edit self, known: [Airing]) -> Airing {
  if not @one_in(3) and @rng.choice(known) is some(near) {
    minute = near.minute + @pick(if @one_in(4) { around_six_hours } else { moves })
    if 0 <= minute < 4 * 1440 {
      return Airing {
        ..near,
        minute,
        program: if @one_in(5) { @rng.below(5) } else { near.program },
      }
    }
  }

  minute = 1440 * @rng.below(3) + @pick([0, 30, 90, 720, 1379, 1380, 1430])
  Airing { minute, channel: @pick([0, 0, 1]), program: @rng.below(5) }
}

// A later file often repeats or corrects an earlier one.
fn Dice.files(edit self, take known: List<Airing>) -> List<List<Airing>> {
  var files = List<List<Airing>>()
  for _ in 0..@pick([1, 1, 2, 3]) {
    file = List.filled_by(@rng.below(4), _ => @airing(known))
    known = if @one_in(2) { file } else { known + file }
    files.push(file)
  }

  files
}

// A new name sorts before or after the other channel's. It's one of that channel's only if that's
// in use, since the model never forgets a channel.
fn Dice.rename(edit self, model: Librarian) -> Step {
  channel = @rng.below(2)
  owner = if model.has_channel(1 - channel) and @one_in(4) { 1 - channel } else { channel }
  :rename(
    channel,
    if owner == channel {
      "{["a", "ch", "z"][@rng.below(3)]}{channel}"
    } else {
      @name(model.channel_names[owner])
    },
  )
}

fn Dice.name(edit self, had: [Text]) -> Text { had[@rng.below(had.size)] }

fn Dice.step(edit self, model: Librarian) -> Step {
  known = model.log + model.plans
  airings = List.filled_by(@rng.below(4), _ => @airing(known))
  program = @rng.below(4)
  match @rng.below(18) {
    0..=3 => :license(@rng.below(5), @deal(), @one_in(3))
    4..=5 => :program(program, @pieces(program), @one_in(3))
    6..=9 => :log(@files(known), OnClash.all[@rng.below(3)])
    10..=12 => :schedule(airings, @airing(known).minute, not @one_in(3))
    13 => :remove_license(@rng.below(5), @one_in(2))
    14 => :remove_transmission(@rng.choice(known) else @airing(known))
    15..=16 => @rename(model)
    else => :remove_plan(@rng.choice(known) else @airing(known))
  }
}

test "after each of a librarian's commands, the reports say what the model does" (
  season: Season,
  seed: u64,
) {
  london = Clocks("Europe/London")
  var dice = Dice { rng: random.new(seed) }
  var real = Ledger { zone: "Europe/London" }, model = Librarian { season }
  for turn in 0..45 {
    step: Step = if turn < 4 { :program(turn, dice.pieces(turn), false) } else { dice.step(model) }
    var next_real = copy real, next_model = copy model
    revised = next_model.apply(step)
    names = model.channel_names.map(had => dice.name(had))
    summary: Text? = run(edit next_real, step, season, names, london) catch Problem(_) { none }
    expect (summary is none) == (revised is none)
    if summary is some(text) and revised is some(count) {
      expect text.contains(if count > 0 { "Revised {count} clip" } else { "Revised" })
        == (count > 0)
      dropped = next_model.dropped_since(model)
      expect text.lines()[1..].first_items(dropped.size).join("\n") == dropped.join("\n")
      expect text.count("Dropped the ") == dropped.size
      real = bytes.try_decode<Ledger>(bytes.encode(next_real)) else panic("a ledger reads back")
      model = next_model
      compare_reports(real, model, london)
    }
  }
}
