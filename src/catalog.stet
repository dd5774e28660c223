// What each program is made from: clips, and other programs.
import graph
import time

part proofs/catalog

pub type Kind = clip | program

// The dates are those of the broadcasts that have this part, for a program that has been re-edited.
pub data Part { kind: Kind, name: Text, first_day: time.Date? = none, last_day: time.Date? = none }

pub data Catalog { programs: Map<Text, List<Part>> = Map() }

pub type Flaw = unknown_program(name: Text, inside: Text) | contains_itself(List<Text>)

Flaw is Shown {
  fn text(self) -> Text {
    match self {
      :unknown_program(name, inside) =>
        "{inside} contains the program {name}, whose own contents aren't listed"
      :contains_itself(names) => "a program can't contain itself, but these do: {names.join(", ")}"
    }
  }
}

// Whether the program has a row for this part, in the cut that goes out on that date.
spec fn Catalog.lists(self, program: Text, kind: Kind, name: Text, date: time.Date) -> Bool {
  @programs.get(program) is some(parts) and any part in parts {
    part.kind == kind
      and part.name == name
      and (if part.first_day is some(first_day) { first_day <= date })
      and (if part.last_day is some(last_day) { date <= last_day })
  }
}

// Whether the program has a row for this part, whatever its dates.
pub spec fn Catalog.has_row(self, program: Text, kind: Kind, name: Text) -> Bool {
  @programs.get(program) is some(parts)
    and any part in parts { part.kind == kind and part.name == name }
}

// Whether `inner` is that many levels down in the program, which is itself at level 0.
spec fn Catalog.nests(self, program: Text, inner: Text, levels: Int, date: time.Date) -> Bool {
  if levels <= 0 { return inner == program }
  any outer: Text {
    @nests(program, outer, levels - 1, date) and @lists(outer, :program, inner, date)
  }
}

spec fn Catalog.includes(self, program: Text, inner: Text, date: time.Date) -> Bool {
  any levels: Size { @nests(program, inner, levels, date) }
}

// Whether the clip goes out when the program is shown on that date.
pub spec fn Catalog.carries(self, program: Text, clip: Text, date: time.Date) -> Bool {
  opaque
  any inner: Text {
    @includes(program, inner, date) and @lists(inner, :clip, clip, date)
  }
}

// Whether the program gets the clip from that many levels down, by a way on which no program is
// named, not even itself.
spec fn Catalog.bypasses(
  self,
  named: Set<Text>,
  program: Text,
  clip: Text,
  levels: Int,
  date: time.Date,
) -> Bool {
  if named.has(program) { return false }
  if levels <= 0 { return @lists(program, :clip, clip, date) }
  any inner: Text {
    @lists(program, :program, inner, date) and @bypasses(named, inner, clip, levels - 1, date)
  }
}

// Whether every way that the program gets the clip on that date goes through a named program.
pub spec fn Catalog.gets_only_through(
  self,
  named: Set<Text>,
  program: Text,
  clip: Text,
  date: time.Date,
) -> Bool {
  opaque
  every levels: Size { not @bypasses(named, program, clip, levels, date) }
}

// However the clip reaches the screen, a named program is on the way. `way` goes from the program
// that's shown down to the one that lists the clip.
pub proof fn no_way_around(
  catalog: Catalog,
  named: Set<Text>,
  way: List<Text>,
  clip: Text,
  date: time.Date,
) {
  require catalog.is_way(way, clip, date), catalog.gets_only_through(named, way[0], clip, date)
  claim any program in way { named.has(program) }

  unnamed_way_bypasses(catalog, named, way, clip, date, 0)
}

// Each program lists the next on that date, and the last lists the clip.
pub spec fn Catalog.is_way(self, way: [Text], clip: Text, date: time.Date) -> Bool {
  way.size > 0
    and (every at in 1..way.size { @lists(way[at - 1], :program, way[at], date) })
    and @lists(way[way.size - 1], :clip, clip, date)
}

fn Part.is_in_cut(self, date: time.Date) -> Bool {
  (@first_day else date) <= date <= (@last_day else date)
}

// The program's own parts of one kind. A program that isn't listed has none.
fn Catalog.parts(self, program: Str, kind: Kind, date: time.Date) -> List<Text> {
  claim every name: Text { result.has(name) == @lists(program, kind, name, date) }

  parts = @programs.get(program) else return []
  parts.filter(part => part.kind == kind and part.is_in_cut(date)).map(part => part.name)
}

// The program, and all that it's made from at any depth.
fn Catalog.programs_in(self, program: Text, date: time.Date) -> Set<Text> {
  claim every inner: Text { result.has(inner) == @includes(program, inner, date) }

  found = graph.reachable([program], name => @parts(name, :program, date))
  prove every levels: Size {
    every inner: Text {
      if @nests(program, inner, levels, date) { found.has(inner) }
    }
  } by {
    search_misses_nothing(self, program, date, found, levels)
  }

  proof search_adds_nothing(self, program, date, found.keys(), found.size)
  found
}

// Every clip that goes out when the program is shown on that date.
pub fn Catalog.clips_in(self, program: Text, date: time.Date) -> Set<Text> {
  claim every clip: Text { result.has(clip) == @carries(program, clip, date) }

  var clips = Set<Text>()
  inside = @programs_in(program, date)
  for name in inside {
    invariant every clip: Text {
      clips.has(clip)
        == any done in inside { not _rest.has(done) and @lists(done, :clip, clip, date) }
    }

    clips.extend(@parts(name, :clip, date))
  }

  clips
}

// The programs that list each part.
type Holders = Map<(Kind, Text), List<Text>>

spec fn Catalog.are_holders(self, holders: Holders, program: Text, date: time.Date) -> Bool {
  every kind: Kind {
    every name: Text {
      every holder: Text {
        (holders.get((kind, name)) else []).has(holder)
          == (@includes(program, holder, date) and @lists(holder, kind, name, date))
      }
    }
  }
}

fn Catalog.holders_by_part(self, program: Text, date: time.Date) -> Holders {
  claim @are_holders(result, program, date)

  var holders = Map<(Kind, Text), List<Text>>()
  inside = @programs_in(program, date).keys()
  for at, holder in inside {
    invariant every part: (Kind, Text) {
      every other: Text {
        (holders.get(part) else []).has(other)
          == (inside[..at].has(other) and @lists(other, part.0, part.1, date))
      }
    }

    add_holder(edit holders, holder, :clip, @parts(holder, :clip, date))
    add_holder(edit holders, holder, :program, @parts(holder, :program, date))
  }

  holders
}

fn add_holder(edit holders: Holders, holder: Text, kind: Kind, names: [Text]) {
  claim every part: (Kind, Text) {
    every other: Text {
      (holders.get(part) else []).has(other)
        == (((old holders).get(part) else []).has(other)
          or (other == holder and part.0 == kind and names.has(part.1)))
    }
  }

  for name in names { holders.get_or_insert((kind, name), []).push(holder) }
}

// A program as it goes out on one date. Its clips are traced upward, since a search down from the
// top would go through the whole of a compilation for each of them.
pub type Cut {
  pub readonly catalog: read Catalog,
  pub readonly program: Text,
  pub readonly date: time.Date,
  holders: Holders? = none,  // Most showings never need these, and even an empty Map costs time.
}
  claim if @holders is some(holders) { @catalog.are_holders(holders, @program, @date) }

pub fn Cut.new(catalog: Catalog, program: Text, date: time.Date) -> Cut {
  Cut { catalog, program, date }
}

fn Cut.find_holders(edit self) {
  claim @holders is not none
  claim identical(@catalog, old @catalog) and @program == old @program and @date == old @date

  if @holders is none { @holders = @catalog.holders_by_part(@program, @date) }
}

fn Cut.found_holders(self) -> read Holders { @holders else panic("find_holders is called first") }

// The programs that would have to be re-edited to take the clip out of this one.
pub fn Cut.holders_of(edit self, clip: Text) -> List<Text> {
  claim every inner: Text {
    result.has(inner)
      == (@catalog.includes(@program, inner, @date) and @catalog.lists(inner, :clip, clip, @date))
  }

  claim identical(@catalog, old @catalog) and @program == old @program and @date == old @date

  @find_holders()
  @found_holders().get((:clip, clip)) else []
}

pub fn Cut.gets_only_through(edit self, named: Set<Text>, clip: Text) -> Bool {
  claim result == @catalog.gets_only_through(named, @program, clip, @date)
  claim identical(@catalog, old @catalog) and @program == old @program and @date == old @date

  if named.has(@program) { return true }
  @find_holders()
  holders = @found_holders()
  starts = unnamed_holders(holders, :clip, clip, named)
  found = graph.reachable(starts, name => unnamed_holders(holders, :program, name, named))
  prove every levels: Size {
    if @catalog.bypasses(named, @program, clip, levels, @date) { found.has(@program) }
  } by {
    trace_misses_nothing(@catalog, named, @program, clip, @date, found, 0, levels)
  }

  proof trace_adds_nothing(@catalog, named, clip, @date, found.keys(), found.size)
  not found.has(@program)
}

fn unnamed_holders(holders: Holders, kind: Kind, name: Text, named: Set<Text>) -> List<Text> {
  claim every holder: Text {
    result.has(holder)
      == ((holders.get((kind, name)) else []).has(holder) and not named.has(holder))
  }

  (holders.get((kind, name)) else return []).filter(holder => not named.has(holder))
}

// One part of one program, whatever its dates.
pub data ProgramPart { program: Text, kind: Kind, name: Text }

pub fn Catalog.all_parts(self) -> Set<ProgramPart> {
  claim every each: ProgramPart {
    result.has(each) == @has_row(each.program, each.kind, each.name)
  }

  var found = Set<ProgramPart>()
  for program, parts in @programs {
    invariant every each: ProgramPart {
      found.has(each)
        == (@has_row(each.program, each.kind, each.name) and not _rest.has(each.program))
    }

    found.extend(parts.map(part => ProgramPart { program, kind: part.kind, name: part.name }))
  }

  found
}

// Those of the programs whose contents nobody has given, in order and once each.
pub fn Catalog.unlisted(self, names: [Text]) -> List<Text> {
  claim every name: Text {
    result.has(name) == (names.has(name) and not @programs.has(name))
  }

  Set.of(names).keys().filter(name => not @programs.has(name)).sorted()
}

// Fails if a part is an unknown program, which might hide clips, or if a program contains itself.
pub fn Catalog.check(self) {
  claim if succeeds {
    every _, parts in @programs {
      every part in parts {
        if part.kind == :program { @programs.has(part.name) }
      }
    }
  }

  var edges = List<(Text, Text)>()
  for program, parts in @programs {
    for part in parts {
      if part.kind != :program { continue }
      if not @programs.has(part.name) { fail Flaw.unknown_program(part.name, program) }
      edges.push((program, part.name))
    }
  }

  if graph.dependency_order(@programs.keys(), edges) is :cycle(names) {
    fail Flaw.contains_itself(names.sorted())
  }
}
