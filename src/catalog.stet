// What each program is made from: clips, and other programs.
import graph
import time

part proofs/catalog

pub type Kind = clip | program

// The dates are those of the broadcasts that have this part, for a program that has been re-edited.
pub data Part { kind: Kind, name: Text, first_day: time.Date? = none, last_day: time.Date? = none }

pub data Catalog { programs: Map<Text, List<Part>> = Map() }

pub type Flaw = unknown_program(name: Text, inside: Text) | contains_itself(List<Text>)

Flaw is Shown {
  fn text(self) -> Text {
    match self {
      :unknown_program(name, inside) =>
        "{inside} contains the program {name}, whose own contents aren't listed"
      :contains_itself(names) => "a program can't contain itself, but these do: {names.join(", ")}"
    }
  }
}

// Whether the program has a row for this part, in the cut that goes out on that date.
spec fn Catalog.lists(self, program: Text, kind: Kind, name: Text, date: time.Date) -> Bool {
  @programs.get(program) is some(parts) and any part in parts {
    part.kind == kind
      and part.name == name
      and (if part.first_day is some(first_day) { first_day <= date })
      and (if part.last_day is some(last_day) { date <= last_day })
  }
}

// Whether `inner` is that many levels down in the program, which is itself at level 0.
spec fn Catalog.nests(self, program: Text, inner: Text, levels: Int, date: time.Date) -> Bool {
  if levels <= 0 { return inner == program }
  any outer: Text {
    @nests(program, outer, levels - 1, date) and @lists(outer, :program, inner, date)
  }
}

spec fn Catalog.includes(self, program: Text, inner: Text, date: time.Date) -> Bool {
  any levels: Size { @nests(program, inner, levels, date) }
}

// Whether the clip goes out when the program is shown on that date.
pub spec fn Catalog.carries(self, program: Text, clip: Text, date: time.Date) -> Bool {
  opaque
  any inner: Text {
    @includes(program, inner, date) and @lists(inner, :clip, clip, date)
  }
}

// Whether the program gets the clip from that many levels down, by a way on which no program is
// named, not even itself.
spec fn Catalog.bypasses(
  self,
  named: Set<Text>,
  program: Text,
  clip: Text,
  levels: Int,
  date: time.Date,
) -> Bool {
  if named.has(program) { return false }
  if levels <= 0 { return @lists(program, :clip, clip, date) }
  any inner: Text {
    @lists(program, :program, inner, date) and @bypasses(named, inner, clip, levels - 1, date)
  }
}

// Whether every way that the program gets the clip on that date goes through a named program.
pub spec fn Catalog.gets_only_through(
  self,
  named: Set<Text>,
  program: Text,
  clip: Text,
  date: time.Date,
) -> Bool {
  opaque
  every levels: Size { not @bypasses(named, program, clip, levels, date) }
}

fn Part.is_in_cut(self, date: time.Date) -> Bool {
  (@first_day else date) <= date <= (@last_day else date)
}

// The program's own parts of one kind. A program that isn't listed has none.
fn Catalog.parts(self, program: Str, kind: Kind, date: time.Date) -> List<Text> {
  claim every name: Text { result.has(name) == @lists(program, kind, name, date) }

  parts = @programs.get(program) else return []
  parts.filter(part => part.kind == kind and part.is_in_cut(date)).map(part => part.name)
}

// The program, and all that it's made from at any depth.
fn Catalog.programs_in(self, program: Text, date: time.Date) -> Set<Text> {
  claim every inner: Text { result.has(inner) == @includes(program, inner, date) }

  found = graph.reachable([program], name => @parts(name, :program, date))
  prove every levels: Size {
    every inner: Text {
      if @nests(program, inner, levels, date) { found.has(inner) }
    }
  } by {
    search_misses_nothing(self, program, date, found, levels)
  }

  proof search_adds_nothing(self, program, date, found.keys(), found.size)
  found
}

// Every clip that goes out when the program is shown on that date.
pub fn Catalog.clips_in(self, program: Text, date: time.Date) -> Set<Text> {
  claim every clip: Text { result.has(clip) == @carries(program, clip, date) }

  var clips = Set<Text>()
  inside = @programs_in(program, date)
  for name in inside {
    invariant every clip: Text {
      clips.has(clip)
        == any done in inside { not _rest.has(done) and @lists(done, :clip, clip, date) }
    }

    clips.extend(@parts(name, :clip, date))
  }

  clips
}

// The programs that would have to be re-edited to take the clip out of this one.
pub fn Catalog.holders(self, program: Text, clip: Str, date: time.Date) -> List<Text> {
  claim every inner: Text {
    result.has(inner) == (@includes(program, inner, date) and @lists(inner, :clip, clip, date))
  }

  @programs_in(program, date).keys().filter(name => @parts(name, :clip, date).has(clip)).sorted()
}

// The programs that list each part.
type Holders = Map<(Kind, Text), List<Text>>

fn Catalog.holders_by_part(self, program: Text, date: time.Date) -> Holders {
  var holders = Map<(Kind, Text), List<Text>>()
  for holder in @programs_in(program, date) {
    for kind in Kind.all {
      for name in @parts(holder, kind, date) {
        holders.get_or_insert((kind, name), []).push(holder)
      }
    }
  }

  holders
}

// A program as it goes out on one date. Its clips are traced upward, since a search down from the
// top would go through the whole of a compilation for each of them.
pub type Cut {
  pub readonly catalog: read Catalog,
  pub readonly program: Text,
  pub readonly date: time.Date,
  holders: Holders? = none,  // Most showings never need these.
}

pub fn Cut.new(catalog: Catalog, program: Text, date: time.Date) -> Cut {
  Cut { catalog, program, date }
}

pub fn Cut.gets_only_through(edit self, named: Set<Text>, clip: Text) -> Bool {
  claim result == @catalog.gets_only_through(named, @program, clip, @date)

  if named.has(@program) { return true }
  if @holders is none { @holders = @catalog.holders_by_part(@program, @date) }
  holders = @holders else panic("they were just found")
  starts = unnamed_holders(holders, :clip, clip, named)
  not graph.reachable(starts, name => unnamed_holders(holders, :program, name, named)).has(@program)
}

fn unnamed_holders(holders: Holders, kind: Kind, name: Text, named: Set<Text>) -> List<Text> {
  (holders.get((kind, name)) else return []).filter(holder => not named.has(holder))
}

// Those of the programs whose contents nobody has given, in order and once each.
pub fn Catalog.unlisted(self, names: [Text]) -> List<Text> {
  claim every name: Text {
    result.has(name) == (names.has(name) and not @programs.has(name))
  }

  Set.of(names).keys().filter(name => not @programs.has(name)).sorted()
}

// Fails if a part is an unknown program, which might hide clips, or if a program contains itself.
pub fn Catalog.check(self) {
  claim if succeeds {
    every _, parts in @programs {
      every part in parts {
        if part.kind == :program { @programs.has(part.name) }
      }
    }
  }

  var edges = List<(Text, Text)>()
  for program, parts in @programs {
    for part in parts {
      if part.kind != :program { continue }
      if not @programs.has(part.name) { fail Flaw.unknown_program(part.name, program) }
      edges.push((program, part.name))
    }
  }

  if graph.dependency_order(@programs.keys(), edges) is :cycle(names) {
    fail Flaw.contains_itself(names.sorted())
  }
}
