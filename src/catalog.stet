// What each program is made from: clips, and other programs.
import graph
import time

part proofs/catalog

pub type Kind = clip | program

// The dates are those of the broadcasts that have this part, for a program that has been re-edited.
pub data Part { kind: Kind, name: Text, first_day: time.Date? = none, last_day: time.Date? = none }

pub data Catalog { programs: Map<Text, List<Part>> = Map() }

pub type Flaw = unknown_program(name: Text, inside: Text) | contains_itself(List<Text>)

Flaw is Shown {
  fn text(self) -> Text {
    match self {
      :unknown_program(name, inside) =>
        "{inside} contains the program {name}, whose own contents aren't listed"
      :contains_itself(names) => "a program can't contain itself, but these do: {names.join(", ")}"
    }
  }
}

// Whether the program has a row for this part, in the cut that goes out on that date.
spec fn Catalog.lists(self, program: Text, kind: Kind, name: Text, date: time.Date) -> Bool {
  @programs.get(program) is some(parts) and any part in parts {
    part.kind == kind
      and part.name == name
      and (if part.first_day is some(first_day) { first_day <= date })
      and (if part.last_day is some(last_day) { date <= last_day })
  }
}

// Whether `inner` is that many levels down in the program, which is itself at level 0.
spec fn Catalog.nests(self, program: Text, inner: Text, levels: Int, date: time.Date) -> Bool {
  if levels <= 0 { return inner == program }
  any outer: Text {
    @nests(program, outer, levels - 1, date) and @lists(outer, :program, inner, date)
  }
}

spec fn Catalog.includes(self, program: Text, inner: Text, date: time.Date) -> Bool {
  any levels: Size { @nests(program, inner, levels, date) }
}

// Whether the clip goes out when the program is shown on that date.
pub spec fn Catalog.carries(self, program: Text, clip: Text, date: time.Date) -> Bool {
  opaque
  any inner: Text {
    @includes(program, inner, date) and @lists(inner, :clip, clip, date)
  }
}

fn Part.is_in_cut(self, date: time.Date) -> Bool {
  (@first_day else date) <= date <= (@last_day else date)
}

// The program's own parts of one kind. A program that isn't listed has none.
fn Catalog.parts(self, program: Str, kind: Kind, date: time.Date) -> List<Text> {
  claim every name: Text { result.has(name) == @lists(program, kind, name, date) }

  parts = @programs.get(program) else return []
  parts.filter(part => part.kind == kind and part.is_in_cut(date)).map(part => part.name)
}

// The program, and all that it's made from at any depth.
fn Catalog.programs_in(self, program: Text, date: time.Date) -> Set<Text> {
  claim every inner: Text { result.has(inner) == @includes(program, inner, date) }

  found = graph.reachable([program], name => @parts(name, :program, date))
  prove every levels: Size {
    every inner: Text {
      if @nests(program, inner, levels, date) { found.has(inner) }
    }
  } by {
    search_misses_nothing(self, program, date, found, levels)
  }

  proof search_adds_nothing(self, program, date, found.keys(), found.size)
  found
}

// Every clip that goes out when the program is shown on that date.
pub fn Catalog.clips_in(self, program: Text, date: time.Date) -> Set<Text> {
  claim every clip: Text { result.has(clip) == @carries(program, clip, date) }

  var clips = Set<Text>()
  inside = @programs_in(program, date)
  for name in inside {
    invariant every clip: Text {
      clips.has(clip)
        == any done in inside { not _rest.has(done) and @lists(done, :clip, clip, date) }
    }

    clips.extend(@parts(name, :clip, date))
  }

  clips
}

// The programs that would have to be re-edited to take the clip out of this one.
pub fn Catalog.holders(self, program: Text, clip: Str, date: time.Date) -> List<Text> {
  claim every inner: Text {
    result.has(inner) == (@includes(program, inner, date) and @lists(inner, :clip, clip, date))
  }

  @programs_in(program, date).keys().filter(name => @parts(name, :clip, date).has(clip)).sorted()
}

// Those of the programs whose contents nobody has given, in order and once each.
pub fn Catalog.unlisted(self, names: [Text]) -> List<Text> {
  claim every name: Text {
    result.has(name) == (names.has(name) and not @programs.has(name))
  }

  Set.of(names).keys().filter(name => not @programs.has(name)).sorted()
}

// Fails if a part is an unknown program, which might hide clips, or if a program contains itself.
pub fn Catalog.check(self) {
  claim if succeeds {
    every _, parts in @programs {
      every part in parts {
        if part.kind == :program { @programs.has(part.name) }
      }
    }
  }

  var edges = List<(Text, Text)>()
  for program, parts in @programs {
    for part in parts {
      if part.kind != :program { continue }
      if not @programs.has(part.name) { fail Flaw.unknown_program(part.name, program) }
      edges.push((program, part.name))
    }
  }

  if graph.dependency_order(@programs.keys(), edges) is :cycle(names) {
    fail Flaw.contains_itself(names.sorted())
  }
}
