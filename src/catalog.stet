// What each program is made from: clips, and other programs.
import graph
import time

pub type Kind = clip | program

// The dates are those of the broadcasts that have this part, for a program that has been re-edited.
pub data Part { kind: Kind, name: Text, first_day: time.Date? = none, last_day: time.Date? = none }

pub data Catalog { programs: Map<Text, List<Part>> = Map() }

pub type Flaw = unknown_program(name: Text, inside: Text) | contains_itself(List<Text>)

Flaw is Shown {
  fn text(self) -> Text {
    match self {
      :unknown_program(name, inside) =>
        "{inside} contains the program {name}, whose own contents aren't listed"
      :contains_itself(names) => "a program can't contain itself, but these do: {names.join(", ")}"
    }
  }
}

fn Part.is_in_cut(self, date: time.Date) -> Bool {
  (@first_day else date) <= date <= (@last_day else date)
}

// The program's own parts of one kind. A program that isn't listed has none.
fn Catalog.parts(self, program: Str, kind: Kind, date: time.Date) -> List<Text> {
  parts = @programs.get(program) else return []
  parts.filter(part => part.kind == kind and part.is_in_cut(date)).map(part => part.name)
}

// The program, and all that it's made from at any depth.
fn Catalog.programs_in(self, program: Text, date: time.Date) -> Set<Text> {
  graph.reachable([program], name => @parts(name, :program, date))
}

// Every clip that goes out when the program is shown on that date.
pub fn Catalog.clips_in(self, program: Text, date: time.Date) -> Set<Text> {
  var clips = Set<Text>()
  for name in @programs_in(program, date) { clips.extend(@parts(name, :clip, date)) }
  clips
}

// The programs that would have to be re-edited to take the clip out of this one.
pub fn Catalog.holders(self, program: Text, clip: Str, date: time.Date) -> List<Text> {
  @programs_in(program, date).keys().filter(name => @parts(name, :clip, date).has(clip)).sorted()
}

// Those of the programs whose contents nobody has given, in order and once each.
pub fn Catalog.unlisted(self, names: [Text]) -> List<Text> {
  Set.of(names).keys().filter(name => not @programs.has(name)).sorted()
}

// Fails if a part is an unknown program, which might hide clips, or if a program contains itself.
pub fn Catalog.check(self) {
  var edges = List<(Text, Text)>()
  for program, parts in @programs {
    for part in parts {
      if part.kind != :program { continue }
      if not @programs.has(part.name) { fail Flaw.unknown_program(part.name, program) }
      edges.push((program, part.name))
    }
  }

  if graph.dependency_order(@programs.keys(), edges) is :cycle(names) {
    fail Flaw.contains_itself(names.sorted())
  }
}
