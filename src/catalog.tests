import ./samples { day }

fn clip(name: Str) -> Part { Part { kind: :clip, name } }
fn program(name: Str) -> Part { Part { kind: :program, name } }

fn catalog_of(programs: [(Text, List<Part>)]) -> Catalog {
  Catalog { programs: Map.of_pairs(programs) }
}

test "clips are followed through compilations, and one that's reached twice counts once" {
  catalog = catalog_of([
    ("Sea", [clip("convoy"), clip("harbor")]),
    ("Air", [clip("convoy"), clip("raid")]),
    ("Wars", [program("Sea"), program("Air")]),
    ("Best", [program("Wars"), clip("parade")]),
  ])
  catalog.check()
  expect catalog.clips_in("Best", day(0)).keys().sorted() == ["convoy", "harbor", "parade", "raid"]
  expect catalog.clips_in("Sea", day(0)).keys().sorted() == ["convoy", "harbor"]
  expect catalog.clips_in("News", day(0)).is_empty()
  var cut = Cut(catalog, "Best", day(0))
  expect cut.holders_of("convoy").sorted() == ["Air", "Sea"]
}

test "a re-edit changes the clips from its date, in compilations too" {
  catalog = catalog_of([
    ("Sea", [Part { ..clip("old"), last_day: day(9) }, Part { ..clip("new"), first_day: day(10) }]),
    ("Best", [program("Sea")]),
  ])
  expect catalog.clips_in("Best", day(9)).keys() == ["old"]
  expect catalog.clips_in("Best", day(10)).keys() == ["new"]
}

test "a clip may have the name of a program" {
  catalog = catalog_of([("Sea", [clip("Sea"), clip("Air")]), ("Air", [clip("raid")])])
  catalog.check()
  expect catalog.clips_in("Sea", day(0)).keys().sorted() == ["Air", "Sea"]
}

fn Catalog.is_through(self, named: [Text], shown: Text, on_day: Int = 0) -> Bool {
  var cut = Cut(self, shown, day(on_day))
  cut.gets_only_through(Set.of(named), "convoy")
}

test "every way to a clip has to go through a named program, which may be the one that's shown" {
  catalog = catalog_of([
    ("Sea", [clip("convoy")]),
    ("Air", [clip("convoy")]),
    ("Wars", [program("Sea"), program("Air")]),
    ("Best", [program("Wars")]),
    ("Mixed", [program("Wars"), program("Sea")]),
    ("Trailed", [program("Sea"), clip("convoy")]),
  ])
  expect catalog.is_through(["Sea"], "Sea") and not catalog.is_through(["Wars"], "Sea")
  expect not catalog.is_through(["Sea"], "Best") and catalog.is_through(["Sea", "Air"], "Best")
  expect catalog.is_through([each("Wars", "Best")], "Best")
  expect not catalog.is_through(["Wars"], "Mixed") and catalog.is_through(["Wars", "Sea"], "Mixed")
  expect not catalog.is_through(["Sea"], "Trailed")
}

test "only the ways in that day's cut count, and a program isn't taken for a clip of its name" {
  catalog = catalog_of([
    ("Sea", [clip("convoy")]),
    ("convoy", []),
    ("Air", [Part { ..clip("convoy"), last_day: day(9) }, program("convoy"), clip("Sea")]),
    ("Wars", [program("Sea"), program("Air")]),
  ])
  expect not catalog.is_through(["Sea"], "Wars", 9) and catalog.is_through(["Sea"], "Wars", 10)
}

test "ways aren't tried one at a time" {
  var catalog = catalog_of([("0a", [clip("convoy")]), ("0b", [clip("convoy")])])
  for depth in 1..=100 {
    for side in ["a", "b"] {
      catalog.programs["{depth}{side}"] = [program("{depth - 1}a"), program("{depth - 1}b")]
    }
  }

  expect catalog.is_through(["50a", "50b"], "100a") and not catalog.is_through(["50a"], "100a")
}

test "an unknown program or a loop is a flaw" {
  expect catalog_of([("Best", [program("Sea")])]).check() fails :unknown_program("Sea", "Best")
  expect catalog_of([("A", [program("A")])]).check() fails :contains_itself(["A"])
  expect catalog_of([("A", [program("B")]), ("B", [program("A")]), ("C", [program("A")])])
    .check() fails :contains_itself(["A", "B"])
}

test "compilations can nest very deeply" {
  var catalog = catalog_of([("0", [clip("convoy")])])
  for depth in 1..=20_000 { catalog.programs["{depth}"] = [program("{depth - 1}")] }
  catalog.check()
  expect catalog.clips_in("20000", day(0)).keys() == ["convoy"]
  expect catalog.is_through(["19999"], "20000") and not catalog.is_through(["other"], "20000")
}
