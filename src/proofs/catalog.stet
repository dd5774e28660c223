part of catalog

// A set that has the program, and the parts of each of its members, has every level of the program.
proof fn search_misses_nothing(
  catalog: Catalog,
  program: Text,
  date: time.Date,
  found: Set<Text>,
  levels: Int,
) {
  require found.has(program)
  require every outer in found {
    every inner: Text {
      if catalog.lists(outer, :program, inner, date) { found.has(inner) }
    }
  }

  claim every inner: Text {
    if catalog.nests(program, inner, levels, date) { found.has(inner) }
  }

  if levels > 0 {
    search_misses_nothing(catalog, program, date, found, levels - 1)
  }
}

// If each find is a part of an earlier one, none is deeper in the program than its own position.
proof fn search_adds_nothing(
  catalog: Catalog,
  program: Text,
  date: time.Date,
  found: [Text],
  count: Int,
) {
  require 0 <= count <= found.size
  require every at, inner in found {
    inner == program
      or any earlier in 0..at { catalog.lists(found[earlier], :program, inner, date) }
  }

  claim every at in 0..count {
    any levels in 0..=at { catalog.nests(program, found[at], levels, date) }
  }

  if count == 0 { return }
  last = count - 1
  search_adds_nothing(catalog, program, date, found, last)
  prove catalog.nests(program, program, 0, date)
  prove every earlier in 0..last {
    every levels in 0..=earlier {
      if catalog.nests(program, found[earlier], levels, date)
          and catalog.lists(found[earlier], :program, found[last], date) {
        catalog.nests(program, found[last], levels + 1, date)
      }
    }
  }
}
