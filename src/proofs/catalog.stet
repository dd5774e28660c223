part of catalog

// A set that has the program, and the parts of each of its members, has every level of the program.
proof fn search_misses_nothing(
  catalog: Catalog,
  program: Text,
  date: time.Date,
  found: Set<Text>,
  levels: Int,
) {
  require found.has(program)
  require every outer in found {
    every inner: Text {
      if catalog.lists(outer, :program, inner, date) { found.has(inner) }
    }
  }

  claim every inner: Text {
    if catalog.nests(program, inner, levels, date) { found.has(inner) }
  }

  if levels > 0 {
    search_misses_nothing(catalog, program, date, found, levels - 1)
  }
}

// If each find is a part of an earlier one, none is deeper in the program than its own position.
proof fn search_adds_nothing(
  catalog: Catalog,
  program: Text,
  date: time.Date,
  found: [Text],
  count: Int,
) {
  require 0 <= count <= found.size
  require every at, inner in found {
    inner == program
      or any earlier in 0..at { catalog.lists(found[earlier], :program, inner, date) }
  }

  claim every at in 0..count {
    any levels in 0..=at { catalog.nests(program, found[at], levels, date) }
  }

  if count == 0 { return }
  last = count - 1
  search_adds_nothing(catalog, program, date, found, last)
  prove catalog.nests(program, program, 0, date)
  prove every earlier in 0..last {
    every levels in 0..=earlier {
      if catalog.nests(program, found[earlier], levels, date)
          and catalog.lists(found[earlier], :program, found[last], date) {
        catalog.nests(program, found[last], levels + 1, date)
      }
    }
  }
}

// A trace that takes in every unnamed holder finds each program on a way around the named ones.
proof fn trace_misses_nothing(
  catalog: Catalog,
  named: Set<Text>,
  program: Text,
  clip: Text,
  date: time.Date,
  found: Set<Text>,
  depth: Size,
  levels: Size,
) {
  require depth + levels <= 1 << 56
  require every outer: Text {
    if catalog.includes(program, outer, date) and not named.has(outer) {
      (if catalog.lists(outer, :clip, clip, date) { found.has(outer) }) and every inner in found {
        if catalog.lists(outer, :program, inner, date) { found.has(outer) }
      }
    }
  }

  claim every outer: Text {
    if catalog.nests(program, outer, depth, date)
        and catalog.bypasses(named, outer, clip, levels, date) {
      found.has(outer)
    }
  }

  if levels > 0 {
    trace_misses_nothing(catalog, named, program, clip, date, found, depth + 1, levels - 1)
  }
}

// If each find is unnamed, and lists the clip or an earlier find, each has a way around.
proof fn trace_adds_nothing(
  catalog: Catalog,
  named: Set<Text>,
  clip: Text,
  date: time.Date,
  found: [Text],
  count: Int,
) {
  require 0 <= count <= found.size
  require every at, outer in found {
    not named.has(outer)
      and (catalog.lists(outer, :clip, clip, date)
        or any earlier in 0..at { catalog.lists(outer, :program, found[earlier], date) })
  }

  claim every at in 0..count {
    any levels in 0..=at { catalog.bypasses(named, found[at], clip, levels, date) }
  }

  if count == 0 { return }
  last = count - 1
  trace_adds_nothing(catalog, named, clip, date, found, last)
  prove if catalog.lists(found[last], :clip, clip, date) {
    catalog.bypasses(named, found[last], clip, 0, date)
  }

  prove every earlier in 0..last {
    every levels in 0..=earlier {
      if catalog.bypasses(named, found[earlier], clip, levels, date)
          and catalog.lists(found[last], :program, found[earlier], date) {
        catalog.bypasses(named, found[last], clip, levels + 1, date)
      }
    }
  }
}

proof fn unnamed_way_bypasses(
  catalog: Catalog,
  named: Set<Text>,
  way: [Text],
  clip: Text,
  date: time.Date,
  from: Int,
) {
  require catalog.is_way(way, clip, date), 0 <= from < way.size
  claim if every program in way { not named.has(program) } {
    catalog.bypasses(named, way[from], clip, way.size - 1 - from, date)
  }

  decreases way.size - from

  if from + 1 < way.size {
    unnamed_way_bypasses(catalog, named, way, clip, date, from + 1)
  }
}
