// Finds the versions in a subject's history that break a mode. Version n is at position n - 1, and
// only the live ones count.
import ./compatibility { Mode }
import ./nesting { FieldPath, breaking_path, breaks_at, satisfies }
import ./one_pass { Clash }
import ./references { Catalog }
import ./schemas { Number, Schema }

// Global IDs count from 1.
pub type Id = Int where it >= 1

pub data Version { id: Id, schema: Schema, is_live: Bool = true }

// Two versions that break a mode, and a field in which they do.
pub data Conflict { older: Number, newer: Number, path: FieldPath }

// Looks for two live versions that break `mode`. It fails if that would take over `room` bytes.
pub fn conflict_under(catalog: Catalog, versions: [Version], mode: Mode, room: Size) -> Conflict? {
  claim if succeeds { (result is none) == keeps(catalog, versions, mode) }
  claim if succeeds and result is some(conflict) {
    is_conflict_under(catalog, versions, mode, conflict)
  }

  var live = List<Size>(), series = List<read Schema>()
  for at, version in versions {
    invariant are_live_below(versions, at, live, series)

    if not version.is_live { continue }
    live.push(at)
    series.push(version.schema)
  }

  Clash { older, newer, path } = try one_pass.find_clash(catalog, series, mode, room)
  proof nesting.a_break_is_real(catalog, mode, series[older], series[newer], path)
  Conflict { older: live[older] + 1, newer: live[newer] + 1, path }
}

// Checks `schema`, as the version with this number, against all the live ones.
pub fn conflict_with(
  catalog: Catalog,
  versions: [Version],
  mode: Mode,
  number: Number,
  schema: Schema,
) -> Conflict? {
  claim if result is none { admits(catalog, versions, mode, number, schema) }
  claim if result is some(conflict) and not has_live(versions, number) {
    is_conflict_with(catalog, versions, mode, number, schema, conflict)
  }

  for at, other in versions {
    if not other.is_live { continue }
    if at + 1 < number {
      if breaking_path(catalog, mode, other.schema, schema) is some(path) {
        proof nesting.a_break_is_real(catalog, mode, other.schema, schema, path)
        return Conflict { older: at + 1, newer: number, path }
      }
    } else if breaking_path(catalog, mode, schema, other.schema) is some(path) {
      proof nesting.a_break_is_real(catalog, mode, schema, other.schema, path)
      return Conflict { older: number, newer: at + 1, path }
    }
  }

  none
}

// ## The terms of the claims

// Every pair of live versions satisfies the mode.
pub spec fn keeps(catalog: Catalog, versions: [Version], mode: Mode) -> Bool {
  every newer in 0..versions.size {
    every older in 0..newer {
      if versions[older].is_live and versions[newer].is_live {
        satisfies(catalog, mode, versions[older].schema, versions[newer].schema)
      }
    }
  }
}

// Whether `schema` could be live with this number, beside the versions that are live now.
pub spec fn admits(
  catalog: Catalog,
  versions: [Version],
  mode: Mode,
  number: Int,
  schema: Schema,
) -> Bool {
  every at, other in versions {
    (if other.is_live and at + 1 < number { satisfies(catalog, mode, other.schema, schema) })
      and (if other.is_live and at + 1 > number { satisfies(catalog, mode, schema, other.schema) })
  }
}

spec fn has_live(versions: [Version], number: Int) -> Bool {
  1 <= number <= versions.size and versions[number - 1].is_live
}

spec fn breaks(
  catalog: Catalog,
  mode: Mode,
  older: Schema,
  newer: Schema,
  path: FieldPath,
) -> Bool {
  not satisfies(catalog, mode, older, newer) and breaks_at(catalog, mode, older, newer, path)
}

// The conflict names two live versions, which do break the mode in that field.
pub spec fn is_conflict_under(
  catalog: Catalog,
  versions: [Version],
  mode: Mode,
  conflict: Conflict,
) -> Bool {
  Conflict { older, newer, path } = conflict
  older < newer
    and has_live(versions, older)
    and has_live(versions, newer)
    and breaks(catalog, mode, versions[older - 1].schema, versions[newer - 1].schema, path)
}

// The same, where one of the two is `schema` with this number.
pub spec fn is_conflict_with(
  catalog: Catalog,
  versions: [Version],
  mode: Mode,
  number: Int,
  schema: Schema,
  conflict: Conflict,
) -> Bool {
  Conflict { older, newer, path } = conflict
  if older >= newer { return false }
  if newer == number {
    return has_live(versions, older)
      and breaks(catalog, mode, versions[older - 1].schema, schema, path)
  }

  older == number
    and has_live(versions, newer)
    and breaks(catalog, mode, schema, versions[newer - 1].schema, path)
}

// `live` has the positions of the live versions before `end`, in order, and `series` their schemas.
spec fn are_live_below(versions: [Version], end: Int, live: [Size], series: [read Schema]) -> Bool {
  live.size == series.size
    and (every index, at in live {
      at < end and has_live(versions, at + 1) and identical(series[index], versions[at].schema)
    })
    and (every at, version in versions {
      if at < end and version.is_live { live.has(at) }
    })
    and every later in 0..live.size {
      every earlier in 0..later { live[earlier] < live[later] }
    }
}

pub proof fn stays_kept(after: Catalog, before: Catalog, versions: [Version], mode: Mode) {
  require references.extends(after, before) and keeps(before, versions, mode)

  claim keeps(after, versions, mode)

  prove every older in versions {
    every newer in versions {
      if satisfies(before, mode, older.schema, newer.schema) {
        satisfies(after, mode, older.schema, newer.schema)
      }
    }
  } by {
    nesting.stays_satisfied(after, before, mode, older.schema, newer.schema)
  }
}

pub proof fn stays_kept_if_loosened(catalog: Catalog, versions: [Version], was: Mode, mode: Mode) {
  require not mode.tightens(was)

  claim if keeps(catalog, versions, was) { keeps(catalog, versions, mode) }

  prove every older in versions {
    every newer in versions {
      if satisfies(catalog, was, older.schema, newer.schema) {
        satisfies(catalog, mode, older.schema, newer.schema)
      }
    }
  } by {
    nesting.satisfies_looser(catalog, was, mode, older.schema, newer.schema)
  }
}
