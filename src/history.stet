// Finds the versions in a subject's history that break a mode. Version n is at position n - 1, and
// only the live ones count.
import ./compatibility { Mode, breaking_field, field_keeps, satisfies }
import ./one_pass { Clash }
import ./schemas { Name, Number, Schema }

// Global IDs count from 1.
pub type Id = Int where it >= 1

pub data Version { id: Id, schema: Schema, is_live: Bool = true }

// Two versions that break a mode, and a field in which they do.
pub data Conflict { older: Number, newer: Number, field: Name }

// Looks for two live versions that break `mode`.
pub fn conflict_under(versions: [Version], mode: Mode) -> Conflict? {
  claim (result is none) == keeps(versions, mode)
  claim if result is some(conflict) { is_real_under(versions, mode, conflict) }

  var live = List<Size>(), series = List<read Schema>()
  for at, version in versions {
    if not version.is_live { continue }
    live.push(at)
    series.push(version.schema)
  }

  Clash { older, newer, field } = try one_pass.find_clash(series, mode)
  Conflict { older: live[older] + 1, newer: live[newer] + 1, field }
}

// Checks `schema`, as the version with this number, against all the live ones.
pub fn conflict_with(versions: [Version], mode: Mode, number: Number, schema: Schema) -> Conflict? {
  claim if result is none { admits(versions, mode, number, schema) }
  claim if result is some(conflict) and not has_live(versions, number) {
    is_real_with(versions, mode, number, schema, conflict)
  }

  for at, other in versions {
    if not other.is_live { continue }
    if at + 1 < number {
      if breaking_field(mode, other.schema, schema) is some(field) {
        return Conflict { older: at + 1, newer: number, field }
      }
    } else if breaking_field(mode, schema, other.schema) is some(field) {
      return Conflict { older: number, newer: at + 1, field }
    }
  }

  none
}

// ## The terms of the claims

// Every pair of live versions satisfies the mode.
pub spec fn keeps(versions: [Version], mode: Mode) -> Bool {
  every newer in 0..versions.size {
    every older in 0..newer {
      if versions[older].is_live and versions[newer].is_live {
        satisfies(mode, versions[older].schema, versions[newer].schema)
      }
    }
  }
}

// Whether `schema` could be live with this number, beside the versions that are live now.
pub spec fn admits(versions: [Version], mode: Mode, number: Int, schema: Schema) -> Bool {
  every at, other in versions {
    (if other.is_live and at + 1 < number { satisfies(mode, other.schema, schema) })
      and (if other.is_live and at + 1 > number { satisfies(mode, schema, other.schema) })
  }
}

spec fn has_live(versions: [Version], number: Int) -> Bool {
  1 <= number <= versions.size and versions[number - 1].is_live
}

spec fn breaks(mode: Mode, older: Schema, newer: Schema, field: Name) -> Bool {
  not satisfies(mode, older, newer) and not field_keeps(mode, older.get(field), newer.get(field))
}

// The conflict names two live versions, which do break the mode in that field.
pub spec fn is_real_under(versions: [Version], mode: Mode, conflict: Conflict) -> Bool {
  Conflict { older, newer, field } = conflict
  older < newer
    and has_live(versions, older)
    and has_live(versions, newer)
    and breaks(mode, versions[older - 1].schema, versions[newer - 1].schema, field)
}

// The same, where one of the two is `schema` with this number.
pub spec fn is_real_with(
  versions: [Version],
  mode: Mode,
  number: Int,
  schema: Schema,
  conflict: Conflict,
) -> Bool {
  Conflict { older, newer, field } = conflict
  if older >= newer { return false }
  if newer == number {
    return has_live(versions, older) and breaks(mode, versions[older - 1].schema, schema, field)
  }

  older == number
    and has_live(versions, newer)
    and breaks(mode, schema, versions[newer - 1].schema, field)
}
