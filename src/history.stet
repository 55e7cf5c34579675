// Finds the versions in a subject's history that break a mode. Version n is at position n - 1, and
// only the live ones count.
import ./compatibility { Mode, breaking_field, field_keeps }
import ./schemas { Name, Schema }

// Global IDs, and the version numbers within a subject, both count from 1.
pub type Id = Int where it >= 1
pub type Number = Int where it >= 1

pub data Version { id: Id, schema: Schema, is_live: Bool = true }

// Two versions that break a mode, and a field in which they do.
pub data Conflict { older: Number, newer: Number, field: Name }

// Looks for two live versions that break `mode`, in one pass. A full subject has half a million
// pairs, but most needn't be compared: if a field keeps the mode from one version to a second, and
// from that to a third, then it does from the first to the third. The exception is a field that the
// second lacks, so each field is also compared with the last version that had it.
pub fn conflict_under(versions: [Version], mode: Mode) -> Conflict? {
  var previous: Size? = none, last_seen = Map<Str, Size>()
  for at, version in versions {
    if not version.is_live { continue }
    if previous is some(before)
        and breaking_field(mode, versions[before].schema, version.schema) is some(field) {
      return Conflict { older: before + 1, newer: at + 1, field }
    }

    if conflict_with_last_seen(versions, mode, at, last_seen) is some(conflict) { return conflict }
    for name, _ in version.schema { last_seen[name] = at }
    previous = at
  }

  none
}

fn conflict_with_last_seen(
  versions: [Version],
  mode: Mode,
  at: Size,
  last_seen: Map<Str, Size>,
) -> Conflict? {
  for name, field in versions[at].schema {
    seen = last_seen.get(name) else continue
    if not field_keeps(mode, versions[seen].schema.get(name), field) {
      return Conflict { older: seen + 1, newer: at + 1, field: name }
    }
  }

  none
}

// Checks `schema`, as the version with this number, against all the live ones.
pub fn conflict_with(versions: [Version], mode: Mode, number: Number, schema: Schema) -> Conflict? {
  for at, other in versions {
    if not other.is_live { continue }
    if at + 1 < number {
      if breaking_field(mode, other.schema, schema) is some(field) {
        return Conflict { older: at + 1, newer: number, field }
      }
    } else if breaking_field(mode, schema, other.schema) is some(field) {
      return Conflict { older: number, newer: at + 1, field }
    }
  }

  none
}
