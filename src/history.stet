// Finds the versions in a subject's history that break a mode. Version n is at position n - 1, and
// only the live ones count.
import ./compatibility { Mode, breaking_field, field_keeps, satisfies }
import ./schemas { Name, Number, Schema }

// Global IDs count from 1.
pub type Id = Int where it >= 1

pub data Version { id: Id, schema: Schema, is_live: Bool = true }

// Two versions that break a mode, and a field in which they do.
pub data Conflict { older: Number, newer: Number, field: Name }

// Looks for two live versions that break `mode`, in one pass. A full subject has half a million
// pairs, but most needn't be compared: if a field keeps the mode from one version to a second, and
// from that to a third, then it does from the first to the third. The exception is a field that the
// second lacks, so each field is also compared with the last version that had it.
pub fn conflict_under(versions: [Version], mode: Mode) -> Conflict? {
  claim (result is none) == keeps(versions, mode)
  claim if result is some(conflict) { is_real_under(versions, mode, conflict) }

  var previous: Size? = none, last_seen = Map<Str, Size>()
  for at, version in versions {
    // The versions so far keep the mode among themselves.
    invariant keeps_below(versions, mode, at)

    // `previous` is the last live one, and `last_seen` has the last live one with each field.
    invariant is_last_live(versions, at, previous) and is_last_seen(versions, at, last_seen)

    if not version.is_live { continue }
    if previous is some(before)
        and breaking_field(mode, versions[before].schema, version.schema) is some(field) {
      return Conflict { older: before + 1, newer: at + 1, field }
    }

    if conflict_with_last_seen(versions, mode, at, last_seen) is some(conflict) { return conflict }
    prove every older in 0..at {
      if versions[older].is_live { satisfies(mode, versions[older].schema, version.schema) }
    } by {
      older_ones_follow(versions, mode, at, previous, last_seen, older)
    }

    note_fields(edit last_seen, versions, at)
    previous = at
  }

  none
}

fn conflict_with_last_seen(
  versions: [Version],
  mode: Mode,
  at: Size,
  last_seen: Map<Str, Size>,
) -> Conflict? {
  proved require at < versions.size
    and versions[at].is_live
    and is_last_seen(versions, at, last_seen)

  claim if result is none { keeps_last_seen(versions, mode, at, last_seen) }
  claim if result is some(conflict) { is_real_under(versions, mode, conflict) }

  for name, field in versions[at].schema {
    seen = last_seen.get(name) else continue
    if not field_keeps(mode, versions[seen].schema.get(name), field) {
      return Conflict { older: seen + 1, newer: at + 1, field: name }
    }
  }

  none
}

fn note_fields(edit last_seen: Map<Str, Size>, versions: [Version], at: Size) {
  from versions

  proved require at < versions.size

  claim every name: Str {
    last_seen.get(name)
      == if versions[at].schema.has(name) { at } else { (old last_seen).get(name) }
  }

  for name, _ in versions[at].schema { last_seen[name] = at }
}

// Checks `schema`, as the version with this number, against all the live ones.
pub fn conflict_with(versions: [Version], mode: Mode, number: Number, schema: Schema) -> Conflict? {
  claim if result is none { admits(versions, mode, number, schema) }
  claim if result is some(conflict) and not has_live(versions, number) {
    is_real_with(versions, mode, number, schema, conflict)
  }

  for at, other in versions {
    if not other.is_live { continue }
    if at + 1 < number {
      if breaking_field(mode, other.schema, schema) is some(field) {
        return Conflict { older: at + 1, newer: number, field }
      }
    } else if breaking_field(mode, schema, other.schema) is some(field) {
      return Conflict { older: number, newer: at + 1, field }
    }
  }

  none
}

// ## The terms of the claims

// Every pair of live versions satisfies the mode.
pub spec fn keeps(versions: [Version], mode: Mode) -> Bool {
  keeps_below(versions, mode, versions.size)
}

spec fn keeps_below(versions: [Version], mode: Mode, end: Int) -> Bool {
  every newer in 0..min(end, versions.size) {
    every older in 0..newer {
      if versions[older].is_live and versions[newer].is_live {
        satisfies(mode, versions[older].schema, versions[newer].schema)
      }
    }
  }
}

// Whether `schema` could be live with this number, beside the versions that are live now.
pub spec fn admits(versions: [Version], mode: Mode, number: Int, schema: Schema) -> Bool {
  every at, other in versions {
    (if other.is_live and at + 1 < number { satisfies(mode, other.schema, schema) })
      and (if other.is_live and at + 1 > number { satisfies(mode, schema, other.schema) })
  }
}

spec fn has_live(versions: [Version], number: Int) -> Bool {
  1 <= number <= versions.size and versions[number - 1].is_live
}

spec fn breaks(mode: Mode, older: Schema, newer: Schema, field: Name) -> Bool {
  not satisfies(mode, older, newer) and not field_keeps(mode, older.get(field), newer.get(field))
}

// The conflict names two live versions, which do break the mode in that field.
pub spec fn is_real_under(versions: [Version], mode: Mode, conflict: Conflict) -> Bool {
  Conflict { older, newer, field } = conflict
  older < newer
    and has_live(versions, older)
    and has_live(versions, newer)
    and breaks(mode, versions[older - 1].schema, versions[newer - 1].schema, field)
}

// The same, where one of the two is `schema` with this number.
pub spec fn is_real_with(
  versions: [Version],
  mode: Mode,
  number: Int,
  schema: Schema,
  conflict: Conflict,
) -> Bool {
  Conflict { older, newer, field } = conflict
  if older >= newer { return false }
  if newer == number {
    return has_live(versions, older) and breaks(mode, versions[older - 1].schema, schema, field)
  }

  older == number
    and has_live(versions, newer)
    and breaks(mode, schema, versions[newer - 1].schema, field)
}

// ## Why one pass is enough

spec fn is_last_live(versions: [Version], end: Int, previous: Size?) -> Bool {
  (if previous is some(last) { last < end and has_live(versions, last + 1) })
    and every at, version in versions {
      if at < end and version.is_live { previous is some(last) and at <= last }
    }
}

spec fn is_last_seen(versions: [Version], end: Int, last_seen: Map<Str, Size>) -> Bool {
  (every name, seen in last_seen {
    seen < end and has_live(versions, seen + 1) and versions[seen].schema.has(name)
  })
    and every at, version in versions {
      if at < end and version.is_live {
        every name, _ in version.schema { last_seen.get(name) is some(seen) and at <= seen }
      }
    }
}

spec fn keeps_last_seen(
  versions: [Version],
  mode: Mode,
  at: Size,
  last_seen: Map<Str, Size>,
) -> Bool {
  at < versions.size and every name, field in versions[at].schema {
    if last_seen.get(name) is some(seen) {
      seen < versions.size and field_keeps(mode, versions[seen].schema.get(name), field)
    }
  }
}

proof fn older_ones_follow(
  versions: [Version],
  mode: Mode,
  at: Size,
  previous: Size?,
  last_seen: Map<Str, Size>,
  older: Int,
) {
  require 0 <= older < at < versions.size and keeps_below(versions, mode, at)
  require is_last_live(versions, at, previous) and is_last_seen(versions, at, last_seen)
  require if previous is some(last) { satisfies(mode, versions[last].schema, versions[at].schema) }
  require keeps_last_seen(versions, mode, at, last_seen)

  claim if versions[older].is_live { satisfies(mode, versions[older].schema, versions[at].schema) }

  if versions[older].is_live and previous is some(last) and older < last {
    compatibility.schemas_chain(
      mode,
      versions[older].schema,
      versions[last].schema,
      versions[at].schema,
    )
  }
}
