// When two schemas are compatible all the way down: their own fields have to be, and so do the
// records that they both hold in a field, by the same rule.
import ./compatibility { Mode, breaking_field, field_keeps, satisfies_at_top }
import ./references { Catalog, follow, inner }
import ./schemas { Name, Schema }

// The fields that lead to a field, outermost first, and then that one.
pub type FieldPath = List<Name>

// Returns a field in which the two schemas break the mode, or none if they satisfy it.
pub fn breaking_path(catalog: Catalog, mode: Mode, older: Schema, newer: Schema) -> FieldPath? {
  claim if result is none { satisfies(catalog, mode, older, newer) }
  claim if result is some(path) { breaks_at(catalog, mode, older, newer, path) }

  if mode is :unchecked { return none }
  if breaking_field(mode, older, newer) is some(name) { return [name] }
  for name, field in newer {
    :record(now) = field.holds else continue
    before = older.get(name) else continue
    :record(was) = before.holds else continue

    // allow(may-not-terminate): a schema only names earlier versions, and is at most 10 deep.
    below = breaking_path(catalog, mode, follow(catalog, was).schema, follow(catalog, now).schema)
    if below is some(path) { return [name] + path }
  }

  proof from_the_inside_out(catalog, mode, older, newer)
  none
}

// ## What that means

pub spec fn satisfies(catalog: Catalog, mode: Mode, older: Schema, newer: Schema) -> Bool {
  opaque
  mode is :unchecked or every levels: Int { satisfies_within(catalog, mode, older, newer, levels) }
}

spec fn satisfies_within(
  catalog: Catalog,
  mode: Mode,
  older: Schema,
  newer: Schema,
  levels: Int,
) -> Bool {
  decreases max(levels, 0)

  if levels <= 0 { return true }
  satisfies_at_top(mode, older, newer) and every name, _ in newer {
    if schemas.has_record(older, name) and schemas.has_record(newer, name) {
      inner(catalog, older[name]) is some(was)
        and inner(catalog, newer[name]) is some(now)
        and satisfies_within(catalog, mode, was, now, levels - 1)
    }
  }
}

// Both schemas have a record, or both a list of them, at each step of the path but the last, and
// the field at its end breaks the mode.
pub spec fn breaks_at(
  catalog: Catalog,
  mode: Mode,
  older: Schema,
  newer: Schema,
  path: [Name],
) -> Bool {
  name = path.first() else return false
  if path.size == 1 {
    return not field_keeps(mode, older.get(name), newer.get(name))
  }

  older.get(name) is some(before)
    and newer.get(name) is some(after)
    and before.is_list == after.is_list
    and inner(catalog, before) is some(was)
    and inner(catalog, after) is some(now)
    and breaks_at(catalog, mode, was, now, path[1..])
}

// The schema of the record that a path leads to. An empty path leads to the schema itself.
pub spec fn record_at(catalog: Catalog, schema: Schema, path: [Name]) -> Schema? {
  name = path.first() else return schema
  record_at(catalog, try inner(catalog, try schema.get(name)), path[1..])
}

// The harm that a mode is there to prevent: somewhere inside a record, a service meets a field that
// it can't read. `no_record_is_unreadable` says what this means for the values in that field.
pub proof fn no_inner_record_is_unreadable(
  catalog: Catalog,
  mode: Mode,
  older: Schema,
  newer: Schema,
  path: FieldPath,
) {
  require satisfies(catalog, mode, older, newer)

  claim if record_at(catalog, older, path) is some(was)
      and record_at(catalog, newer, path) is some(now) {
    satisfies_at_top(mode, was, now)
  }

  if mode is not :unchecked {
    along_a_path(catalog, mode, older, newer, path, path.size + 1)
  }
}

// ## Lemmas

proof fn along_a_path(
  catalog: Catalog,
  mode: Mode,
  older: Schema,
  newer: Schema,
  path: [Name],
  levels: Int,
) {
  require levels > path.size and satisfies_within(catalog, mode, older, newer, levels)
  decreases path.size

  claim if record_at(catalog, older, path) is some(was)
      and record_at(catalog, newer, path) is some(now) {
    satisfies_at_top(mode, was, now)
  }

  claim not breaks_at(catalog, mode, older, newer, path)

  if path.first() is some(name)
      and held_in(catalog, older, name) is some(was)
      and held_in(catalog, newer, name) is some(now) {
    along_a_path(catalog, mode, was, now, path[1..], levels - 1)
  }
}

// The schema of the records that the field with this name holds.
pub spec fn held_in(catalog: Catalog, schema: Schema, name: Name) -> Schema? {
  inner(catalog, try schema.get(name))
}

// If both schemas hold records in this field, those satisfy the mode.
pub spec fn satisfies_in(
  catalog: Catalog,
  mode: Mode,
  older: Schema,
  newer: Schema,
  name: Name,
) -> Bool {
  if schemas.has_record(older, name) and schemas.has_record(newer, name) {
    held_in(catalog, older, name) is some(was)
      and held_in(catalog, newer, name) is some(now)
      and satisfies(catalog, mode, was, now)
  } else {
    true
  }
}

pub proof fn from_the_inside_out(catalog: Catalog, mode: Mode, older: Schema, newer: Schema) {
  require satisfies_at_top(mode, older, newer)
  require every name, _ in newer { satisfies_in(catalog, mode, older, newer, name) }

  claim satisfies(catalog, mode, older, newer)
}

pub proof fn a_break_is_real(
  catalog: Catalog,
  mode: Mode,
  older: Schema,
  newer: Schema,
  path: FieldPath,
) {
  require breaks_at(catalog, mode, older, newer, path)

  claim not satisfies(catalog, mode, older, newer)

  prove mode is not :unchecked by { nothing_breaks_unchecked(catalog, older, newer, path) }

  if satisfies(catalog, mode, older, newer) {
    along_a_path(catalog, mode, older, newer, path, path.size + 1)
  }
}

proof fn nothing_breaks_unchecked(catalog: Catalog, older: Schema, newer: Schema, path: [Name]) {
  decreases path.size
  claim not breaks_at(catalog, :unchecked, older, newer, path)

  if path.first() is some(name)
      and held_in(catalog, older, name) is some(was)
      and held_in(catalog, newer, name) is some(now) {
    nothing_breaks_unchecked(catalog, was, now, path[1..])
  }
}

// Schemas never change, so two that are compatible stay so.
pub proof fn stays_satisfied(
  after: Catalog,
  before: Catalog,
  mode: Mode,
  older: Schema,
  newer: Schema,
) {
  require references.extends(after, before) and satisfies(before, mode, older, newer)

  claim satisfies(after, mode, older, newer)

  if mode is not :unchecked {
    prove every levels: Int { satisfies_within(after, mode, older, newer, levels) } by {
      stays_satisfied_within(after, before, mode, older, newer, levels)
    }
  }
}

proof fn stays_satisfied_within(
  after: Catalog,
  before: Catalog,
  mode: Mode,
  older: Schema,
  newer: Schema,
  levels: Int,
) {
  require references.extends(after, before) and satisfies_within(before, mode, older, newer, levels)
  decreases max(levels, 0)

  claim satisfies_within(after, mode, older, newer, levels)

  if levels > 0 {
    prove every name, _ in newer {
      if held_in(before, older, name) is some(was) and held_in(before, newer, name) is some(now) {
        satisfies_within(after, mode, was, now, levels - 1)
      }
    } by {
      if held_in(before, older, name) is some(was) and held_in(before, newer, name) is some(now) {
        stays_satisfied_within(after, before, mode, was, now, levels - 1)
      }
    }
  }
}

pub proof fn satisfies_looser(
  catalog: Catalog,
  was: Mode,
  mode: Mode,
  older: Schema,
  newer: Schema,
) {
  require not mode.tightens(was) and satisfies(catalog, was, older, newer)

  claim satisfies(catalog, mode, older, newer)

  if mode is not :unchecked {
    prove every levels: Int { satisfies_within(catalog, mode, older, newer, levels) } by {
      satisfies_looser_within(catalog, was, mode, older, newer, levels)
    }
  }
}

proof fn satisfies_looser_within(
  catalog: Catalog,
  was: Mode,
  mode: Mode,
  older: Schema,
  newer: Schema,
  levels: Int,
) {
  require not mode.tightens(was) and satisfies_within(catalog, was, older, newer, levels)
  decreases max(levels, 0)

  claim satisfies_within(catalog, mode, older, newer, levels)

  if levels > 0 {
    prove every name, _ in newer {
      if held_in(catalog, older, name) is some(before)
          and held_in(catalog, newer, name) is some(now) {
        satisfies_within(catalog, mode, before, now, levels - 1)
      }
    } by {
      if held_in(catalog, older, name) is some(before)
          and held_in(catalog, newer, name) is some(now) {
        satisfies_looser_within(catalog, was, mode, before, now, levels - 1)
      }
    }
  }
}
