// When two schemas are compatible all the way down: their own fields have to be, and so do the
// records that they both hold in a field, by the same rule.
import ./compatibility { Mode, breaking_field, field_keeps, satisfies_at_top }
import ./references { Catalog, follow, inner }
import ./schemas { Name, Schema }

// The fields that lead to a field, outermost first, and then that one.
pub type FieldPath = List<Name>

// Returns a field in which the two schemas break the mode, or none if they satisfy it.
pub fn breaking_path(catalog: Catalog, mode: Mode, older: Schema, newer: Schema) -> FieldPath? {
  claim if result is none { satisfies(catalog, mode, older, newer) }
  claim if result is some(path) { breaks_at(catalog, mode, older, newer, path) }

  if mode is :unchecked { return none }
  if breaking_field(mode, older, newer) is some(name) { return [name] }
  for name, field in newer {
    :record(now) = field.holds else continue
    before = older.get(name) else continue
    :record(was) = before.holds else continue

    // allow(may-not-terminate): a schema only names earlier versions, and is at most 10 deep.
    below = breaking_path(catalog, mode, follow(catalog, was).schema, follow(catalog, now).schema)
    if below is some(path) { return [name] + path }
  }

  none
}

// ## What that means

pub spec fn satisfies(catalog: Catalog, mode: Mode, older: Schema, newer: Schema) -> Bool {
  opaque
  mode is :unchecked or every levels: Int { satisfies_within(catalog, mode, older, newer, levels) }
}

spec fn satisfies_within(
  catalog: Catalog,
  mode: Mode,
  older: Schema,
  newer: Schema,
  levels: Int,
) -> Bool {
  decreases max(levels, 0)

  if levels <= 0 { return true }
  satisfies_at_top(mode, older, newer) and every name, _ in newer {
    if schemas.has_record(older, name) and schemas.has_record(newer, name) {
      inner(catalog, older[name]) is some(was)
        and inner(catalog, newer[name]) is some(now)
        and satisfies_within(catalog, mode, was, now, levels - 1)
    }
  }
}

// Both schemas have a record, or both a list of them, at each step of the path but the last, and
// the field at its end breaks the mode.
pub spec fn breaks_at(
  catalog: Catalog,
  mode: Mode,
  older: Schema,
  newer: Schema,
  path: [Name],
) -> Bool {
  name = path.first() else return false
  if path.size == 1 {
    return not field_keeps(mode, older.get(name), newer.get(name))
  }

  older.get(name) is some(before)
    and newer.get(name) is some(after)
    and before.is_list == after.is_list
    and inner(catalog, before) is some(was)
    and inner(catalog, after) is some(now)
    and breaks_at(catalog, mode, was, now, path[1..])
}
