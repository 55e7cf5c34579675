// Follows the references in a schema. A reference may lead to any subject, so this sees them all.
import ./history { Id, Version }
import ./schemas { Field, Name, Reference, Schema, max_fields }
import ./subjects { Subject }

pub type Catalog = Map<Name, Subject>

pub fn find(catalog: Catalog, reference: Reference) -> read Version? {
  from catalog

  catalog.get(reference.subject)?.versions.get(reference.number - 1)
}

// This is for a reference that has been checked, as those in every stored schema have.
pub fn follow(catalog: Catalog, reference: Reference) -> read Version {
  from catalog

  find(catalog, reference) else panic("a version is never removed")
}

pub fn all_exist(catalog: Catalog, schema: Schema) -> Bool {
  schema.all((_, field) => field.holds is not :record(named) or find(catalog, named) is not none)
}

// Returns a reference in the schema to a version that's missing or deleted, if there is one.
pub fn first_dangling(catalog: Catalog, schema: Schema) -> Reference? {
  claim (result is none) == all_live(catalog, schema)
  claim if result is some(named) { schemas.names(schema, named) and not is_live(catalog, named) }

  for _, field in schema {
    :record(named) = field.holds else continue
    version = find(catalog, named) else return named
    if not version.is_live { return named }
  }

  none
}

pub data Part { id: Id, reference: Reference }

// Every version that a stored schema reaches at any depth, once each, in order of ID.
pub fn parts_of(catalog: Catalog, schema: Schema) -> List<Part> {
  claim are_parts_of(catalog, schema, result)

  var reached = Set<Reference>()
  add_reached(edit reached, catalog, schema)
  var parts = reached.keys().map(reference => Part { id: follow(catalog, reference).id, reference })
  parts.sort_by(found => found.id)
  prove every listed in parts { reached.has(listed.reference) }
  prove every named in reached {
    any listed in parts { listed.reference == named }
  }

  prove every listed in parts {
    every named: Reference {
      if is_user(catalog, listed.reference, named) { reached.has(named) }
    }
  }

  prove every named: Reference {
    reached.has(named)
      == (schemas.names(schema, named)
        or any listed in parts { is_user(catalog, listed.reference, named) })
  }

  parts
}

// A version is visited each time that it's named, which the limit on fields keeps cheap.
fn add_reached(edit reached: Set<Reference>, catalog: Catalog, schema: Schema) {
  claim has_grown_from(catalog, schema, old reached, reached)
  claim every _, field in schema {
    if field.holds is :record(named) { reached.has(named) }
  }

  for at in 0..schema.size {
    invariant has_grown_from(catalog, schema, old reached, reached)
    invariant every before in 0..at {
      if schema.value_at(before).holds is :record(named) { reached.has(named) }
    }

    :record(named) = schema.value_at(at).holds else continue
    reached.add(named)

    // allow(may-not-terminate): a schema only names earlier versions, and is at most 10 deep.
    add_reached(edit reached, catalog, follow(catalog, named).schema)
  }
}

pub type Excess = too_many_fields | too_deep

// Counts a schema's fields, with those inside its references, which may go `levels` deep in all. It
// stops as soon as it's over a limit, so it never visits many more fields than a schema may have.
pub fn count_fields(catalog: Catalog, schema: Schema, levels: Size) -> Size {
  claim if succeeds {
    result == field_count(catalog, schema, levels)
      and result <= max_fields
      and not is_deeper_than(catalog, schema, levels)
  }

  claim if fails :too_many_fields { field_count(catalog, schema, levels) > max_fields }
  claim if fails :too_deep { is_deeper_than(catalog, schema, levels) }

  if levels == 0 { fail Excess.too_deep }
  var count = 0
  for at in 0..schema.size {
    count += 1
    if schema.value_at(at).holds is :record(named) {
      // allow(may-not-terminate): `levels` counts down from 10.
      count += count_fields(catalog, follow(catalog, named).schema, levels - 1)
    }

    if count > max_fields { fail Excess.too_many_fields }
  }

  count
}

// ## The terms of the claims

pub spec fn is_live(catalog: Catalog, reference: Reference) -> Bool {
  find(catalog, reference) is some(version) and version.is_live
}

pub spec fn all_live(catalog: Catalog, schema: Schema) -> Bool {
  every _, field in schema {
    if field.holds is :record(named) { is_live(catalog, named) }
  }
}

// The schema of the records that a field holds, if it's a reference.
pub spec fn inner(catalog: Catalog, field: Field) -> Schema? {
  :record(named) = field.holds else return none
  find(catalog, named)?.schema
}

// The fields in the top `levels` of a schema. Each counts as one, plus all that its reference
// holds.
pub spec fn field_count(catalog: Catalog, schema: Schema, levels: Int) -> Int {
  decreases max(levels, 0)
  claim result >= 0

  if levels <= 0 { return 0 }
  schema.entry_list().sum(entry => {
    1
      + if inner(catalog, entry.value) is some(held) {
        field_count(catalog, held, levels - 1)
      } else {
        0
      }
  })
}

pub spec fn is_deeper_than(catalog: Catalog, schema: Schema, levels: Int) -> Bool {
  decreases max(levels, 0)

  levels <= 0 or any _, field in schema {
    inner(catalog, field) is some(held) and is_deeper_than(catalog, held, levels - 1)
  }
}

// Each version in `before` is in `after` too, with the same ID and schema.
pub spec fn extends(after: Catalog, before: Catalog) -> Bool {
  every reference: Reference {
    if find(before, reference) is some(was) {
      find(after, reference) is some(now) and now.id == was.id and identical(now.schema, was.schema)
    }
  }
}

pub spec fn is_within_limits(catalog: Catalog, schema: Schema) -> Bool {
  field_count(catalog, schema, 10) <= 1_000 and not is_deeper_than(catalog, schema, 10)
}

// The version at `user` names the other directly.
pub spec fn is_user(catalog: Catalog, user: Reference, named: Reference) -> Bool {
  find(catalog, user) is some(version) and schemas.names(version.schema, named)
}

pub spec fn is_live_user(catalog: Catalog, user: Reference, named: Reference) -> Bool {
  is_live(catalog, user) and is_user(catalog, user, named)
}

// No live version refers to a deleted or missing one.
pub spec fn none_dangle(catalog: Catalog) -> Bool {
  opaque
  every user: Reference {
    every named: Reference {
      if is_live_user(catalog, user, named) { is_live(catalog, named) }
    }
  }
}

pub spec fn none_missing(catalog: Catalog) -> Bool {
  opaque
  every user: Reference {
    every named: Reference {
      if is_user(catalog, user, named) { find(catalog, named) is not none }
    }
  }
}

// The list has just the versions that the schema names, or that another in the list names. Each is
// there once, with its own ID, and in order of ID.
pub spec fn are_parts_of(catalog: Catalog, schema: Schema, parts: [Part]) -> Bool {
  opaque
  (every named: Reference {
    (any listed in parts { listed.reference == named })
      == (schemas.names(schema, named)
        or any listed in parts { is_user(catalog, listed.reference, named) })
  })
    and (every listed in parts {
      find(catalog, listed.reference) is some(version) and version.id == listed.id
    })
    and every later in 0..parts.size {
      every earlier in 0..later {
        parts[earlier].id <= parts[later].id and parts[earlier] != parts[later]
      }
    }
}

// Each version that has been added is there for a reason, along with all that it names.
spec fn has_grown_from(
  catalog: Catalog,
  schema: Schema,
  before: Set<Reference>,
  after: Set<Reference>,
) -> Bool {
  (every kept in before { after.has(kept) }) and every added in after {
    if not before.has(added) {
      (every named: Reference {
        if is_user(catalog, added, named) { after.has(named) }
      }) and (schemas.names(schema, added) or any user in after { is_user(catalog, user, added) })
    }
  }
}
