// Follows the references in a schema. A reference may lead to any subject, so this sees them all.
import ./history { Version }
import ./schemas { Name, Reference, Schema }
import ./subjects { Subject }

pub type Catalog = Map<Name, Subject>

pub fn find(catalog: Catalog, reference: Reference) -> read Version? {
  from catalog

  catalog.get(reference.subject)?.versions.get(reference.number - 1)
}

// This is for a reference that has been checked, as those in every stored schema have.
pub fn follow(catalog: Catalog, reference: Reference) -> read Version {
  from catalog

  find(catalog, reference) else panic("a version is never removed")
}

pub fn all_exist(catalog: Catalog, schema: Schema) -> Bool {
  schema.all((_, field) => field.holds is not :record(named) or find(catalog, named) is not none)
}

// Returns a reference in the schema to a version that's missing or deleted, if there is one.
pub fn first_dangling(catalog: Catalog, schema: Schema) -> Reference? {
  claim (result is none) == all_live(catalog, schema)
  claim if result is some(named) { schemas.names(schema, named) and not is_live(catalog, named) }

  for _, field in schema {
    :record(named) = field.holds else continue
    version = find(catalog, named) else return named
    if not version.is_live { return named }
  }

  none
}

// ## The terms of the claims

pub spec fn is_live(catalog: Catalog, reference: Reference) -> Bool {
  find(catalog, reference) is some(version) and version.is_live
}

pub spec fn all_live(catalog: Catalog, schema: Schema) -> Bool {
  every _, field in schema {
    if field.holds is :record(named) { is_live(catalog, named) }
  }
}
