// For each version, the IDs of those that name it directly. It saves a deletion from searching
// every subject. Deleted versions stay listed, so that restoring one takes no memory.
import ./history { Id }
import ./schemas { Reference, Schema }

pub type Users { ids: Map<Reference, List<Id>> = Map() }
  claim every _, listed in @ids { listed.is_sorted() }

pub fn Users.new() -> Users {
  claim every named: Reference { result.of(named).is_empty() }

  Users {}
}

// The lowest ID comes first.
pub fn Users.of(self, named: Reference) -> [Id] {
  from self

  claim result.is_sorted()

  @ids.get(named) else return []
}

pub fn Users.add(edit self, id: Id, schema: Schema) {
  proved require every named: Reference {
    every listed in @of(named) { listed < id }
  }

  claim every named: Reference {
    @of(named)
      == if schemas.names(schema, named) {
        (old self).of(named) + [id]
      } else {
        (old self).of(named)
      }
  }

  for _, field in schema {
    :record(named) = field.holds else continue
    edit listed = @ids.get_or_insert(named, [])
    if listed.last() != id { listed.push(id) }
  }
}
