// For each version, the IDs of those that name it directly. It saves a deletion from searching
// every subject. Deleted versions stay listed, so that restoring one takes no memory.
import ./history { Id }
import ./schemas { Reference, Schema }

pub type Users { ids: Map<Reference, List<Id>> = Map() }
  claim every _, listed in @ids { listed.is_sorted() }

pub fn Users.new() -> Users {
  claim every named: Reference { result.of(named).is_empty() }

  Users {}
}

// The lowest ID comes first.
pub fn Users.of(self, named: Reference) -> [Id] {
  from self

  claim result.is_sorted()

  @ids.get(named) else return []
}

pub fn Users.add(edit self, id: Id, schema: Schema) {
  proved require every named: Reference {
    every listed in @of(named) { listed < id }
  }

  claim every named: Reference {
    @of(named)
      == if schemas.names(schema, named) {
        (old self).of(named) + [id]
      } else {
        (old self).of(named)
      }
  }

  for at in 0..schema.size {
    invariant every _, listed in @ids { listed.is_sorted() }
    invariant every named: Reference {
      is_named = any before in 0..at {
        schema.value_at(before).holds is :record(other) and other == named
      }

      @of(named) == if is_named { (old self).of(named) + [id] } else { (old self).of(named) }
    }

    :record(named) = schema.value_at(at).holds else continue
    edit listed = @ids.get_or_insert(named, [])
    if listed.last() != id { listed.push(id) }
  }
}

pub fn Users.trim(edit self) {
  claim every named: Reference { @of(named) == (old self).of(named) }

  @ids.shrink_to_fit()
}
