// One subject's history, and the rules for changing it.
//
// A request is handled in two steps. `decide` judges it and edits nothing, and `apply` makes the
// change that was decided on.
import ./compatibility { Mode, breaking_field }
import ./schemas { Name, Schema }

// This bounds the work of one request, which may look at every version of its subject.
pub const max_versions = 1_000

// Global IDs, and the version numbers within a subject, both count from 1.
pub type Id = Int where it >= 1
pub type Number = Int where it >= 1

pub data Version { id: Id, schema: Schema }

pub type Subject {
  pub readonly mode: Mode = :backward,
  pub readonly versions: List<Version> = [],  // Version n is at position n - 1.
}

// Two versions that break a mode, and a field in which they do.
pub data Conflict { older: Number, newer: Number, field: Name }

pub type Request = register(Schema) | set_mode(Mode)
pub type Change = add(number: Number, id: Id, schema: Schema) | set_mode(Mode)
pub type Refusal = missing | incompatible(Conflict) | too_many_versions

// What the client is told about a request that was accepted.
pub type Receipt = version(id: Id, number: Number, outcome: Outcome) | mode(now: Mode, was: Mode)
pub type Outcome = added | unchanged

// There's no change if things are already as the client asked.
pub data Decision { receipt: Receipt, change: Change? = none }

pub fn Subject.new() -> Subject { Subject {} }

pub fn Subject.version(self, number: Number) -> read Version {
  @versions.get(number - 1) else fail Refusal.missing
}

pub fn Subject.latest(self) -> Number { Number.of(@versions.size) else fail Refusal.missing }

pub fn Subject.decide(self, request: Request, next_id: Id) -> Decision {
  match request {
    :register(schema) => @decide_register(schema, next_id)
    :set_mode(mode) => @decide_mode(mode)
  }
}

fn Subject.decide_register(self, schema: Schema, id: Id) -> Decision {
  if @versions.find_where(version => version.schema == schema) is some(at) {
    return Decision { receipt: :version(@versions[at].id, at + 1, :unchanged) }
  }

  if @versions.size >= max_versions { fail Refusal.too_many_versions }
  number = @versions.size + 1
  if @conflict_with(number, schema) is some(conflict) { fail Refusal.incompatible(conflict) }
  Decision { receipt: :version(id, number, :added), change: :add(number, id, schema) }
}

// Going from backward to forward loosens one way and tightens the other, so every change is
// checked.
fn Subject.decide_mode(self, mode: Mode) -> Decision {
  receipt: Receipt = :mode(mode, @mode)
  if mode == @mode { return Decision { receipt } }
  if @conflict_under(mode) is some(conflict) { fail Refusal.incompatible(conflict) }
  Decision { receipt, change: :set_mode(mode) }
}

fn Subject.conflict_under(self, mode: Mode) -> Conflict? {
  for newer_at, newer in @versions {
    for older_at, older in @versions[..newer_at] {
      if breaking_field(mode, older.schema, newer.schema) is some(field) {
        return Conflict { older: older_at + 1, newer: newer_at + 1, field }
      }
    }
  }

  none
}

// Checks `schema`, as the version with this number, against all the others.
fn Subject.conflict_with(self, number: Number, schema: Schema) -> Conflict? {
  for at, other in @versions {
    if breaking_field(@mode, other.schema, schema) is some(field) {
      return Conflict { older: at + 1, newer: number, field }
    }
  }

  none
}

pub fn Subject.apply(edit self, take change: Change) {
  match take change {
    :add(_, id, schema) => @versions.push(Version { id, schema })
    :set_mode(mode) => @mode = mode
  }
}
