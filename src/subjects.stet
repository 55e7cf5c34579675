// One subject's history, and the rules for changing it.
//
// A request is handled in two steps. `decide` judges it and edits nothing, and `apply` makes the
// change that was decided on.
import ./compatibility { Mode, breaking_field, field_keeps }
import ./schemas { Name, Schema }

// This bounds the work of one request, which may look at every version of its subject.
pub const max_versions = 1_000

// Global IDs, and the version numbers within a subject, both count from 1.
pub type Id = Int where it >= 1
pub type Number = Int where it >= 1

pub data Version { id: Id, schema: Schema, is_live: Bool = true }

pub type Subject {
  // The journal relies on this default, and doesn't record it.
  pub readonly mode: Mode = :backward,
  pub readonly versions: List<Version> = [],  // Version n is at position n - 1.
}

// Two versions that break a mode, and a field in which they do.
pub data Conflict { older: Number, newer: Number, field: Name }

pub type Request = register(Schema) | set_mode(Mode) | delete(Number) | restore(Number)

pub type Change =
  | add(number: Number, id: Id, schema: Schema)
  | set_mode(Mode)
  | delete(Number)
  | restore(Number)

pub type Refusal = missing | deleted | incompatible(Conflict) | too_many_versions

// What the client is told about a request that was accepted.
pub type Receipt = version(id: Id, number: Number, outcome: Outcome) | mode(now: Mode, was: Mode)
pub type Outcome = added | deleted | restored | unchanged

// There's no change if things are already as the client asked.
pub data Decision { receipt: Receipt, change: Change? = none }

pub fn Subject.new() -> Subject { Subject {} }

pub fn Subject.version(self, number: Number) -> read Version {
  @versions.get(number - 1) else fail Refusal.missing
}

pub fn Subject.latest(self) -> Number {
  at = @versions.find_last_where(version => version.is_live) else fail Refusal.missing
  at + 1
}

// The version that a request is about, for the log. For a new schema it's the number that it would
// get, and for a mode it's the highest number so far, or 0.
pub fn Subject.version_concerned(self, request: Request) -> Int {
  match request {
    :register(schema) => @number_of(schema) else (@versions.size + 1)
    :set_mode(_) => @versions.size
    :delete(number) | :restore(number) => number
  }
}

fn Subject.number_of(self, schema: Schema) -> Number? {
  at = try @versions.find_where(version => version.schema == schema)
  at + 1
}

pub fn Subject.decide(self, request: Request, next_id: Id) -> Decision {
  match request {
    :register(schema) => @decide_register(schema, next_id)
    :set_mode(mode) => @decide_mode(mode)
    :delete(number) => @decide_delete(number)
    :restore(number) => @decide_restore(number)
  }
}

fn Subject.decide_register(self, schema: Schema, id: Id) -> Decision {
  // Restoring leaves a live version as it is.
  if @number_of(schema) is some(existing) { return @decide_restore(existing) }

  if @versions.size >= max_versions { fail Refusal.too_many_versions }
  number = @versions.size + 1
  if @conflict_with(number, schema) is some(conflict) { fail Refusal.incompatible(conflict) }
  Decision { receipt: :version(id, number, :added), change: :add(number, id, schema) }
}

fn Subject.decide_delete(self, number: Number) -> Decision {
  version = @version(number)
  if not version.is_live {
    return Decision { receipt: :version(version.id, number, :unchanged) }
  }

  Decision { receipt: :version(version.id, number, :deleted), change: :delete(number) }
}

// Other versions may have been added, and the mode tightened, while this one was deleted.
fn Subject.decide_restore(self, number: Number) -> Decision {
  version = @version(number)
  if version.is_live {
    return Decision { receipt: :version(version.id, number, :unchanged) }
  }

  if @conflict_with(number, version.schema) is some(conflict) {
    fail Refusal.incompatible(conflict)
  }

  Decision { receipt: :version(version.id, number, :restored), change: :restore(number) }
}

// Going from backward to forward loosens one way and tightens the other, so every change is
// checked.
fn Subject.decide_mode(self, mode: Mode) -> Decision {
  receipt: Receipt = :mode(mode, @mode)
  if mode == @mode { return Decision { receipt } }
  if @conflict_under(mode) is some(conflict) { fail Refusal.incompatible(conflict) }
  Decision { receipt, change: :set_mode(mode) }
}

// Looks for two live versions that break `mode`, in one pass. A full subject has half a million
// pairs, but most needn't be compared: if a field keeps the mode from one version to a second, and
// from that to a third, then it does from the first to the third. The exception is a field that the
// second lacks, so each field is also compared with the last version that had it.
fn Subject.conflict_under(self, mode: Mode) -> Conflict? {
  var previous: Size? = none, last_seen = Map<Str, Size>()
  for at, version in @versions {
    if not version.is_live { continue }
    if previous is some(before)
        and breaking_field(mode, @versions[before].schema, version.schema) is some(field) {
      return Conflict { older: before + 1, newer: at + 1, field }
    }

    if @conflict_with_last_seen(mode, at, last_seen) is some(conflict) { return conflict }
    for name, _ in version.schema { last_seen[name] = at }
    previous = at
  }

  none
}

fn Subject.conflict_with_last_seen(
  self,
  mode: Mode,
  at: Size,
  last_seen: Map<Str, Size>,
) -> Conflict? {
  for name, field in @versions[at].schema {
    seen = last_seen.get(name) else continue
    if not field_keeps(mode, @versions[seen].schema.get(name), field) {
      return Conflict { older: seen + 1, newer: at + 1, field: name }
    }
  }

  none
}

// Checks `schema`, as the version with this number, against all the live ones.
fn Subject.conflict_with(self, number: Number, schema: Schema) -> Conflict? {
  for at, other in @versions {
    if not other.is_live { continue }
    if at + 1 < number {
      if breaking_field(@mode, other.schema, schema) is some(field) {
        return Conflict { older: at + 1, newer: number, field }
      }
    } else if breaking_field(@mode, schema, other.schema) is some(field) {
      return Conflict { older: number, newer: at + 1, field }
    }
  }

  none
}

// Whether a change can follow this history at all. It doesn't judge compatibility.
pub fn Subject.fits(self, change: Change) -> Bool {
  match change {
    :add(number, _, _) => number == @versions.size + 1
    :set_mode(_) => true
    :delete(number) | :restore(number) => number <= @versions.size
  }
}

pub fn Subject.apply(edit self, take change: Change) {
  require @fits(change)

  match take change {
    :add(_, id, schema) => @versions.push(Version { id, schema })
    :set_mode(mode) => @mode = mode
    :delete(number) => @versions[number - 1].is_live = false
    :restore(number) => @versions[number - 1].is_live = true
  }
}
