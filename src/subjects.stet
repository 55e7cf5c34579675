// One subject's history, and the rules for changing it.
//
// A request is handled in two steps. `decide` judges it and edits nothing, and `apply` makes the
// change that was decided on.
import ./compatibility { Mode }
import ./history { Conflict, Id, Version }
import ./one_pass { NoRoom }
import ./references { Catalog, Excess }
import ./schemas { Number, Reference, Schema }

// This bounds the work of one request, which may look at every version of its subject.
pub const max_versions = 1_000

pub type Subject {
  // The journal relies on this default, and doesn't record it.
  pub readonly mode: Mode = :backward,
  pub readonly versions: List<Version> = [],  // Version n is at position n - 1.
}

pub type Request = register(Schema) | set_mode(Mode) | delete(Number) | restore(Number) | retire

pub type Change =
  | add(number: Number, id: Id, schema: Schema)
  | set_mode(Mode)
  | delete(Number)
  | restore(Number)
  | retire  // This deletes every version. It's one change, so a crash can't leave it half done.

pub type Refusal =
  | missing
  | deleted
  | incompatible(Conflict)
  | too_many_versions
  | too_large(Excess)
  | missing_reference(Reference)
  | deleted_reference(Reference)
  | in_use(by: Reference)

// What the client is told about a request that was accepted.
pub type Receipt =
  | version(id: Id, number: Number, outcome: Outcome)
  | mode(now: Mode, was: Mode)
  | retired(deleted: List<Number>)

pub type Outcome = added | deleted | restored | unchanged

// There's no change if things are already as the client asked.
pub data Decision { receipt: Receipt, change: Change? = none }

pub fn Subject.new() -> Subject { Subject {} }

pub fn Subject.version(self, number: Number) -> read Version {
  @versions.get(number - 1) else fail Refusal.missing
}

pub fn Subject.latest(self) -> Number {
  at = @versions.find_last_where(version => version.is_live) else fail Refusal.missing
  at + 1
}

pub fn Subject.live_numbers(self) -> List<Number> {
  claim lists_live(result, @versions)

  var live = List<Number>()
  for at, version in @versions {
    if version.is_live { live.push(at + 1) }
  }

  live
}

// The versions that a request is about, for the log: one, by its number, or the whole subject, with
// those that the request deletes.
pub type Scope = one(Int) | all(deleted: List<Number>)

// This is for a request that has no receipt to name its versions. For a new schema it gives the
// number that it would get, and for a mode the highest number so far, or 0.
pub fn Subject.scope_of(self, request: Request) -> Scope {
  match request {
    :register(schema) => :one(@number_of(schema) else (@versions.size + 1))
    :set_mode(_) => :one(@versions.size)
    :delete(number) | :restore(number) => :one(number)
    :retire => :all([])
  }
}

fn Subject.number_of(self, schema: Schema) -> Number? {
  claim (result is not none) == @has(schema)
  claim if result is some(number) {
    number <= @versions.size and @versions[number - 1].schema == schema
  }

  claim if @has_no_repeats() {
    every at, version in @versions {
      if version.schema == schema { result == at + 1 }
    }
  }

  prove every first in @versions {
    every second in @versions {
      if first.schema == schema and second.schema == schema { first.schema == second.schema }
    }
  }

  at = try @versions.find_where(version => version.schema == schema)
  at + 1
}

// `room` is the number of bytes that the check of a mode may use.
pub fn Subject.decide(
  self,
  catalog: Catalog,
  request: Request,
  next_id: Id,
  room: Size,
) -> Decision {
  claim if succeeds and result.change is some(change) {
    @fits(change) and @is_safe(catalog, change)
  }

  // **Rule 2.** Each refusal is for a true reason.
  claim if fails Refusal(refusal) { @is_true_change_refusal(catalog, request, refusal) }
  claim if fails NoRoom(_) { @is_tightened_by(request) }

  // **Rule 3.** A schema that's already here gets its own ID and number. If it's live, it always
  // does.
  claim if request is :register(schema) and @number_of(schema) is some(number) {
    (fails
        or (result.receipt is :version(id, given, _)
          and given == number
          and id == @versions[number - 1].id))
      and if @versions[number - 1].is_live { succeeds and result.change is none }
  }

  claim if @has_no_repeats() and succeeds { @reuses_known_schema(request, result.receipt) }
  claim if @has_no_repeats() and @is_as_asked(request) { succeeds and result.change is none }

  match request {
    :register(schema) => @decide_register(catalog, schema, next_id)
    :set_mode(mode) => @decide_mode(catalog, mode, room)
    :delete(number) => @decide_delete(number)
    :restore(number) => @decide_restore(catalog, number)
    :retire => @decide_retire()
  }
}

fn Subject.decide_register(self, catalog: Catalog, schema: Schema, id: Id) -> Decision {
  // Restoring leaves a live version as it is.
  if @number_of(schema) is some(existing) { return @decide_restore(catalog, existing) }

  if @versions.size >= max_versions { fail Refusal.too_many_versions }
  check_references(catalog, schema)
  _ = references.count_fields(catalog, schema, schemas.max_levels) catch excess {
    fail Refusal.too_large(excess)
  }

  number = @versions.size + 1
  if history.conflict_with(catalog, @versions, @mode, number, schema) is some(conflict) {
    fail Refusal.incompatible(conflict)
  }

  Decision { receipt: :version(id, number, :added), change: :add(number, id, schema) }
}

fn Subject.decide_delete(self, number: Number) -> Decision {
  version = @version(number)
  if not version.is_live {
    return Decision { receipt: :version(version.id, number, :unchanged) }
  }

  Decision { receipt: :version(version.id, number, :deleted), change: :delete(number) }
}

fn Subject.decide_retire(self) -> Decision {
  if @versions.is_empty() { fail Refusal.missing }

  live = @live_numbers()
  if live.is_empty() { return Decision { receipt: :retired([]) } }
  Decision { receipt: :retired(live), change: :retire }
}

// While this version was deleted, others may have been added, the mode tightened, and those that it
// names deleted.
fn Subject.decide_restore(self, catalog: Catalog, number: Number) -> Decision {
  version = @version(number)
  if version.is_live {
    return Decision { receipt: :version(version.id, number, :unchanged) }
  }

  check_references(catalog, version.schema)
  if history.conflict_with(catalog, @versions, @mode, number, version.schema) is some(conflict) {
    fail Refusal.incompatible(conflict)
  }

  Decision { receipt: :version(version.id, number, :restored), change: :restore(number) }
}

// A live version's own references are live, so there's no need to look deeper.
fn check_references(catalog: Catalog, schema: Schema) {
  named = references.first_dangling(catalog, schema) else return
  if references.find(catalog, named) is none { fail Refusal.missing_reference(named) }
  fail Refusal.deleted_reference(named)
}

fn Subject.decide_mode(self, catalog: Catalog, mode: Mode, room: Size) -> Decision {
  receipt: Receipt = :mode(mode, @mode)
  if mode == @mode { return Decision { receipt } }
  if not mode.tightens(@mode) {
    proof history.stays_kept_if_loosened(catalog, @versions, @mode, mode)
  } else if history.conflict_under(catalog, @versions, mode, room) is some(conflict) {
    fail Refusal.incompatible(conflict)
  }

  Decision { receipt, change: :set_mode(mode) }
}

// Whether a change can follow this history at all. It doesn't judge compatibility.
pub fn Subject.fits(self, change: Change) -> Bool {
  match change {
    :add(number, _, _) => number == @versions.size + 1
    :set_mode(_) => true
    :delete(number) | :restore(number) => number <= @versions.size
    :retire => not @versions.is_empty()
  }
}

pub fn Subject.apply(edit self, take change: Change) {
  require @fits(change)

  claim every catalog: Catalog {
    if (old self).is_sound(catalog) and (old self).is_safe(catalog, change) { @is_sound(catalog) }
  }

  claim @is_result_of(old self, change)

  match take change {
    :add(_, id, schema) => @versions.push(Version { id, schema })
    :set_mode(mode) => @mode = mode
    :delete(number) => @versions[number - 1].is_live = false
    :restore(number) => @versions[number - 1].is_live = true
    :retire => {
      for edit version in @versions { version.is_live = false }
    }
  }
}

// ## The terms of the claims

// Every pair of live versions satisfies the mode, and no schema is there twice.
pub spec fn Subject.is_sound(self, catalog: Catalog) -> Bool {
  history.keeps(catalog, @versions, @mode) and @has_no_repeats()
}

pub spec fn Subject.has_no_repeats(self) -> Bool {
  every newer in 0..@versions.size {
    every older in 0..newer { @versions[older].schema != @versions[newer].schema }
  }
}

pub spec fn Subject.has(self, schema: Schema) -> Bool {
  any version in @versions { version.schema == schema }
}

spec fn Subject.has_none_live(self) -> Bool {
  every version in @versions { not version.is_live }
}

// Making this change leaves a sound subject sound, and a version that it makes live names only live
// ones. Whether a deletion leaves others' references dangling is for `Registry.is_safe` to say.
pub spec fn Subject.is_safe(self, catalog: Catalog, change: Change) -> Bool {
  match change {
    :add(number, _, schema) => not @has(schema)
      and references.all_live(catalog, schema)
      and references.is_within_limits(catalog, schema)
      and history.admits(catalog, @versions, @mode, number, schema)

    // A looser mode isn't checked against the history. It's kept because the present one is, so
    // that has to be supposed here.
    :set_mode(mode) => if history.keeps(catalog, @versions, @mode) {
      history.keeps(catalog, @versions, mode)
    }
    :delete(_) | :retire => true
    :restore(number) => number <= @versions.size
      and references.all_live(catalog, @versions[number - 1].schema)
      and history.admits(catalog, @versions, @mode, number, @versions[number - 1].schema)
  }
}

// The reason that's given for refusing this request is true.
pub spec fn Subject.is_true_change_refusal(
  self,
  catalog: Catalog,
  request: Request,
  refusal: Refusal,
) -> Bool {
  opaque
  match refusal {
    :incompatible(conflict) => @is_conflict_if_granted(catalog, request, conflict)
      and @is_otherwise_allowed(catalog, request)
    :missing => (request is :delete(number) | :restore(number) and number > @versions.size)
      or (request is :retire and @versions.is_empty())
    :too_many_versions =>
      request is :register(schema) and not @has(schema) and @versions.size >= 1_000
    :missing_reference(named) =>
      @would_name(request, named) and references.find(catalog, named) is none
    :deleted_reference(named) => @would_name(request, named)
      and references.find(catalog, named) is some(version)
      and not version.is_live
    :too_large(:too_many_fields) =>
      request is :register(schema) and references.field_count(catalog, schema, 10) > 1_000
    :too_large(:too_deep) =>
      request is :register(schema) and references.is_deeper_than(catalog, schema, 10)
    :deleted | :in_use(_) => false  // Only the registry can tell that a version is in use.
  }
}

// No reference and no limit stands in the request's way. Those reasons come before `incompatible`.
spec fn Subject.is_otherwise_allowed(self, catalog: Catalog, request: Request) -> Bool {
  match request {
    :register(schema) => references.all_live(catalog, schema)
      and (@has(schema)
        or (@versions.size < 1_000 and references.is_within_limits(catalog, schema)))
    :restore(number) =>
      @versions.get(number - 1) is some(version) and references.all_live(catalog, version.schema)
    :set_mode(_) | :delete(_) | :retire => true
  }
}

// The request asks for a version to be live that names this one.
spec fn Subject.would_name(self, request: Request, named: Reference) -> Bool {
  match request {
    :register(schema) => schemas.names(schema, named)
    :restore(number) =>
      @versions.get(number - 1) is some(version) and schemas.names(version.schema, named)
    :set_mode(_) | :delete(_) | :retire => false
  }
}

// If the request registers a schema that's already here, the receipt has its ID and number.
pub spec fn Subject.reuses_known_schema(self, request: Request, receipt: Receipt) -> Bool {
  opaque
  every at, version in @versions {
    if request is :register(schema) and version.schema == schema {
      receipt is :version(id, number, _) and id == version.id and number == at + 1
    }
  }
}

// The request is for a mode that promises something that this one doesn't.
pub spec fn Subject.is_tightened_by(self, request: Request) -> Bool {
  request is :set_mode(mode) and mode != @mode and mode is not :unchecked and @mode is not :full
}

// Things are already as the request asks.
pub spec fn Subject.is_as_asked(self, request: Request) -> Bool {
  opaque
  match request {
    :register(schema) => any version in @versions { version.is_live and version.schema == schema }
    :set_mode(mode) => @mode == mode
    :delete(number) => @versions.get(number - 1) is some(version) and not version.is_live
    :restore(number) => @versions.get(number - 1) is some(version) and version.is_live
    :retire => not @versions.is_empty() and @has_none_live()
  }
}

// The two versions that the conflict names would break the mode, if the request were granted.
spec fn Subject.is_conflict_if_granted(
  self,
  catalog: Catalog,
  request: Request,
  conflict: Conflict,
) -> Bool {
  match request {
    :register(schema) => match @number_of(schema) {
      some(number) => @is_conflict_if_restored(catalog, number, conflict)
      none =>
        history.is_conflict_with(catalog, @versions, @mode, @versions.size + 1, schema, conflict)
    }
    :set_mode(mode) => history.is_conflict_under(catalog, @versions, mode, conflict)
    :delete(_) | :retire => false
    :restore(number) => @is_conflict_if_restored(catalog, number, conflict)
  }
}

spec fn Subject.is_conflict_if_restored(
  self,
  catalog: Catalog,
  number: Number,
  conflict: Conflict,
) -> Bool {
  number <= @versions.size
    and history.is_conflict_with(
      catalog,
      @versions,
      @mode,
      number,
      @versions[number - 1].schema,
      conflict,
    )
}

// Things are as the request asked, and as the receipt says.
pub spec fn Subject.has_granted(self, request: Request, receipt: Receipt) -> Bool {
  if request is :set_mode(mode) {
    return @mode == mode and receipt is :mode(now, _) and now == mode
  }

  if request is :retire { return receipt is :retired(_) and @has_none_live() }

  :version(id, number, _) = receipt else return false
  version = @versions.get(number - 1) else return false
  version.id == id and match request {
    :register(schema) => version.is_live and version.schema == schema
    :delete(asked) => asked == number and not version.is_live
    :restore(asked) => asked == number and version.is_live
    :set_mode(_) | :retire => false
  }
}

// Since `was`, nothing has changed but the mode or the versions that the receipt names, and the
// receipt says truly what happened to them.
pub spec fn Subject.differs_only_by(self, was: Subject, receipt: Receipt) -> Bool {
  match receipt {
    :mode(_, previous) => previous == was.mode and identical(@versions, was.versions)
    :version(_, number, outcome) => @mode == was.mode and match outcome {
      :added => number == was.versions.size + 1
        and @versions.size == number
        and identical(@versions[..number - 1], was.versions)
      :deleted => @has_flipped(was, number, false)
      :restored => @has_flipped(was, number, true)
      :unchanged => identical(@versions, was.versions)
    }
    :retired(numbers) => @mode == was.mode and @has_deleted(was, numbers)
  }
}

// The numbers are those of the versions that were live, in rising order, and the versions have only
// been marked as deleted.
spec fn Subject.has_deleted(self, was: Subject, numbers: [Number]) -> Bool {
  lists_live(numbers, was.versions)
    and @versions.size == was.versions.size
    and every at, version in was.versions {
      identical(@versions[at], Version { ..version, is_live: false })
    }
}

pub spec fn lists_live(numbers: [Number], versions: [Version]) -> Bool {
  (every number in numbers {
    versions.get(number - 1) is some(version) and version.is_live
  })
    and (every at, version in versions {
      if version.is_live { numbers.has(at + 1) }
    })
    and every later in 0..numbers.size {
      every earlier in 0..later { numbers[earlier] < numbers[later] }
    }
}

spec fn Subject.has_flipped(self, was: Subject, number: Number, is_live: Bool) -> Bool {
  was.versions.get(number - 1) is some(version)
    and version.is_live != is_live
    and identical(@versions, was.versions.with_item_at(number - 1, Version { ..version, is_live }))
}

pub spec fn Subject.is_result_of(self, was: Subject, change: Change) -> Bool {
  identical(@versions, changed(was.versions, change))
    and @mode == if change is :set_mode(mode) { mode } else { was.mode }
}

pub spec fn changed(versions: [Version], change: Change) -> [Version] {
  match change {
    :add(_, id, schema) => versions + [Version { id, schema, is_live: true }]
    :set_mode(_) => versions
    :delete(number) => marked(versions, number, false)
    :restore(number) => marked(versions, number, true)
    :retire => versions.map(version => Version { ..version, is_live: false })
  }
}

spec fn marked(versions: [Version], number: Int, is_live: Bool) -> [Version] {
  version = versions.get(number - 1) else return versions
  versions.with_item_at(number - 1, Version { ..version, is_live })
}
