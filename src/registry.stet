// All the subjects, and the global IDs of their versions.
import bytes { Bytes }
import ./history { Id, Version }
import ./one_pass { NoRoom }
import ./references { Catalog }
import ./schemas { Name, Number, Reference }
import ./subjects { Change, Decision, Refusal, Request, Subject }
import ./users { Users }

// A record of the journal. It holds the ID and number that the client was told, so that a replay
// never has to work them out or judge the change again.
pub data Entry { subject: Name, change: Change }
pub Entry is Bytes { is_saved = true }

pub type Registry {
  pub readonly subjects: Catalog = Map(),
  places: List<Reference> = [],  // The version with ID n is at position n - 1.
  users: Users = Users.new(),
}
  // **Rule 4.** Each ID leads to a version that has that ID, and each version's ID leads back to
  // it.
  claim every at, place in @places {
    @subjects.get(place.subject) is some(subject)
      and subject.versions.get(place.number - 1) is some(version)
      and version.id == at + 1
  }
  claim every name, subject in @subjects {
    every at, version in subject.versions {
      @places.get(version.id - 1) is some(place)
        and place.subject == name
        and place.number == at + 1
    }
  }
  // Even a deleted version only names versions that exist, so a reference can always be followed.
  claim references.none_missing(@subjects)
  // `users` lists just the versions that name each one.
  claim lists_users(@users, @subjects, @places)
  // No change takes a version away, or alters its ID or its schema.
  claim every method { references.extends(@subjects, old @subjects) }
  // Nor does one take a subject away, even if it has no versions.
  claim every method {
    every name, _ in old @subjects { @subjects.has(name) }
  }

pub fn Registry.new() -> Registry {
  claim result.is_sound()

  Registry {}
}

const untouched = Subject.new()

// A subject needn't be created. One that has never been changed is like a new one.
pub fn Registry.subject(self, name: Name) -> read Subject { @subjects.get(name) else untouched }

fn Registry.next_id(self) -> Id { @places.size + 1 }

pub type Query = by_id(Id) | by_number(subject: Name, number: Number) | latest(subject: Name)
pub data Found { subject: Name, number: Number, version: Version }

pub fn Registry.find(self, query: Query) -> Found {
  // A fetch returns the version that was asked for, and every ID that was given out can be fetched.
  claim if succeeds { @answers(query, result) }
  claim if fails refusal { @is_true_fetch_refusal(query, refusal) }

  place = match query {
    :by_id(id) => @places.get(id - 1) else fail Refusal.missing
    :by_number(subject, number) => Reference { subject, number }
    :latest(subject) => Reference { subject, number: @subject(subject).latest() }
  }

  // Records that were written with a deleted version still carry its ID, and have to be read.
  version = @subject(place.subject).version(place.number)
  if not version.is_live and query is not :by_id(_) { fail Refusal.deleted }
  Found { subject: place.subject, number: place.number, version }
}

pub fn Registry.decide(self, name: Name, request: Request, room: Size) -> Decision {
  claim if succeeds and result.change is some(change) {
    @fits(Entry { subject: name, change }) and @is_safe(name, change)
  }

  claim if fails Refusal(refusal) { @is_true_change_refusal(name, request, refusal) }
  claim if fails NoRoom(_) { @subject(name).is_tightened_by(request) }

  decision = @subject(name).decide(@subjects, request, @next_id(), room)
  if decision.change is some(change) and @first_blocker(name, change) is some(user) {
    fail Refusal.in_use(user)
  }

  decision
}

// A live version blocks a change that would delete a version that it names. Returns the blocker
// with the lowest ID.
fn Registry.first_blocker(self, name: Name, change: Change) -> Reference? {
  claim if result is some(user) {
    @is_first_blocker(user, name, change)
  } else {
    is_unblocked(@subjects, name, change)
  }

  match change {
    :delete(number) => @first_live_user(Reference { subject: name, number })

    // The subject's own versions don't count, since they're all deleted together.
    :retire => @subject(name)
      .live_numbers()
      .filter_map(number => @first_live_user(Reference { subject: name, number }, ignored: name))
      .min_by(user => references.follow(@subjects, user).id)
    :add(_, _, _) | :set_mode(_) | :restore(_) => none
  }
}

// Of the live versions that name this one directly, returns the one with the lowest ID. Those of
// the `ignored` subject are left out.
fn Registry.first_live_user(self, named: Reference, ignored: Name? = none) -> Reference? {
  claim if result is some(first) {
    first.subject != ignored and references.is_live_user(@subjects, first, named)
  }

  claim every user: Reference {
    if user.subject != ignored and references.is_live_user(@subjects, user, named) {
      result is some(first) and @is_no_newer(first, user)
    }
  }

  for id in @users.of(named) {
    place = @places.get(id - 1) else panic("only stored versions are listed as users")
    if place.subject != ignored and references.follow(@subjects, place).is_live { return place }
  }

  none
}

// Whether an entry can come next. One that adds a version has to have the next ID and number, and
// can only name versions that are already there.
pub fn Registry.fits(self, entry: Entry) -> Bool {
  if entry.change is :add(_, id, schema) {
    if id != @next_id() or not references.all_exist(@subjects, schema) { return false }
  }

  @subject(entry.subject).fits(entry.change)
}

pub fn Registry.would_grow(self, entry: Entry) -> Bool {
  entry.change is :add(_, _, _) or not @subjects.has(entry.subject)
}

pub fn Registry.apply(edit self, take entry: Entry) {
  proved require @fits(entry)

  claim if (old self).is_sound() and (old self).is_safe(entry.subject, entry.change) { @is_sound() }

  claim @subject(entry.subject).is_result_of((old self).subject(entry.subject), entry.change)
  claim every other: Name {
    other == entry.subject or identical(@subject(other), (old self).subject(other))
  }

  spec (before, listed, places) = (@subjects, @users, @places)
  spec (name, made) = (entry.subject, entry.change)
  Entry { subject, change } = take entry
  if change is :add(number, id, schema) {
    @places.push(Reference { subject, number })
    @users.add(id, schema)
  }

  @subjects.get_or_insert(subject, Subject.new()).apply(change)
  prove is_step(@subjects, before, name, made)
  proof step_extends(@subjects, before, name, made)
  prove lists_users(@users, @subjects, @places)
  prove if keeps_modes(before) and subject_in(before, name).is_safe(before, made) {
    keeps_modes(@subjects)
  } by {
    step_keeps_modes(@subjects, before, name, made)
  }

  prove if (old self).is_sound() and (old self).is_safe(name, made) {
    references.none_dangle(@subjects)
  } by {
    step_leaves_none_dangling(@subjects, before, name, made)
  }
}

// Frees the spare room in the tables that grow with the whole registry.
pub fn Registry.trim(edit self) {
  claim @is_same_as(old self)
  claim if (old self).is_sound() { @is_sound() }

  spec before = self
  @subjects.shrink_to_fit()
  @places.shrink_to_fit()
  @users.trim()
  proof same_subjects_are_enough(self, before)
}

// ## The terms of the claims

// **Rules 1, 3 and 11.**
pub spec fn Registry.is_sound(self) -> Bool {
  keeps_modes(@subjects) and references.none_dangle(@subjects)
}

spec fn keeps_modes(catalog: Catalog) -> Bool {
  opaque
  every _, subject in catalog { subject.is_sound(catalog) }
}

// Making this change leaves a sound registry sound.
pub spec fn Registry.is_safe(self, name: Name, change: Change) -> Bool {
  @subject(name).is_safe(@subjects, change) and is_unblocked(@subjects, name, change)
}

// The reason that's given for refusing this request is true. The subject judges all but `in_use`.
pub spec fn Registry.is_true_change_refusal(
  self,
  name: Name,
  request: Request,
  refusal: Refusal,
) -> Bool {
  opaque
  if refusal is :in_use(user) {
    (request is :delete(number) and @is_first_blocker(user, name, :delete(number)))
      or (request is :retire and @is_first_blocker(user, name, :retire))
  } else {
    @subject(name).is_true_change_refusal(@subjects, request, refusal)
  }
}

// This is what "in use" means: `user` is live, and names a version that this change to the subject
// would delete. A retirement is only blocked by other subjects.
spec fn blocks(catalog: Catalog, user: Reference, name: Name, change: Change) -> Bool {
  match change {
    :delete(number) => references.is_live_user(catalog, user, Reference { subject: name, number })
    :retire => user.subject != name and any named: Reference {
      named.subject == name
        and references.is_live(catalog, named)
        and references.is_live_user(catalog, user, named)
    }
    :add(_, _, _) | :set_mode(_) | :restore(_) => false
  }
}

spec fn is_unblocked(catalog: Catalog, name: Name, change: Change) -> Bool {
  every user: Reference { not blocks(catalog, user, name, change) }
}

// Of the versions that block the change, `user` has the lowest ID.
spec fn Registry.is_first_blocker(self, user: Reference, name: Name, change: Change) -> Bool {
  blocks(@subjects, user, name, change) and every other: Reference {
    if blocks(@subjects, other, name, change) { @is_no_newer(user, other) }
  }
}

spec fn Registry.is_no_newer(self, user: Reference, other: Reference) -> Bool {
  references.find(@subjects, user) is some(first)
    and references.find(@subjects, other) is some(later)
    and first.id <= later.id
}

spec fn lists_users(users: Users, catalog: Catalog, places: [Reference]) -> Bool {
  opaque
  every named: Reference {
    (every id in users.of(named) {
      places.get(id - 1) is some(place)
        and references.find(catalog, place) is some(version)
        and schemas.names(version.schema, named)
    })
      and every user: Reference {
        if references.find(catalog, user) is some(version)
            and schemas.names(version.schema, named) {
          users.of(named).has(version.id)
        }
      }
  }
}

pub spec fn Registry.id_count(self) -> Int { @places.size }

// `found` is the version that the query asks for, just as the registry has it.
pub spec fn Registry.answers(self, query: Query, found: Found) -> Bool {
  versions = @subject(found.subject).versions
  versions.get(found.number - 1) is some(version)
    and identical(version, found.version)
    and match query {
      :by_id(id) => version.id == id
      :by_number(name, number) =>
        found.subject == name and found.number == number and version.is_live
      :latest(name) => found.subject == name
        and version.is_live
        and every at, other in versions { at < found.number or not other.is_live }
    }
}

// The reason that's given for refusing this fetch is true: there's no such version, or it's
// deleted.
pub spec fn Registry.is_true_fetch_refusal(self, query: Query, refusal: Refusal) -> Bool {
  match query {
    :by_id(id) => refusal is :missing and id > @places.size
    :by_number(name, number) => match @subject(name).versions.get(number - 1) {
      some(version) => refusal is :deleted and not version.is_live
      none => refusal is :missing
    }
    :latest(name) => refusal is :missing
      and every version in @subject(name).versions { not version.is_live }
  }
}

// Each ID leads to the same place in both, and each subject has the same mode and versions.
pub spec fn Registry.is_same_as(self, other: Registry) -> Bool {
  @places == other.places and every name: Name { identical(@subject(name), other.subject(name)) }
}

// Granting the request would take memory for a new version or a new subject.
pub spec fn Registry.lacks_place_for(self, name: Name, request: Request) -> Bool {
  not @subjects.has(name) or (request is :register(schema) and not @subject(name).has(schema))
}

// The subjects settle all the rest.
pub proof fn same_subjects_are_enough(first: Registry, second: Registry) {
  require first.id_count() == second.id_count()
  require every name: Name { identical(first.subject(name), second.subject(name)) }

  claim first.is_same_as(second)
  claim if second.is_sound() { first.is_sound() }

  if second.is_sound() {
    prove every _, subject in first.subjects { subject.is_sound(first.subjects) } by {
      history.stays_kept(first.subjects, second.subjects, subject.versions, subject.mode)
    }
  }
}

// ## Why a change keeps the registry sound

spec fn subject_in(catalog: Catalog, name: Name) -> Subject { catalog.get(name) else untouched }

// The two differ by just this change to this subject.
spec fn is_step(after: Catalog, before: Catalog, name: Name, change: Change) -> Bool {
  subject_in(before, name).fits(change)
    and subject_in(after, name).is_result_of(subject_in(before, name), change)
    and every other: Name {
      other == name or identical(subject_in(after, other), subject_in(before, other))
    }
}

proof fn step_extends(after: Catalog, before: Catalog, name: Name, change: Change) {
  require is_step(after, before, name, change)

  claim references.extends(after, before)
}

proof fn step_keeps_modes(after: Catalog, before: Catalog, name: Name, change: Change) {
  require is_step(after, before, name, change) and keeps_modes(before)
  require subject_in(before, name).is_safe(before, change)

  claim keeps_modes(after)

  prove subject_in(after, name).is_sound(before)
  prove every _, subject in after { subject.is_sound(after) } by {
    history.stays_kept(after, before, subject.versions, subject.mode)
  }
}

proof fn step_leaves_none_dangling(after: Catalog, before: Catalog, name: Name, change: Change) {
  require is_step(after, before, name, change) and references.none_dangle(before)
  require subject_in(before, name).is_safe(before, change) and is_unblocked(before, name, change)

  claim references.none_dangle(after)
}
