// All the subjects, and the global IDs of their versions.
import bytes { Bytes }
import ./history { Id, Number, Version }
import ./schemas { Name }
import ./subjects { Change, Decision, Refusal, Request, Subject }

// A record of the journal. It holds the ID and number that the client was told, so that a replay
// never has to work them out or judge the change again.
pub data Entry { subject: Name, change: Change }
pub Entry is Bytes { is_saved = true }

data Place { subject: Name, number: Number }

pub type Registry {
  subjects: Map<Name, Subject> = Map(),
  places: List<Place> = [],  // The version with ID n is at position n - 1.
}

pub fn Registry.new() -> Registry { Registry {} }

const untouched = Subject.new()

// A subject needn't be created. One that has never been changed is like a new one.
pub fn Registry.subject(self, name: Name) -> read Subject { @subjects.get(name) else untouched }

fn Registry.next_id(self) -> Id { @places.size + 1 }

pub type Query = by_id(Id) | by_number(subject: Name, number: Number) | latest(subject: Name)
pub data Found { subject: Name, number: Number, version: Version }

pub fn Registry.find(self, query: Query) -> Found {
  place = match query {
    :by_id(id) => @places.get(id - 1) else fail Refusal.missing
    :by_number(subject, number) => Place { subject, number }
    :latest(subject) => Place { subject, number: @subject(subject).latest() }
  }

  // Records that were written with a deleted version still carry its ID, and have to be read.
  version = @subject(place.subject).version(place.number)
  if not version.is_live and query is not :by_id(_) { fail Refusal.deleted }
  Found { subject: place.subject, number: place.number, version }
}

pub fn Registry.decide(self, name: Name, request: Request) -> Decision {
  @subject(name).decide(request, @next_id())
}

// Whether an entry can come next. One that adds a version has to have the next ID and number.
pub fn Registry.fits(self, entry: Entry) -> Bool {
  if entry.change is :add(_, id, _) and id != @next_id() { return false }
  @subject(entry.subject).fits(entry.change)
}

pub fn Registry.would_grow(self, entry: Entry) -> Bool {
  entry.change is :add(_, _, _) or not @subjects.has(entry.subject)
}

pub fn Registry.apply(edit self, take entry: Entry) {
  require @fits(entry)

  Entry { subject, change } = take entry
  if change is :add(number, _, _) { @places.push(Place { subject, number }) }
  @subjects.get_or_insert(subject, Subject.new()).apply(change)
}
