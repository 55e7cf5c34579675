// All the subjects, and the global IDs of their versions.
import ./compatibility { Mode }
import ./schemas { Name }
import ./subjects { Change, Decision, Id, Number, Refusal, Request, Subject, Version }

data Place { subject: Name, number: Number }

// A subject needn't be created. One that has never been changed is like a new one.
pub type Registry {
  subjects: Map<Name, Subject> = Map(),
  places: List<Place> = [],  // The version with ID n is at position n - 1.
}

pub fn Registry.new() -> Registry { Registry {} }

fn Registry.next_id(self) -> Id { @places.size + 1 }

pub type Query = by_id(Id) | by_number(subject: Name, number: Number) | latest(subject: Name)
pub data Found { subject: Name, number: Number, version: Version }

pub fn Registry.find(self, query: Query) -> Found {
  place = match query {
    :by_id(id) => @places.get(id - 1) else fail Refusal.missing
    :by_number(subject, number) => Place { subject, number }
    :latest(subject) => Place { subject, number: @subject(subject).latest() }
  }

  // Records that were written with a deleted version still carry its ID, and have to be read.
  version = @subject(place.subject).version(place.number)
  if not version.is_live and query is not :by_id(_) { fail Refusal.deleted }
  Found { subject: place.subject, number: place.number, version }
}

fn Registry.subject(self, name: Name) -> read Subject {
  @subjects.get(name) else fail Refusal.missing
}

pub fn Registry.mode(self, name: Name) -> Mode { @subjects.get(name)?.mode else Subject.new().mode }

pub fn Registry.decide(self, name: Name, request: Request) -> Decision {
  subject = @subjects.get(name) else return Subject.new().decide(request, @next_id())
  subject.decide(request, @next_id())
}

pub fn Registry.apply(edit self, name: Name, take change: Change) {
  if change is :add(number, _, _) { @places.push(Place { subject: name, number }) }
  @subjects.get_or_insert(name, Subject.new()).apply(change)
}
