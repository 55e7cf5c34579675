// All the subjects, and the global IDs of their versions.
import ./schemas { Name }
import ./subjects { Change, Decision, Id, Number, Request, Subject }

data Place { subject: Name, number: Number }

pub type Registry {
  subjects: Map<Name, Subject> = Map(),
  places: List<Place> = [],  // The version with ID n is at position n - 1.
}

pub fn Registry.new() -> Registry { Registry {} }

fn Registry.next_id(self) -> Id { @places.size + 1 }

// A subject needn't be created. One that has never been changed is like a new one.
pub fn Registry.decide(self, name: Name, request: Request) -> Decision {
  subject = @subjects.get(name) else return Subject.new().decide(request, @next_id())
  subject.decide(request, @next_id())
}

pub fn Registry.apply(edit self, name: Name, take change: Change) {
  match change {
    :add(number, _, _) => @places.push(Place { subject: name, number })
  }

  @subjects.get_or_insert(name, Subject.new()).apply(change)
}
