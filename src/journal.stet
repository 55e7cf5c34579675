// What a journal's entries say about the registry. Only claims use this. It calls none of the code
// that makes changes, so that a slip there can't be in both.
import ./compatibility { Mode }
import ./history { Version }
import ./registry { Entry, Registry }
import ./schemas { Name }
import ./subjects

// The registry is just what these entries say, with nothing left out and nothing more.
pub spec fn describes(entries: [Entry], described: Registry) -> Bool {
  described.id_count() == id_count(entries) and every name: Name {
    described.subject(name).mode == mode_of(entries, name)
      and identical(described.subject(name).versions, versions_of(entries, name))
  }
}

// Each entry could follow those before it.
pub spec fn is_in_order(entries: [Entry]) -> Bool {
  every at, entry in entries { can_follow(entries[..at], entry) }
}

// A new version has the next ID and number, and names only versions that are there. Any other entry
// is about a version that's there.
pub spec fn can_follow(entries: [Entry], entry: Entry) -> Bool {
  size = versions_of(entries, entry.subject).size
  match entry.change {
    :add(number, id, schema) => number == size + 1
      and id == id_count(entries) + 1
      and every _, field in schema {
        if field.holds is :record(named) {
          named.number <= versions_of(entries, named.subject).size
        }
      }
    :set_mode(_) => true
    :delete(number) | :restore(number) => number <= size
    :retire => size > 0
  }
}

spec fn id_count(entries: [Entry]) -> Int { entries.count(entry => entry.change is :add(_, _, _)) }

spec fn mode_of(entries: [Entry], name: Name) -> Mode {
  last = entries.last() else return :backward
  if last.subject == name and last.change is :set_mode(mode) { return mode }
  mode_of(entries[..entries.size - 1], name)
}

spec fn versions_of(entries: [Entry], name: Name) -> [Version] {
  last = entries.last() else return []
  earlier = versions_of(entries[..entries.size - 1], name)
  if last.subject == name { subjects.changed(earlier, last.change) } else { earlier }
}
