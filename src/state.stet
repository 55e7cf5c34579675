// The registry that all connections share, and its journal. No other task runs during one of
// State's methods, so a request is judged, journaled and applied in one step, and the journal has
// the changes in the order in which they were made.
import bytes
import server/wal
import ./activity
import ./answers { Answer }
import ./history { Id }
import ./journal
import ./memory
import ./one_pass { NoRoom }
import ./references
import ./registry { Entry, Found, Query, Registry }
import ./schemas { Name }
import ./subjects { Refusal, Request, Scope }

pub shared port Shared = State { submit, find, parts_of, mode, scope_of }

pub type State {
  registry: Registry,
  entries: ProofOnly<List<Entry>> = proof_only([]),  // all that has been replayed or journaled
}
  // **Rule 5.** The registry is always just what its journal says.
  claim journal.describes(@entries, @registry)
  claim journal.is_in_order(@entries)
  // No method forgets or rewrites an entry, including one that's added later.
  claim every method {
    @entries.size >= old @entries.size and identical(@entries[..old @entries.size], old @entries)
  }

pub fn State.new() -> State {
  claim result.entries.is_empty()

  State { registry: Registry.new() }
}

// Applies a record of the journal at startup. Returns false if it can't be the next one.
pub fn State.replay(edit self, record: [u8]) -> Bool {
  claim every entry: Entry {
    if bytes.spells(record, entry) {
      result == journal.can_follow(old @entries, entry)
        and if result { identical(@entries, old @entries + [entry]) }
    }
  }

  claim result or identical(self, old self)

  proof maps_go_by_entries()
  var entry = bytes.try_decode<Entry>(record) else return false

  // **Rule 15.** Decoding leaves a schema with spare room, up to as much again as its fields take.
  // The server that wrote the record kept none, so its registry might not fit unless that's freed.
  if edit entry.change is :add(_, _, schema) { schema.shrink_to_fit() }
  if not @registry.fits(entry) { return false }
  @apply(entry)
  true
}

pub fn State.trim(edit self) {
  claim identical(@entries, old @entries)
  claim if (old @registry).is_sound() { @registry.is_sound() }

  @registry.trim()
}

// The journal isn't synced yet when this returns, so the answer isn't safe to send.
pub fn State.submit(edit self, subject: Name, request: Request) -> Answer {
  spec was = (old @registry).subject(subject)

  // **Rules 1, 3 and 11.** No request leaves a mode broken, a schema in a subject twice, or a live
  // version that refers to a deleted or missing one.
  claim if (old @registry).is_sound() { @registry.is_sound() }

  // A request that's accepted has been carried out, and any other has changed nothing.
  // **Rule 12** follows, since a retirement is only carried out if no version is left live.
  claim match result {
    :accepted(receipt) => @registry.subject(subject).has_granted(request, receipt)
    else => identical(@registry, old @registry)
  }

  // A new version is within the limits on fields and depth.
  claim if request is :register(schema) and result is :accepted(:version(_, _, :added)) {
    references.is_within_limits((old @registry).subjects, schema)
  }

  // **Rule 7.** A request that's accepted changes nothing else, in its own subject or any other.
  claim if result is :accepted(receipt) { @registry.subject(subject).differs_only_by(was, receipt) }
  claim every other: Name {
    other == subject or identical(@registry.subject(other), (old @registry).subject(other))
  }

  // **Rule 2.** A request is accepted, unless there's a true reason to refuse it, the journal won't
  // take it, or it needs memory that isn't there.
  claim match result {
    :accepted(_) => true
    :refused(refusal) => (old @registry).is_true_change_refusal(subject, request, refusal)
    :not_saved => wal.write failed _
      or (memory.has_room_to_grow returned false
        and (old @registry).lacks_place_for(subject, request))
      or (Registry.decide failed NoRoom(_) and was.is_tightened_by(request))
    :found(_) | :parts(_) | :mode(_) | :unconfirmed => false
  }

  // **Rule 3.** A schema that the subject already has gets that version's ID and number.
  claim if was.has_no_repeats() and result is :accepted(receipt) {
    was.reuses_known_schema(request, receipt)
  }

  // Asking for what's already so, as by registering a live schema again or repeating a request that
  // was accepted, always succeeds and changes nothing.
  claim if was.has_no_repeats() and was.is_as_asked(request) {
    result is :accepted(_) and identical(@registry, old @registry)
  }

  // **Rule 5.** A change is made only after the journal has taken it, and then it always is.
  claim before Registry.apply(_, applied) { wal.write(bytes.encode(applied)) returned _ }
  claim after wal.write returned _ { Registry.apply called }
  claim wal.write.calls.size <= 1

  // **Rule 13.** A retirement can't take effect until the versions that it deletes are logged.
  claim before wal.write(_) {
    if request is :retire {
      any activity.log_pending_retirement(name, numbers) returned _ {
        name == subject and subjects.lists_live(numbers, was.versions)
      }
    }
  }

  // `entries` grows by just what the journal has taken.
  claim every wal.write(record) returned _ {
    @entries.last() is some(entry)
      and bytes.spells(record, entry)
      and identical(@entries, old @entries + [entry])
  }

  claim wal.write returned _ or identical(self, old self)

  decision = @registry.decide(subject, request, memory.room_to_work()) catch e {
    match e {
      Refusal(refusal) => return :refused(refusal)
      NoRoom(_) => {
        Log.line("there's no memory to check a tighter mode")
        return :not_saved
      }
    }
  }

  change = decision.change else return :accepted(decision.receipt)
  entry = Entry { subject, change }
  if @registry.would_grow(entry) and not memory.has_room_to_grow() {
    Log.line("there's no memory for another version or subject")
    return :not_saved
  }

  if decision.receipt is :retired(numbers) { activity.log_pending_retirement(subject, numbers) }
  _ = wal.write(bytes.encode(entry)) catch e {
    Log.line("can't write to the journal: {e}")
    return :not_saved
  }

  @apply(entry)
  :accepted(decision.receipt)
}

fn State.apply(edit self, take entry: Entry) {
  proved require @registry.fits(entry)

  @entries = proof_only(@entries + [entry])
  @registry.apply(entry)
}

pub fn State.find(self, query: Query) -> Answer {
  claim match result {
    :found(found) => @registry.answers(query, found)
    :refused(refusal) => @registry.is_true_fetch_refusal(query, refusal)
    else => false
  }

  :found(@registry.find(query) catch refusal { return :refused(refusal) })
}

pub fn State.parts_of(self, id: Id) -> Answer {
  claim match result {
    :parts(parts) => any found: Found {
      @registry.answers(:by_id(id), found)
        and references.are_parts_of(@registry.subjects, found.version.schema, parts)
    }
    :refused(refusal) => @registry.is_true_fetch_refusal(:by_id(id), refusal)
    else => false
  }

  found = @registry.find(:by_id(id)) catch refusal { return :refused(refusal) }
  :parts(references.parts_of(@registry.subjects, found.version.schema))
}

pub fn State.mode(self, subject: Name) -> Answer {
  claim result is :mode(mode) and mode == @registry.subject(subject).mode

  :mode(@registry.subject(subject).mode)
}

// The versions that a request was about, given what `submit` has just answered. Ask before any
// wait, since another client may then change the subject.
pub fn State.scope_of(self, subject: Name, request: Request, answer: Answer) -> Scope {
  match answer {
    :accepted(:version(_, number, _)) => :one(number)
    :accepted(:retired(numbers)) => :all(numbers)
    else => @registry.subject(subject).scope_of(request)
  }
}

// **Rule 5.** Given the records that any state has journaled or replayed, a new server accepts them
// all, and ends up with that state's IDs, numbers, schemas, modes and deletions. Nothing calls
// this, and it's only here to be proved.
pub fn replay_rebuilds(told: State, records: [List<u8>]) -> ProofOnly<Bool> {
  proved require records.size == told.entries.size
    and every at, record in records { bytes.spells(record, told.entries[at]) }

  claim result

  var replayed = State.new()
  for at, record in records {
    invariant identical(replayed.entries, told.entries[..at])

    if not replayed.replay(record) { return proof_only(false) }
  }

  proof registry.same_subjects_are_enough(replayed.registry, told.registry)
  proof_only(
    replayed.registry.is_same_as(told.registry)
      and if told.registry.is_sound() { replayed.registry.is_sound() }
  )
}
