// A slow, plain registry for the tests to compare the server with. It's written from SPEC.md and
// README.md, and calls none of the program's code. Its world is small, so that steps often meet.

pub type Topic = orders | users
pub type Level = off | backward | forward | full
pub type Ordinal = Int where it >= 1  // a version's number or its ID

// Every schema has a field `id`, and may have the fields `a` and `b`, and a reference `c`.
pub type Slot = absent | int | maybe_int | long | maybe_long | maybe_string
pub data Link { topic: Topic, number: Ordinal, is_list: Bool = false, is_optional: Bool = false }
pub data Shape { a: Slot, b: Slot, c: Link? = none }

pub type Step =
  | register(Topic, Shape)
  | set_mode(Topic, Level)
  | delete(Topic, Ordinal)
  | retire(Topic)
  | restore(Topic, Ordinal)
  | get(Topic, Ordinal)
  | latest(Topic)
  | get_mode(Topic)
  | by_id(Ordinal)
  | refs(Ordinal)

// The same step with a number from 1 to 4, so that it meets the others in a short history.
pub fn Step.among_first_four(self) -> Step {
  match self {
    :delete(topic, number) => :delete(topic, up_to_four(number))
    :restore(topic, number) => :restore(topic, up_to_four(number))
    :get(topic, number) => :get(topic, up_to_four(number))
    :by_id(id) => :by_id(up_to_four(id))
    :refs(id) => :refs(up_to_four(id))
    :register(topic, shape) => {
      c = shape.c.map(link => Link { ..link, number: up_to_four(link.number) })
      :register(topic, Shape { ..shape, c })
    }
    :set_mode(_, _) | :retire(_) | :latest(_) | :get_mode(_) => self
  }
}

fn up_to_four(number: Ordinal) -> Ordinal { 1 + (number - 1) % 4 }

fn Level.word(self) -> Str {
  if self is :off { "none" } else { @name }
}

table spell(slot: Slot) -> Str {
  :absent       => ""
  :int          => "int"
  :maybe_int    => "int?"
  :long         => "long"
  :maybe_long   => "long?"
  :maybe_string => "string?"
}

fn Shape.words(self) -> Text {
  var words = "id:long"
  if @a is not :absent { words.add(" a:{spell(@a)}") }
  if @b is not :absent { words.add(" b:{spell(@b)}") }
  if @c is some(link) {
    named = "{link.topic.name}@{link.number}"
    words.add(if link.is_list { " c:[{named}]" } else { " c:{named}" })
    if link.is_optional { words.add("?") }
  }

  words
}

pub fn Step.line(self) -> Text {
  match self {
    :register(topic, shape) => "REGISTER {topic.name} {shape.words()}"
    :set_mode(topic, level) => "MODE {topic.name} {level.word()}"
    :delete(topic, number) => "DELETE {topic.name} {number}"
    :retire(topic) => "DELETE {topic.name} all"
    :restore(topic, number) => "RESTORE {topic.name} {number}"
    :get(topic, number) => "GET {topic.name} {number}"
    :latest(topic) => "GET {topic.name} latest"
    :get_mode(topic) => "MODE {topic.name}"
    :by_id(id) => "ID {id}"
    :refs(id) => "REFS {id}"
  }
}

// Compatibility is found by trying every value that a writer could put in a field.
type Value = left_out | small_number | large_number | words

table allows(slot: Slot, value: Value) -> Bool {
  :absent or :maybe_int or :maybe_long or :maybe_string | :left_out => true
  :int or :maybe_int or :long or :maybe_long | :small_number => true
  :long or :maybe_long | :large_number                       => true
  :maybe_string        | :words                              => true
  _                    | _                                   => false
}

fn reads_slots(reader: Shape, writer: Shape) -> Bool {
  [(reader.a, writer.a), (reader.b, writer.b)].all(
    ((wanted, written)) => wanted is :absent
      or Value.all.all(value => allows(wanted, value) or not allows(written, value))
  )
}

// A row's ID is its position, counting from 1.
data Row { topic: Topic, number: Int, shape: Shape, is_live: Bool }
pub data Model { rows: List<Row> = [], levels: [Level; 2] = [:backward, :backward] }

fn Model.target(self, link: Link) -> Size {
  @find(link.topic, link.number) else panic("a stored link leads to a row")
}

fn Model.reads(self, reader: Shape, writer: Shape) -> Bool {
  if not reads_slots(reader, writer) { return false }
  wanted = reader.c else return true
  written = writer.c else return wanted.is_optional
  if written.is_optional and not wanted.is_optional { return false }
  wanted.is_list == written.is_list
    and @reads(@rows[@target(wanted)].shape, @rows[@target(written)].shape)
}

// The rows that a shape reaches, nearest first.
fn Model.chain(self, shape: Shape) -> List<Size> {
  at = @target(shape.c else return [])
  [at] + @chain(@rows[at].shape)
}

// Why a version with this shape can't be live, whatever its subject's mode is.
fn Model.link_refusal(self, shape: Shape) -> Text? {
  link = try shape.c
  named = "{link.topic.name} {link.number}"
  at = @find(link.topic, link.number) else return "ERR missing_reference {named}"
  if not @rows[at].is_live { return "ERR deleted_reference {named}" }
  if 1 + @chain(shape).size > 10 { "ERR too_deep" } else { none }
}

fn Model.breaks_a_mode(self) -> Bool {
  live = @rows.filter(row => row.is_live)
  for older in live {
    level = @levels[Int(older.topic)]
    for newer in live.filter(row => row.topic == older.topic and row.number > older.number) {
      if level is :backward | :full and not @reads(newer.shape, older.shape) { return true }
      if level is :forward | :full and not @reads(older.shape, newer.shape) { return true }
    }
  }

  false
}

// Takes a step and returns its reply. The step is simply undone if it broke a mode.
pub fn Model.run(edit self, step: Step) -> Text {
  before = copy self
  reply = @run_unchecked(step)
  if not @breaks_a_mode() { return reply }
  self = before
  "ERR incompatible"
}

// Steps that read back all that there is, and look just past the end of it.
pub fn Model.audit(self) -> List<Step> {
  var steps = List.filled_by(@rows.size + 1, at => Step.by_id(at + 1))
  for id in 1..=@rows.size + 1 { steps.push(:refs(id)) }
  for topic in Topic.all {
    steps.extend([:get_mode(topic), :latest(topic)])
    for number in 1..=@rows.count(row => row.topic == topic) + 1 { steps.push(:get(topic, number)) }
  }

  steps
}

// More than one pair of versions may break a mode, and the model doesn't say which is named.
pub fn without_conflict(reply: Str) -> Text {
  if reply.starts_with("ERR incompatible ") { "ERR incompatible" } else { reply }
}

fn Model.run_unchecked(edit self, step: Step) -> Text {
  match step {
    :register(topic, shape) => {
      if @rows.find_where(row => row.topic == topic and row.shape == shape) is some(at) {
        return @mark(at, true)
      }

      if @link_refusal(shape) is some(refusal) { return refusal }
      number = @rows.count(row => row.topic == topic) + 1
      @rows.push(Row { topic, number, shape, is_live: true })
      "OK {@rows.size} {number} added"
    }
    :set_mode(topic, level) => {
      @levels[Int(topic)] = level
      "OK {level.word()}"
    }
    :delete(topic, number) => @mark(@find(topic, number) else return "ERR missing", false)
    :retire(topic) => @retire(topic)
    :restore(topic, number) => @mark(@find(topic, number) else return "ERR missing", true)
    :get(topic, number) => {
      at = @find(topic, number) else return "ERR missing"
      if @rows[at].is_live { @show(at) } else { "ERR deleted" }
    }
    :latest(topic) => {
      at = @rows.find_last_where(row => row.topic == topic and row.is_live)
        else return "ERR missing"
      @show(at)
    }
    :get_mode(topic) => "OK {@levels[Int(topic)].word()}"
    :by_id(id) => if id <= @rows.size { @show(id - 1) } else { "ERR missing" }
    :refs(id) => {
      row = @rows.get(id - 1) else return "ERR missing"
      var reply = "OK"
      for at in @chain(row.shape).sorted() {
        reply.add(" {at + 1}={@rows[at].topic.name}@{@rows[at].number}")
      }

      reply
    }
  }
}

fn Model.find(self, topic: Topic, number: Int) -> Size? {
  @rows.find_where(row => row.topic == topic and row.number == number)
}

fn Model.mark(edit self, at: Size, is_live: Bool) -> Text {
  if is_live and @link_refusal(@rows[at].shape) is some(refusal) { return refusal }
  if not is_live {
    for user in @rows.filter(row => row.is_live) {
      if user.shape.c is some(link) and @target(link) == at {
        return "ERR in_use {user.topic.name} {user.number}"
      }
    }
  }

  edit row = @rows[at]
  outcome = if row.is_live == is_live {
    "unchanged"
  } else if is_live {
    "restored"
  } else {
    "deleted"
  }

  row.is_live = is_live
  "OK {at + 1} {row.number} {outcome}"
}

fn Model.retire(edit self, topic: Topic) -> Text {
  if not @rows.any(row => row.topic == topic) { return "ERR missing" }
  for user in @rows.filter(row => row.is_live and row.topic != topic) {
    if user.shape.c is some(link) and link.topic == topic {
      return "ERR in_use {user.topic.name} {user.number}"
    }
  }

  var numbers = ""
  for edit row in @rows {
    if row.topic != topic or not row.is_live { continue }
    row.is_live = false
    numbers.add(" {row.number}")
  }

  if numbers.is_empty() { "OK unchanged" } else { "OK deleted{numbers}" }
}

fn Model.show(self, at: Size) -> Text {
  row = @rows[at]
  status = if row.is_live { "live" } else { "deleted" }
  "OK {at + 1} {row.number} {status} {row.topic.name} {row.shape.words()}"
}
