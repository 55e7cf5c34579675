// When the fields of two schemas are compatible. It doesn't know about subjects or their history,
// and leaves what's inside a reference to `nesting`.
import ./schemas { Field, Name, Schema, Type }

// Under `backward`, a newer version has to read an older one's records, and under `forward`, an
// older one has to read a newer one's.
pub table Mode | word: Str  | is_backward: Bool | is_forward: Bool {
  unchecked    | "none"     | false             | false
  backward     | "backward" | true              | false
  forward      | "forward"  | false             | true
  full         | "full"     | true              | true
}

// Going from backward to forward loosens one way and tightens the other, so it counts.
pub fn Mode.tightens(self, was: Mode) -> Bool {
  (@is_backward and not was.is_backward) or (@is_forward and not was.is_forward)
}

// A reader accepts a value of another type only if none of it can be lost.
table can_hold(reader: Type, written: Type) -> Bool {
  :long      | :int           => true
  :double    | :int or :float => true
  :bytes     | :string        => true
  :record(_) | :record(_)     => true
  _          | _              => reader == written
}

// A side is none if its schema doesn't have the field. A reader skips a field that it doesn't know.
fn can_read(reader: Field?, writer: Field?) -> Bool {
  claim result == Kind.all.all(kind => {
    [false, true].all(is_list => {
      value = Value { kind, is_list }
      not may_write(writer, value) or accepts(reader, value)
    })
  })

  wanted = reader else return true
  written = writer else return wanted.is_optional
  wanted.is_list == written.is_list
    and can_hold(wanted.holds, written.holds)
    and (wanted.is_optional or not written.is_optional)
}

// Whether one field, as it is in an older and a newer schema, satisfies the mode.
pub fn field_keeps(mode: Mode, older: Field?, newer: Field?) -> Bool {
  (not mode.is_backward or can_read(newer, older))
    and (not mode.is_forward or can_read(older, newer))
}

// Returns a field in which the two schemas break the mode, or none if they satisfy it.
pub fn breaking_field(mode: Mode, older: Schema, newer: Schema) -> Name? {
  claim (result is none) == satisfies_at_top(mode, older, newer)
  claim if result is some(name) { not field_keeps(mode, older.get(name), newer.get(name)) }

  if mode.is_backward and unreadable_field(newer, older) is some(name) { return name }
  if mode.is_forward { unreadable_field(older, newer) } else { none }
}

fn unreadable_field(reader: Schema, writer: Schema) -> Name? {
  claim (result is none) == reads(reader, writer)
  claim if result is some(name) { not can_read(reader.get(name), writer.get(name)) }

  for name, field in reader {
    if not can_read(field, writer.get(name)) { return name }
  }

  none
}

// ## What compatibility means

pub spec fn satisfies_at_top(mode: Mode, older: Schema, newer: Schema) -> Bool {
  match mode {
    :unchecked => true
    :backward => reads(newer, older)
    :forward => reads(older, newer)
    :full => reads(newer, older) and reads(older, newer)
  }
}

spec fn reads(reader: Schema, writer: Schema) -> Bool {
  every name, field in reader { can_read(field, writer.get(name)) }
}

// What a record can have in a field. The registry never sees records, so only claims use this.
pub data Value { kind: Kind, is_list: Bool }
pub type Kind = left_out | truth | int32 | int64 | float32 | float64 | text | binary | record

spec fn is_valid(field: Field, value: Value) -> Bool {
  if value.kind is not :left_out and value.is_list != field.is_list { return false }
  match value.kind {
    :left_out => field.is_optional
    :truth => field.holds is :bool
    :int32 => field.holds is :int | :long | :double
    :int64 => field.holds is :long
    :float32 => field.holds is :float | :double
    :float64 => field.holds is :double
    :text => field.holds is :string | :bytes
    :binary => field.holds is :bytes
    :record => field.holds is :record(_)
  }
}

spec fn may_write(writer: Field?, value: Value) -> Bool {
  if writer is some(field) { is_valid(field, value) } else { value.kind is :left_out }
}

spec fn accepts(reader: Field?, value: Value) -> Bool {
  if reader is some(field) { is_valid(field, value) } else { true }
}

// The harm that a mode is there to prevent: a service meets a record that it can't read.
pub proof fn no_record_is_unreadable(
  mode: Mode,
  older: Schema,
  newer: Schema,
  name: Name,
  value: Value,
) {
  require satisfies_at_top(mode, older, newer)

  claim if mode is :backward | :full and may_write(older.get(name), value) {
    accepts(newer.get(name), value)
  }

  claim if mode is :forward | :full and may_write(newer.get(name), value) {
    accepts(older.get(name), value)
  }
}

// Compatibility carries over a version in between, apart from the fields that it lacks.
pub proof fn schemas_chain(mode: Mode, first: Schema, second: Schema, third: Schema) {
  require satisfies_at_top(mode, first, second) and satisfies_at_top(mode, second, third)
  require every name, field in third {
    if first.has(name) { field_keeps(mode, first.get(name), field) }
  }

  claim satisfies_at_top(mode, first, third)
}
