// When two schemas are compatible. It doesn't know about subjects or their history.
import ./schemas { Field, Name, Schema, Type }

// Under `backward`, a newer version has to read an older one's records, and under `forward`, an
// older one has to read a newer one's.
pub table Mode | word: Str  | is_backward: Bool | is_forward: Bool {
  unchecked    | "none"     | false             | false
  backward     | "backward" | true              | false
  forward      | "forward"  | false             | true
  full         | "full"     | true              | true
}

// A reader accepts a value of another type only if none of it can be lost.
table can_hold(reader: Type, written: Type) -> Bool {
  :long   | :int           => true
  :double | :int or :float => true
  :bytes  | :string        => true
  _       | _              => reader == written
}

// A side is none if its schema doesn't have the field. A reader skips a field that it doesn't know.
fn can_read(reader: Field?, writer: Field?) -> Bool {
  wanted = reader else return true
  written = writer else return wanted.is_optional
  can_hold(wanted.holds, written.holds) and (wanted.is_optional or not written.is_optional)
}

// Whether one field, as it is in an older and a newer schema, satisfies the mode.
pub fn field_keeps(mode: Mode, older: Field?, newer: Field?) -> Bool {
  (not mode.is_backward or can_read(newer, older))
    and (not mode.is_forward or can_read(older, newer))
}

// Returns a field in which the two schemas break the mode, or none if they satisfy it.
pub fn breaking_field(mode: Mode, older: Schema, newer: Schema) -> Name? {
  if mode.is_backward and unreadable_field(newer, older) is some(name) { return name }
  if mode.is_forward { unreadable_field(older, newer) } else { none }
}

fn unreadable_field(reader: Schema, writer: Schema) -> Name? {
  for name, field in reader {
    if not can_read(field, writer.get(name)) { return name }
  }

  none
}
