// When two schemas are compatible. It doesn't know about subjects or their history.
import ./schemas { Field, Name, Schema, Type }

// Under `backward`, a newer version has to read an older one's records, and under `forward`, an
// older one has to read a newer one's.
pub table Mode | word: Str  | is_backward: Bool | is_forward: Bool {
  unchecked    | "none"     | false             | false
  backward     | "backward" | true              | false
  forward      | "forward"  | false             | true
  full         | "full"     | true              | true
}

// A reader accepts a value of another type only if none of it can be lost.
table can_hold(reader: Type, written: Type) -> Bool {
  :long   | :int           => true
  :double | :int or :float => true
  :bytes  | :string        => true
  _       | _              => reader == written
}

// `written` is none if the writer doesn't have the field.
fn can_read_field(reader: Field, written: Field?) -> Bool {
  writer = written else return reader.is_optional
  can_hold(reader.holds, writer.holds) and (reader.is_optional or not writer.is_optional)
}

// A reader skips the fields that it doesn't know, so only its own can be unreadable.
fn unreadable_field(reader: Schema, writer: Schema) -> Name? {
  for name, field in reader {
    if not can_read_field(field, writer.get(name)) { return name }
  }

  none
}

// Returns a field in which the two schemas break the mode, or none if they satisfy it.
pub fn breaking_field(mode: Mode, older: Schema, newer: Schema) -> Name? {
  if mode.is_backward and unreadable_field(newer, older) is some(name) { return name }
  if mode.is_forward { unreadable_field(older, newer) } else { none }
}
