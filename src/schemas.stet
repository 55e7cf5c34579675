// What a schema is, and how it's written on the wire.

pub const max_name_size = 128
pub const max_fields = 1_000  // counting those inside references
pub const max_levels = 10

// The name of a subject or a field.
pub type Name = Text where 1 <= it.size <= max_name_size and it.bytes.all(is_name_byte)

fn is_name_byte(byte: u8) -> Bool {
  byte.is_letter() or byte.is_digit() or byte is '_' | '-' | '.'
}

// The versions of a subject count from 1.
pub type Number = Int where it >= 1

// One version of one subject.
pub data Reference { subject: Name, number: Number }

// The box keeps a field small, since most have no reference.
pub type Type = bool | int | long | float | double | string | bytes | record(Box<Reference>)

// A record may leave out an optional field. A list holds any number of values of its type.
pub data Field { holds: Type, is_optional: Bool, is_list: Bool = false }

// Records are matched to a schema by field name, so `==` rightly ignores the order of the fields.
pub type Schema = Map<Name, Field>

pub type Invalid = no_fields | too_many_fields | bad_field | repeated_field

// Reads fields such as `id:long`, `tags:[string]?` and `ship:address@1`.
pub fn parse(words: [Str]) -> Schema {
  if words.is_empty() { fail Invalid.no_fields }
  if words.size > max_fields { fail Invalid.too_many_fields }

  var schema = Schema()
  for word in words {
    (name, field) = parse_field(word) else fail Invalid.bad_field
    if schema.has(name) { fail Invalid.repeated_field }
    schema[name] = field
  }

  schema
}

fn parse_field(word: Str) -> (Name, Field)? {
  (name, rest) = word.cut(':')
  type_word = try rest
  bare = type_word.trim_suffix("?")
  item = bare.strip_prefix("[")?.strip_suffix("]")
  holds = try parse_type(item else bare)
  field = Field { holds, is_optional: type_word.ends_with("?"), is_list: item is not none }
  (try Name.of(name), field)
}

fn parse_type(word: Str) -> Type? {
  (name, rest) = word.cut('@')
  version = rest else return plain_type(name)
  :record(Box.of(Reference { subject: try Name.of(name), number: try parse_number(version) }))
}

table plain_type(word: Str) -> Type? {
  "bool"   => :bool
  "int"    => :int
  "long"   => :long
  "float"  => :float
  "double" => :double
  "string" => :string
  "bytes"  => :bytes
  else     => none
}

pub fn parse_number(word: Str) -> Number? { Number.of(try word.parse_digits(10)) }

// The reverse of `parse`, which adds the fields to the end of `text`.
//
// **Rule 14.** A fetch has little memory to work in when the registry is full. So this writes
// straight into the reply, and makes room there just once.
pub fn write_fields(edit text: Text, schema: Schema) {
  // A field with a reference may be twice as long, but it counts as at least two toward the limit.
  text.reserve(min(2 * schema.size, max_fields) * (max_name_size + " :[string]?".size))
  for at in 0..schema.size {
    if at > 0 { text.push(' ') }
    text.add(format_field(schema.key_at(at), schema.value_at(at)))
  }
}

fn format_field(name: Name, field: Field) -> Text {
  (open, close) = if field.is_list { ("[", "]") } else { ("", "") }
  "{name}:{open}{format_type(field.holds)}{close}{if field.is_optional { "?" } else { "" }}"
}

fn format_type(holds: Type) -> Text {
  if holds is :record(named) { format_reference(named) } else { "{holds}" }
}

pub fn format_reference(reference: Reference) -> Text { "{reference.subject}@{reference.number}" }

// One of the schema's own fields holds a record of that version, or a list of them.
pub spec fn names(schema: Schema, reference: Reference) -> Bool {
  any _, field in schema { field.holds is :record(named) and named == reference }
}

// The field is there, and holds a record or a list of them.
pub spec fn has_record(schema: Schema, name: Name) -> Bool {
  schema.get(name) is some(field) and field.holds is :record(_)
}
