// What a schema is, and how it's written on the wire.

pub const max_name_size = 128
pub const max_fields = 1_000

// The name of a subject or a field.
pub type Name = Text where 1 <= it.size <= max_name_size and it.bytes.all(is_name_byte)

fn is_name_byte(byte: u8) -> Bool {
  byte.is_letter() or byte.is_digit() or byte is '_' | '-' | '.'
}

pub type Type = bool | int | long | float | double | string | bytes

// A record may leave out an optional field. A list holds any number of values of its type.
pub data Field { holds: Type, is_optional: Bool, is_list: Bool = false }

// Records are matched to a schema by field name, so `==` rightly ignores the order of the fields.
pub type Schema = Map<Name, Field>

pub type Invalid = no_fields | too_many_fields | bad_field | repeated_field

// Reads fields such as `id:long` and `tags:[string]?`.
pub fn parse(words: [Str]) -> Schema {
  if words.is_empty() { fail Invalid.no_fields }
  if words.size > max_fields { fail Invalid.too_many_fields }

  var schema = Schema()
  for word in words {
    (name, field) = parse_field(word) else fail Invalid.bad_field
    if schema.has(name) { fail Invalid.repeated_field }
    schema[name] = field
  }

  schema
}

fn parse_field(word: Str) -> (Name, Field)? {
  (name, rest) = word.cut(':')
  type_word = try rest
  bare = type_word.trim_suffix("?")
  item = bare.strip_prefix("[")?.strip_suffix("]")
  holds = try Type.from_name(item else bare)
  field = Field { holds, is_optional: type_word.ends_with("?"), is_list: item is not none }
  (try Name.of(name), field)
}

// The reverse of `parse`.
pub fn format(schema: Schema) -> Text { schema.map(format_field).join(" ") }

fn format_field(name: Name, field: Field) -> Text {
  (open, close) = if field.is_list { ("[", "]") } else { ("", "") }
  "{name}:{open}{field.holds.name}{close}{if field.is_optional { "?" } else { "" }}"
}
