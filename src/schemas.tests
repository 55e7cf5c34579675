fn parsed(text: Str) -> Schema { parse(text.words().list()) }

test "a field has a name and a type, and may be optional" {
  schema = parsed("id:long note:string?")
  expect schema.size == 2
  expect schema.get("id") == Field { holds: :long, is_optional: false }
  expect schema.get("note") == Field { holds: :string, is_optional: true }
}

test "a field may be a list, and its `?` goes last" {
  schema = parsed("ids:[long] tags:[string]?")
  expect schema.get("ids") == Field { holds: :long, is_optional: false, is_list: true }
  expect schema.get("tags") == Field { holds: :string, is_optional: true, is_list: true }
  expect parsed(
    each("a:[int?]", "a:[[int]]", "a:[]", "a:[int", "a:int]", "a:[int]??", "a:?[int]", "[a]:int")
  ) fails :bad_field
}

test "a reference has a subject and a version's number" {
  holds: Type = :record(Box.of(Reference { subject: "int", number: 12 }))
  expect parsed("a:int@012").get("a") == Field { holds, is_optional: false }
  expect parsed("a:[int@12]?").get("a") == Field { holds, is_optional: true, is_list: true }
  expect parsed("a:p@1") != parsed("a:p@2")

  bad = each(
    "p@",
    "@1",
    "p@0",
    "p@-1",
    "p@+1",
    "p@latest",
    "p@1@1",
    "p?@1",
    "p/q@1",
    "[p]@1",
    "p@9223372036854775808",
  )
  expect parsed("a:{bad}") fails :bad_field
  expect parsed("a:[{bad}]") fails :bad_field
}

test "the order of the fields makes no difference" {
  expect parsed("a:int b:bool") == parsed("b:bool a:int")
  expect parsed("a:int b:bool") != parsed("a:int b:bool?")
}

test "a schema that's badly written is refused" {
  expect parsed("") fails :no_fields
  expect parsed("a:int a:long") fails :repeated_field
  expect parsed(
    each("a", "a:", ":int", "a:Int", "a:int??", "a?:int", "é:int", "a:int:int")
  ) fails :bad_field
}

test "a schema has at most 1,000 fields, with names of at most 128 bytes" {
  fields = List.filled_by(1_000, i => "f{i}:int").join(" ")
  expect parsed(fields).size == 1_000
  expect parsed("{fields} more:int") fails :too_many_fields

  name = "n".repeat(128)
  expect parsed("{name}:int").size == 1
  expect parsed("{name}n:int") fails :bad_field
}

type Sample = List<(u8, Field)> where 1 <= it.size <= 20

test "a schema reads back as it was written" (fields: Sample) {
  var schema = Schema()
  for (number, field) in fields { schema["f{number}"] = field }

  var written = ""
  write_fields(edit written, schema)
  expect parsed(written) == schema
}
