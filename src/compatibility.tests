const plain_types: List<Text> = ["bool", "int", "long", "float", "double", "string", "bytes"]

fn parsed(text: Str) -> Schema { schemas.parse(text.words().list()) }

fn modes_satisfied(older: Str, newer: Str) -> Text {
  (before, after) = (parsed(older), parsed(newer))
  Mode.all
    .filter(mode => breaking_field(mode, before, after) is none)
    .map(mode => mode.word)
    .join(" ")
}

test "each kind of edit satisfies just the modes that it should" {
  for (older, newer, modes) in [
    ("a:int", "a:int b:int?", "none backward forward full"),
    ("a:int b:int?", "a:int", "none backward forward full"),
    ("a:int", "a:int b:int", "none forward"),
    ("a:int b:int", "a:int", "none backward"),
    ("a:int", "a:int?", "none backward"),
    ("a:int?", "a:int", "none forward"),
    ("a:int", "a:long", "none backward"),
    ("a:long", "a:int", "none forward"),
    ("a:int?", "a:long", "none"),
    ("a:int?", "a:string?", "none"),
    ("a:int", "b:int", "none"),
    ("a:[int]", "a:[int]?", "none backward"),
    ("a:int", "a:int b:[int]", "none forward"),
  ] {
    expect (older, newer, modes_satisfied(older, newer)[..]) == (older, newer, modes)
  }
}

test "a type only widens to one that holds all of its values" {
  (from, to) = (each(plain_types), each(plain_types))
  widenings = ["int long", "int double", "float double", "string bytes"]
  is_backward = modes_satisfied("a:{from}", "a:{to}").contains("backward")
  expect is_backward == (from == to or widenings.has("{from} {to}"))
}

test "a list widens as its items do, and never reads or is read by anything else" {
  (from, to) = (each(plain_types), each(plain_types))
  expect modes_satisfied("a:[{from}]", "a:[{to}]") == modes_satisfied("a:{from}", "a:{to}")
  expect modes_satisfied("a:[{from}]", "a:{to}") == "none"
  expect modes_satisfied("a:{from}", "a:[{to}]") == "none"
}

test "a reference never reads or is read by any other kind of type" {
  plain = each(plain_types)
  (one, other) =
    each(("p@1", plain[..]), ("[p@1]", plain[..]), ("[p@1]", "[{plain}]"[..]), ("p@1", "[p@1]"))
  expect modes_satisfied("a:{one}", "a:{other}") == "none"
  expect modes_satisfied("a:{other}", "a:{one}") == "none"
}

test "the field that breaks the mode is named" {
  expect breaking_field(:backward, parsed("a:int"), parsed("a:int b:int")) == "b"
  expect breaking_field(:full, parsed("a:int c:int"), parsed("a:int b:int?")) == "c"
}
