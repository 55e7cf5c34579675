import sim
import ./memory
import ./schemas { Field, Reference }
import ./subjects { Subject }

fn expect_agreement(catalog: Catalog, versions: [Version], mode: Mode) {
  live = versions.filter(version => version.is_live)
  var has_conflict = false
  for at, newer in live {
    if live[..at].any(
      older => breaking_path(catalog, mode, older.schema, newer.schema) is not none
    ) {
      has_conflict = true
    }
  }

  expect (conflict_under(catalog, versions, mode, memory.unlimited) is not none) == has_conflict
}

// These are the versions of a subject called `part`.
fn catalog_of(parts: [Schema]) -> Catalog {
  var subject = Subject.new()
  for at, schema in parts { subject.apply(:add(at + 1, at + 1, schema)) }
  Map.of_pairs([("part", subject)])
}

// A reference has to lead somewhere, so a generated one is pointed at one of two parts.
fn resolvable(field: Field) -> Field {
  :record(named) = field.holds else return field
  Field {
    ..field,
    holds: :record(Box.of(Reference { subject: "part", number: 1 + named.number % 2 })),
  }
}

type History = List<(Field?, Field?, Bool)> where it.size <= 6

test "the one pass over a history finds a conflict just when comparing every pair does" (
  history: History,
  mode: Mode,
) {
  var versions = List<Version>()
  for (a, b, is_live) in history {
    var schema = Schema()
    if a is some(field) { schema["a"] = resolvable(field) }
    if b is some(field) { schema["b"] = resolvable(field) }
    versions.push(Version { id: 1, schema, is_live })
  }

  expect_agreement(
    catalog_of([schemas.parse(["x:int"]), schemas.parse(["x:long"])]),
    versions,
    mode,
  )
}

// Most fields are optional, and keep to their kind, so that a conflict is often deep down. Parts
// come in threes, and each may name those of the level below.
fn random_schema(level: Int) -> Schema {
  var words: List<Text> = ["id:int"]
  if Sim.below(2) == 0 {
    words.push("a:{sim.one_of(["int?", "int?", "int?", "long?", "int"])}")
  }

  if level > 0 {
    if Sim.below(4) > 0 { words.push("b:part@{3 * level - Sim.below(3)}?") }
    if Sim.below(4) > 0 { words.push("c:[part@{3 * level - Sim.below(3)}]?") }
  }

  schemas.parse(words.map(word => word[..]))
}

test "it does so at every depth" (live: [Bool; 4], mode: Mode) {
  catalog = catalog_of(List.filled_by(9, at => random_schema(at / 3)))
  expect_agreement(
    catalog,
    live.map(is_live => Version { id: 1, schema: random_schema(3), is_live }),
    mode,
  )
}

fn fits_in(room: Size, schema_words: [Str]) -> Bool {
  versions =
    schema_words.map(words => Version { id: 1, schema: schemas.parse(words.words().list()) })
  _ = conflict_under(catalog_of([schemas.parse(["x:int"])]), versions, :full, room) catch _ {
    return false
  }

  true
}

test "a check needs 64 bytes for each name, or 128 and 16 for each use if it holds a reference" {
  flat: List<Str> = ["a:int b:int?", "a:int c:int?"]
  expect fits_in(3 * 64, flat) and not fits_in(3 * 64 - 1, flat)

  // The name `x` is met inside `a`, while the table of references is still kept.
  nested: List<Str> = ["a:part@1 b:part@1?", "a:part@1"]
  needed = 2 * 128 + 3 * 16 + 64
  expect fits_in(needed, nested) and not fits_in(needed - 1, nested)
}
