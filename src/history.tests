type History = List<(schemas.Field?, schemas.Field?, Bool)> where it.size <= 6

test "the one pass over a history finds a conflict just when comparing every pair does" (
  history: History,
  mode: Mode,
) {
  var versions = List<Version>()
  for (a, b, is_live) in history {
    var schema = Schema()
    if a is some(field) { schema["a"] = field }
    if b is some(field) { schema["b"] = field }
    versions.push(Version { id: 1, schema, is_live })
  }

  live = versions.filter(version => version.is_live)
  var has_conflict = false
  for at, newer in live {
    if live[..at].any(older => breaking_field(mode, older.schema, newer.schema) is not none) {
      has_conflict = true
    }
  }

  expect (conflict_under(versions, mode) is not none) == has_conflict
}
