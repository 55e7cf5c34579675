fn schema_numbered(n: Int) -> Schema { schemas.parse(["f{n}:int?"]) }

fn Subject.submit(edit self, request: Request) -> Receipt {
  decision = @decide(request, @versions.size + 1)
  if decision.change is some(change) { @apply(change) }
  decision.receipt
}

test "a subject has at most 1,000 versions, and when it's full the others still work" {
  var subject = Subject.new()
  for n in 1..=1_000 {
    expect subject.submit(:register(schema_numbered(n))) == :version(n, n, :added)
  }

  expect subject.submit(:delete(7)) == :version(7, 7, :deleted)
  expect subject.submit(:register(schema_numbered(1_001))) fails :too_many_versions
  expect subject.submit(:register(schema_numbered(7))) == :version(7, 7, :restored)
  expect subject.submit(:set_mode(:full)) == :mode(:full, :backward)
}

type History = List<(schemas.Field?, schemas.Field?, Bool)> where it.size <= 6

test "the one pass over a history finds a conflict just when comparing every pair does" (
  history: History,
  mode: Mode,
) {
  var subject = Subject.new()
  for (a, b, is_live) in history {
    var schema = Schema()
    if a is some(field) { schema["a"] = field }
    if b is some(field) { schema["b"] = field }
    subject.versions.push(Version { id: 1, schema, is_live })
  }

  live = subject.versions.filter(version => version.is_live)
  var has_conflict = false
  for at, newer in live {
    if live[..at].any(older => breaking_field(mode, older.schema, newer.schema) is not none) {
      has_conflict = true
    }
  }

  expect (subject.conflict_under(mode) is not none) == has_conflict
}
