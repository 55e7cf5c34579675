import ./memory

fn schema_numbered(n: Int) -> Schema { schemas.parse(["f{n}:int?"]) }

fn Subject.submit(edit self, request: Request) -> Receipt {
  decision = @decide(Catalog(), request, @versions.size + 1, memory.unlimited)
  if decision.change is some(change) { @apply(change) }
  decision.receipt
}

test "a subject has at most 1,000 versions, and when it's full the others still work" {
  var subject = Subject.new()
  for n in 1..=1_000 {
    expect subject.submit(:register(schema_numbered(n))) == :version(n, n, :added)
  }

  expect subject.submit(:delete(7)) == :version(7, 7, :deleted)
  expect subject.submit(:register(schema_numbered(1_001))) fails :too_many_versions
  expect subject.submit(:register(schema_numbered(7))) == :version(7, 7, :restored)
  expect subject.submit(:set_mode(:full)) == :mode(:full, :backward)
}
