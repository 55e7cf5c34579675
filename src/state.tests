import ./schemas

fn record(subject: Name, change: subjects.Change) -> List<u8> {
  bytes.encode(Entry { subject, change })
}

test "a replay refuses a record that can't come next, rather than give out other IDs" {
  schema = schemas.parse(["id:long"])
  var state = State.new()
  expect state.replay(record("orders", :add(1, 1, schema)))

  expect not state.replay(record("users", :add(1, 1, schema)))
  expect not state.replay(record("users", :add(1, 3, schema)))
  expect not state.replay(record("users", :add(2, 2, schema)))
  expect not state.replay(record("orders", :add(1, 2, schema)))
  expect not state.replay(record("orders", :delete(2)))
  expect not state.replay(record("users", :restore(1)))
  expect not state.replay(record("users", :retire))
  expect not state.replay(record("users", :add(1, 2, schemas.parse(["a:users@1"]))))
  expect not state.replay(record("users", :add(1, 2, schemas.parse(["a:[orders@2]"]))))
  expect not state.replay("not a record")

  expect state.replay(record("users", :add(1, 2, schema)))
}
