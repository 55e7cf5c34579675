// A registry that filled up under a limit starts again under that limit, with every ID.
import exec
import ./support/load { smallest_limit }
import ./support/server

// The first schema is a large one, since that takes the most room to fetch.
pub fn fill_and_restart(limit: Int, fields: Str) {
  server.init()
  var child = server.start_under(limit)
  _ = load.fill(load.large, last: 1)
  last = load.fill(fields, first: 2)
  for is_crash in [true, false] {
    _ = exec.stop(child, if is_crash { :kill } else { :term }, 10s)
    child = server.start_under(limit)
    load.expect_to_fetch(load.large, 1, 1)
    load.expect_to_fetch(fields, 2, last)
  }

  _ = exec.stop(child, :term, 10s)
}

fn main() {
  fill_and_restart(smallest_limit, load.large)
  fill_and_restart(smallest_limit, load.schema(513, 17))
}
