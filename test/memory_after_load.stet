// **Rule 14.** Once a busy spell is over, a lone client can fetch every schema, even if memory is
// full. That goes for any limit under which the server starts.
import exec
import ./support/load { large }
import ./support/server

fn main() {
  for limit in 16..=load.smallest_limit by 8 {
    server.init()
    child = server.try_start("{limit}M") else {
      if limit >= load.smallest_limit { panic("README.md allows {limit}M") }
      continue
    }

    last = load.add_subjects(large)
    load.busy_spell(60, 10s, last, id => "ID {id}")
    load.expect_to_fetch(large, 1, last)
    load.worst_spell(last)
    load.expect_to_fetch(large, 1, last)
    _ = exec.stop(child, :term, 10s)
  }
}
