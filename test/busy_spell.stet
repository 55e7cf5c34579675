// Once a busy spell is over, a lone client can fetch every schema, even if memory is full.
import exec
import ./support/load { large }
import ./support/server

fn main() {
  server.init()
  child = server.try_start_under(32) else server.start_under(load.smallest_limit)
  last = load.fill(large)
  load.busy_spell(60, 10s, last, id => "ID {id}")
  load.expect_to_fetch(large, 1, last)
  _ = exec.stop(child, :term, 10s)
}
