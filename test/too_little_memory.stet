// A start either has the memory to serve its registry, or is refused and loses nothing.
import exec
import ./support/load { large }
import ./support/server

fn try_each_limit() {
  server.init()
  first = server.start_under(128)
  if load.fill(large, last: 400) != 400 { panic("they should fit") }
  _ = exec.stop(first, :term, 10s)

  if server.try_start_under(64) is not none { panic("it can't serve that much under 64M") }
  for limit in 16..=120 by 8 {
    child = server.try_start_under(limit) else continue
    load.expect_to_fetch(large, 1, 400)
    _ = exec.stop(child, :term, 10s)
  }

  last = server.start_under(128)
  load.expect_to_fetch(large, 1, 400)
  server.expect_reply(server.connect(), "REGISTER next id:int", "OK 401 1 added")
  _ = exec.stop(last, :term, 10s)
}

fn main() { try_each_limit() }
