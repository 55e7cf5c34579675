// **Rule 14.** A start either has the memory to serve its registry, or is refused and loses
// nothing.
import exec
import io
import ./support/load { large, smallest_limit }
import ./support/server

// Too small a limit is reported before a missing registry is, and doesn't stop `--init`.
fn try_around_the_smallest_limit() {
  io.remove_tree(server.folder)
  for (memory, code) in [("15M", 2), ("63M", 1), ("64M", 5)] {
    server.expect_exit_code(code, server.serving(), memory)
    if io.exists(server.folder) { panic("the start under {memory} made the folder") }
  }

  server.expect_exit_code(0, ["--init", "--data", "{server.folder}"], "32M")
  server.expect_exit_code(1, server.serving(), "63M")
  _ = exec.stop(server.start("64M"), :term, 10s)
}

fn try_each_limit() {
  server.init()
  first = server.start("128M")
  if load.add_subjects(large, last: 400) != 400 { panic("they should fit") }
  _ = exec.stop(first, :term, 10s)

  for limit in 16..=120 by 8 {
    child = server.try_start("{limit}M") else continue
    if limit <= 64 { panic("it can't serve that much under {limit}M") }
    load.expect_to_fetch(large, 1, 400)
    _ = exec.stop(child, :term, 10s)
  }

  last = server.start("128M")
  load.expect_to_fetch(large, 1, 400)
  server.expect_reply(server.connect(), "REGISTER next id:int", "OK 401 1 added")
  _ = exec.stop(last, :term, 10s)
}

// A server has the least to spare under the lowest limit at which it starts, and all the more if
// that's near the smallest limit.
fn try_the_tightest_limit() {
  longest = load.schema(1_000, 128, "[string]?")
  server.init()
  first = server.start("{smallest_limit + 10}M")
  last = load.add_subjects(longest)
  _ = exec.stop(first, :kill, 10s)

  for kib in (smallest_limit << 10)..=((smallest_limit + 10) << 10) by 128 {
    child = server.try_start("{kib}K") else continue
    load.worst_spell(last)
    load.expect_to_fetch(longest, 1, last)
    _ = exec.stop(child, :term, 10s)
    return
  }

  panic("it never started")
}

fn main() {
  try_around_the_smallest_limit()
  try_the_tightest_limit()
  try_each_limit()
}
