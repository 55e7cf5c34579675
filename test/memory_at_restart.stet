// **Rule 15.** A registry that filled up under a limit starts again under that limit, with every
// ID.
import exec
import tasks
import ./support/load { smallest_limit }
import ./support/server

// The first schema is a large one, since that takes the most room to fetch.
pub fn fill_and_restart(limit: Int, fields: Str) {
  server.init()
  var child = server.start("{limit}M")
  _ = load.add_subjects(load.large, last: 1)
  last = load.add_subjects(fields, first: 2)
  for is_crash in [true, false] {
    _ = exec.stop(child, if is_crash { :kill } else { :term }, 10s)
    child = server.start("{limit}M")
    load.expect_to_fetch(load.large, 1, 1)
    load.expect_to_fetch(fields, 2, last)
  }

  _ = exec.stop(child, :term, 10s)
}

// A table doubles while memory is plentiful, and otherwise grows by less. A replay has no clients,
// so it finds memory plentiful where a busy server didn't.
fn restart_after_growing_while_busy() {
  server.init()
  first = server.start("{smallest_limit}M")
  early = load.add_subjects(load.large, last: 40)

  // Each of these holds a long line. Between them, the others make just over 2^17 subjects.
  holders = List.filled_by(50, _ => server.connect())
  for socket in holders { _ = Net.write(socket, " ".repeat(200_000)) }
  tasks.each_index(64, client => {
    socket = server.connect()
    for n in 0..2_050 {
      server.expect_reply(socket, "MODE m{client}-{n} none", "OK none")
    }
  })

  _ = take holders
  _ = tasks.sleep(1s)
  last = load.add_subjects(load.large, first: early + 1)
  _ = exec.stop(first, :kill, 10s)
  second = server.start("{smallest_limit}M")
  load.expect_to_fetch(load.large, 1, last)
  _ = exec.stop(second, :term, 10s)
}

fn main() {
  restart_after_growing_while_busy()
  fill_and_restart(smallest_limit, load.large)

  // Tables and texts have the most spare room just past a power of two. slow/memory_at_restart.stet
  // has the small schemas, which take long to fill the memory.
  for (field_count, name_size) in [(513, 17), (257, 3), (129, 65), (65, 33)] {
    fill_and_restart(smallest_limit, load.schema(field_count, name_size))
  }

  (field_count, name_size) = (100 + Random.below(901), 3 + Random.below(126))
  limit = smallest_limit + Random.below(32)
  Log.line("trying {field_count} fields with names of {name_size} bytes under {limit}M")
  fill_and_restart(limit, load.schema(field_count, name_size))
}
