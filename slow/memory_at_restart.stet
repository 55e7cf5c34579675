// Runs test/memory_at_restart.stet with schemas so small that it takes minutes to fill the memory.
// Run it as slow/largest_flat.stet says.
import /test/memory_at_restart
import /test/support/load { smallest_limit }

fn main() {
  for field_count in [1, 2, 3, 5, 9, 17, 33] {
    memory_at_restart.fill_and_restart(smallest_limit, load.schema(field_count, 2))
  }
}
