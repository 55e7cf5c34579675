// Runs test/restart.stet with schemas so small that it takes minutes to fill the memory. Run it as
// slow/largest.stet says.
import /test/restart
import /test/support/load { smallest_limit }

fn main() {
  for field_count in [1, 2, 3, 5, 9, 17, 33] {
    restart.fill_and_restart(smallest_limit, load.schema(field_count, 2))
  }
}
