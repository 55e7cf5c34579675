// How much of the memory limit the registry may take.
//
// The runtime lets one connection have an eighth of what's free below 87.5% of the limit, so under
// the smallest limit, the largest fetch works until 82% is in use. A busy spell leaves up to 3.5%
// in use for good. The registry stops growing at 70%, though its last change can take it past that,
// by growing a table.
import runtime
import serving
import tasks
import server/config

const mib = 1 << 20
const smallest_limit = 64 * mib
pub const unlimited: Size = 1 << 56
const max_percent_at_start = 77

// **Rule 14.**
pub fn check_limit() {
  if runtime.read(:memory_limit) is some(limit) and limit < smallest_limit {
    fail config.exit_error(
      1,
      "the memory limit is {limit / mib}M, so raise STET_MEMORY to at least {smallest_limit / mib}M",
    )
  }
}

// **Rules 14 and 15.**
pub fn has_room_to_serve() -> Bool { not serving.lasts_past(max_percent_at_start, 0) }

// This is for the middle of a replay, which can't fail, and would take a refused record for damage.
pub fn give_up_starting() -> never {
  Log.line("there isn't enough memory to serve this registry, so raise STET_MEMORY")
  tasks.quit(1)
}

// **Rule 16.** Returns the bytes that a request may take for a moment. The last eighth of the limit
// is for what the runtime doesn't count, such as the code and the pages that have just been freed.
pub fn room_to_work() -> Size {
  limit = runtime.read(:memory_limit) else return unlimited
  used = runtime.read(:memory) else return unlimited
  Size.of(i128(limit - limit / 8) - used) else 0
}
