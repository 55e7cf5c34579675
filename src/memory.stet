// How much of the memory limit the registry may take.
//
// The registry stops growing at 70% of the limit. What's left has to last a lone client even after
// a busy spell, which leaves up to 3.5% of the smallest limit in use for good. The runtime lets one
// connection have an eighth of what's free below 87.5%.
import runtime
import server/config

const mib = 1 << 20
const smallest_limit = 64 * mib

// **Rule 14.**
pub fn check_limit() {
  if runtime.read(:memory_limit) is some(limit) and limit < smallest_limit {
    fail config.exit_error(
      1,
      "the memory limit is {limit / mib}M, so raise STET_MEMORY to at least {smallest_limit / mib}M",
    )
  }
}
