// The rules on memory. Each is a share of the limit, and rests on measurements of Stet's runtime.
//
// - At 70%, the registry stops growing. Its last change can still take it a few points past that,
//   by growing a table.
// - At 77%, a start gives up. That's far enough above 70% for a registry that filled up under a
//   limit to start again under it (rule 15). It can't be much higher, because the largest fetch has
//   to work even after a busy spell (rule 14). Under the smallest limit, that fetch stops working
//   at 82%, since the runtime gives one connection an eighth of what's free below 87.5%. A busy
//   spell leaves up to 3.5% in use for good, so a start could have 78.5% at the very most.
// - Up to 87.5%, a request may take memory for a moment (rule 16). The last eighth is for what the
//   runtime doesn't count, such as the code and the pages that have just been freed. Only the check
//   of a tighter mode needs much, and `one_pass` counts what that takes.
import runtime
import serving
import tasks
import server/config

const mib = 1 << 20

// What a busy spell leaves in use is about 2 MB under any limit. Under a smaller one than this,
// that's the room that a large fetch needs.
const smallest_limit = 64 * mib
const max_percent_at_start = 77
pub const unlimited: Size = 1 << 56

// ## Starting

// **Rule 14.**
pub fn check_limit() {
  if runtime.read(:memory_limit) is some(limit) and limit < smallest_limit {
    fail config.exit_error(
      1,
      "the memory limit is {limit / mib}M, so raise STET_MEMORY to at least {smallest_limit / mib}M",
    )
  }
}

// Keeps a replay within the share that a start may take.
pub type ReplayWatch { has_trimmed: Bool = false }

pub fn ReplayWatch.new() -> ReplayWatch { ReplayWatch {} }

// **Rules 14 and 15.** Call this after each record. It ends the process if the registry is too
// large, even after `trim` has freed the spare room in its tables.
pub fn ReplayWatch.make_room_or_quit(edit self, trim: fn()) {
  while serving.lasts_past(max_percent_at_start, 0) {
    // A replay may double a table that a busy server grew by less. One trim is enough, as the
    // runtime doubles nothing while over half of the memory is in use.
    if @has_trimmed { give_up_starting() }
    trim()
    @has_trimmed = true
  }
}

// To finish the replay first could pass the limit, and a container would then kill the server
// without a word. A replay can't fail either, and would take a refused record for damage.
fn give_up_starting() -> never {
  Log.line("there isn't enough memory to serve this registry, so raise STET_MEMORY")
  tasks.quit(1)
}

// ## Serving

// Whether the registry may take another version or subject. The 70% is the library's.
pub fn has_room_to_grow() -> Bool {
  claim last config.has_memory_for_growth returned has_room and result == has_room

  config.has_memory_for_growth()
}

// **Rule 16.** Returns the bytes that a request may take for a moment.
pub fn room_to_work() -> Size {
  limit = runtime.read(:memory_limit) else return unlimited
  used = runtime.read(:memory) else return unlimited
  Size.of(i128(limit - limit / 8) - used) else 0
}
