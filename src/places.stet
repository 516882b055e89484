// How many connections the listener admits, and how long it waits for them.
import server/listener
import ./client { Limits }
import ./protocol { max_line_size }

// The longest name, with the allocator's rounding and a place in a list.
const max_scope_memory = max_line_size + 256

// What a client is counted as, in bytes, if it uses all of its limits.
pub fn client_memory(limits: Limits) -> Int {
  // A batch of notices is held as scopes and as growing text, while the next batch builds up.
  scope_count = limits.watches + 4 * limits.notices
  (256 << 10) + scope_count * max_scope_memory
}

// How many such clients fit in half of the memory.
pub fn for_clients(limits: Limits, memory: Int) -> Int { memory / 2 / client_memory(limits) }

// The listener admits as many clients as fit, and then a few from new addresses.
pub fn client_options(limits: Limits) -> listener.Options {
  listener.Options {
    shutdown_timeout: 4s,
    read_timeout: 60s,  // This still limits half a line once a client's idle timeout is off.
    // By default, a newcomer would cut short the time for a first request.
    evict_when_full: :never,
    files_per_connection: 0,
    memory_per_connection: client_memory(limits),
  }
}
