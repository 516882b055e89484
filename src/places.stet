// How many connections each address admits, and how long it waits for them.
import server/listener
import ./client { Limits }
import ./protocol { max_line_size }

const for_writers = 100

// The longest name, with the allocator's rounding and a place in a list.
const max_scope_memory = max_line_size + 256

// What a client is counted as, in bytes, if it uses all of its limits.
pub fn client_memory(limits: Limits) -> Int {
  // A batch of notices is held as scopes and as growing text, while the next batch builds up.
  scope_count = limits.watches + 4 * limits.notices
  (256 << 10) + scope_count * max_scope_memory
}

// How many such clients fit in half of the memory.
pub fn for_clients(limits: Limits, memory: Int) -> Int { memory / 2 / client_memory(limits) }

// What's the same at both addresses.
fn common_options() -> listener.Options {
  listener.Options {
    shutdown_timeout: 4s,
    read_timeout: 60s,  // This still limits half a line once a client's idle timeout is off.
    // By default, a newcomer would cut short the time for a first request.
    evict_when_full: :never,
    files_per_connection: 0,
  }
}

// The listener admits as many clients as fit, and then a few from new addresses.
pub fn client_options(limits: Limits) -> listener.Options {
  listener.Options { ..common_options(), memory_per_connection: client_memory(limits) }
}

// Admits just as many when there's a writers' address too. Stet takes one of this listener's places
// for each of the other's, up to half of them, as if a writer were as large as a client. So this
// makes that many more seem to fit. Setting `max_connections` would shut out the new addresses.
pub fn client_options_beside_writers(limits: Limits, memory: Int) -> listener.Options {
  require for_clients(limits, memory) >= 1

  wanted = for_clients(limits, memory)
  asked = wanted + min(wanted, for_writers)
  listener.Options { ..common_options(), memory_per_connection: memory / 2 / asked }
}

pub fn writer_options() -> listener.Options {
  listener.Options {
    ..common_options(),
    max_connections: for_writers,
    memory_per_connection: 64 << 10,  // A writer has only its buffers.
    // Without this, one public IP address would be turned away while places are free.
    behind_proxy: true,
  }
}
