// How many connections each address admits, and how long it waits for them.
import server/listener
import ./client { Limits }
import ./stored

const for_writers = 100

// Its text, and its places in two BlockLists, whose blocks may be three quarters empty. With a
// margin for the allocator, that comes to 2 KiB.
const max_scope_memory = stored.max_memory + 688

// What a client is counted as, in bytes, if it uses all of its limits.
pub fn client_memory(limits: Limits) -> Int {
  // A batch of notices is held as scopes and as growing text, while the next batch builds up.
  scope_count = limits.watches + 4 * limits.notices
  (256 << 10) + scope_count * max_scope_memory
}

// How many such clients fit in half of the memory.
pub fn for_clients(limits: Limits, memory: Int) -> Int { memory / 2 / client_memory(limits) }

// What's the same at both addresses.
fn common_options() -> listener.Options {
  listener.Options {
    shutdown_timeout: 4s,
    read_timeout: 60s,  // This still limits half a line once a client's idle timeout is off.
    // By default, a newcomer would cut short the time for a first request.
    evict_when_full: :never,
    files_per_connection: 0,
  }
}

// Without `max_connections`, a full listener would still admit a few clients from new IP addresses.
// It lowers the number if there are too few files.
pub fn client_options(limits: Limits, memory: Int?) -> listener.Options {
  max_connections = match memory {
    some(size) => for_clients(limits, size)
    none => common_options().effective_max_connections()
  }

  listener.Options { ..common_options(), max_connections }
}

pub fn writer_options() -> listener.Options {
  listener.Options {
    ..common_options(),
    max_connections: for_writers,
    memory_per_connection: 64 << 10,  // A writer has only its buffers.
    // Without this, one public IP address would be turned away while places are free.
    behind_proxy: true,
  }
}
