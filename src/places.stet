// How many connections each address admits, and how long it waits for them.
import server/listener
import ./client { Limits }

const writer_places = 100

// What each watch or notice is counted as, in bytes. Its text can hold on to `stored.max_memory`,
// which is about two thirds of this. The rest is for its places in two BlockLists, whose blocks may
// be three quarters empty, and a margin for the allocator.
const scope_memory = 2048

// A round figure for all that doesn't grow with a client's limits: its connection's buffers, its
// remembered names, its restatement and a page of `list-folds`.
const fixed_client_memory = 256 << 10

// What a client is counted as, in bytes, if it uses all of its limits. The scripts in test/ check
// that this is enough.
pub fn client_memory(limits: Limits) -> Int {
  // A batch of notices is held as scopes and as growing text, while the next batch builds up.
  scope_count = limits.watches + 4 * limits.notices
  fixed_client_memory + scope_count * scope_memory
}

// How many such clients fit in half of the memory.
pub fn client_places(limits: Limits, memory: Int) -> Int { memory / 2 / client_memory(limits) }

// What's the same at both addresses.
fn common_options() -> listener.Options {
  listener.Options {
    shutdown_timeout: 4s,
    read_timeout: 60s,  // This still limits half a line once a client's idle timeout is off.
    // By default, a newcomer would cut short the time for a first request.
    evict_when_full: :never,
    // A connection opens nothing but its socket. By default, the listener would keep a second file
    // descriptor for each, and so have fewer places.
    files_per_connection: 0,
  }
}

// Without `max_connections`, a full listener would still admit a few clients from new IP addresses.
// The listener lowers `max_connections` by itself if there are too few file descriptors for it.
pub fn client_options(limits: Limits, memory: Int?) -> listener.Options {
  max_connections = match memory {
    some(size) => client_places(limits, size)
    none => common_options().effective_max_connections()
  }

  listener.Options { ..common_options(), max_connections }
}

pub fn writer_options() -> listener.Options {
  listener.Options {
    ..common_options(),
    max_connections: writer_places,
    memory_per_connection: 64 << 10,  // A writer has only its buffers.
    // Without this, one public IP address would be turned away while places are free.
    behind_proxy: true,
  }
}
