// Starts the broker. README.md describes its options and its protocol.
must only panic explicitly

import cli
import net
import runtime
import tasks
import server/listener
import ./broker { Broker, Hub }
import ./client { Allowance, Limits }
import ./places
import ./talk

// So the claims of handle_connection cover every notice that leaves the broker.
claim never uses Hub except [talk.handle_connection]

// By the count in README.md, one client fits in half of the memory.
spec fn has_room(memory: Int, limits: Limits) -> Bool {
  2 * (256 * 1024 + 1312 * (limits.watches + 4 * limits.notices)) <= memory
}

// Nothing listens until the memory is known to have room for one client's whole allowance.
claim before listener.serve { Broker.new called }

claim before Broker.new(limits) {
  last runtime.read(:memory_limit) returned memory
    and if memory is some(size) { has_room(size, limits) }
}

// Tells application servers which of their local copies went stale.
data Options is cli.Cli {
  listen: net.Address,          // where clients connect
  allowance: Allowance = 1000,  // how many watches each client may have
}

// The listener would admit one client even if none fit, and reset it when memory ran out.
fn check_room(limits: Limits, memory: Int?) {
  if memory is some(size) and places.for_clients(limits, size) < 1 {
    needed = (2 * places.client_memory(limits)).ceil_div(1 << 20)
    fail cli.invalid("broker", "--allowance is too large for the memory: it needs {needed} MiB")
  }
}

// The exit code is 2 for a bad option, and 1 for any other failure.
fn main() {
  Options { listen: address, allowance } = cli.read<Options>("broker")
  limits = Limits { watches: allowance }
  check_room(limits, runtime.read(:memory_limit))
  with Hub = Broker(limits) {
    has_listened = listener.serve(
      address.host,
      address.port,
      places.client_options(limits),
      port => Console.line("listening on {address.line_with_port(port)}"),
      connection => talk.handle_connection(edit connection),
      talk.send_goodbye,
    )
    if not has_listened { tasks.quit(1) }
  }
}
