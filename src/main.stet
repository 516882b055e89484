// Starts the broker. README.md describes its options and its protocol.
must only panic explicitly

import cli
import net
import runtime
import tasks
import server/listener
import ./broker { Broker, Hub }
import ./client { Allowance, Limits }
import ./places
import ./talk

// So the claims of these two cover every change that enters the broker, and every notice that
// leaves.
claim never uses Hub except [talk.handle_connection, talk.handle_writer]

// By the count in README.md, one client fits in half of the memory.
spec fn has_room(memory: Int, limits: Limits) -> Bool {
  2 * (256 * 1024 + 2048 * (limits.watches + 4 * limits.notices)) <= memory
}

// Rule 11, memory. Nothing listens until there's known to be room for one client's whole allowance.
claim before listener.serve { Broker.new called }

claim before Broker.new(limits) {
  last runtime.read(:memory_limit) returned memory
    and if memory is some(size) { has_room(size, limits) }
}

// Tells application servers which of their local copies went stale.
data Options is cli.Cli {
  listen: net.Address,          // where clients connect
  writers: net.Address?,        // where writers have 100 places of their own
  allowance: Allowance = 1000,  // how many watches each client may have
}

fn check_room(limits: Limits, memory: Int?) {
  if memory is some(size) and places.client_places(limits, size) < 1 {
    needed = (2 * places.client_memory(limits)).ceil_div(1 << 20)
    fail cli.invalid("broker", "--allowance is too large for the memory: it needs {needed} MiB")
  }
}

// Serves one address until the broker shuts down. If it can't listen there, the whole broker exits.
fn serve(
  address: net.Address,
  title: Literal,
  options: listener.Options,
  handle: concurrent fn(edit listener.Connection) fails listener.EndReason,
) {
  has_listened = listener.serve(
    address.host,
    address.port,
    options,
    port => Console.line("{title} on {address.line_with_port(port)}"),
    handle,
    talk.send_goodbye,
  )
  if not has_listened { tasks.quit(1) }
}

fn serve_writers(address: net.Address) {
  claim never uses Hub except [talk.handle_writer]

  serve(address, "writers", places.writer_options(), writer => talk.handle_writer(edit writer))
}

// The exit code is 2 for a bad option, and 1 for any other failure.
fn main() {
  Options { listen, writers, allowance } = cli.read<Options>("broker")
  limits = Limits { watches: allowance }
  memory = runtime.read(:memory_limit)
  check_room(limits, memory)

  with Hub = Broker(limits) {
    options = places.client_options(limits, memory)
    _ = tasks.all(
      () => serve(listen, "listening", options, app => talk.handle_connection(edit app)),
      () => {
        if writers is some(address) { serve_writers(address) }
      },
    )
  }
}
