// How many connections the built broker admits at each address, and in how little memory it starts.
import exec
import net
import settings
import ./harness {
  Peer, allowance_flags, command, default_allowance, max_allowance, memory, with_server,
  writers_flags, writers_port,
}

// Opens `count` connections, which each send the request and get the reply.
fn join(port: net.Port, count: Size, request: Str, reply: Str) -> List<Peer> {
  List.filled_by(count, _ => {
    var peer = Peer(port)
    peer.exchange(request, reply)
    peer
  })
}

fn expect_full(port: net.Port) {
  var newcomer = Peer(port)
  newcomer.expect_line("bye full")
}

// Takes every place at an address, and checks that there are exactly `count`.
fn fill(port: net.Port, count: Size) -> List<Peer> {
  peers = join(port, count, "ping", "ok 0")
  expect_full(port)
  peers
}

// Three apps that watch user:1 fill the main address, and `checks` is given them. Half of 1,300 MiB
// has room for just three at the largest allowance.
fn when_full<E>(port: net.Port, flags: [Text], checks: fn(edit List<Peer>) fails E) {
  with_server(port, allowance_flags(max_allowance) + flags, [memory("1300M")], () => {
    var apps = join(port, 3, "watch user:1", "ok 1")
    expect_full(port)
    checks(edit apps)
  })
}

fn check_app_is_heard(edit apps: List<Peer>) {
  apps[0].connection.send("changed user:1\n")
  for edit app in apps { app.expect_line("stale user:1") }

  apps[0].expect_line("ok 0")
}

// A writer still gets in, and has the writers' rules.
fn check_writer_is_heard(port: net.Port, edit apps: List<Peer>) {
  var writer = Peer(writers_port(port))
  writer.exchange("changed user:1", "ok 0")
  for edit app in apps { app.expect_line("stale user:1") }

  apps[0].exchange("skip-own on", "ok 0")
  apps[0].exchange("watch cart:1", "ok 1")
  apps[0].exchange("watch cart:2", "ok 2")
  writer.exchange("changed-prefix cart:", "ok 0")
  apps[0].exchange("ping", "stale-prefix cart:")
  apps[0].expect_line("ok 0")
  apps[1].exchange("ping", "ok 0")

  for request in ["watch user:1", "unwatch-prefix user:", "skip-own on"] {
    var refused = Peer(writers_port(port))
    refused.exchange(request, "bye bad-request")
    refused.expect_closed()
  }

  writer.exchange("ping", "ok 0")

  // A place that's given up can be taken again, at either address.
  var others = fill(writers_port(port), 99)
  apps[2].leave()
  var late_app = Peer(port)
  late_app.exchange("watch user:2", "ok 1")
  apps[1].exchange("changed user:2", "ok 0")
  late_app.expect_line("stale user:2")

  others[0].leave()
  var late_writer = Peer(writers_port(port))
  late_writer.exchange("ping", "ok 0")
}

// Neither address takes the other's places, whichever fills first, and every app hears every
// writer.
fn check_places(port: net.Port, app_count: Size, are_apps_first: Bool) {
  var apps = List<Peer>()
  if are_apps_first { apps = fill(port, app_count) }
  var writers = fill(writers_port(port), 100)
  if not are_apps_first { apps = fill(port, app_count) }

  for i, edit writer in writers {
    for edit app in apps { app.exchange("watch user:{i}", "ok 1") }
    writer.exchange("changed user:{i}", "ok 0")
    for edit app in apps { app.expect_line("stale user:{i}") }
  }
}

// `app_count` is how many apps fit in the memory, by the count in README.md.
fn check_places_in(port: net.Port, size: Setting, allowance: Int, app_count: Size) {
  flags = allowance_flags(allowance)
  with_server(port, flags, [memory(size)], () => { _ = fill(port, app_count) })

  both = flags + writers_flags(port)
  for are_apps_first in [true, false] {
    with_server(port, both, [memory(size)], () => check_places(port, app_count, are_apps_first))
  }
}

fn check_refused(port: net.Port, size: Setting, allowance: Int, needed_mib: Int) {
  for writers in [List<Text>(), writers_flags(port)] {
    broker = command(port, allowance_flags(allowance) + writers)
    ran = exec.run(broker, exec.Start { settings: [memory(size)] }, timeout: 10s) catch _ {
      panic("a broker ran with an allowance that doesn't fit")
    }

    if ran.code() != 2 or not ran.unchecked_output.is_empty() { panic("a broker wasn't refused") }
    reason = "--allowance is too large for the memory: it needs {needed_mib} MiB"
    if not ran.error.contains(reason) { panic("a broker didn't say why it was refused") }
  }
}

fn check_least_memory(port: net.Port) {
  // Each of these just misses: the broker is run elsewhere with 1 MiB more, or one watch fewer.
  check_refused(port, "20M", default_allowance, needed_mib: 21)
  check_refused(port, "406M", max_allowance, needed_mib: 407)
  check_refused(port, "25M", 2273, needed_mib: 26)

  // 100,000 of the longest names take 98 MiB by themselves. In 100 MiB, a broker once started and
  // then reset its only client. In 160 MiB they fit, but not in the half that's for clients.
  check_refused(port, "100M", max_allowance, needed_mib: 407)
  check_refused(port, "160M", max_allowance, needed_mib: 407)

  // Small memory is no reason by itself: with the default allowance, less than either will do.
  with_server(port, [], [memory("64M")], () => {
    var app = Peer(port)
    app.exchange("watch a", "ok 1")
  })
}

fn main() {
  port = settings.port("PORT") else panic("PORT isn't set")
  when_full(port, [], apps => check_app_is_heard(edit apps))
  when_full(port, writers_flags(port), apps => check_writer_is_heard(port, edit apps))

  // There's room for fewer apps than writers, for as many, and for more.
  check_places_in(port, "21M", default_allowance, app_count: 1)
  check_places_in(port, "407M", max_allowance, app_count: 1)
  check_places_in(port, "1G", max_allowance, app_count: 2)
  check_places_in(port, "1G", default_allowance, app_count: 51)
  check_places_in(port, "2004M", default_allowance, app_count: 100)
  check_places_in(port, "2024M", default_allowance, app_count: 101)
  check_places_in(port, "2G", 1, app_count: 126)

  fewest_files = exec.ResourceLimit { resource: :files, soft: 320, hard: 320 }
  with_server(port, writers_flags(port), [memory("2G")], limits: [fewest_files], () => {
    check_places(port, app_count: 100, are_apps_first: true)
  })

  check_least_memory(port)
}
