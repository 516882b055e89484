// These tests run the real main on a simulated network and clock.
import fake_net
import server/scenarios {
  checkpoint, close, connect_to, run_command, send_sigterm, start_command, wait, write_bytes,
}
import ./scenes {
  at_each_address, block_writes_to_app, flags, receive, send, with_broker, writers_port,
}

with scenarios

// A scene's machine has room for any number of clients, so this stands in for main with room for
// two. test/run.stet fills the real one.
fn main_with_two_places() -> u8 {
  limits = Limits { watches: 3 }
  with Hub = Broker(limits) {
    has_listened = listener.serve(
      "127.0.0.1",
      scenarios.port,
      places.client_options(limits, memory: 4 * places.client_memory(limits)),
      _ => {},
      connection => talk.handle_connection(edit connection),
      talk.send_goodbye,
    )
    if has_listened { 0 } else { 1 }
  }
}

test "a full broker turns a newcomer away, until a client leaves" {
  scenarios.run(main_with_two_places, () => {
    expect send("app", "watch a\n") == "ok 1\n"
    expect send("writer", "ping\n") == "ok 0\n"
    wait(10m)
    refusal = write_bytes("newcomer", "changed a\n", 1s)
    expect refusal.bytes() == "bye full\n"
    expect refusal.is_closed()
    expect send("app", "ping\n") == "ok 1\n"

    close("writer")
    wait(1s)
    expect send("next", "changed a\n") == "ok 0\n"
    expect receive("app") == "stale a\n"
  })
}

test "a client has 60 s for its first request, even if the broker is full" {
  scenarios.run(main_with_two_places, () => {
    (start, rest) = each(("", "ping\n"), ("pi", "ng\n"))
    expect send("app", "ping\n") == "ok 0\n"
    expect send("slow", start) == ""
    wait(55s)
    expect send("newcomer", "ping\n") == "bye full\n"
    expect send("slow", rest) == "ok 0\n"
  })
}

test "an allowance is from 1 to 100,000" {
  scenarios.run(main, autostart: false, () => {
    (allowance, exit_code) = each((0, 2), (1, none), (100_000, none), (100_001, 2))
    server = start_broker(flags(allowance))
    expect server.wait_for_exit(1s) == exit_code
  })
}

test "a broker that can't listen exits with 1" {
  with_broker(() => { expect run_command(flags().join(" ")).exit_code == 1 })
}

test "a client is counted as about 10 MB at the default allowance, and 210 MB at the largest" {
  expect 10_000_000 < places.client_memory(Limits { watches: 1000 }) < 11_000_000
  expect 205_000_000 < places.client_memory(Limits { watches: 100_000 }) < 215_000_000
}

test "a shutdown tells an idle client, and doesn't wait for it" {
  with_broker(writers: at_each_address(["app"]), () => {
    expect send("app", "ping\n") == "ok 0\n"
    since = checkpoint()
    send_sigterm()
    expect since.exit_codes() == [0]
    elapsed_ms = checkpoint().at - since.at
    expect elapsed_ms < 1000
    expect receive("app") == "bye shutdown\n"
  })
}

// For a test that has to see the process itself.
fn start_broker(words: [Text]) -> scenarios.HostProcess {
  server = start_command(words.join(" "))
  wait(100ms)
  server
}

test "a change that's sent to the old broker in a restart is refused, and heard once it's resent" {
  scenarios.run(main, autostart: false, () => {
    old_broker = start_broker(flags(has_writers: true))
    connect_to("writer", writers_port)
    expect send("writer", "ping\n") == "ok 0\n"
    expect send("app", "watch user:2\n") == "ok 1\n"
    expect send("slow", "ping\npi") == "ok 0\n"
    old_broker.signal(:term)
    wait(1s)

    _ = start_broker(flags(has_writers: true))
    expect send("new app", "watch user:1\n") == "ok 1\n"
    expect send("writer", "changed user:1\n") == "bye shutdown\n"
    expect send("app", "ping\n") == "bye shutdown\n"

    connect_to("new writer", writers_port)
    expect send("new writer", "changed user:1\n") == "ok 0\n"
    expect receive("new app") == "stale user:1\n"
    expect old_broker.wait_for_exit(4s) == 0
  })
}

test "no request gets ok during a shutdown, whatever holds it up" {
  scenarios.run(main, autostart: false, () => {
    server = start_broker(flags(has_writers: true))
    connect_to("late", each(scenarios.port, writers_port))
    (start, rest) = each(
      ("", "ping\n"),
      ("", "watch a\n"),
      ("", "changed a\nchanged-prefix\n"),
      ("chan", "ged a\n"),
    )
    expect send("late", "ping\n{start}") == "ok 0\n"
    if each(false, true) { expect send("slow", "pi") == "" } else { _ = block_writes_to_app() }

    server.signal(each(:term, :int))
    wait(each(1ms, 3s))
    reply = write_bytes("late", rest, 1s)
    expect reply.bytes() == "bye shutdown\n"
    expect reply.is_closed()
    expect server.wait_for_exit(4s) == 0
  })
}

test "the broker prints each address once it's ready" {
  scenarios.run(main, autostart: false, () => {
    alone = start_broker(["--listen", "127.0.0.1:7072"])
    both = start_broker(flags(has_writers: true))
    wait(1s)
    expect alone.stdout() == "listening on 127.0.0.1:7072\n"
    expect both.stdout().lines().sorted()
      == ["listening on 127.0.0.1:{scenarios.port}", "writers on 127.0.0.1:{writers_port}"]
  })
}

test "a broker that can't listen at one of its two addresses exits with 1" {
  with_broker(() => {
    (taken, free) = (scenarios.port, writers_port)
    (listen, writers) = each((free, taken), (taken, free), (free, free))
    expect run_command("--listen 127.0.0.1:{listen} --writers 127.0.0.1:{writers}").exit_code == 1
  })
}

// Connects from `source`, and returns the answer to a ping.
fn ping_from(source: Str, edit sockets: List<net.Conn>, port: net.Port = writers_port) -> Text {
  fake_net.at(source)
  socket = net.connect("127.0.0.1", port)
  var connection = listener.wrap_outgoing(socket.id(), 1s)
  sockets.push(socket)
  connection.send("ping\n")
  connection.read_line(100).utf8_lossy()
}

test "the writers' address has exactly 100 places, wherever the writers come from" {
  with_broker(writers: [], () => {
    source = each("10.1.2.3", "93.184.216.34")
    var sockets = List<net.Conn>()
    replies = List.filled_by(100, _ => ping_from(source, edit sockets) catch _ { "" })
    expect replies.count(reply => reply == "ok 0") == 100
    expect (ping_from("10.9.9.9", edit sockets) catch _ { "" }) == "bye full"
  })
}

test "a full broker turns a newcomer away, whatever its IP address" {
  scenarios.run(main_with_two_places, () => {
    network = each("10.1.2", "93.184.216")
    var sockets = List<net.Conn>()
    replies = List.filled_by(
      3,
      i => ping_from("{network}.{i + 1}", edit sockets, scenarios.port) catch _ { "" },
    )
    expect replies == ["ok 0", "ok 0", "bye full"]
  })
}
