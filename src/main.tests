// These tests run the real main on a simulated network and clock.
import fake_net
import server/scenarios {
  checkpoint, close, connect_to, day, run_command, send_sigterm, start_command, wait, write_bytes,
}
import ./scenes {
  announce, announce_in_batches, at_each_address, block_writes_to_app, exceed_allowance, flags,
  receive, send, with_broker, writers_port,
}

with scenarios

// How many clients the broker has. Broker.leave is proved to remove the one that it's given.
fn client_count() -> Int {
  left = Hub.leave.calls.map(call => call.args.id)
  Hub.join.calls.count(call => call.result is some(id) and not left.has(id))
}

test "a client is removed from the broker however its connection ends" {
  with_broker(() => {
    expect send("other", "watch a\n") == "ok 1\n"
    expect send("app", "watch a\n") == "ok 1\n"
    expect client_count() == 2

    match each("closed", "bad line", "long line", "stalled") {
      "closed" => close("app")
      "bad line" => expect send("app", "eat pears\n") == "bye bad-request\n"
      "long line" => expect send("app", "a".repeat(5000)) == "bye bad-request\n"
      else => expect send("app", "wat") == ""
    }

    wait(61s)
    expect client_count() == 1
    expect send("writer", "changed a\n") == "ok 0\n"
    expect receive("other") == "stale a\n"
  })
}

test "half a line isn't taken for a request when its connection closes" {
  with_broker(writers: at_each_address(["writer"]), () => {
    expect send("app", "watch a\n") == "ok 1\n"
    expect send("writer", "changed a") == ""
    close("writer")
    wait(1s)
    expect send("app", "ping\n") == "ok 1\n"
  })
}

test "a client may listen in silence, but not before its first request or within a line" {
  with_broker(writers: at_each_address(["silent", "stalled", "writer"]), () => {
    expect send("app", "watch a\n") == "ok 1\n"
    expect receive("silent") == ""
    expect send("stalled", "ping\nwat") == "ok 0\n"
    wait(day * 400)
    expect receive("silent") == "bye idle\n"
    expect receive("stalled") == "bye idle\n"
    expect send("writer", "changed a\n") == "ok 0\n"
    expect receive("app") == "stale a\n"
  })
}

test "a silence before the first request, or within a line, may last for 60 s" {
  with_broker(writers: at_each_address(["app"]), () => {
    (start, reply) = each(("", ""), ("wat", ""), ("ping\nwat", "ok 0\n"))
    expect send("app", start) == reply
    wait(57s)
    expect receive("app") == ""
    wait(2s)
    expect receive("app") == "bye idle\n"
  })
}

test "a notice doesn't wait for the rest of a request" {
  with_broker(() => {
    expect send("app", "watch a\nwat") == "ok 1\n"
    expect send("writer", "changed a\n") == "ok 0\n"
    expect receive("app") == "stale a\n"
    expect send("app", "ch b\n") == "ok 1\n"
  })
}

test "a client that stops reading delays no writer, and misses nothing when it resumes" {
  with_broker(writers: at_each_address(["writer"]), () => {
    exceed_allowance("app")
    names = List.filled_by(1500, i => "user:1{i.zero_pad(4)}" + "x".repeat(300))
    announce_in_batches(names, batch_size: 100)

    heard = receive("app")
    exact = Set.of(heard.lines().filter_map(line => Text(try line.strip_prefix("stale "))))
    prefixes = heard.lines().filter_map(line => Text(try line.strip_prefix("stale-prefix ")))
    expect exact.size + prefixes.size < names.size
    expect names.all(name => exact.has(name) or prefixes.any(prefix => name.starts_with(prefix)))
    expect send("app", "ping\n") == "ok 3\n"
  })
}

test "a client may stop reading for less than 60 s" {
  with_broker(() => {
    names = block_writes_to_app()
    wait(58s)
    expect receive("app") == names.map(name => "stale {name}\n").join("")
    expect send("app", "ping\n") == "ok 3\n"
  })
}

test "a client is disconnected and removed once a write to it has been blocked for 60 s" {
  with_broker(() => {
    _ = block_writes_to_app()
    wait(58s)
    expect client_count() == 2
    wait(3s)
    expect client_count() == 1
    expect write_bytes("app", "", 1s).is_closed()
    expect send("writer", "changed user:10\n") == "ok 0\n"
  })
}

// A scene's machine has room for any number of clients, so this stands in for main with room for
// two. test/run.stet fills the real one.
fn main_with_two_places() -> u8 {
  limits = Limits { watches: 3 }
  with Hub = Broker(limits) {
    has_listened = listener.serve(
      "127.0.0.1",
      scenarios.port,
      places.client_options(limits, memory: 4 * places.client_memory(limits)),
      _ => {},
      connection => talk.handle_connection(edit connection),
      talk.send_goodbye,
    )
    if has_listened { 0 } else { 1 }
  }
}

test "a full broker turns a newcomer away, until a client leaves" {
  scenarios.run(main_with_two_places, () => {
    expect send("app", "watch a\n") == "ok 1\n"
    expect send("writer", "ping\n") == "ok 0\n"
    wait(10m)
    refusal = write_bytes("newcomer", "changed a\n", 1s)
    expect refusal.bytes() == "bye full\n"
    expect refusal.is_closed()
    expect send("app", "ping\n") == "ok 1\n"

    close("writer")
    wait(1s)
    expect send("next", "changed a\n") == "ok 0\n"
    expect receive("app") == "stale a\n"
  })
}

test "a client has 60 s for its first request, even if the broker is full" {
  scenarios.run(main_with_two_places, () => {
    (start, rest) = each(("", "ping\n"), ("pi", "ng\n"))
    expect send("app", "ping\n") == "ok 0\n"
    expect send("slow", start) == ""
    wait(55s)
    expect send("newcomer", "ping\n") == "bye full\n"
    expect send("slow", rest) == "ok 0\n"
  })
}

test "each verb takes the longest name, even with CR LF" {
  with_broker(() => {
    name = "é".repeat(512)
    for verb in ["unwatch", "unwatch-prefix"] {
      expect send("app", "watch {name}\r\n{verb} {name}\r\n") == "ok 1\nok 0\n"
    }

    for (verb, notice) in [("changed", "stale"), ("changed-prefix", "stale-prefix")] {
      expect send("app", "watch {name}\r\n{verb} {name}\r\n") == "ok 1\n{notice} {name}\nok 0\n"
    }
  })
}

test "an allowance is from 1 to 100,000" {
  scenarios.run(main, autostart: false, () => {
    (allowance, exit_code) = each((0, 2), (1, none), (100_000, none), (100_001, 2))
    server = start_broker(flags(allowance))
    expect server.wait_for_exit(1s) == exit_code
  })
}

test "a broker that can't listen exits with 1" {
  with_broker(() => { expect run_command(flags().join(" ")).exit_code == 1 })
}

test "a client is counted as about 10 MB at the default allowance, and 210 MB at the largest" {
  expect 10_000_000 < places.client_memory(Limits { watches: 1000 }) < 11_000_000
  expect 205_000_000 < places.client_memory(Limits { watches: 100_000 }) < 215_000_000
}

test "a bad line closes the connection" {
  with_broker(writers: at_each_address(["app"]), () => {
    line = each("eat pears", "watch " + "a".repeat(1025), "a".repeat(5000))
    reply = write_bytes("app", "ping\n{line}\nping\n", 1s)
    expect reply.bytes() == "ok 0\nbye bad-request\n"
    expect reply.is_closed()
  })
}

test "a shutdown tells an idle client, and doesn't wait for it" {
  with_broker(writers: at_each_address(["app"]), () => {
    expect send("app", "ping\n") == "ok 0\n"
    since = checkpoint()
    send_sigterm()
    expect since.exit_codes() == [0]
    elapsed_ms = checkpoint().at - since.at
    expect elapsed_ms < 1000
    expect receive("app") == "bye shutdown\n"
  })
}

// For a test that has to see the process itself.
fn start_broker(words: [Text]) -> scenarios.HostProcess {
  server = start_command(words.join(" "))
  wait(100ms)
  server
}

test "a change that's sent to the old broker in a restart is refused, and heard once it's resent" {
  scenarios.run(main, autostart: false, () => {
    old_broker = start_broker(flags(has_writers: true))
    connect_to("writer", writers_port)
    expect send("writer", "ping\n") == "ok 0\n"
    expect send("app", "watch user:2\n") == "ok 1\n"
    expect send("slow", "ping\npi") == "ok 0\n"
    old_broker.signal(:term)
    wait(1s)

    _ = start_broker(flags(has_writers: true))
    expect send("new app", "watch user:1\n") == "ok 1\n"
    expect send("writer", "changed user:1\n") == "bye shutdown\n"
    expect send("app", "ping\n") == "bye shutdown\n"

    connect_to("new writer", writers_port)
    expect send("new writer", "changed user:1\n") == "ok 0\n"
    expect receive("new app") == "stale user:1\n"
    expect old_broker.wait_for_exit(4s) == 0
  })
}

test "no request gets ok during a shutdown, whatever holds it up" {
  scenarios.run(main, autostart: false, () => {
    server = start_broker(flags(has_writers: true))
    connect_to("late", each(scenarios.port, writers_port))
    (start, rest) = each(
      ("", "ping\n"),
      ("", "watch a\n"),
      ("", "changed a\nchanged-prefix\n"),
      ("chan", "ged a\n"),
    )
    expect send("late", "ping\n{start}") == "ok 0\n"
    if each(false, true) { expect send("slow", "pi") == "" } else { _ = block_writes_to_app() }

    server.signal(each(:term, :int))
    wait(each(1ms, 3s))
    reply = write_bytes("late", rest, 1s)
    expect reply.bytes() == "bye shutdown\n"
    expect reply.is_closed()
    expect server.wait_for_exit(4s) == 0
  })
}

test "any other request at the writers' address closes the connection, and does nothing" {
  with_broker(writers: ["writer"], () => {
    expect send("app", "watch a\n") == "ok 1\n"
    line = each(
      "watch a",
      "unwatch a",
      "unwatch-prefix",
      "skip-own on",
      "skip-own off",
      "skip-repeats on",
      "skip-repeats off",
      "restate user:",
      "restate-end",
      "list-folds",
    )
    reply = write_bytes("writer", "ping\n{line}\nchanged a\n", 1s)
    expect reply.bytes() == "ok 0\nbye bad-request\n"
    expect reply.is_closed()
    expect send("app", "ping\n") == "ok 1\n"
  })
}

test "the broker prints each address once it's ready" {
  scenarios.run(main, autostart: false, () => {
    alone = start_broker(["--listen", "127.0.0.1:7072"])
    both = start_broker(flags(has_writers: true))
    wait(1s)
    expect alone.stdout() == "listening on 127.0.0.1:7072\n"
    expect both.stdout().lines().sorted()
      == ["listening on 127.0.0.1:{scenarios.port}", "writers on 127.0.0.1:{writers_port}"]
  })
}

test "a broker that can't listen at one of its two addresses exits with 1" {
  with_broker(() => {
    (taken, free) = (scenarios.port, writers_port)
    (listen, writers) = each((free, taken), (taken, free), (free, free))
    expect run_command("--listen 127.0.0.1:{listen} --writers 127.0.0.1:{writers}").exit_code == 1
  })
}

test "a writer may stay silent between requests" {
  with_broker(writers: at_each_address(["writer"]), () => {
    expect send("writer", each("ping\n", "changed a\n")) == "ok 0\n"
    wait(day * 400)
    expect send("writer", "changed a\n") == "ok 0\n"
  })
}

test "a writer may announce the longest name, even with CR LF, but no longer one" {
  with_broker(writers: at_each_address(["writer"]), () => {
    name = "é".repeat(512)
    (verb, notice) = each(("changed", "stale"), ("changed-prefix", "stale-prefix"))
    expect send("app", "watch {name}\n") == "ok 1\n"
    expect send("writer", "{verb} {name}\r\n{verb} {name}x\n") == "ok 0\nbye bad-request\n"
    expect receive("app") == "{notice} {name}\n"
  })
}

test "a connection that begins with an HTTP request line is closed with no goodbye" {
  with_broker(writers: at_each_address(["browser"]), () => {
    expect send("app", "watch a\n") == "ok 1\n"
    reply = write_bytes("browser", "POST / HTTP/1.1\r\n\r\nchanged a\n", 1s)
    expect reply.bytes() == ""
    expect reply.is_closed()
    expect send("app", "ping\n") == "ok 1\n"
  })
}

// Connects from `source`, and returns the answer to a ping.
fn ping_from(source: Str, edit sockets: List<net.Conn>, port: net.Port = writers_port) -> Text {
  fake_net.at(source)
  socket = net.connect("127.0.0.1", port)
  var connection = listener.wrap_outgoing(socket.id(), 1s)
  sockets.push(socket)
  connection.send("ping\n")
  connection.read_line(100).utf8_lossy()
}

test "the writers' address has exactly 100 places, wherever the writers come from" {
  with_broker(writers: [], () => {
    source = each("10.1.2.3", "93.184.216.34")
    var sockets = List<net.Conn>()
    replies = List.filled_by(100, _ => ping_from(source, edit sockets) catch _ { "" })
    expect replies.count(reply => reply == "ok 0") == 100
    expect (ping_from("10.9.9.9", edit sockets) catch _ { "" }) == "bye full"
  })
}

test "a full broker turns a newcomer away, whatever its IP address" {
  scenarios.run(main_with_two_places, () => {
    network = each("10.1.2", "93.184.216")
    var sockets = List<net.Conn>()
    replies = List.filled_by(
      3,
      i => ping_from("{network}.{i + 1}", edit sockets, scenarios.port) catch _ { "" },
    )
    expect replies == ["ok 0", "ok 0", "bye full"]
  })
}

test "a client that stops reading while it restates misses nothing, under the prefix or outside" {
  with_broker(() => {
    expect send("app", "watch cart:1\nrestate user:\n") == "ok 1\nok 1\n"
    var names = List.filled_by(1500, i => "user:{i.zero_pad(4)}" + "x".repeat(300))
    names.insert(750, "cart:1")
    announce_in_batches(names, batch_size: 100)

    heard = send("app", "restate-end\n")
    exact = Set.of(heard.lines().filter_map(line => Text(try line.strip_prefix("stale "))))
    prefixes = heard.lines().filter_map(line => Text(try line.strip_prefix("stale-prefix ")))
    expect not prefixes.is_empty() and heard.ends_with("\nok 0\n")
    expect names.all(name => exact.has(name) or prefixes.any(prefix => name.starts_with(prefix)))
  })
}

test "the longest prefix can be restated, and listed after, even with CR LF" {
  with_broker(() => {
    name = "é".repeat(512)
    expect send("app", "restate {name}\r\nlist-folds {name}\r\n") == "ok 0\nok 0\n"
    announce(["changed {name}"])
    expect send("app", "restate {name}x\n") == "stale {name}\nbye bad-request\n"
  })
}

test "skip-repeats with a missing or unknown argument closes the connection" {
  with_broker(() => {
    reply = write_bytes("app", each("skip-repeats\n", "skip-repeats yes\n"), 1s)
    expect reply.bytes() == "bye bad-request\n"
    expect reply.is_closed()
  })
}
