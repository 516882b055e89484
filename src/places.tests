// How a client is counted, and scenes of full addresses.
import fake_net
import net
import server/scenarios { close, wait, write_bytes }
import ./broker { Broker, Hub }
import ./stored
import ./talk
import ./scenes { receive, send, with_broker, writers_port }

with scenarios

test "a client is counted as about 10 MB at the default allowance, and 210 MB at the largest" {
  expect 10_000_000 < client_memory(Limits { watches: 1000 }) < 11_000_000
  expect 205_000_000 < client_memory(Limits { watches: 100_000 }) < 215_000_000
}

test "a scope's text takes no more than two thirds of what the scope is counted as" {
  expect 3 * stored.max_memory <= 2 * scope_memory
}

// A scene's machine has room for any number of clients, so this stands in for main with room for
// two. test/places.stet fills the real one.
fn main_with_two_places() -> u8 {
  limits = Limits { watches: 3 }
  with Hub = Broker(limits) {
    has_listened = listener.serve(
      "127.0.0.1",
      scenarios.port,
      client_options(limits, memory: 4 * client_memory(limits)),
      _ => {},
      connection => talk.handle_connection(edit connection),
      talk.send_goodbye,
    )
    if has_listened { 0 } else { 1 }
  }
}

test "a full broker turns a newcomer away, until a client leaves" {
  scenarios.run(main_with_two_places, () => {
    expect send("app", "watch a\n") == "ok 1\n"
    expect send("writer", "ping\n") == "ok 0\n"
    wait(10m)
    refusal = write_bytes("newcomer", "changed a\n", 1s)
    expect refusal.bytes() == "bye full\n"
    expect refusal.is_closed()
    expect send("app", "ping\n") == "ok 1\n"

    close("writer")
    wait(1s)
    expect send("next", "changed a\n") == "ok 0\n"
    expect receive("app") == "stale a\n"
  })
}

test "a client has 60 s for its first request, even if the broker is full" {
  scenarios.run(main_with_two_places, () => {
    (start, rest) = each(("", "ping\n"), ("pi", "ng\n"))
    expect send("app", "ping\n") == "ok 0\n"
    expect send("slow", start) == ""
    wait(55s)
    expect send("newcomer", "ping\n") == "bye full\n"
    expect send("slow", rest) == "ok 0\n"
  })
}

// Connects from `source`, and returns the answer to a ping.
fn ping_from(source: Str, edit sockets: List<net.Conn>, port: net.Port = writers_port) -> Text {
  fake_net.at(source)
  socket = net.connect("127.0.0.1", port)
  var connection = listener.wrap_outgoing(socket.id(), 1s)
  sockets.push(socket)
  connection.send("ping\n")
  connection.read_line(100).utf8_lossy()
}

test "a full broker turns a newcomer away, whatever its IP address" {
  scenarios.run(main_with_two_places, () => {
    network = each("10.1.2", "93.184.216")
    var sockets = List<net.Conn>()
    replies = List.filled_by(
      3,
      i => ping_from("{network}.{i + 1}", edit sockets, scenarios.port) catch _ { "" },
    )
    expect replies == ["ok 0", "ok 0", "bye full"]
  })
}

test "the writers' address has exactly 100 places, wherever the writers come from" {
  with_broker(writers: [], () => {
    source = each("10.1.2.3", "93.184.216.34")
    var sockets = List<net.Conn>()
    replies = List.filled_by(100, _ => ping_from(source, edit sockets) catch _ { "" })
    expect replies.count(reply => reply == "ok 0") == 100
    expect (ping_from("10.9.9.9", edit sockets) catch _ { "" }) == "bye full"
  })
}
