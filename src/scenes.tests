// What the tests that run the real main, on a simulated network and clock, have in common.
import net
import server/scenarios { connect_to, write_bytes }
import ./main

// The main address is at `scenarios.port`, where a connection goes unless it's told otherwise.
pub const writers_port: net.Port = 7071

// The broker's flags. With no `allowance`, it has its default.
pub fn flags(allowance: Int? = 3, has_writers: Bool = false) -> List<Text> {
  var words: List<Text> = ["--listen", "127.0.0.1:{scenarios.port}"]
  if allowance is some(count) { words.append(["--allowance", "{count}"]) }
  if has_writers { words.append(["--writers", "127.0.0.1:{writers_port}"]) }
  words
}

// Runs the scene on a fresh broker. If there are `writers`, even an empty list, the broker has a
// writers' address, and the connections with those names go to it.
pub fn with_broker(allowance: Int? = 3, writers: List<Text>? = none, scene: fn()) {
  settings = flags(allowance, has_writers: writers is not none)
  scenarios.run(main.main, settings: settings.map(word => word[..]), () => {
    for writer in writers else [] { connect_to(writer, writers_port) }
    scene()
  })
}

// As `writers`, this runs the test twice: on a broker that has one address, and again with these
// connections at the writers' address.
pub fn at_each_address(connections: List<Text>) -> List<Text>? {
  if each(false, true) { connections } else { none }
}

// Sends text on the named connection, which stays open, and returns what arrives within a second.
pub fn send(connection: Str, text: Str) -> Text {
  write_bytes(connection, text, 1s).bytes().utf8_lossy()
}

pub fn receive(connection: Str) -> Text { send(connection, "") }

// Sends each request on the connection named "writer", at whichever address the test has put it.
pub fn announce(requests: [Text]) {
  for request in requests { expect send("writer", "{request}\n") == "ok 0\n" }
}

// The same for a change to each name, in batches.
pub fn announce_in_batches(names: [Text], batch_size: Int) {
  for batch in names.chunks(batch_size) {
    replies = send("writer", batch.map(name => "changed {name}\n").join(""))
    expect replies == "ok 0\n".repeat(batch.size)
  }
}

// Leaves the client with two names, and a prefix that stands for user:10 and user:11.
pub fn exceed_allowance(connection: Str) {
  expect send(connection, "watch user:10\nwatch user:11\nwatch cart:1\n") == "ok 1\nok 2\nok 3\n"
  expect send(connection, "watch cart:2\n") == "folded user:1\nok 3\n"
}

// Announces more changes to the app's names than its socket can hold, and returns those names.
pub fn block_writes_to_app() -> List<Text> {
  exceed_allowance("app")
  names = List.filled_by(200, i => "user:1{i.zero_pad(3)}" + "x".repeat(1000))
  announce_in_batches(names, batch_size: 50)
  names
}
