// What the scripts share, to run the built broker and talk to it. Its path is in PROGRAM.
import exec
import net
import unix
import server/listener

pub const default_allowance = 1000
pub const max_allowance = 100_000
pub const max_name_size = 1024

// A client. It has to own the socket, which the connection only refers to.
pub data Peer { socket: net.Conn, connection: listener.Connection }

pub fn Peer.new(port: net.Port) -> Peer {
  socket = net.connect("127.0.0.1", port)
  connection = listener.wrap_outgoing(socket.id(), 30s)
  Peer { socket, connection }
}

pub fn Peer.read_line(edit self) -> Text { @connection.read_line(2 * max_name_size).utf8_lossy() }

pub fn Peer.expect_line(edit self, expected: Str) {
  line = @read_line()
  if line != expected {
    Log.line("expected {expected}, but got {line}")
    panic("the broker sent the wrong line")
  }
}

pub fn Peer.exchange(edit self, request: Str, expected: Str) {
  @connection.send("{request}\n")
  @expect_line(expected)
}

// Sends a request for each name, without waiting. The client has `count` watches before them, and
// each has to add `step`.
pub fn Peer.send_each(edit self, verb: Str, names: [Text], count: Int, step: Int) {
  @connection.send_while_reading(names.map(name => "{verb} {name}\n").join(""), 1 << 20)
  for done in 1..=names.size { @expect_line("ok {count + done * step}") }
}

// The same for more names than are worth sending at once.
pub fn Peer.send_in_batches(edit self, verb: Str, names: [Text], count: Int, step: Int) {
  for start in 0..names.size by 1000 {
    @send_each(verb, names[start..].first_items(1000), count + start * step, step)
  }
}

pub fn Peer.expect_closed(edit self) {
  _ = @read_line() catch :closed { return }
  panic("a connection wasn't closed")
}

// Returns once the broker has closed its end too.
pub fn Peer.leave(edit self) {
  Net.shutdown(@socket)
  @expect_closed()
}

// Sends a request, and returns the lines that came before its answer. That answer may count no more
// than `max_count` watches.
pub fn Peer.ask(edit self, request: Str, max_count: Int) -> List<Text> {
  @connection.send("{request}\n")
  var lines = List<Text>()
  loop {
    line = @read_line()
    if line.strip_prefix("ok ")?.to_int() is some(count) {
      if count > max_count { panic("a client has too many watches") }
      return lines
    }

    lines.push(line)
  }
}

pub fn allowance_flags(allowance: Int) -> List<Text> { ["--allowance", "{allowance}"] }

pub fn writers_port(port: net.Port) -> net.Port { port + 1 }

pub fn writers_flags(port: net.Port) -> List<Text> {
  ["--writers", "127.0.0.1:{writers_port(port)}"]
}

pub fn command(port: net.Port, flags: [Text]) -> exec.Command {
  program = Env.get("PROGRAM") else panic("PROGRAM isn't set")
  exec.any_program(program, ["--listen", "127.0.0.1:{port}"] + flags)
}

pub fn memory(size: Setting) -> exec.EnvVar { exec.EnvVar { name: "STET_MEMORY", value: size } }

// Returns once the broker is ready.
pub fn start_server(
  port: net.Port,
  flags: [Text],
  variables: [exec.EnvVar] = [],
  limits: [exec.ResourceLimit] = [],
) -> exec.Child {
  :started(server) = exec.start(command(port, flags), exec.Start {
    output: :pipe,
    error: :inherit,
    settings: variables,
    limits,
  }) else panic("the server didn't start")

  // It prints a line for each address that's ready.
  output = Exec.stream(server, :output) else panic("the output is a pipe")
  var printed = ""
  while printed.count("\n") < if flags.has("--writers") { 2 } else { 1 } {
    printed.add((output.next() else panic("the server didn't start")).utf8_lossy())
  }

  server
}

// Returns the result of `checks`, once the broker has shut down.
pub fn with_server<R, E>(
  port: net.Port,
  flags: [Text],
  variables: [exec.EnvVar],
  limits: [exec.ResourceLimit] = [],
  checks: fn() -> R fails E,
) -> R {
  server = start_server(port, flags, variables, limits)
  outcome = checks()

  // On Windows, :term is a kill.
  stopped = exec.stop(server, :term, 10s)
  if stopped is not :exited(0) and Process.system() is not :windows {
    panic("the server didn't stop cleanly")
  }

  outcome
}
