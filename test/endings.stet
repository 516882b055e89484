// The built broker says when it shuts down, and no change that has its `ok` is lost when it
// restarts, or when a writer closes.
import exec
import net
import settings
import tasks
import ./harness { Peer, start_server, with_server, writers_flags, writers_port }

// An app and a writer that are between requests are each told of a shutdown.
fn check_goodbye(port: net.Port) {
  var peers = with_server(port, writers_flags(port), [], () => {
    var app = Peer(port), writer = Peer(writers_port(port))
    app.exchange("watch user:1", "ok 1")
    writer.exchange("ping", "ok 0")
    [app, writer]
  })

  for edit peer in peers { peer.expect_line("bye shutdown") }
}

// What a client does to hold a shutdown up.
type Delay = half_line | stopped_reading

fn check_restart(port: net.Port, writer_port: net.Port, delay: Delay) {
  old_broker = start_server(port, writers_flags(port))
  var writer = Peer(writer_port), app = Peer(port), slow = Peer(port)
  writer.exchange("ping", "ok 0")
  app.exchange("watch user:2", "ok 1")
  slow.exchange("ping", "ok 0")
  match delay {
    :half_line => slow.connection.send("pi")
    :stopped_reading => {
      slow.exchange("restate", "ok 0")
      for i in 0..20_000 { writer.exchange("changed {i.zero_pad(1000)}", "ok 0") }
    }
  }

  _ = Exec.signal(old_broker, :term, group: false)
  _ = tasks.sleep(1s)
  with_server(port, writers_flags(port), [], () => {
    var new_app = Peer(port)
    new_app.exchange("watch user:1", "ok 1")
    writer.exchange("changed user:1", "bye shutdown")
    app.exchange("ping", "bye shutdown")

    writer = Peer(writer_port)
    writer.exchange("changed user:1", "ok 0")
    new_app.expect_line("stale user:1")
  })

  if exec.wait_for_end(old_broker) is not :exited(0) { panic("the old broker didn't stop cleanly") }
}

// A writer sends a batch, closes only its sending side, and reads to the end.
fn check_half_close(port: net.Port, writer_port: net.Port) {
  var app = Peer(port), writer = Peer(writer_port)
  names = List.filled_by(1000, i => "user:{i.zero_pad(6)}")
  for i, name in names { app.exchange("watch {name}", "ok {i + 1}") }

  writer.connection.send(names.map(name => "changed {name}\n").join(""))
  Net.shutdown(writer.socket)
  for _ in names { writer.expect_line("ok 0") }
  writer.expect_closed()

  for name in names { app.expect_line("stale {name}") }
  app.exchange("ping", "ok 0")
}

fn main() {
  port = settings.port("PORT") else panic("PORT isn't set")
  check_goodbye(port)
  check_restart(port, writers_port(port), :half_line)
  check_restart(port, port, :stopped_reading)
  for writer_port in [port, writers_port(port)] {
    with_server(port, writers_flags(port), [], () => check_half_close(port, writer_port))
  }
}
