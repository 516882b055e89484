// The built broker delivers its notices to many clients at once, and to one that falls far behind.
import net
import settings
import tasks
import ./harness { Peer, default_allowance, max_name_size, with_server }
import ./told { Told }

// Each client holds twice its allowance, and is pushed a notice for its first and last names.
fn check_many_clients(port: net.Port) {
  var apps = List.filled_by(100, _ => Peer(port)), writer = Peer(port)
  tasks.each(edit apps, (_, app) => {
    for i in 0..2 * default_allowance { _ = app.ask("watch user:{i}", default_allowance) }
  })

  for name in ["user:0", "user:1999"] {
    _ = writer.ask("changed {name}", default_allowance)
    for edit app in apps {
      if app.read_line() != "stale {name}" { panic("a client missed a notice") }
    }
  }
}

// A client holds 20 MB of names, and reads nothing while they all change.
fn check_slow_client(port: net.Port) {
  var app = Peer(port), writer = Peer(port)
  names = List.filled_by(20_000, i => "{i * 7919}".pad_start(max_name_size, 'x'))
  for name in names { _ = app.ask("watch {name}", default_allowance) }
  for name in names { _ = writer.ask("changed {name}", default_allowance) }

  var told = Told()
  for line in app.ask("ping", default_allowance) { told.add(line) }
  if not names.all(name => told.covers(name)) { panic("a slow client missed a notice") }
}

fn main() {
  port = settings.port("PORT") else panic("PORT isn't set")
  with_server(port, [], [], () => {
    check_many_clients(port)
    check_slow_client(port)
  })
}
