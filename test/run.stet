// Runs the built broker, whose path is in PROGRAM, on real sockets at the port in PORT. It uses the
// longest names and many clients, and times the largest allowance.
import net
import settings
import tasks
import ./harness { Peer, default_allowance, max_allowance, max_name_size, memory, with_server }
import ./told { Told }

// Each client holds twice its allowance, and is pushed a notice for its first and last names.
fn check_many_clients(port: net.Port) {
  var apps = List.filled_by(100, _ => Peer(port)), writer = Peer(port)
  tasks.each(edit apps, (_, app) => {
    for i in 0..2 * default_allowance { _ = app.ask("watch user:{i}") }
  })

  for name in ["user:0", "user:1999"] {
    _ = writer.ask("changed {name}")
    for edit app in apps {
      if app.read_line() != "stale {name}" { panic("a client missed a notice") }
    }
  }
}

// A client holds 20 MB of names, and reads nothing while they all change.
fn check_slow_client(port: net.Port) {
  var app = Peer(port), writer = Peer(port)
  names = List.filled_by(20_000, i => "{i * 7919}".pad_start(max_name_size, 'x'))
  for name in names { _ = app.ask("watch {name}") }
  for name in names { _ = writer.ask("changed {name}") }

  var told = Told()
  for line in app.ask("ping") { told.add(line) }
  if not names.all(name => told.covers(name)) { panic("a slow client missed a notice") }
}

fn long_name(number: Int, ending: Str) -> Text {
  "{number.zero_pad(5)}-{ending}".pad_start(max_name_size, 'x')
}

// Watches 100 names, which each get `reply_size` lines, and returns the time that the quickest
// took. A busy machine hardly changes that.
fn time_watches(edit app: Peer, ending: Str, reply_size: Int) -> Duration {
  var quickest = forever
  for i in 0..100 {
    start = Clock.monotonic()
    app.connection.send("watch {long_name(i, ending)}\n")
    lines = List.filled_by(reply_size, _ => app.read_line())
    quickest = min(quickest, Clock.monotonic() - start)
    if not lines[reply_size - 1].starts_with("ok ") { panic("a watch wasn't answered") }
  }

  quickest
}

// A watch that folds shouldn't take much longer than one that fits.
fn check_fold_time(port: net.Port) {
  var app = Peer(port)
  for batch in 1..max_allowance / 100 {
    names = List.filled_by(100, i => long_name(batch * 100 + i, "a"))
    app.connection.send(names.map(name => "watch {name}\n").join(""))
    for _ in names { _ = app.read_line() }
  }

  fitting = time_watches(edit app, "a", reply_size: 1)
  folding = time_watches(edit app, "b", reply_size: 2)
  if folding > fitting * 15 {
    Log.line("a watch took {fitting} when it fit, and {folding} when it folded")
    panic("a fold is too slow")
  }
}

// Watches that many of the longest names in batches, and returns how long the median batch took.
fn watch_long_names(edit app: Peer, watch_count: Int) -> Duration {
  var times = List<Duration>()
  for start in 0..watch_count by 100 {
    end = min(start + 100, watch_count)
    started = Clock.monotonic()
    for i in start..end { app.connection.send("watch {long_name(i, "a")}\n") }
    for i in start..end { app.expect_line("ok {i + 1}") }
    times.push(Clock.monotonic() - started)
  }

  times.sort()
  times[times.size / 2]
}

// Leaves the app skipping repeats, with as many of the longest names as can be remembered.
fn remember_long_names(edit app: Peer, watch_count: Int) {
  app.exchange("skip-repeats on", "ok {watch_count}")
  app.exchange("restate y", "ok {watch_count}")
  names = List.filled_by(33, i => "{i}".pad_start(max_name_size, 'y'))
  for name in names {
    app.exchange("changed {name}", "stale {name}")
    app.expect_line("ok {watch_count}")
  }

  for name in names[1..] { app.exchange("changed {name}", "ok {watch_count}") }
  app.exchange("restate-end", "ok {watch_count}")
}

// One client uses all of its allowance, on the longest names, and restates it at about that cost.
fn check_whole_allowance(port: net.Port, watch_count: Int) {
  var app = Peer(port)
  watching = watch_long_names(edit app, watch_count)
  remember_long_names(edit app, watch_count)
  app.exchange("restate", "ok 0")
  restating = watch_long_names(edit app, watch_count)
  app.exchange("restate-end", "ok {watch_count}")

  // A small allowance has too few batches to time on a busy machine.
  if watch_count == max_allowance and restating > watching * 5 {
    Log.line("a batch took {watching} to watch, and {restating} to restate")
    panic("restating is too slow")
  }

  app.exchange("changed-prefix x", "stale-prefix x")
  app.expect_line("ok 0")
}

// A client's whole allowance is folds, of the longest size. It lists them while it restates the
// longest prefix, and the longest names are remembered.
fn check_longest_listing(port: net.Port, watch_count: Int) {
  var app = Peer(port)
  prefixes = List.filled_by(watch_count, i => "{i.zero_pad(5)}".pad_end(max_name_size - 1, 'x'))
  for i, prefix in prefixes { app.exchange("watch {prefix}a", "ok {i + 1}") }
  for prefix in prefixes {
    app.exchange("watch {prefix}b", "folded {prefix}")
    app.expect_line("ok {watch_count}")
  }

  remember_long_names(edit app, watch_count)
  app.exchange("restate {long_name(0, "a")}", "ok {watch_count}")
  var cursor = ""
  for page in prefixes.chunks(100) {
    app.connection.send("list-folds {cursor}\n")
    for prefix in page {
      app.expect_line("has-fold {prefix}")
      cursor = prefix
    }

    app.expect_line("ok {watch_count}")
  }

  app.exchange("list-folds {cursor}", "ok {watch_count}")
}

fn main() {
  port = settings.port("PORT") else panic("PORT isn't set")
  with_server(port, [], [], () => {
    check_many_clients(port)
    check_slow_client(port)
  })

  largest: List<Text> = ["--allowance", "{max_allowance}"]
  with_server(port, largest, [memory("1G")], () => check_fold_time(port))

  // The largest allowance just fits in 407 MiB, and 2,272 in 25 MiB.
  with_server(port, largest, [memory("407M")], () => check_whole_allowance(port, max_allowance))
  with_server(port, ["--allowance", "2272"], [memory("25M")], () => {
    check_whole_allowance(port, 2272)
  })

  with_server(port, ["--allowance", "2272"], [memory("25M")], () => {
    check_longest_listing(port, 2272)
  })
}
