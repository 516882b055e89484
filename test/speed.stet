// Times the built broker as the largest allowance of watches is added, ended, folded and restated.
import net
import random
import settings
import tasks
import ./harness {
  Peer, allowance_flags, max_allowance, memory, with_server, writers_flags, writers_port,
}
import ./long_names { long_name, long_names, remember_long_names }
import ./told { Told }

type Order = ascending | descending | shuffled

fn names_in(order: Order) -> List<Text> {
  var names = List.filled_by(max_allowance, i => "user:{i.zero_pad(6)}"), rng = random.new(1)
  match order {
    :ascending => {}
    :descending => names.reverse()
    :shuffled => rng.shuffle(edit names)
  }

  names
}

// Reads notices until they cover all the names.
fn expect_told(edit app: Peer, names: [Text]) {
  var told = Told()
  for name in names {
    while not told.covers(name) { told.add(app.read_line()) }
  }
}

// Skips any notices that are on their way.
fn expect_no_watches(edit app: Peer) {
  _ = app.ask("ping", max_count: 0)
  app.exchange("ping", "ok 0")
}

// Five apps watch the same names, and a writer changes them all.
fn check_whole_table(port: net.Port, writer_port: net.Port, order: Order) {
  var apps = List.filled_by(5, _ => Peer(port))
  for edit app in apps {
    app.send_each("watch", names_in(:ascending), count: 0, step: 1)
  }

  names = names_in(order)
  started = Clock.monotonic()
  (_, elapsed) = tasks.all(
    () => tasks.each(edit apps, (_, app) => expect_told(edit app, names)),
    () => {
      var writer = Peer(writer_port)
      writer.send_each("changed", names, count: 0, step: 0)
      Clock.monotonic() - started
    },
  )

  if elapsed > 5s {
    Log.line("{order} changes took {elapsed}")
    panic("changing every name is too slow")
  }

  for edit app in apps { expect_no_watches(edit app) }
}

// Sends the requests in batches, and returns how long the median batch took. A busy machine hardly
// changes that.
fn time_batches(edit app: Peer, verb: Str, names: [Text], count: Int, step: Int) -> Duration {
  var times = List<Duration>()
  for start in 0..names.size by 200 {
    started = Clock.monotonic()
    app.send_each(verb, names[start..start + 200], count + start * step, step)
    times.push(Clock.monotonic() - started)
  }

  times.sort()
  times[times.size / 2]
}

// Wherever a watch is among the others, adding it or ending it in any way takes about as long as a
// request that does neither.
fn check_each_way(port: net.Port, order: Order) {
  var app = Peer(port)
  names = names_in(order)
  neither = time_batches(edit app, "unwatch", names, count: 0, step: 0)
  for verb in ["unwatch", "unwatch-prefix", "changed", "changed-prefix"] {
    adding = time_batches(edit app, "watch", names, count: 0, step: 1)
    ending = if verb.starts_with("unwatch") {
      time_batches(edit app, verb, names, count: names.size, step: -1)
    } else {
      var writer = Peer(writers_port(port))
      time_batches(edit writer, verb, names, count: 0, step: 0)
    }

    expect_no_watches(edit app)
    if max(adding, ending) > neither * 10 {
      Log.line("{order} batches took {adding} to watch and {ending} for {verb}, against {neither}")
      panic("adding or ending a watch is too slow")
    }
  }
}

// Watches 100 names, which each get `reply_size` lines, and returns the time that the quickest
// took. A busy machine hardly changes that.
fn time_watches(edit app: Peer, ending: Str, reply_size: Int) -> Duration {
  var quickest = forever
  for i in 0..100 {
    start = Clock.monotonic()
    app.connection.send("watch {long_name(i, ending)}\n")
    lines = List.filled_by(reply_size, _ => app.read_line())
    quickest = min(quickest, Clock.monotonic() - start)
    if not lines[reply_size - 1].starts_with("ok ") { panic("a watch wasn't answered") }
  }

  quickest
}

// A watch that folds shouldn't take much longer than one that fits.
fn check_fold_time(port: net.Port) {
  var app = Peer(port)
  app.send_in_batches("watch", long_names(max_allowance)[100..], count: 0, step: 1)
  fitting = time_watches(edit app, "a", reply_size: 1)
  folding = time_watches(edit app, "b", reply_size: 2)
  if folding > fitting * 15 {
    Log.line("a watch took {fitting} when it fit, and {folding} when it folded")
    panic("a fold is too slow")
  }
}

// Restating a whole allowance of the longest names costs about what watching them did.
fn check_restating_time(port: net.Port) {
  var app = Peer(port)
  names = long_names(max_allowance)
  watching = time_batches(edit app, "watch", names, count: 0, step: 1)
  remember_long_names(edit app, max_allowance)
  app.exchange("restate", "ok 0")
  restating = time_batches(edit app, "watch", names, count: 0, step: 1)
  if restating > watching * 5 {
    Log.line("a batch took {watching} to watch, and {restating} to restate")
    panic("restating is too slow")
  }
}

fn main() {
  port = settings.port("PORT") else panic("PORT isn't set")
  flags = writers_flags(port) + allowance_flags(max_allowance)
  for order in Order.all {
    with_server(port, flags, [memory("3G")], () => check_each_way(port, order))
    for writer_port in [port, writers_port(port)] {
      with_server(port, flags, [memory("3G")], () => check_whole_table(port, writer_port, order))
    }
  }

  with_server(port, flags, [memory("1G")], () => check_fold_time(port))

  // It has the least memory in which it starts, since that mustn't slow it down.
  with_server(port, flags, [memory("407M")], () => check_restating_time(port))
}
