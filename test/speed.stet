// Times the built broker as the largest allowance of watches is added and ended, in several orders.
import net
import random
import settings
import tasks
import ./harness { Peer, max_allowance, memory, with_server, writers_flags, writers_port }

type Order = ascending | descending | shuffled

fn names_in(order: Order) -> List<Text> {
  var names = List.filled_by(max_allowance, i => "user:{i.zero_pad(6)}"), rng = random.new(1)
  match order {
    :ascending => {}
    :descending => names.reverse()
    :shuffled => rng.shuffle(edit names)
  }

  names
}

fn has_prefix_of(prefixes: Set<Text>, name: Str) -> Bool {
  for size in 0..=name.size {
    if prefixes.has(name[..size]) { return true }
  }

  false
}

// Reads notices until they cover all the names.
fn expect_told(edit app: Peer, names: [Text]) {
  var exact = Set<Text>(), prefixes = Set<Text>()
  for name in names {
    while not exact.has(name) and not has_prefix_of(prefixes, name) {
      match app.read_line().cut(' ') {
        ("stale", some(text)) => exact.add(text)
        ("stale-prefix", some(text)) => prefixes.add(text)
        else => panic("a line isn't a notice")
      }
    }
  }
}

// Five apps watch the same names, and a writer changes them all.
fn check_whole_table(port: net.Port, order: Order) {
  var apps = List.filled_by(5, _ => Peer(port))
  for edit app in apps {
    app.send_each("watch", names_in(:ascending), count: 0, step: 1)
  }

  names = names_in(order)
  started = Clock.monotonic()
  (_, elapsed) = tasks.all(
    () => tasks.each(edit apps, (_, app) => expect_told(edit app, names)),
    () => {
      var writer = Peer(writers_port(port))
      writer.send_each("changed", names, count: 0, step: 0)
      Clock.monotonic() - started
    },
  )

  if elapsed > 5s {
    Log.line("{order} changes took {elapsed}")
    panic("changing every name is too slow")
  }

  for edit app in apps {
    _ = app.ask("ping")
    app.exchange("ping", "ok 0")
  }
}

fn main() {
  port = settings.port("PORT") else panic("PORT isn't set")
  flags = writers_flags(port) + ["--allowance", "{max_allowance}"]
  for order in Order.all {
    with_server(port, flags, [memory("3G")], () => check_whole_table(port, order))
  }
}
