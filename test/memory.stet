// No app that the built broker admits runs out of memory, whatever lengths its names have had.
import net
import random
import settings
import tasks
import ./harness {
  Peer, allowance_flags, max_allowance, max_name_size, memory, with_server, writers_flags,
}
import ./long_names { long_name, long_names, remember_long_names }

// An app fills its allowance with names of one size, and then keeps just one in so many of them.
data Round { name_size: Int, keeps_one_in: Int }

fn play(edit app: Peer, allowance: Int, rounds: [Round]) {
  var count = 0
  for Round { name_size, keeps_one_in } in rounds {
    var names = List<Text>(), dropped = List<Text>()
    for i in 0..allowance - count {
      name = "{name_size.zero_pad(4)}{i.zero_pad(6)}" + "x".repeat(name_size - 10)
      if i % keeps_one_in != 0 { dropped.push(name) }
      names.push(name)
    }

    app.send_in_batches("watch", names, count, step: 1)
    app.send_in_batches("unwatch", dropped, count: allowance, step: -1)
    count = allowance - dropped.size
  }
}

// Connects as many apps as are admitted.
fn admit_all(port: net.Port) -> List<Peer> {
  var apps = List<Peer>()
  loop {
    var app = Peer(port)
    app.connection.send("ping\n")
    match app.read_line() {
      "ok 0" => apps.push(app)
      "bye full" if not apps.is_empty() => return apps
      else => panic("an app wasn't admitted")
    }
  }
}

// Every app that's admitted plays the rounds at once.
fn check_rounds(port: net.Port, allowance: Int, size: Setting, rounds: [Round]) {
  flags = writers_flags(port) + allowance_flags(allowance)
  with_server(port, flags, [memory(size)], () => {
    var apps = admit_all(port)
    tasks.each(edit apps, (_, app) => play(edit app, allowance, rounds))
  })
}

fn growing(first_size: Int, step: Int, count: Size, keeps_one_in: Int) -> List<Round> {
  List.filled_by(count, i => Round { name_size: first_size + i * step, keeps_one_in })
}

// Sizes from the whole range, close enough to meet any way of rounding them, in a random order.
fn drawn(seed: Int) -> List<Round> {
  var rng = random.new(seed), rounds = List<Round>(), name_size = 1024
  while name_size >= 10 {
    rounds.push(Round { name_size, keeps_one_in: 10 + rng.below(60_000 / name_size) })
    name_size -= 1 + rng.below(name_size / 5)
  }

  rng.shuffle(edit rounds)
  rounds
}

// One client uses all of its allowance on the longest names, and then restates it.
fn check_whole_allowance(port: net.Port, allowance: Int) {
  var app = Peer(port)
  names = long_names(allowance)
  app.send_in_batches("watch", names, count: 0, step: 1)
  remember_long_names(edit app, allowance)
  app.exchange("restate", "ok 0")
  app.send_in_batches("watch", names, count: 0, step: 1)
  app.exchange("restate-end", "ok {allowance}")
  app.exchange("changed-prefix x", "stale-prefix x")
  app.expect_line("ok 0")
}

// A client's whole allowance is folds, of the longest size. It lists them while it restates the
// longest prefix, and the longest names are remembered.
fn check_longest_listing(port: net.Port, allowance: Int) {
  var app = Peer(port)
  prefixes = List.filled_by(allowance, i => "{i.zero_pad(5)}".pad_end(max_name_size - 1, 'x'))
  for i, prefix in prefixes { app.exchange("watch {prefix}a", "ok {i + 1}") }
  for prefix in prefixes {
    app.exchange("watch {prefix}b", "folded {prefix}")
    app.expect_line("ok {allowance}")
  }

  remember_long_names(edit app, allowance)
  app.exchange("restate {long_name(0, "a")}", "ok {allowance}")
  var cursor = ""
  for page in prefixes.chunks(100) {
    app.connection.send("list-folds {cursor}\n")
    for prefix in page {
      app.expect_line("has-fold {prefix}")
      cursor = prefix
    }

    app.expect_line("ok {allowance}")
  }

  app.exchange("list-folds {cursor}", "ok {allowance}")
}

fn main() {
  port = settings.port("PORT") else panic("PORT isn't set")

  // Apart from 128M and 1G, each size is the least in which the broker starts.
  for seed in 0..3 {
    check_rounds(port, 10_000, "56M", drawn(seed))
    check_rounds(port, 3000, "128M", drawn(seed))
  }

  check_rounds(port, 10_000, "56M", growing(128, step: 64, count: 15, keeps_one_in: 40))
  by_hundreds = growing(100, step: 100, count: 10, keeps_one_in: 20)
  check_rounds(port, max_allowance, "407M", by_hundreds)
  check_rounds(port, max_allowance, "1G", by_hundreds)

  // The largest allowance just fits in 407 MiB, and 2,272 in 25 MiB.
  with_server(port, allowance_flags(max_allowance), [memory("407M")], () => {
    check_whole_allowance(port, max_allowance)
  })

  flags = allowance_flags(2272)
  with_server(port, flags, [memory("25M")], () => check_whole_allowance(port, 2272))
  with_server(port, flags, [memory("25M")], () => check_longest_listing(port, 2272))
}
