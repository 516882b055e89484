// Names of the longest size, with which memory.stet and speed.stet fill an allowance.
import ./harness { Peer, max_name_size }

// They all start with x, and are in order of their numbers.
pub fn long_name(number: Int, ending: Str) -> Text {
  "{number.zero_pad(5)}-{ending}".pad_start(max_name_size, 'x')
}

pub fn long_names(count: Size) -> List<Text> { List.filled_by(count, i => long_name(i, "a")) }

// Leaves the app skipping repeats, with as many of the longest names as can be remembered.
pub fn remember_long_names(edit app: Peer, watch_count: Int) {
  app.exchange("skip-repeats on", "ok {watch_count}")
  app.exchange("restate y", "ok {watch_count}")
  names = List.filled_by(33, i => "{i}".pad_start(max_name_size, 'y'))
  for name in names {
    app.exchange("changed {name}", "stale {name}")
    app.expect_line("ok {watch_count}")
  }

  for name in names[1..] { app.exchange("changed {name}", "ok {watch_count}") }
  app.exchange("restate-end", "ok {watch_count}")
}
