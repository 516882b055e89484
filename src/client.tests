import ./shorthand { scope_of, show }

test "unsent notices are folded once there are too many" {
  var client = Client(Limits { watches: 9, notices: 2 })
  for name in ["aa", "ab", "ac", "b"] { _ = client.answer(:watch(name)) }
  for name in ["b", "aa", "ab"] { expect client.hear(scope_of(name), is_own: false) }

  expect show(client.take_notices()) == "a* b"
  expect client.take_notices().is_empty()
}

test "an old notice goes out before the answer to a new watch, which it doesn't end" {
  var client = Client(Limits { watches: 9 })
  _ = client.answer(:watch("a"))
  expect client.hear(scope_of("a"), is_own: false)
  expect client.answer(:watch("a")) == Reply { notices: [scope_of("a")], watch_count: 1 }
}

test "by default, 1,000 notices may wait before any are folded" {
  var client = Client(Limits { watches: 2000 })
  count = each(1000, 1001)
  for i in 0..count { _ = client.answer(:watch(i.zero_pad(4))) }

  for i in 0..count { expect client.hear(scope_of(i.zero_pad(4)), is_own: false) }

  notices = client.take_notices()
  expect notices.count(notice => notice.is_prefix) == count - 1000
  expect notices.size == if count == 1000 { 1000 } else { 992 }
}

test "waiting notices go out before the answer to restate, restate-end and list-folds" {
  var client = Client(Limits { watches: 9 })
  _ = client.answer(:restate("a"))
  expect client.hear(scope_of("ab"), is_own: false)
  request = each(Request.restate("a"), Request.restate_end, Request.list_folds(""))
  expect client.answer(request) == Reply { notices: [scope_of("ab")], watch_count: 0 }
}

// A client that has a fold of everything.
fn listening_client(limits: Limits = Limits { watches: 1 }) -> Client {
  var client = Client(limits)
  for name in ["a", "b"] { _ = client.answer(:watch(name)) }

  client
}

test "a notice before the answer to skip-repeats is remembered only if it was on, and stays on" {
  var client = listening_client()
  (was_on, is_on) = (each(false, true), each(false, true))
  _ = client.answer(:skip_repeats(was_on))
  expect client.hear(scope_of("a"), is_own: false)
  expect show(client.answer(:skip_repeats(is_on)).notices) == "a"
  expect client.hear(scope_of("a"), is_own: false) == not (was_on and is_on)
}

test "an old notice that comes before the answer to a new watch doesn't make the next a repeat" {
  var client = listening_client()
  _ = client.answer(:skip_repeats(true))
  expect client.hear(scope_of("a"), is_own: false)
  expect show(client.answer(:watch("a")).notices) == "a"
  expect client.hear(scope_of("a"), is_own: false)
}

test "a name whose notice was merged or folded into a prefix isn't remembered" {
  var client = listening_client(Limits { watches: 1, notices: 1 })
  _ = client.answer(:skip_repeats(true))
  for change in ["ab", each("a*", "ac")] { expect client.hear(scope_of(change), is_own: false) }

  expect show(client.take_notices()) == "a*"
  expect client.hear(scope_of(each("a", "ab")), is_own: false)
}

test "of notices that are sent together, the last 32 are remembered" {
  var client = listening_client()
  _ = client.answer(:skip_repeats(true))
  for i in reverse 0..40 { expect client.hear(scope_of(i.zero_pad(2)), is_own: false) }

  expect client.take_notices().size == 40
  for i in 0..40 {
    expect client.hear(scope_of(i.zero_pad(2)), is_own: false) == (i < 8)
  }
}

test "a name stays remembered when it's unwatched, restated or changed by the client itself" {
  var client = listening_client()
  for request in [Request.skip_repeats(true), Request.skip_own(true)] { _ = client.answer(request) }

  expect client.hear(scope_of("a"), is_own: false)
  _ = client.answer(each(Request.unwatch(scope_of("a")), Request.restate("")))
  expect not client.hear(scope_of("a"), is_own: true)
  expect not client.hear(scope_of("a"), is_own: false)
}
