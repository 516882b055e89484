import ./shorthand { scope_of, show }

test "unsent notices are folded once there are too many" {
  var client = Client(Limits { watches: 9, notices: 2 })
  for name in ["aa", "ab", "ac", "b"] { _ = client.answer(:watch(name)) }
  for name in ["b", "aa", "ab"] { expect client.hear(scope_of(name), is_own: false) }

  expect show(client.take_notices()) == "a* b"
  expect client.take_notices().is_empty()
}

test "an old notice goes out before the answer to a new watch, which it doesn't end" {
  var client = Client(Limits { watches: 9 })
  _ = client.answer(:watch("a"))
  expect client.hear(scope_of("a"), is_own: false)
  expect client.answer(:watch("a")) == Reply { notices: [scope_of("a")], watch_count: 1 }
}

test "by default, 1,000 notices may wait before any are folded" {
  var client = Client(Limits { watches: 2000 })
  count = each(1000, 1001)
  for i in 0..count { _ = client.answer(:watch(i.zero_pad(4))) }

  for i in 0..count { expect client.hear(scope_of(i.zero_pad(4)), is_own: false) }

  notices = client.take_notices()
  expect notices.count(notice => notice.is_prefix) == count - 1000
  expect notices.size == if count == 1000 { 1000 } else { 992 }
}

test "waiting notices go out before the answer to restate, restate-end and list-folds" {
  var client = Client(Limits { watches: 9 })
  _ = client.answer(:restate("a"))
  expect client.hear(scope_of("ab"), is_own: false)
  request = each(Request.restate("a"), Request.restate_end, Request.list_folds(""))
  expect client.answer(request) == Reply { notices: [scope_of("ab")], watch_count: 0 }
}
