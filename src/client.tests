import ./shorthand { scope_of, show }

test "unsent notices are folded once there are too many" {
  var client = Client(Limits { watches: 9, notices: 2 })
  for name in ["aa", "ab", "ac", "b"] { _ = client.answer(:watch(name)) }
  for name in ["b", "aa", "ab"] { expect client.hear(scope_of(name), is_own: false) }

  expect show(client.take_notices()) == "a* b"
  expect client.take_notices().is_empty()
}

test "an old notice goes out before the answer to a new watch, which it doesn't end" {
  var client = Client(Limits { watches: 9 })
  _ = client.answer(:watch("a"))
  expect client.hear(scope_of("a"), is_own: false)
  expect client.answer(:watch("a")) == Reply { notices: [scope_of("a")], watch_count: 1 }
}
