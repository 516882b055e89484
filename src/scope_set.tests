import ./shorthand { scope_of, show }

fn set_of(words: Str) -> ScopeSet {
  var set = ScopeSet()
  for word in words.words() { set.insert(scope_of(word)) }

  set
}

fn after_removing(words: Str, removed: Str) -> Text {
  var set = set_of(words)
  set.remove_within(scope_of(removed))
  show(set.into_list())
}

test "scopes are sorted, and none repeats or lies under another" {
  expect show(set_of("b ab a b").into_list()) == "a ab b"
  expect show(set_of("b ba bb* c a b* bc b").into_list()) == "a b* c"
  expect show(set_of("a * b").into_list()) == "*"
}

test "a scope overlaps the set if it's equal to, wider than or narrower than a member" {
  set = set_of("ab bc* d")
  expect set.overlaps(scope_of(each("ab", "ab*", "a*", "*", "b*", "bc", "bc*", "bcd", "bcd*", "d")))
}

test "a name isn't taken for a prefix" {
  expect not set_of("ab bc* d").overlaps(scope_of(each("a", "abc", "abc*", "b", "bd*", "c*", "e")))
}

expect not ScopeSet().overlaps(scope_of("*"))

test "removing takes only the scopes that are wholly covered" {
  expect after_removing("a ab ac* b", "a") == "ab ac* b"
  expect after_removing("a ab ac* b", "a*") == "b"
  expect after_removing("a ab ac* b", "ac*") == "a ab b"
  expect after_removing("a ab ac* b", each("ac", "acd", "acd*", "z")) == "a ab ac* b"
}

test "a listing skips names, and the prefixes up to its cursor" {
  set = set_of("a b* c d* e* é*")
  expect set.prefixes_after(each("", "a"), 2) == ["b", "d"]
  expect set.prefixes_after(each("b", "bz", "c"), 9) == ["d", "e", "é"]
  expect set.prefixes_after("é", 9).is_empty()
}

// Inserts the words one by one, within the limit.
fn folded(words: Str, limit: Int) -> Text {
  var set = ScopeSet()
  for word in words.words() {
    set.insert(scope_of(word))
    _ = set.fold_if_over(limit)
  }

  show(set.into_list())
}

test "nothing is folded until the limit is exceeded" {
  expect folded("aa ab ac ab", 3) == "aa ab ac"
  expect folded("a* b aa", 2) == "a* b"
}

test "a fold takes the longest shared prefix, wherever the new name is" {
  expect folded("cart:1 user:10 user:11 cart:2", 3) == "cart:1 cart:2 user:1*"
  expect folded("a ab b", 2) == "a* b"
}

test "a fold takes everything under its prefix, and the first prefix wins a tie" {
  expect folded("ba bb aa ab ac", 4) == "a* ba bb"
}

test "prefixes fold again, in the end to one that matches everything" {
  expect folded("aaa aab abb", 1) == "a*"
  expect folded("a b c", 2) == "*"
}

test "a fold never cuts a character in two" { expect folded("café cafè", 1) == "caf*" }
