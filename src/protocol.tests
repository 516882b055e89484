import ./shorthand { scope_of }

test "each request is parsed" {
  expect parse_request("watch user:é") == :watch("user:é")
  expect parse_request("unwatch a") == :unwatch(Scope.name("a"))
  expect parse_request("unwatch-prefix a") == :unwatch(Scope.prefix("a"))
  expect parse_request("changed a*") == :changed(Scope.name("a*"))
  expect parse_request("changed-prefix a") == :changed(Scope.prefix("a"))
  expect parse_request(each("changed-prefix", "changed-prefix ")) == :changed(Scope.prefix(""))
  expect parse_request("skip-own on") == :skip_own(true)
  expect parse_request("skip-own off") == :skip_own(false)
  expect parse_request("skip-repeats on") == :skip_repeats(true)
  expect parse_request("skip-repeats off") == :skip_repeats(false)
  expect parse_request("restate a") == :restate("a")
  expect parse_request(each("restate", "restate ")) == :restate("")
  expect parse_request("restate-end") == :restate_end
  expect parse_request("list-folds a") == :list_folds("a")
  expect parse_request(each("list-folds", "list-folds ")) == :list_folds("")
  expect parse_request("ping") == :ping
}

test "a line with a missing, extra or unknown word is refused" {
  line = each("", "watch", "watch ", "watch a b", "watch  a", "changed", "ping a", "WATCH a")
  expect parse_request(line) is none
  expect parse_request(each("unwatch", "skip-own", "skip-own yes", "list-folds a b")) is none
  expect parse_request(each("restate a b", "restate-end a")) is none
  expect parse_request(each("skip-repeats", "skip-repeats yes", "skip-repeats on off")) is none
}

test "a name can't hold anything that a client might take for the end of a line" {
  name = each("a\rb", "a\tb", "a\0", "a\u{85}b", "a\u{2028}b")
  expect parse_request("changed {name}") is none
}

test "a name can hold a character for private use" {
  name = each("a\u{e000}", "a\u{10fe7f}", "a\u{10fe80}", "a\u{10feff}", "a\u{10ff00}")
  expect parse_request("watch {name}") == :watch(name)
}

expect parse_request(concat(["watch ", [0xff]])) is none

test "a name can have 1,024 bytes and no more" {
  expect parse_request("watch " + "é".repeat(512)) is not none
  expect parse_request("watch a" + "é".repeat(512)) is none
}

test "notices come before the answer" {
  reply = Reply { notices: [scope_of("a"), scope_of("b*")], watch_count: 2 }
  expect format_reply(reply) == "stale a\nstale-prefix b\nok 2\n"
}

test "listed folds come between the notices and the answer" {
  reply = Reply { notices: [scope_of("c")], listed_folds: ["a", "b"], watch_count: 2 }
  expect format_reply(reply) == "stale c\nhas-fold a\nhas-fold b\nok 2\n"
}

expect format_notices([scope_of("*")]) == "stale-prefix \n"
