// Scenes of the lines that each address takes or refuses, and of the names in them.
import server/scenarios { close, wait, write_bytes }
import ./scenes { announce, at_each_address, receive, send, with_broker }

with scenarios

test "a bad line closes the connection" {
  with_broker(writers: at_each_address(["app"]), () => {
    line = each("eat pears", "watch " + "a".repeat(1025), "a".repeat(5000))
    reply = write_bytes("app", "ping\n{line}\nping\n", 1s)
    expect reply.bytes() == "ok 0\nbye bad-request\n"
    expect reply.is_closed()
  })
}

test "a bad line drops the rest of its batch, but not the changes before it" {
  with_broker(writers: each(["writer"], List<Text>()), () => {
    expect send("app", "watch a\nwatch d\n") == "ok 1\nok 2\n"
    reply = write_bytes("writer", "changed a\nchanged b c\nchanged d\n", 1s)
    expect reply.bytes() == "ok 0\nbye bad-request\n"
    expect reply.is_closed()
    expect send("app", "ping\n") == "stale a\nok 1\n"
  })
}

test "skip-repeats with a missing or unknown argument closes the connection" {
  with_broker(() => {
    reply = write_bytes("app", each("skip-repeats\n", "skip-repeats yes\n"), 1s)
    expect reply.bytes() == "bye bad-request\n"
    expect reply.is_closed()
  })
}

test "any other request at the writers' address closes the connection, and does nothing" {
  with_broker(writers: ["writer"], () => {
    expect send("app", "watch a\n") == "ok 1\n"
    line = each(
      "watch a",
      "unwatch a",
      "unwatch-prefix",
      "skip-own on",
      "skip-own off",
      "skip-repeats on",
      "skip-repeats off",
      "restate user:",
      "restate-end",
      "list-folds",
    )
    reply = write_bytes("writer", "ping\n{line}\nchanged a\n", 1s)
    expect reply.bytes() == "ok 0\nbye bad-request\n"
    expect reply.is_closed()
    expect send("app", "ping\n") == "ok 1\n"
  })
}

test "a connection that begins with an HTTP request line is closed with no goodbye" {
  with_broker(writers: at_each_address(["browser"]), () => {
    expect send("app", "watch a\n") == "ok 1\n"
    reply = write_bytes("browser", "POST / HTTP/1.1\r\n\r\nchanged a\n", 1s)
    expect reply.bytes() == ""
    expect reply.is_closed()
    expect send("app", "ping\n") == "ok 1\n"
  })
}

test "half a line isn't taken for a request when its connection closes" {
  with_broker(writers: at_each_address(["writer"]), () => {
    expect send("app", "watch a\n") == "ok 1\n"
    expect send("writer", "changed a") == ""
    close("writer")
    wait(1s)
    expect send("app", "ping\n") == "ok 1\n"
  })
}

test "names are compared byte for byte, and may hold a no-break space but no mark of direction" {
  with_broker(writers: ["writer"], () => {
    expect send("app", "watch caf\u{e9}\n") == "ok 1\n"
    expect send("app", "watch a\u{a0}b\n") == "ok 2\n"
    announce(["changed cafe\u{301}", "changed Caf\u{e9}", "changed a\u{a0}b"])
    expect send("app", "ping\n") == "stale a\u{a0}b\nok 1\n"
    expect send("other", "watch a\u{200e}b\n") == "bye bad-request\n"
  })
}

test "each verb takes the longest name, even with CR LF" {
  with_broker(() => {
    name = "é".repeat(512)
    for verb in ["unwatch", "unwatch-prefix"] {
      expect send("app", "watch {name}\r\n{verb} {name}\r\n") == "ok 1\nok 0\n"
    }

    for (verb, notice) in [("changed", "stale"), ("changed-prefix", "stale-prefix")] {
      expect send("app", "watch {name}\r\n{verb} {name}\r\n") == "ok 1\n{notice} {name}\nok 0\n"
    }
  })
}

test "a writer may announce the longest name, even with CR LF, but no longer one" {
  with_broker(writers: at_each_address(["writer"]), () => {
    name = "é".repeat(512)
    (verb, notice) = each(("changed", "stale"), ("changed-prefix", "stale-prefix"))
    expect send("app", "watch {name}\n") == "ok 1\n"
    expect send("writer", "{verb} {name}\r\n{verb} {name}x\n") == "ok 0\nbye bad-request\n"
    expect receive("app") == "{notice} {name}\n"
  })
}

test "the longest prefix can be restated, and listed after, even with CR LF" {
  with_broker(() => {
    name = "é".repeat(512)
    expect send("app", "restate {name}\r\nlist-folds {name}\r\n") == "ok 0\nok 0\n"
    announce(["changed {name}"])
    expect send("app", "restate {name}x\n") == "stale {name}\nbye bad-request\n"
  })
}
