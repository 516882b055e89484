// Scenes of clients that leave, stay silent or stop reading.
import server/scenarios { close, day, wait, write_bytes }
import /test/told { Told }
import ./broker { Hub }
import ./scenes {
  announce_in_batches, at_each_address, block_writes_to_app, exceed_allowance, receive, send,
  with_broker,
}

with scenarios

// How many clients the broker has. Broker.leave is proved to remove the one that it's given.
fn client_count() -> Int {
  left = Hub.leave.calls.map(call => call.args.id)
  Hub.join.calls.count(call => call.result is some(id) and not left.has(id))
}

test "a client is removed from the broker however its connection ends" {
  with_broker(() => {
    expect send("other", "watch a\n") == "ok 1\n"
    expect send("app", "watch a\n") == "ok 1\n"
    expect client_count() == 2

    match each("closed", "bad line", "long line", "stalled") {
      "closed" => close("app")
      "bad line" => expect send("app", "eat pears\n") == "bye bad-request\n"
      "long line" => expect send("app", "a".repeat(5000)) == "bye bad-request\n"
      else => expect send("app", "wat") == ""
    }

    wait(61s)
    expect client_count() == 1
    expect send("writer", "changed a\n") == "ok 0\n"
    expect receive("other") == "stale a\n"
  })
}

test "a client may listen in silence, but not before its first request or within a line" {
  with_broker(writers: at_each_address(["silent", "stalled", "writer"]), () => {
    expect send("app", "watch a\n") == "ok 1\n"
    expect receive("silent") == ""
    expect send("stalled", "ping\nwat") == "ok 0\n"
    wait(day * 400)
    expect receive("silent") == "bye idle\n"
    expect receive("stalled") == "bye idle\n"
    expect send("writer", "changed a\n") == "ok 0\n"
    expect receive("app") == "stale a\n"
  })
}

test "a silence before the first request, or within a line, may last for 60 s" {
  with_broker(writers: at_each_address(["app"]), () => {
    (start, reply) = each(("", ""), ("wat", ""), ("ping\nwat", "ok 0\n"))
    expect send("app", start) == reply
    wait(57s)
    expect receive("app") == ""
    wait(2s)
    expect receive("app") == "bye idle\n"
  })
}

test "a writer may stay silent between requests" {
  with_broker(writers: at_each_address(["writer"]), () => {
    expect send("writer", each("ping\n", "changed a\n")) == "ok 0\n"
    wait(day * 400)
    expect send("writer", "changed a\n") == "ok 0\n"
  })
}

test "a notice doesn't wait for the rest of a request" {
  with_broker(() => {
    expect send("app", "watch a\nwat") == "ok 1\n"
    expect send("writer", "changed a\n") == "ok 0\n"
    expect receive("app") == "stale a\n"
    expect send("app", "ch b\n") == "ok 1\n"
  })
}

test "a client that stops reading delays no writer, and misses nothing when it resumes" {
  with_broker(writers: at_each_address(["writer"]), () => {
    exceed_allowance("app")
    names = List.filled_by(1500, i => "user:1{i.zero_pad(4)}" + "x".repeat(300))
    announce_in_batches(names, batch_size: 100)

    heard = receive("app")
    told = Told(heard.lines())
    expect heard.count("\n") < names.size and names.all(name => told.covers(name))
    expect send("app", "ping\n") == "ok 3\n"
  })
}

test "a client that stops reading while it restates misses nothing, under the prefix or outside" {
  with_broker(() => {
    expect send("app", "watch cart:1\nrestate user:\n") == "ok 1\nok 1\n"
    var names = List.filled_by(1500, i => "user:{i.zero_pad(4)}" + "x".repeat(300))
    names.insert(750, "cart:1")
    announce_in_batches(names, batch_size: 100)

    heard = send("app", "restate-end\n")
    told = Told(heard.trim_suffix("ok 0\n").lines())
    expect heard.contains("stale-prefix ") and heard.ends_with("\nok 0\n")
    expect names.all(name => told.covers(name))
  })
}

test "a client may stop reading for less than 60 s" {
  with_broker(() => {
    names = block_writes_to_app()
    wait(58s)
    expect receive("app") == names.map(name => "stale {name}\n").join("")
    expect send("app", "ping\n") == "ok 3\n"
  })
}

test "a client is disconnected and removed once a write to it has been blocked for 60 s" {
  with_broker(() => {
    _ = block_writes_to_app()
    wait(58s)
    expect client_count() == 2
    wait(3s)
    expect client_count() == 1
    expect write_bytes("app", "", 1s).is_closed()
    expect send("writer", "changed user:10\n") == "ok 0\n"
  })
}
