// Scenes of `restate` and `restate-end`.
import tasks
import server/scenarios { close, day, wait, write_bytes }
import ./scenes { announce, at_each_address, exceed_allowance, receive, send, with_broker }

with scenarios

fn narrow_a_fold() {
  expect send("app", "watch user:10\nwatch user:11\nwatch user:25\n") == "ok 1\nok 2\nok 3\n"
  expect send("app", "watch cart:7\n") == "folded user:1\nok 3\n"
  expect send("app", "list-folds\n") == "has-fold user:1\nok 3\n"
  expect send("app", "restate user:1\nwatch user:10\nrestate-end\n") == "ok 2\nok 3\nok 3\n"
  expect send("app", "list-folds\n") == "ok 3\n"
  announce(["changed user:11"])
  expect send("app", "ping\n") == "ok 3\n"
}

fn hear_each_change_once_while_restating() {
  expect send("app", "restate user:\n") == "ok 1\n"
  announce(["changed user:25", "changed item:1", "changed user:99"])
  expect receive("app") == "stale user:25\nstale user:99\n"
  expect send("app", "watch user:10\nwatch user:30\n") == "ok 2\nok 3\n"
  announce(["changed user:30"])
  expect receive("app") == "stale user:30\n"
  expect send("app", "restate-end\n") == "ok 2\n"
  announce(["changed user:30", "changed user:25"])
  expect send("app", "ping\n") == "ok 2\n"
}

fn keep_restating_through_changes_and_unwatches() {
  expect send("app", "skip-own on\nrestate user:\nchanged user:10\n") == "ok 2\nok 1\nok 1\n"
  expect send("other", "changed user:10\n") == "ok 0\n"
  expect receive("app") == "stale user:10\n"
  announce(["changed-prefix u"])
  expect receive("app") == "stale-prefix u\n"
  expect send("app", "unwatch-prefix\n") == "ok 0\n"
  announce(["changed user:5"])
  expect receive("app") == "stale user:5\n"
  expect send("app", "restate-end\n") == "ok 0\n"
}

fn start_a_restatement_over() {
  expect send("app", "watch cart:1\nrestate user:\n") == "ok 1\nok 1\n"
  expect send("app", "watch user:10\nwatch user:11\n") == "ok 2\nok 3\n"
  expect send("app", "watch user:20\n") == "folded user:1\nok 3\n"
  expect send("app", "restate user:\nrestate\n") == "ok 1\nok 0\n"
  announce(["changed cart:1"])
  expect receive("app") == "stale cart:1\n"
  expect send("app", "restate-end\n") == "ok 0\n"
}

fn restate_under_a_wider_fold() {
  expect send("app", "watch a1\nwatch a2\nwatch b\n") == "ok 1\nok 2\nok 3\n"
  expect send("app", "watch c\n") == "folded a\nok 3\n"
  expect send("app", "restate a1\nrestate-end\n") == "ok 3\nok 3\n"
  announce(["changed a1"])
  expect receive("app") == "stale a1\n"
  expect send("app", "list-folds\n") == "has-fold a\nok 3\n"
  expect send("app", "list-folds a\n") == "ok 3\n"
}

test "an app restates its watches several times on one connection, and misses no change" {
  with_broker(writers: ["writer"], () => {
    narrow_a_fold()
    hear_each_change_once_while_restating()
    keep_restating_through_changes_and_unwatches()
    start_a_restatement_over()
    restate_under_a_wider_fold()
  })
}

test "a restate or a restate-end that's out of turn or malformed closes the connection" {
  with_broker(() => {
    (earlier, line) = each(
      ("", "restate-end"),
      ("restate user:\nrestate-end\n", "restate-end"),
      ("restate user:\n", "restate cart:"),
      ("restate user:\n", "restate user:1"),
      ("restate user:\n", "restate-end user:"),
      ("", "restate a b"),
    )
    reply = write_bytes("app", "{earlier}{line}\nping\n", 1s)
    expect reply.bytes() == "ok 0\n".repeat(earlier.count("\n")) + "bye bad-request\n"
    expect reply.is_closed()
  })
}

fn send_after(delay: Duration, connection: Str, line: Str) -> Text {
  wait(delay)
  send(connection, "{line}\n")
}

test "a change that races with a restatement of a held name is heard exactly once" {
  with_broker(writers: at_each_address(["writer"]), () => {
    exceed_allowance("app")
    delay = 1s * each(1..=4)  // The change comes along with one of the requests, or after them all.
    (replies, _) = simulate(
      only: [],
      () => tasks.all(
        () => ["restate user:1", "watch user:10", "restate-end"].map(
          line => send_after(1s, "app", line)
        ),
        () => send_after(delay, "writer", "changed user:10"),
      ),
    )

    // The new watch is used up only by a change that came after it.
    outcomes: List<Text> = [
      "stale user:10\nok 2\nok 3\nok 3\nok 3\n",
      "ok 2\nstale user:10\nok 3\nok 3\nok 3\n",
      "ok 2\nok 3\nstale user:10\nok 2\nok 2\n",
      "ok 2\nok 3\nok 3\nstale user:10\nok 2\n",
    ]

    expect outcomes.has(replies.join("") + send("app", "ping\n"))
  })
}

test "a restatement has no time limit, affects no other client, and ends with its connection" {
  with_broker(() => {
    expect send("other", "watch user:1\n") == "ok 1\n"
    expect send("app", "restate user:\n") == "ok 0\n"
    expect send("other", "restate cart:\nrestate-end\n") == "ok 1\nok 1\n"
    wait(day * 400)
    announce(["changed user:2"])
    expect receive("app") == "stale user:2\n"

    close("app")
    expect send("app", "ping\n") == "ok 0\n"
    announce(["changed user:1"])
    expect receive("other") == "stale user:1\n"
    expect send("app", "restate-end\n") == "bye bad-request\n"
  })
}
