// Scenes of `skip-repeats`.
import tasks
import server/scenarios { close }
import ./scenes { announce, at_each_address, exceed_allowance, receive, send, with_broker }

with scenarios

// Announces a change, of which "app" is told or not. "other" doesn't skip repeats, and is told of
// all that's under its fold.
fn expect_told(request: Str, is_told: Bool) {
  announce([request])
  notice = request.replace("changed", "stale") + "\n"
  expect send("app", "ping\n") == if is_told { "{notice}ok 2\n" } else { "ok 2\n" }
  expect send("other", "ping\n")
    == if request.contains(" user:1") { "{notice}ok 2\n" } else { "ok 2\n" }
}

fn hear_a_busy_name_once() {
  for app in ["app", "other"] {
    expect send(app, "watch user:10\nwatch user:11\n") == "ok 1\nok 2\n"
    expect send(app, "watch cart:7\n") == "folded user:1\nok 2\n"
  }

  expect send("app", "skip-repeats on\n") == "ok 2\n"
  for is_told in [true, false, false] { expect_told("changed user:15", is_told) }
}

fn keep_a_name_through_other_requests_and_prefixes() {
  expect send("app", "watch user:12\nskip-repeats on\n") == "ok 2\nok 2\n"
  expect_told("changed user:15", is_told: false)
  expect_told("changed user:16", is_told: true)

  for _ in 0..2 { expect_told("changed-prefix user:15", is_told: true) }
  expect_told("changed user:15", is_told: false)
}

fn turn_skipping_off_and_on() {
  expect send("app", "skip-repeats off\n") == "ok 2\n"
  for _ in 0..2 { expect_told("changed user:15", is_told: true) }
  expect send("app", "skip-repeats on\n") == "ok 2\n"
  for is_told in [true, false] { expect_told("changed user:15", is_told) }
}

fn forget_the_oldest_of_32_names() {
  for number in 100..=131 { expect_told("changed user:{number}", is_told: true) }
  expect_told("changed user:100", is_told: false)
  expect_told("changed user:132", is_told: true)
  expect_told("changed user:101", is_told: false)
  expect_told("changed user:100", is_told: true)
}

fn skip_repeats_beside_own_changes_and_a_restatement() {
  expect send("app", "skip-own on\nchanged user:17\n") == "ok 2\nok 2\n"
  expect receive("other") == "stale user:17\n"
  for is_told in [true, false] { expect_told("changed user:17", is_told) }

  expect send("app", "restate item:\n") == "ok 2\n"
  for is_told in [true, false] { expect_told("changed item:1", is_told) }
  expect send("app", "restate-end\n") == "ok 2\n"
}

test "an app that skips repeats hears of a busy name once, and another app hears every change" {
  with_broker(allowance: 2, writers: ["writer"], () => {
    hear_a_busy_name_once()
    keep_a_name_through_other_requests_and_prefixes()
    turn_skipping_off_and_on()
    forget_the_oldest_of_32_names()
    skip_repeats_beside_own_changes_and_a_restatement()
  })
}

test "an app that watches a remembered name again hears its next change" {
  with_broker(allowance: 2, writers: ["writer"], () => {
    hear_a_busy_name_once()
    expect_told("changed user:16", is_told: true)
    expect send("app", "watch user:15\n") == "ok 2\n"
    for is_told in [true, false] { expect_told("changed user:15", is_told) }
    expect_told("changed user:16", is_told: false)

    // So does one whose watch is on just that name.
    for _ in 0..2 {
      announce(["changed cart:7"])
      expect send("app", "ping\nwatch cart:7\n") == "stale cart:7\nok 1\nok 2\n"
    }
  })
}

test "writers that change a name at once bring one notice to an app that skips repeats" {
  with_broker(writers: ["writer-0", "writer-1"], () => {
    exceed_allowance("app")
    expect send("app", "skip-repeats on\n") == "ok 3\n"
    burst = "changed user:15\n".repeat(3)
    replies = simulate(only: [], () => tasks.map_index(3, i => send("writer-{i}", burst)))
    expect replies.all(reply => reply == "ok 0\n".repeat(3))
    expect send("app", "ping\n") == "stale user:15\nok 3\n"
  })
}

test "a new watch on a remembered name brings one notice, even if it races with a change" {
  with_broker(writers: at_each_address(["writer"]), () => {
    exceed_allowance("app")
    expect send("app", "skip-repeats on\nchanged user:15\n") == "ok 3\nstale user:15\nok 3\n"
    (early, _) = simulate(
      only: [],
      () => tasks.all(
        () => send("app", "watch user:15\n"),
        () => send("writer", "changed user:15\n"),
      ),
    )
    announce(["changed user:15"])
    expect early + send("app", "ping\n") == "ok 3\nstale user:15\nok 3\n"
  })
}

test "skipping repeats ends with its connection" {
  with_broker(() => {
    expect send("app", "skip-repeats on\nrestate\nchanged a\n") == "ok 0\nok 0\nstale a\nok 0\n"
    close("app")
    expect send("app", "restate\nchanged a\nchanged a\n") == "ok 0\n" + "stale a\nok 0\n".repeat(2)
  })
}
