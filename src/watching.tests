// Scenes of watches and the changes that fire them, a writer's own changes, and races among them.
import tasks
import server/scenarios { close }
import ./scenes { exceed_allowance, receive, send, with_broker }

with scenarios

test "a watch on a name fires once, and only for those who hold it" {
  with_broker(() => {
    expect send("app", "watch a\nwatch a\r\nwatch ab\n") == "ok 1\nok 1\nok 2\n"
    expect send("other", "watch b\n") == "ok 1\n"
    expect send("writer", "changed a\n") == "ok 0\n"
    expect receive("app") == "stale a\n"

    expect send("writer", "changed a\n") == "ok 0\n"
    expect send("app", "ping\n") == "ok 1\n"
    expect send("other", "ping\n") == "ok 1\n"
  })
}

test "a changed prefix is one notice, and ends the watches under it" {
  with_broker(() => {
    expect send("app", "watch user:1\nwatch user:2\nwatch cart:1\n") == "ok 1\nok 2\nok 3\n"
    expect send("writer", "changed-prefix user:\nchanged-prefix item:\n") == "ok 0\nok 0\n"
    expect send("app", "ping\n") == "stale-prefix user:\nok 1\n"
  })
}

test "watches end with their connection" {
  with_broker(() => {
    expect send("app", "watch a\n") == "ok 1\n"
    expect send("other", "watch a\n") == "ok 1\n"
    close("app")
    expect send("app", "changed a\n") == "ok 0\n"
    expect receive("other") == "stale a\n"
  })
}

test "a change at the writers' address reaches folded watches, and apps that skip their own" {
  with_broker(writers: ["writer"], () => {
    exceed_allowance("app")
    expect send("app", "skip-own on\n") == "ok 3\n"
    expect send("other", "watch b\n") == "ok 1\n"
    expect send("writer", "changed user:11\n") == "ok 0\n"
    expect receive("app") == "stale user:11\n"
    expect send("writer", "changed-prefix cart:\nping\n") == "ok 0\nok 0\n"
    expect send("app", "ping\n") == "stale-prefix cart:\nok 1\n"
    expect send("other", "changed-prefix\n") == "stale-prefix \nok 0\n"
    expect receive("app") == "stale-prefix \n"
    expect send("writer", "ping\n") == "ok 0\n"
  })
}

test "a writer hears its own change before the answer" {
  with_broker(() => {
    expect send("app", "watch a\nchanged a\n") == "ok 1\nstale a\nok 0\n"
  })
}

test "a writer that skips its own change still hears the next one from someone else" {
  with_broker(() => {
    expect send("other", "watch a\n") == "ok 1\n"
    expect send("app", "skip-own on\nwatch a\n") == "ok 0\nok 1\n"
    expect send("app", "changed a\n") == "ok 1\n"
    expect send("app", "changed-prefix\n") == "ok 1\n"
    expect send("other", "skip-own on\nchanged a\n") == "stale a\nok 0\nok 0\n"
    expect receive("app") == "stale a\n"
  })
}

test "skipping covers folded watches, and can be turned off" {
  with_broker(() => {
    exceed_allowance("app")
    expect send("app", "skip-own on\nchanged user:10\n") == "ok 3\nok 3\n"
    expect send("app", "skip-own off\nchanged user:10\n") == "ok 3\nstale user:10\nok 3\n"
  })
}

test "skipping writers that change a name at once each hear of it exactly once" {
  with_broker(() => {
    for i in 0..3 {
      expect send("app-{i}", "skip-own on\nwatch a\n") == "ok 0\nok 1\n"
    }

    replies = simulate(only: [], () => tasks.map_index(3, i => send("app-{i}", "changed a\n")))
    for i, early in replies {
      heard = early + send("app-{i}", "ping\n")
      expect heard is "ok 1\nstale a\nok 0\n" | "stale a\nok 0\nok 0\n"
    }
  })
}

test "writers that change a name at once fire its watch only once" {
  with_broker(() => {
    expect send("app", "watch a\n") == "ok 1\n"
    replies = simulate(only: [], () => tasks.map_index(3, i => send("writer-{i}", "changed a\n")))
    expect replies == ["ok 0\n", "ok 0\n", "ok 0\n"]
    expect send("app", "ping\n") == "stale a\nok 0\n"
  })
}

test "writers at both addresses that change a name at once fire its watch only once" {
  with_broker(writers: ["writer-0", "writer-1"], () => {
    expect send("app", "watch a\n") == "ok 1\n"
    replies = simulate(only: [], () => tasks.map_index(3, i => send("writer-{i}", "changed a\n")))
    expect replies == ["ok 0\n", "ok 0\n", "ok 0\n"]
    expect send("app", "ping\n") == "stale a\nok 0\n"
  })
}

test "a watch that races with a change either fires after its answer, or stays" {
  with_broker(() => {
    (early, _) = simulate(
      only: [],
      () => tasks.all(() => send("app", "watch a\n"), () => send("writer", "changed a\n")),
    )
    heard = early + send("app", "ping\n")
    expect heard is "ok 1\nstale a\nok 0\n" | "ok 1\nok 1\n"
  })
}
