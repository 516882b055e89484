// Scenes of folds: when they're made, what fires and ends them, and how they're listed.
import server/scenarios
import ./scenes { announce, exceed_allowance, receive, send, with_broker }

with scenarios

test "the allowance is 1,000 by default" {
  with_broker(allowance: none, () => {
    requests = List.filled_by(1000, i => "watch {i.zero_pad(3)}\n").join("")
    expect send("app", requests) == List.filled_by(1000, i => "ok {i + 1}\n").join("")
    expect send("app", "watch x\n") == "folded 00\nok 992\n"
  })
}

test "the longest shared prefix is folded, though a shorter one may stand for fewer names" {
  with_broker(writers: [], () => {
    for i, name in ["application:session:a", "application:session:b", "u:1000"] {
      expect send("app", "watch {name}\n") == "ok {i + 1}\n"
    }

    expect send("app", "watch u:1001\n") == "folded application:session:\nok 3\n"
  })
}

test "a name that another starts with becomes a fold, which outlasts a change to that name" {
  with_broker(allowance: 1, writers: ["writer"], () => {
    expect send("app", "watch ab\n") == "ok 1\n"
    expect send("app", "watch abc\n") == "folded ab\nok 1\n"
    announce(["changed ab"])
    expect send("app", "ping\n") == "stale ab\nok 1\n"
    announce(["changed a", "changed abc"])
    expect send("app", "ping\n") == "stale abc\nok 1\n"
  })
}

test "thousands of watches that came in reverse order are folded, ended and listed" {
  with_broker(allowance: 2000, writers: ["writer"], () => {
    requests = List.filled_by(2000, i => "watch k{(1999 - i).zero_pad(4)}\n").join("")
    expect send("app", requests) == List.filled_by(2000, i => "ok {i + 1}\n").join("")
    expect send("app", "watch z\n") == "folded k000\nok 1992\n"
    expect send("app", "unwatch-prefix k1\n") == "ok 992\n"
    announce(["changed k1500", "changed k0999"])
    expect send("app", "ping\n") == "stale k0999\nok 991\n"
    expect send("app", "list-folds\n") == "has-fold k000\nok 991\n"
  })
}

test "a folded watch fires for each name under it, and for no other" {
  with_broker(() => {
    exceed_allowance("app")
    for name in ["user:10", "user:19", "user:10", "user:11"] {
      expect send("writer", "changed {name}\n") == "ok 0\n"
      expect receive("app") == "stale {name}\n"
    }

    expect send("writer", "changed user:20\nchanged cart:3\n") == "ok 0\nok 0\n"
    expect send("app", "ping\n") == "ok 3\n"
  })
}

test "a folded watch ends only when all of its prefix changes" {
  with_broker(() => {
    exceed_allowance("app")
    expect send("writer", "changed-prefix user:10\n") == "ok 0\n"
    expect send("app", "ping\n") == "stale-prefix user:10\nok 3\n"
    expect send("writer", "changed-prefix user:1\n") == "ok 0\n"
    expect send("app", "ping\n") == "stale-prefix user:1\nok 2\n"
  })
}

test "unwatching a name ends its own watch, but not a folded one that others need" {
  with_broker(() => {
    exceed_allowance("app")
    expect send("app", "unwatch cart:1\nunwatch user:10\nunwatch user:1\n") == "ok 2\nok 2\nok 2\n"
    expect send("writer", "changed cart:1\nchanged user:11\n") == "ok 0\nok 0\n"
    expect receive("app") == "stale user:11\n"
  })
}

test "unwatching a prefix undoes a fold" {
  with_broker(() => {
    exceed_allowance("app")
    expect send("app", "unwatch-prefix user:\nwatch user:10\n") == "ok 2\nok 3\n"
    expect send("writer", "changed user:11\nchanged user:10\n") == "ok 0\nok 0\n"
    expect receive("app") == "stale user:10\n"
  })
}

// The lines that list the folds from k`start` up to, but not including, k`end`.
fn fold_lines(start: Int, end: Int) -> Text {
  List.filled_by(end - start, i => "has-fold k{(start + i).zero_pad(3)}\n").join("")
}

test "folds are listed 100 at a time, from strictly after any prefix" {
  with_broker(allowance: 150, () => {
    requests = List.filled_by(150, i => "watch k{i.zero_pad(3)}a\nwatch k{i.zero_pad(3)}b\n")
    expect send("app", requests.join("")).ends_with("folded k149\nok 150\n")
    expect send("app", "list-folds\n") == fold_lines(0, 100) + "ok 150\n"
    expect send("app", "list-folds k099\n") == fold_lines(100, 150) + "ok 150\n"
    expect send("app", "list-folds k1485\n") == "has-fold k149\nok 150\n"
    expect send("app", "list-folds k149\n") == "ok 150\n"
    expect send("other", "list-folds\n") == "ok 0\n"
  })
}

test "a fold of everything is listed with its space, even after an empty prefix" {
  with_broker(allowance: 1, () => {
    expect send("app", "watch a\nwatch b\n") == "ok 1\nfolded \nok 1\n"
    expect send("app", each("list-folds\n", "list-folds \n")) == "has-fold \nok 1\n"
    expect send("app", "list-folds a\n") == "ok 1\n"
  })
}
