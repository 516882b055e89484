// Scenes of starting and stopping the broker.
import server/scenarios {
  checkpoint, connect_to, run_command, send_sigterm, start_command, wait, write_bytes,
}
import ./scenes {
  at_each_address, block_writes_to_app, flags, receive, send, with_broker, writers_port,
}

with scenarios

// For a test that has to see the process itself.
fn start_broker(words: [Text]) -> scenarios.HostProcess {
  server = start_command(words.join(" "))
  wait(100ms)
  server
}

test "the broker prints each address once it's ready" {
  scenarios.run(main, autostart: false, () => {
    alone = start_broker(["--listen", "127.0.0.1:7072"])
    both = start_broker(flags(has_writers: true))
    wait(1s)
    expect alone.stdout() == "listening on 127.0.0.1:7072\n"
    expect both.stdout().lines().sorted()
      == ["listening on 127.0.0.1:{scenarios.port}", "writers on 127.0.0.1:{writers_port}"]
  })
}

test "an allowance is from 1 to 100,000" {
  scenarios.run(main, autostart: false, () => {
    (allowance, exit_code) = each((0, 2), (1, none), (100_000, none), (100_001, 2))
    server = start_broker(flags(allowance))
    expect server.wait_for_exit(1s) == exit_code
  })
}

test "a broker that can't listen exits with 1" {
  with_broker(() => { expect run_command(flags().join(" ")).exit_code == 1 })
}

test "a broker that can't listen at one of its two addresses exits with 1" {
  with_broker(() => {
    (taken, free) = (scenarios.port, writers_port)
    (listen, writers) = each((free, taken), (taken, free), (free, free))
    expect run_command("--listen 127.0.0.1:{listen} --writers 127.0.0.1:{writers}").exit_code == 1
  })
}

test "a shutdown tells an idle client, and doesn't wait for it" {
  with_broker(writers: at_each_address(["app"]), () => {
    expect send("app", "ping\n") == "ok 0\n"
    since = checkpoint()
    send_sigterm()
    expect since.exit_codes() == [0]
    elapsed_ms = checkpoint().at - since.at
    expect elapsed_ms < 1000
    expect receive("app") == "bye shutdown\n"
  })
}

test "no request gets ok during a shutdown, whatever holds it up" {
  scenarios.run(main, autostart: false, () => {
    server = start_broker(flags(has_writers: true))
    connect_to("late", each(scenarios.port, writers_port))
    (start, rest) = each(
      ("", "ping\n"),
      ("", "watch a\n"),
      ("", "changed a\nchanged-prefix\n"),
      ("chan", "ged a\n"),
    )
    expect send("late", "ping\n{start}") == "ok 0\n"
    if each(false, true) { expect send("slow", "pi") == "" } else { _ = block_writes_to_app() }

    server.signal(each(:term, :int))
    wait(each(1ms, 3s))
    reply = write_bytes("late", rest, 1s)
    expect reply.bytes() == "bye shutdown\n"
    expect reply.is_closed()
    expect server.wait_for_exit(4s) == 0
  })
}

test "a change that's sent to the old broker in a restart is refused, and heard once it's resent" {
  scenarios.run(main, autostart: false, () => {
    old_broker = start_broker(flags(has_writers: true))
    connect_to("writer", writers_port)
    expect send("writer", "ping\n") == "ok 0\n"
    expect send("app", "watch user:2\n") == "ok 1\n"
    expect send("slow", "ping\npi") == "ok 0\n"
    old_broker.signal(:term)
    wait(1s)

    _ = start_broker(flags(has_writers: true))
    expect send("new app", "watch user:1\n") == "ok 1\n"
    expect send("writer", "changed user:1\n") == "bye shutdown\n"
    expect send("app", "ping\n") == "bye shutdown\n"

    connect_to("new writer", writers_port)
    expect send("new writer", "changed user:1\n") == "ok 0\n"
    expect receive("new app") == "stale user:1\n"
    expect old_broker.wait_for_exit(4s) == 0
  })
}
