// These tests run the real main on a simulated network and clock.
import tasks
import server/scenarios { checkpoint, send_sigterm, write_bytes }

fn with_server(scenario: fn()) {
  scenarios.run(main, settings: ["--listen", "127.0.0.1:8090"], scenario)
}

// Sends text on the named connection, which stays open, and returns what arrives within a second.
fn send(connection: Str, text: Str) -> Text {
  write_bytes(connection, text, 1s).bytes().utf8_lossy()
}

test "commands are answered in order, and blank lines are skipped" with scenarios {
  with_server(() => {
    expect send("a", "PUMPS 4\r\n\nHEATERS 35\n") == "OK\nOK\n"
    expect send("a", "STATUS\n").contains("heaters=35 pumps=4 flow=760 supply=82.5")
  })
}

test "a bad argument keeps the connection, and an unknown command closes it" with scenarios {
  with_server(() => {
    expect send("a", "PUMPS 9\nPUMPS 1\n") == "ERR usage PUMPS count(0..4)\nOK\n"

    reply = write_bytes("a", "DIG\nSTATUS\n", 1s)
    expect reply.bytes() == "ERR unknown_command\n"
    expect reply.is_closed()
  })
}

test "a line that's too long closes the connection" with scenarios {
  with_server(() => {
    reply = write_bytes("a", "PUMPS {"0".repeat(300)}\n", 1s)
    expect reply.bytes() == "ERR line_too_long\n"
    expect reply.is_closed()
  })
}

test "clients that act at once each have their own drill" with scenarios {
  with_server(() => {
    replies = simulate(only: [], () => tasks.map_index(3, i => {
      _ = send("client-{i}", "PUMPS {i}\nWAIT {1000 + i}\n")
      send("client-{i}", "STATUS\n")
    }))

    for i, reply in replies {
      expect reply.contains("time={1000 + i} ") and reply.contains("pumps={i} ")
    }
  })
}

test "a shutdown doesn't wait for an idle client" with scenarios {
  with_server(() => {
    expect send("a", "PUMPS 1\n") == "OK\n"
    since = checkpoint()
    send_sigterm()
    expect since.exit_codes() == [0]
    elapsed_ms = checkpoint().at - since.at
    expect elapsed_ms < 1000
  })
}

test "a client lands on the ice, and then follows a plan to a ready hole" with scenarios {
  with_server(() => {
    expect send("a", "HOLE 200 450 24\nPUMPS 4\nHEATERS 35\n") == "OK\nOK\nOK\n"
    expect send("a", "REEL 200 100\nWAIT 600\n") == "OK\nOK time=11 depth=0 halt=resting\n"
    expect send("a", "PLAN\n").lines() == [
      "OK lines=5 parked=9139 deadline=15145 fuel=1391.2",
      "wait=0 to=0 speed=200",
      "wait=11 to=100 speed=45",
      "wait=0 to=200 speed=45",
      "wait=44 to=100 speed=42",
      "wait=0 to=-1 speed=45",
    ]
    expect send("a", "AUTO\nWAIT 86400\nREADY\n").lines() == [
      "OK legs=5 parked=9139 deadline=15145 fuel=1391.2",
      "OK time=9139 depth=-1 halt=arrived",
      "OK time=9139 deadline=15145 fuel=1391.2",
    ]
  })
}
