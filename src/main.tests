// These tests run the real main on a simulated network and clock. So do other_protocols.tests and
// readme.tests, which use the helpers here.
import tasks
import server/scenarios { checkpoint, close, run_command, send_sigterm, wait, write_bytes }
import ./fixtures { full_power }
import ./protocol
import ./session { Session, switch_on }

pub fn with_server(scenario: fn()) {
  scenarios.run(main, settings: ["--listen", "127.0.0.1:8090"], scenario)
}

// What a client has heard, and whether the server has then left its connection open.
pub type Heard = open(Text) | closed(Text)

// Sends text or bytes on the named connection, and waits for the replies. To only listen, send "".
pub fn send(connection: Str, bytes: [u8], patience: Duration = 1s) -> Heard {
  heard_in(write_bytes(connection, bytes, patience))
}

pub fn heard_in(reply: scenarios.Reply, earlier: Str = "") -> Heard {
  text = "{earlier}{reply.bytes().utf8_lossy()}"
  if reply.is_closed() { :closed(text) } else { :open(text) }
}

// The reply to STATUS, on a connection that has to stay open.
pub fn status(connection: Str) -> Text {
  :open(reply) = send(connection, "STATUS\n") else panic("the server closed the connection")
  reply
}

// **Lines.**

test "commands are answered in order, and blank lines are skipped" with scenarios {
  with_server(() => {
    expect send("a", "PUMPS 4\r\n\nHEATERS 35\n") == :open("OK\nOK\n")
    expect status("a").contains("heaters=35 pumps=4 flow=760 supply=82.5")
  })
}

test "a line that's too long closes the connection" with scenarios {
  with_server(() => {
    expect send("a", "PUMPS {"0".repeat(250)}\n") == :open("OK\n")
    expect send("a", "PUMPS {"0".repeat(each(251, 300))}\n") == :closed("ERR line_too_long\n")
  })
}

// **Bad arguments.**

test "a bad argument keeps the connection" with scenarios {
  with_server(() => {
    expect send("a", "PUMPS 9\nPUMPS 1\n") == :open("ERR usage PUMPS count(0..4)\nOK\n")
    expect send("a", "PUMPS 9\n") == :open("ERR usage PUMPS count(0..4)\n")
    expect status("a").contains(" pumps=1 ")
  })
}

test "an argument that isn't UTF-8 is just a bad argument" with scenarios {
  with_server(() => {
    expect send("a", "PUMPS 3\n") == :open("OK\n")

    // This is a no-break space in Latin-1.
    line = concat(["REEL 1".bytes, [u8(0xa0)], "000 20\n".bytes])
    expect send("a", line) == :open("ERR usage REEL meters(-1..2800) mm/s(1..200)\n")
    expect status("a").contains(" pumps=3 ")
  })
}

test "a NEED with bad arguments changes nothing, and HOLE sets the figures afresh" with scenarios {
  with_server(() => {
    start = "HOLE 200 450 24\n{switch_on(full_power)}\nAUTO\n"
    started = "OK\nOK\nOK\nOK legs=4 parked=9138 deadline=15629 fuel=1391.0\n"
    expect send("a", start) == :open(started)
    expect send("a", "WAIT 86400\n") == :open("OK time=9138 depth=-1 halt=arrived\n")

    for arguments in ["", " 450", " 200 450 24", " 0 24", " 2001 24", " 450 0", " 450 241"] {
      expect send("a", "NEED{arguments}\n") == :open("ERR usage NEED mm(1..2000) hours(1..240)\n")
    }

    expect send("a", "READY\n") == :open("OK time=9138 deadline=15629 fuel=1391.0\n")
    expect send("a", "NEED 2000 240\n") == :open("OK deadline=none\n")
    expect send("a", start) == :open(started)
  })
}

// **Unknown commands.**

test "a typing slip doesn't lose the hole" with scenarios {
  with_server(() => {
    _ = send("a", "HOLE 200 450 24\n{switch_on(full_power)}\nAUTO\nWAIT 3000\n")
    expect send("a", "WIAT 86400\n") == :open("ERR unknown_command\n")
    expect send("a", "WAIT 86400\n") == :open("OK time=9138 depth=-1 halt=arrived\n")
    expect send("a", "REDY\n") == :open("ERR unknown_command\n")
    expect send("a", "READY\n") == :open("OK time=9138 deadline=15629 fuel=1391.0\n")
  })
}

test "an unknown command closes a connection that has had no OK" with scenarios {
  with_server(() => {
    expect send("a", "PUMPS 1\n") == :open("OK\n")  // Another client's doesn't count.
    expect send("b", "PUMPS 9\n") == :open("ERR usage PUMPS count(0..4)\n")

    expect send("b", "REDY\nSTATUS\n") == :closed("ERR unknown_command\n")
  })
}

// Lines that get OK, that are refused, that have bad arguments, and that aren't commands.
table Line | text: Str {
  hole     | "HOLE 2 450 1"
  pumps    | "PUMPS 4"
  heaters  | "HEATERS 35"
  auto     | "AUTO"
  wait     | "WAIT 20"
  ready    | "READY"
  too_deep | "REEL 2800 1"
  too_many | "PUMPS 9"
  slip     | "STAUTS"
  request  | "GET / HTTP/1.1"
}

type Lines = List<Line> where it.size <= 12

test "once a line has got OK, no unknown command closes the connection or changes the drill" (
  lines: Lines,
  noise: List<u8>,
) with scenarios {
  with_server(() => {
    // This session is only given the commands.
    var model = Session.new(), has_had_ok = false
    for index, line in lines {
      heard = send("a", "{line.text}\n")
      if index == 0 and line is :request {
        expect heard == :closed("")
        return
      }

      expected = model.answer(protocol.parse(line.text)) catch e { "ERR {e.reply()}" }
      if expected == "ERR unknown_command" and not has_had_ok {
        expect heard == :closed("{expected}\n")
        return
      }

      expect heard == :open("{expected}\n")
      if expected.starts_with("OK") { has_had_ok = true }
    }

    expected_status = "{model.answer(:status)}\n"
    expect status("a") == expected_status

    unknown = concat(["?".bytes, noise.first_items(255).filter(byte => byte != '\n'), "\n".bytes])
    expect send("a", unknown) == :open("ERR unknown_command\n")
    expect status("a") == expected_status
  })
}

// **Timeouts.**

test "a silent client keeps its drill for an hour, and no longer" with scenarios {
  with_server(() => {
    expect send("a", "PUMPS 3\n") == :open("OK\n")
    for _ in 0..2 {  // Each command starts the hour again.
      wait(59m)
      expect status("a").contains(" pumps=3 ")
    }

    wait(61m)
    expect send("a", "") == :closed("")
  })
}

test "a client may take an hour over its first command, and no longer" with scenarios {
  with_server(() => {
    expect send("a", "") == :open("")
    (delay, heard) = each((59m, Heard.open("")), (61m, Heard.closed("")))
    wait(delay)
    expect send("a", "") == heard
  })
}

test "a client may pause for a minute in the middle of a line, and no longer" with scenarios {
  with_server(() => {
    expect send("a", "PUM") == :open("")
    wait(55s)
    expect send("a", "PS 3\nPUM") == :open("OK\n")
    wait(65s)
    expect send("a", "") == :closed("")
  })
}

test "a client may pause for a minute in its first line, and no longer" with scenarios {
  with_server(() => {
    expect send("a", "PUM") == :open("")
    (delay, heard) = each((55s, Heard.open("")), (65s, Heard.closed("")))
    wait(delay)
    expect send("a", "") == heard
  })
}

// **Several clients.**

test "clients that act at once each have their own drill" with scenarios {
  with_server(() => {
    replies = simulate(only: [], () => tasks.map_index(3, i => {
      _ = send("client-{i}", "PUMPS {i}\nWAIT {1000 + i}\n")
      status("client-{i}")
    }))

    for i, reply in replies {
      expect reply.contains("time={1000 + i} ") and reply.contains("pumps={i} ")
    }
  })
}

test "clients that drill, plan and hang up at once each get the replies they'd get alone"
    with scenarios {
  scripts = [
    "HOLE 20 450 10\n{switch_on(full_power)}\nAUTO\nWAIT 9999\nREADY",
    "HOLE 10 600 24\nPUMPS 2\nHEATERS 9\nREEL 10 200\nWAIT 700\nPLAN\nSTATUS",
    "HOLE 5 300 1\nREEL 6 1\nWAIT 800\nAUTO\nSTOP\nPROFILE 2",
    "HOLE 9 450 10\n{switch_on(full_power)}\nBREAK reel 1 99 900\nAUTO\nWAIT 9999\nESCAPE\nPLAN",
  ]

  with_server(() => simulate(only: [], () => {
    _ = tasks.map_index(scripts.size, i => {
      var alone = Session.new()
      for line in scripts[i].lines() {
        expect send("client-{i}", "{line}\n") == :open("{alone.answer(protocol.parse(line))}\n")
      }

      close("client-{i}")
    })

    var fresh = Session.new()
    expect status("newcomer") == "{fresh.answer(:status)}\n"
  }))
}

test "clients that send NEED at once each go by their own figures" with scenarios {
  with_server(() => {
    replies = simulate(only: [], () => tasks.map_index(2, i => {
      _ = send(
        "client-{i}",
        "HOLE 1 450 24\n{switch_on(full_power)}\nREEL 0 200\nWAIT 5\nWAIT 60\n",
      )
      _ = send("client-{i}", "NEED {[100, 2000][i]} 1\n")
      status("client-{i}")
    }))

    expect replies.map(reply => reply.contains(" deadline=none ")) == [false, true]
  })
}

fn serve_two_clients() -> u8 {
  has_listened = listener.serve(
    "127.0.0.1",
    8090,
    listener.Options { ..talk.options, max_connections: 2 },
    _ => {},
    connection => talk.handle_connection(edit connection),
    talk.send_goodbye,
  )
  if has_listened { 0 } else { 1 }
}

test "a full server turns a newcomer away, and takes no idle client's drill" with scenarios {
  scenarios.run(serve_two_clients, () => {
    for name in ["a", "b"] { expect send(name, "PUMPS 3\n") == :open("OK\n") }
    wait(5m)

    expect send("c", "STATUS\n", patience: 10s) == :closed("ERR full\n")
    for name in ["a", "b"] { expect status(name).contains(" pumps=3 ") }
  })
}

// **Starting and stopping.**

test "a bad option is explained on standard error, and the exit code is 2" with scenarios {
  scenarios.run(main, autostart: false, () => {
    (options, reason) = each(
      ("", "--listen is needed"),
      ("--listen nonsense", "--listen has to be HOST:PORT"),
      ("--bogus", "unknown option --bogus"),
    )

    ended = run_command(options)
    expect ended.exit_code == 2 and ended.stdout == "" and ended.stderr.contains(reason)
  })
}

test "a shutdown doesn't wait for an idle client" with scenarios {
  with_server(() => {
    expect send("a", "PUMPS 1\n") == :open("OK\n")
    since = checkpoint()
    send_sigterm()
    expect since.exit_codes() == [0]
    elapsed_ms = checkpoint().at - since.at
    expect elapsed_ms < 1000
  })
}
