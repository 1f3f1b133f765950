// Checks the built server for what a simulation can't show: real sockets, speed and memory.
// PROGRAM is the server's path, and PORT is a free port.
import exec
import net
import settings
import unix

// Sends commands, and reads this many lines in reply.
fn ask(client: net.Conn, commands: [Str], lines: Int) -> List<Text> {
  client.add("{commands.join("\n")}\n".bytes)
  receive(client, lines)
}

fn receive(client: net.Conn, lines: Int) -> List<Text> {
  var received = List<u8>()
  while received.count(byte => byte == '\n') < lines {
    received.extend(client.next() else panic("the server closed the connection"))
  }

  received.utf8_lossy().lines().map(line => "{line}")
}

fn check(reply: Str, expected: Str) {
  if reply != expected { panic("got `{reply}`, and not `{expected}`") }
}

fn drill_deepest_holes_at_once(port: net.Port) {
  var clients = List<net.Conn>()
  for _ in 0..50 { clients.push(net.connect("127.0.0.1", port)) }
  for client in clients {
    client.add("HOLE 2800 450 24\nPUMPS 4\nHEATERS 35\nAUTO\nWAIT 8640000\nREADY\n".bytes)
  }

  for client in clients {
    replies = receive(client, 6)
    check(replies[3], "OK legs=56 parked=136226 deadline=143555 fuel=20736.6")
    check(replies[5], "OK time=136226 deadline=143555 fuel=20736.6")
  }

  check(ask(clients[0], ["PROFILE 1"], 2801)[0], "OK lines=2800")
}

// A deep hole needs some least number of heaters, and has a plan with any number above that.
fn plan_deepest_hole_with_each_plant(port: net.Port) {
  client = net.connect("127.0.0.1", port)
  var fewest_heaters = List<Text>()
  for pumps in 1..=4 {
    has_plan = List.filled_by(36, heaters => {
      commands = ["HOLE 2800 450 24", "PUMPS {pumps}", "HEATERS {heaters}", "AUTO"]
      ask(client, commands, 4)[3].starts_with("OK")
    })

    if not has_plan.is_sorted() { panic("with {pumps} pumps, another heater took a plan away") }
    fewest_heaters.push(has_plan.find(true).map(heaters => "{heaters}") else "none")
  }

  check(fewest_heaters.join(" "), "none 14 13 13")
}

// The least and the most that NEED can ask of the deepest hole.
fn change_need_of_deepest_hole(port: net.Port) {
  client = net.connect("127.0.0.1", port)
  _ = ask(client, ["HOLE 2800 450 24", "PUMPS 4", "HEATERS 35", "AUTO", "WAIT 8640000"], 5)
  replies = ask(client, ["NEED 1 1", "NEED 2000 240", "NEED 450 24"], 3)
  check(replies[0], "OK deadline=491786")
  check(replies[1], "OK deadline=none")
  check(replies[2], "OK deadline=143555")
}

// This is the longest wait, and it melts the widest hole that a client can.
fn heat_one_spot_all_season(port: net.Port) {
  client = net.connect("127.0.0.1", port)
  replies =
    ask(client, ["PUMPS 4", "HEATERS 35", "REEL 0 200", "WAIT 5", "WAIT 8639995", "WAIT 1"], 6)
  check(replies[4], "OK time=8640000 depth=0 halt=none")
  check(replies[5], "ERR season_over left=0")
}

// The most breakdowns that a client can have, over the longest time, with the deepest head.
fn break_down_all_season(port: net.Port) {
  client = net.connect("127.0.0.1", port)
  commands = ["HOLE 2800 450 24", "PUMPS 4", "HEATERS 34", "REEL 2800 5", "WAIT 8640000", "ESCAPE"]
  replies = ask(client, commands, 6)
  check(replies[4], "OK time=560200 depth=2800 halt=arrived")
  check(replies[5], "OK by=672406 depth=0.2")

  alarms = List.filled_by(200, index => 680_000 + index * 40_000)
  for pair in alarms.chunks(2) {
    check(ask(client, ["BREAK heaters 1 {pair[0]} {pair[1]}"], 1)[0], "OK")
  }

  var now = 560_200
  for index, time in alarms {
    alarm = if index % 2 == 0 { "breakdown" } else { "repair" }
    reply = ask(client, ["WAIT {8_640_000 - now}"], 1)[0]
    check(reply, "OK time={time} depth=2800 halt=none alarm={alarm}")
    now = time
  }

  check(ask(client, ["ESCAPE"], 1)[0], "ERR trapped depth=2798.2")
}

// The second URL is far longer than the server reads.
fn send_longest_http_requests(port: net.Port) {
  for size in [7986, 1 << 20] {
    client = net.connect("127.0.0.1", port)
    client.add("STOP /{"a".repeat(size - 1)} HTTP/1.1\r\nHost: drill\r\n\r\nPUMPS 1\n".bytes)
    if client.next() is not none { panic("an HTTP request got a reply") }
  }
}

// A scene can't shut just one side of a connection.
fn send_lines_that_get_no_reply(port: net.Port) {
  client = net.connect("127.0.0.1", port)
  client.add(" \t\nPUMPS 1\nSTATUS".bytes)
  Net.shutdown(client)

  var received = List<u8>()
  while client.next() is some(bytes) { received.extend(bytes) }
  check(received.utf8_lossy(), "OK\n")
}

fn main() {
  program = Env.get("PROGRAM") else panic("PROGRAM isn't set")
  port = settings.port("PORT") else panic("PORT isn't set")
  command = exec.any_program(program, ["--listen", "127.0.0.1:{port}"])
  :started(server) = exec.start(command, exec.Start { output: :pipe, error: :inherit })
    else panic("the server didn't start")
  if Exec.stream(server, :output)?.next() is none { panic("the server didn't start") }

  :started(second) = exec.start(command, exec.Start {}) else panic("the second server didn't start")
  if Exec.wait(second) is not :exited(1) {
    panic("a server whose port is taken should exit with 1")
  }

  drill_deepest_holes_at_once(port)
  plan_deepest_hole_with_each_plant(port)
  change_need_of_deepest_hole(port)
  heat_one_spot_all_season(port)
  break_down_all_season(port)
  send_longest_http_requests(port)
  send_lines_that_get_no_reply(port)

  // On Windows, :term is a kill.
  stopped = exec.stop(server, :term, 10s)
  if stopped is not :exited(0) and Process.system() is not :windows {
    panic("the server didn't stop cleanly")
  }
}
