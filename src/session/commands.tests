// Working the drill by hand, with HOLE, HEATERS, PUMPS, REEL and WAIT, and what's refused.
import ../protocol { Command }
import ../session { Client, field, started }

test "a new hole starts everything again, and ends a REEL or AUTO" {
  var client = started(), fresh = Client.new()
  expect client.say("{each("REEL 50 25", "AUTO")}\nWAIT 100\nHOLE 2450 450 24") == "OK"
  expect client == fresh
}

test "a wait ends as soon as the reel halts" {
  var client = started()
  expect client.say("REEL 4 25\nWAIT 9999") == "OK time=200 depth=4 halt=arrived"
  expect client.say("HEATERS 0\nREEL 100 100\nWAIT 9999") == "OK time=211 depth=5 halt=resting"
  expect client.say("STATUS").contains("hose=5.1 speed=0 tension=4048 hanging=5048")
  expect client.say("REEL 100 1") == "ERR resting"
  expect client.say("WAIT 200000\nREEL -1 100\nWAIT 60\nSTATUS").contains("depth=5 hose=5 speed=0")
  expect client.say("REEL -1 100\nWAIT 60").ends_with("depth=5 halt=narrow")
}

test "a change to the plant leaves a reel that the client started turning" {
  var client = started()
  _ = client.say(each("STOP", "AUTO\nWAIT 100"))
  _ = client.say("REEL 20 10\nWAIT 100\n{each("HEATERS 30", "PUMPS 3")}")
  expect field(client.say("STATUS"), "speed") == "10"
  expect client.say("WAIT 99999").ends_with("depth=20 halt=arrived")
}

test "the hole's bottom and the season's end are limits" {
  var client = started()
  expect client.say("REEL 100.001 10") == "ERR below_bottom"
  expect client.say("WAIT 1\nWAIT 8640000") == "ERR season_over left=8639999"
}

test "no commands make a session panic, and a refused one changes nothing" (
  commands: List<Command>,
) {
  var client = started()
  for command in commands.first_items(12) {
    before = copy client
    if client.send(command).starts_with("ERR") { expect client == before }
  }
}
