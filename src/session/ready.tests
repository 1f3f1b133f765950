// When READY declares a hole ready, and what it says.
import ../session { started }

test "READY says what's in the way, and then gives the deadline and the fuel" {
  var client = started()
  expect client.say("READY") == "ERR too_narrow depth=0 width=0"
  expect client.say("REEL 100 25\nWAIT 9999\nREADY") == "ERR drill_not_parked"
  expect client.say("WAIT 30\nREEL -1 200\nWAIT 9999\nREADY")
    == "OK time=4575 deadline=43469 fuel=696.4"
  expect client.say("STATUS").contains(" deadline=43469 ")
  expect client.say("WAIT 86400\nREADY") == "ERR too_narrow depth=0 width=388"
}

test "READY names the first meter that's too narrow" {
  var client = started()
  expect client.say("REEL 40 5\nWAIT 99999\nREEL -1 5\nWAIT 99999\nREADY")
    == "ERR too_narrow depth=41 width=0"
}

test "telling a parked drill to park doesn't keep its hole from being ready" {
  var client = started()
  ready = client.say("AUTO\nWAIT 99999\nREADY")
  expect client.say("REEL -1 200\nSTATUS").contains(" depth=-1 hose=-1 speed=0 ")
  expect client.say("READY") == ready
  expect client.say("WAIT 60").ends_with("depth=-1 halt=arrived")
}
