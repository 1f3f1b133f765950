// When READY declares a hole ready, and what it says.
import ../fixtures { job_of }
import ../session { started }

test "READY says what's in the way, and then gives the deadline and the fuel" {
  var client = started()
  expect client.say("READY") == "ERR too_narrow depth=0 width=0"
  expect client.say("REEL 100 25\nWAIT 9999\nREADY") == "ERR drill_not_parked"
  expect client.say("WAIT 30\nREEL -1 200\nWAIT 9999\nREADY")
    == "OK time=4575 deadline=43469 fuel=696.4"
  expect client.say("STATUS").contains(" deadline=43469 ")
  expect client.say("WAIT 86400\nREADY") == "ERR too_narrow depth=0 width=388"
}

test "a hole is ready at its deadline's last second, with no legs to plan, and not a second later" {
  var client = started(job_of(200, 450, 24))
  expect client.say("AUTO\nWAIT 86400\nHEATERS 0\nPUMPS 0\nWAIT 6491")
    == "OK time=15629 depth=-1 halt=none"
  expect client.say("READY") == "OK time=15629 deadline=15629 fuel=1391.0"
  expect client.say("PLAN") == "OK lines=0 parked=15629 deadline=15629 fuel=1391.0"
  expect client.say("WAIT 1\nREADY") == "ERR too_narrow depth=199 width=449"
}

test "READY names the first meter that's too narrow" {
  var client = started()
  expect client.say("REEL 40 5\nWAIT 99999\nREEL -1 5\nWAIT 99999\nREADY")
    == "ERR too_narrow depth=41 width=0"
}

test "telling a parked drill to park doesn't keep its hole from being ready" {
  var client = started()
  ready = client.say("AUTO\nWAIT 99999\nREADY")
  expect client.say("REEL -1 200\nSTATUS").contains(" depth=-1 hose=-1 speed=0 ")
  expect client.say("READY") == ready
  expect client.say("WAIT 60").ends_with("depth=-1 halt=arrived")
}
