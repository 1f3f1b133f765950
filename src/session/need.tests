// Changing the width and hours with NEED. auto.tests has what that does to AUTO.
import ../fixtures { full_power, job_of }
import ../rig
import ../session { Client, QuickMishap, started, switch_on }

fn finished_hole() -> Client {
  var client = started(job_of(200, 450, 24))
  expect client.say("AUTO") == "OK legs=4 parked=9138 deadline=15629 fuel=1391.0"
  expect client.say("WAIT 86400") == "OK time=9138 depth=-1 halt=arrived"
  client
}

test "NEED moves the deadline both ways, and AUTO reams the hole for a longer deployment" {
  var client = finished_hole()
  expect client.say("NEED 450 25") == "OK deadline=12029"
  expect client.say("READY") == "OK time=9138 deadline=12029 fuel=1391.0"
  expect client.say("NEED 450 30") == "OK deadline=none"
  expect client.say("READY") == "ERR too_narrow depth=0 width=425"
  expect client.say("NEED 450 24") == "OK deadline=15629"

  expect client.say("NEED 450 30") == "OK deadline=none"
  expect client.say("AUTO") == "OK legs=4 parked=11148 deadline=19972 fuel=1697.0"
  expect client.say("WAIT 86400") == "OK time=11148 depth=-1 halt=arrived"
  expect client.say("READY") == "OK time=11148 deadline=19972 fuel=1697.0"
}

test "a slimmer string saves a late hole" {
  var client = finished_hole()
  expect client.say("HEATERS 0\nPUMPS 0\nWAIT 10862") == "OK time=20000 depth=-1 halt=none"
  expect client.say("READY") == "ERR too_narrow depth=0 width=449"
  expect client.say("need 420 24") == "OK deadline=29049"
  expect client.gauges("deadline") == "29049"
  expect client.say("READY") == "OK time=20000 deadline=29049 fuel=1391.0"
}

test "NEED leaves a REEL, the plant, a breakdown and the escape time as they were" {
  var client = started(job_of(200, 450, 24))
  _ = client.say("BREAK reel 1 2000 3000\nREEL 200 40")
  expect client.say("WAIT 1000") == "OK time=1000 depth=39 halt=none"
  expect client.say("ESCAPE") == "OK by=34458 depth=38.2"
  expect client.say("NEED 600 48") == "OK deadline=none"
  expect client.say("ESCAPE") == "OK by=34458 depth=38.2"
  expect client.say("WAIT 5000") == "OK time=2000 depth=79 halt=broken alarm=breakdown"
  expect client.say("NEED 500 30") == "OK deadline=none"
  expect client.say("WAIT 5000") == "OK time=3000 depth=79 halt=none alarm=repair"
  expect client.gauges("heaters pumps fuel") == "35 4 456.7"
}

test "NEED before drilling gives the plan that HOLE would" {
  var client = started(rig.default_job)
  expect client.say("NEED 450 30") == "OK deadline=none"
  plan = client.say("AUTO")
  expect plan == "OK legs=50 parked=135886 deadline=144239 fuel=20684.9"
  expect client.say("HOLE 2450 450 30\n{switch_on(full_power)}\nAUTO") == plan
}

// The twin is never sent NEED. It's worked by hand, since AUTO would drill the two differently.
test "after NEED, a session is just as if HOLE had given the figures" (
  mishaps: List<QuickMishap>,
  width: u16,
  hours: u8,
) {
  (millimeters, deployment) = (Int(width) % 2000 + 1, Int(hours) % 240 + 1)
  var client = started(job_of(4, 400, 1)), twin = started(job_of(4, millimeters, deployment))
  drilling = "REEL 4 5\nWAIT 9999\nREEL -1 5\nWAIT 9999"
  _ = client.say(drilling)
  _ = twin.say(drilling)

  for mishap in mishaps.first_items(30).filter(mishap => mishap is not :auto) {
    line = mishap.line(client.rig())
    reply = client.say(line)
    if mishap is not :need(_, _) { expect reply == twin.say(line) }
  }

  expect client.say("NEED {millimeters} {deployment}") == "OK deadline={twin.gauges("deadline")}"
  expect client.say("READY") == twin.say("READY")
  expect client == twin
}
