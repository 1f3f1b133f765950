// What AUTO does, what it carries on through, and which commands end it. breakdowns.tests has the
// breakdowns that end it.
import ../fixtures { job_of }
import ../plant { Plant }
import ../session { Client, QuickMishap, field, outcome, started }

// **Under way.**

test "STATUS counts down the legs of AUTO" {
  var client = started()
  expect field(client.say("AUTO\nSTATUS"), "legs") == "2"
  expect field(client.say("WAIT 3000\nSTATUS"), "legs") == "1"
  expect field(client.say("WAIT 99999\nSTATUS"), "legs") == "0"
}

test "the plant keeps burning fuel after AUTO has parked the drill" {
  var client = started()
  parked = field(client.say("AUTO\nWAIT 99999\nSTATUS"), "fuel").to_float() else panic("no number")
  later = field(client.say("WAIT 3600\nSTATUS"), "fuel").to_float() else panic("no number")
  expect (later - parked - 548.0).abs() < 0.11
}

test "AUTO carries on through a command that changes nothing" {
  var client = started()
  _ = client.say("AUTO\nWAIT 100\n{each("HEATERS 35", "REEL 101 5", "PLAN", "READY")}")
  expect client.say("WAIT 99999\nREADY").starts_with("OK")
}

test "AUTO carries on through a NEED that repeats the figures" {
  var client = started()
  plan = client.say("AUTO")
  expect client.say("WAIT 100\nNEED 450 10\nWAIT 99999\nREADY") == "OK time={outcome(plan)}"
}

test "AUTO ends as it said through BREAK, a refusal and the loss of idle units" {
  var client = started(plant: Plant { heaters: 20, pumps: 3 })
  plan = client.say("AUTO")
  _ = client.say("WAIT 5\nBREAK heaters 15 100 3000\nBREAK pumps 1 200 99999\nWAIT 999\nWAIT 999")
  expect client.say("HEATERS 21") == "ERR broken working=20"
  expect client.say("PUMPS 4") == "ERR broken working=3"
  expect client.say("WAIT 99999").ends_with("halt=none alarm=repair")
  expect client.say("WAIT 99999\nREADY") == "OK time={outcome(plan)}"
}

test "AUTO isn't refused while it's under way" {
  var client = started(job_of(3, 532, 190), Plant { heaters: 8, pumps: 4 })
  _ = client.say("AUTO\nWAIT 186\nAUTO\nWAIT 186")
  expect client.say(each("PLAN", "AUTO")).starts_with("OK")
}

test "asking again halfway through AUTO doesn't put off the finish" {
  var client = started(job_of(346, 593, 55), Plant { heaters: 5, pumps: 4 })
  first = client.say("AUTO")
  again = client.say("WAIT 223144\n{each("PLAN", "AUTO")}")
  expect outcome(again) == outcome(first)
  expect client.follow(client.say("PLAN")) == "OK time={outcome(first)}"
}

// **Taking over.**

test "REEL takes over from AUTO" {
  var client = started()
  expect client.say("AUTO\nWAIT 100\nREEL 0 10\nWAIT 99999").ends_with("depth=0 halt=arrived")
}

test "STOP, or a change to the plant, ends AUTO and stops the reel" {
  var client = started()
  _ = client.say("AUTO\nWAIT 100\n{each("STOP", "HEATERS 30", "PUMPS 3")}")

  // Look before time passes too, since a weaker plant would soon end AUTO by landing on the ice.
  status = client.say(each("STATUS", "WAIT 100\nSTATUS"))
  expect field(status, "legs") == "0" and field(status, "speed") == "0"
}

test "a new width or deployment ends AUTO and stops its reel, and the next AUTO plans for it" {
  var client = started()
  first = client.say("AUTO")

  // That's before the reel has started, on the way down, in the pause at the bottom, and going up.
  _ = client.say("WAIT {each(0, 100, 2260, 3000)}")
  _ = client.say("NEED {each("500 10", "450 20", "400 10", "450 5")}")
  expect client.gauges("speed legs heaters pumps") == "0 0 35 4"

  second = client.say("AUTO")
  expect outcome(second) != outcome(first)
  expect client.say("WAIT 99999\nREADY") == "OK time={outcome(second)}"
}

// **Saying that it has ended.**

fn under_auto() -> Client {
  var client = started(job_of(200, 450, 24))
  expect client.say("AUTO\nWAIT 3000") == "OK time=3000 depth=133.975 halt=none"
  client
}

test "NEED says when it ends AUTO" {
  var client = under_auto()
  expect client.say("NEED 450 24") == "OK deadline=none"
  expect client.say("NEED 450 23") == "OK deadline=none auto=ended"
  expect client.gauges("speed legs") == "0 0"
  expect client.say("AUTO") == "OK legs=3 parked=8933 deadline=15396 fuel=1359.8"
  expect client.say("WAIT 86400") == "OK time=8933 depth=-1 halt=arrived"
  expect client.say("READY") == "OK time=8933 deadline=15396 fuel=1359.8"
  expect client.say("NEED 450 22") == "OK deadline=18996"
}

test "HEATERS and PUMPS say when they end AUTO, and STOP doesn't" {
  var client = under_auto()
  expect client.say("HEATERS 35") == "OK"
  expect client.say("PUMPS 4") == "OK"
  expect client.say("HEATERS 34") == "OK auto=ended"
  expect client.say("HEATERS 35") == "OK"
  expect client.say("AUTO\nPUMPS 3") == "OK auto=ended"
  expect client.say("AUTO\nSTOP") == "OK"
  expect client.say("REEL 100 50\nHEATERS 20") == "OK"
  expect client.gauges("speed") == "-50"
}

test "only a NEED, HEATERS or PUMPS that ends AUTO has the field `auto`" (
  mishaps: List<QuickMishap>,
) {
  var client = started(job_of(3, 400, 1), Plant { heaters: 25, pumps: 3 })
  _ = client.say("AUTO")
  for mishap in mishaps.first_items(30) {
    was_on = client.gauges("legs") != "0"
    reply = client.say(mishap.line(client.rig()))
    has_ended = was_on and client.gauges("legs") == "0"
    expect reply.contains("auto=")
      == (has_ended and mishap is :need(_, _) | :heaters(_) | :pumps(_))
  }
}
