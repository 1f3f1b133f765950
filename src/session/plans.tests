// The legs that PLAN prints, and what comes of following them.
import ../fixtures { job_of }
import ../plant { Heaters }
import ../rig
import ../session { Client, Mishap, field, outcome, started }

// **Following a plan.**

test "sending a plan's legs by hand does just what AUTO does, and what both promised" {
  var by_hand = started(), automatic = started()
  plan = by_hand.say("PLAN")
  expect by_hand == started()
  expect field(plan, "lines") == "2"

  expect by_hand.follow(plan) == "OK time={outcome(plan)}"
  expect automatic.say("AUTO") == "OK legs=2 parked={outcome(plan)}"
  expect automatic.say("WAIT 99999").ends_with("depth=-1 halt=arrived")
  expect automatic == by_hand
}

test "there's no plan while the plant is off" {
  var client = Client.new()
  expect client.say(each("PLAN", "AUTO")) == "ERR no_plan"
}

test "a plan first takes up any slack, to the millimeter" {
  var client = started()
  _ = client.say("REEL 4.321 25\nWAIT 9999\nHEATERS 0\nWAIT 200000")
  plan = client.say("REEL {each("4.322", "9")} 10\nWAIT 99\nHEATERS 35\nPLAN")
  expect plan.lines()[1] == "wait=0 to=4.321 speed=200"
  expect client.follow(plan) == "OK time={outcome(plan)}"
}

test "a plan takes up a resting head's slack, at every second around the deadline" {
  var client = started(job_of(20, 100, 1))
  _ = client.say("AUTO\nWAIT 99999\nHEATERS 0\nWAIT 119300")
  expect client.say("REEL 5 200\nWAIT 99") == "OK time=119878 depth=0 halt=resting"
  plan = client.say("WAIT {each(170..200)}\nHEATERS 35\nPLAN")
  expect plan.lines().get(1) == "wait=0 to=0 speed=200"
  expect client.follow(plan) == "OK time={outcome(plan)}"
}

// These leave the pumps, the reel and the job as they were, so three heaters will always do.
type DrillingMishap = Mishap where it is :heaters(_) | :reel(_, _) | :wait(_) | :linger(_) | :auto

test "the legs that PLAN prints finish the hole, whatever was done before" (
  mishaps: List<DrillingMishap>,
  heaters: Heaters,
) {
  var client = started(job_of(12, 450, 10))
  for mishap in mishaps.first_items(12) { _ = client.say(mishap.line(client.rig())) }

  plan = client.say("HEATERS {heaters}\nPLAN")
  if plan == "ERR no_plan" {
    expect heaters < 3
    return
  }

  expect client.follow(plan) == "OK time={outcome(plan)}"
}

// **Lifting the drill straight out.**

// The first has less width to spare than a plan aims for, and the second barely fits the head.
test "a drill that only has to be lifted out has a plan, even with the heaters off" {
  (job, speed, delay, ready) = each(
    (job_of(100, 450, 10), 25, 36_000, "OK time=40605 deadline=42200 fuel=1110.8"),
    (job_of(100, 200, 1), 40, 68_000, "OK time=71090 deadline=115171 fuel=1306.9"),
  )

  var client = started(job)
  _ = client.say("REEL 100 {speed}\nWAIT 9999\nWAIT 60")
  plan = client.say("HEATERS 0\nWAIT {delay}\nPLAN")
  expect plan.lines()[1..] == ["wait=0 to=-1 speed=200"]
  expect client.follow(plan) == ready
}

// The default hole, when all but 7 heaters have just failed on the way up.
fn weakened(time: Int, depth: Str) -> Client {
  var client = started(rig.default_job)
  expect client.say("BREAK heaters 28 {time} 3000000\nAUTO\nWAIT 86400")
    == "OK time={time} depth={depth} halt=broken alarm=breakdown"
  client
}

test "a weak plant lifts the drill out in 3 hours, and doesn't spend 19 days on a margin" {
  var client = weakened(71_000, "2271.842")
  expect client.say("NEED 320 12") == "OK deadline=76942"
  expect client.say("AUTO") == "OK legs=1 parked=82365 deadline=84411 fuel=11275.0"
  expect client.say("WAIT 86400") == "OK time=82365 depth=-1 halt=arrived"
  expect client.say("READY") == "OK time=82365 deadline=84411 fuel=11275.0"
}

test "a margin is worth 2 hours more than the lift, but not 60" {
  var client = weakened(76_000, "1949.24")
  expect client.say("NEED 269 18\nPLAN").lines()[0]
    == "OK lines=20 parked=92004 deadline=96976 fuel=12226.8"

  expect client.say("NEED 270 18") == "OK deadline=80357"
  plan = client.say("PLAN")
  expect plan == "OK lines=1 parked=85752 deadline=88321 fuel=11969.8\nwait=0 to=-1 speed=200"
  expect client.follow(plan) == "OK time={outcome(plan)}"
}

test "a margin is worth exactly 8 hours more than the lift, and not a second more" {
  (depth, parked) = each(("86.717", 5224 + 8 * 3600), ("86.718", 5224))
  var client = started(job_of(87, 506, 2))
  _ = client.say("REEL {depth} 38\nWAIT 9999\nWAIT 60")
  expect field(client.say("PUMPS 3\nHEATERS 1\nWAIT 2416\nPLAN"), "parked") == "{parked}"
  expect client.say("REEL -1 200\nWAIT 9999\nREADY").starts_with("OK time=5224 ")
}

// **A hole that is freezing shut.**

// Expects a plan that parks by that second, and that ends as it says by hand and under AUTO.
fn Client.expect_to_finish(edit self, by: Int) {
  plan = @say("PLAN")
  expect plan.starts_with("OK")
  expect field(plan, "parked").to_int() is some(parked) and parked <= by

  var automatic = copy self
  expect automatic.say("AUTO\nWAIT 86400\nREADY") == "OK time={outcome(plan)}"
  expect @follow(plan) == "OK time={outcome(plan)}"
}

test "a deep hole has a plan at the second when a meter shuts just ahead of the nozzle" {
  var client = started(job_of(2450, 300, 24))
  expect client.say("AUTO\nWAIT 86400") == "OK time=80581 depth=-1 halt=arrived"
  expect client.say("WAIT 252610") == "OK time=333191 depth=-1 halt=none"
  client.expect_to_finish(by: 405_000)
}

test "a shallow hole doesn't get a crawl at the second when a meter shuts just ahead of the nozzle" {
  (job, delay, time, by) = each(
    (job_of(20, 450, 24), 327_183, 328_150, 329_250),
    (job_of(5, 300, 24), 241_999, 242_200, 242_450),
  )

  var client = started(job)
  expect client.say("AUTO\nWAIT 86400\nWAIT {delay}") == "OK time={time} depth=-1 halt=none"
  client.expect_to_finish(by)
}

test "a trapped head has a plan when a meter above it would shut while it melts itself free" {
  var client = started(job_of(8, 300, 24))
  _ = client.say("AUTO\nWAIT 9999\nHEATERS 0\nREEL 8 200\nWAIT 99")
  _ = client.say("WAIT 241778\nHEATERS 35")
  client.expect_to_finish(by: client.rig().now + 300)
}
