import math { pi }
import ./fixtures { full_power, hour, job_of, reel_to, running_rig }
import ./units { tower }

test "a drill at a moderate speed reaches the bottom, and a fast one lands on the ice" {
  var steady = running_rig(job_of(100)), hasty = running_rig(job_of(100))
  expect reel_to(edit steady, 100_000, 30) == :arrived
  expect steady.now == 3367
  expect reel_to(edit hasty, 100_000, 100) == :resting
  expect hasty.hoist.head == 0
}

test "the heat from the nozzle is what melts the hole, less a little that refreezes" {
  var rig = running_rig(job_of(100))
  _ = reel_to(edit rig, 52_000, 25)
  width = F64(rig.hole.sections[50].width(rig.now)) / 1e6
  joules = pi / 4.0 * width * width * 917.0 * (334_000.0 + 2000.0 * 51.0)
  expect 0.96 < joules / (4_375_000.0 * 40.0) < 1.0
}

test "fuel burns for as long as the plant runs" {
  var rig = running_rig(job_of(100))
  _ = run(edit rig, 2 * hour)
  rig.plant = Plant {}
  _ = run(edit rig, hour)
  expect rig.fuel_liters.to_fixed(1) == "1096.0"
}

test "a drill that's left without heat is trapped, and can melt its way out" {
  var rig = running_rig(job_of(20))
  _ = reel_to(edit rig, 20_000, 30)
  rig.plant = Plant {}
  _ = run(edit rig, 48 * hour)
  expect reel_to(edit rig, tower, 200) == :narrow
  expect rig.hoist.head == 20_000

  rig.plant = full_power
  _ = run(edit rig, 60)
  expect reel_to(edit rig, tower, 30) == :arrived
}

test "a resting head melts the ice around itself, and not around the end of the slack hose" {
  var rig = running_rig(job_of(20))
  expect reel_to(edit rig, 20_000, 200) == :resting
  expect rig.hoist.head == 0 and rig.hoist.hose > 0
  _ = rig.tick()
  expect rig.hole.sections[0].width(rig.now) > 0 and rig.hole.sections[1].width(rig.now) == 0
}

test "the water cools down to a resting head, and not down to the end of the slack hose" {
  var rig = running_rig(job_of(20))
  expect reel_to(edit rig, 20_000, 200) == :resting
  rig.plant.pumps = 1
  var hole = copy rig.hole
  for _ in 0..30 {
    hole.heat(0, rig.plant.nozzle_watts(0), rig.now)
    _ = rig.tick()
  }

  expect rig.hoist.head == 0 and rig.hole == hole
}

test "the reel can't be sent below the bottom" {
  var rig = running_rig(job_of(20))
  expect rig.reel(Motion { to: 20_001, speed: 1 }) fails :below_bottom
}

// A hole of 20 m that has been drilled and reamed slowly, with the drill parked again.
fn reamed_by_hand() -> Rig {
  var rig = running_rig(job_of(20))
  expect reel_to(edit rig, 20_000, 15) == :arrived
  _ = run(edit rig, 120)
  expect reel_to(edit rig, tower, 30) == :arrived
  rig
}

fn narrowest(rig: Rig) -> Int? {
  rig.hole.sections.map(section => section.width(rig.now)).min()
}

test "a hole is ready until its deadline, and just lasts a deployment that begins then" {
  var rig = reamed_by_hand()
  deadline = rig.declare_ready()
  _ = run(edit rig, deadline - rig.now)
  expect rig.declare_ready() == deadline

  _ = run(edit rig, 1)
  expect rig.declare_ready() fails :too_narrow(_, _)
  expect rig.deadline() is none

  _ = run(edit rig, 24 * hour - 1)
  expect narrowest(rig) is some(width) and width >= 450_000
  _ = run(edit rig, 1)
  expect narrowest(rig) is some(width) and width < 450_000
}

test "a wide hole isn't ready while the drill is in it, or on its way in" {
  var rig = reamed_by_hand()
  rig.reel(Motion { to: 5000, speed: 100 })
  expect rig.declare_ready() fails :drill_not_parked
  _ = run(edit rig, hour)
  expect rig.declare_ready() fails :drill_not_parked
  expect rig.deadline() is not none
}

test "a hole that stops short of its depth isn't ready" {
  var rig = running_rig(job_of(20))
  _ = reel_to(edit rig, 18_000, 2)
  _ = reel_to(edit rig, tower, 2)
  expect rig.declare_ready() fails :too_narrow(19, 0)
}
