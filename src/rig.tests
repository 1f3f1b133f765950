import math { pi }
import ./hoist { Speed }
import ./units { Depth, tower }

const hour = 3600

fn running_rig(meters: Meters) -> Rig {
  var rig = Rig.new(Job { ..default_job, meters })
  rig.plant = Plant { heaters: 35, pumps: 4 }
  rig
}

fn reel_to(edit rig: Rig, to: Depth, speed: Speed) -> Halt? {
  rig.reel(Motion { to, speed })
  run(edit rig, rig.seconds_left())
}

test "a drill at a moderate speed reaches the bottom, and a fast one lands on the ice" {
  var steady = running_rig(100), hasty = running_rig(100)
  expect reel_to(edit steady, 100_000, 30) == :arrived
  expect steady.now == 3367
  expect reel_to(edit hasty, 100_000, 100) == :resting
  expect hasty.hoist.head == 0
}

test "the heat from the nozzle is what melts the hole, less a little that refreezes" {
  var rig = running_rig(100)
  _ = reel_to(edit rig, 52_000, 25)
  width = F64(rig.hole.sections[50].width(rig.now)) / 1e6
  joules = pi / 4.0 * width * width * 917.0 * (334_000.0 + 2000.0 * 51.0)
  expect 0.96 < joules / (4_375_000.0 * 40.0) < 1.0
}

test "fuel burns for as long as the plant runs" {
  var rig = running_rig(100)
  _ = run(edit rig, 2 * hour)
  rig.plant = Plant {}
  _ = run(edit rig, hour)
  expect rig.fuel_liters.to_fixed(1) == "1096.0"
}

test "a drill that's left without heat is trapped, and can melt its way out" {
  var rig = running_rig(20)
  _ = reel_to(edit rig, 20_000, 30)
  rig.plant = Plant {}
  _ = run(edit rig, 48 * hour)
  expect reel_to(edit rig, tower, 200) == :narrow
  expect rig.hoist.head == 20_000

  rig.plant = Plant { heaters: 35, pumps: 4 }
  _ = run(edit rig, 60)
  expect reel_to(edit rig, tower, 30) == :arrived
}

test "the reel can't be sent below the bottom" {
  var rig = running_rig(20)
  expect rig.reel(Motion { to: 20_001, speed: 1 }) fails :below_bottom
}
