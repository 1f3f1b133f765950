import ./fixtures { job_of, running_rig }

const round_trip: List<Leg> = [
  Leg { wait: 7, motion: Motion { to: 4000, speed: 25 } },
  Leg { wait: 30, motion: Motion { to: -1000, speed: 100 } },
]

test "a pilot waits and reels through each leg, and halts after the last" {
  var rig = running_rig(job_of(10))
  var pilot = Pilot.take_over(edit rig, round_trip)
  expect pilot.run(edit rig, 220) is none
  expect rig.hoist.head == 4000 and pilot.legs_left() == 1
  expect pilot.run(edit rig, 9999) == :arrived
  expect rig.now == 7 + 200 + 30 + 50 and rig.hoist.is_parked()
}

test "how the time is cut into waits makes no difference" (step: u8) {
  var whole = running_rig(job_of(10)), cut = running_rig(job_of(10))
  var first = Pilot.take_over(edit whole, round_trip)
  var second = Pilot.take_over(edit cut, round_trip)
  _ = first.run(edit whole, 9999)
  while second.run(edit cut, Int(step) + 1) is none {}
  expect cut == whole
}

test "an interlock ends the pilot's run" {
  var rig = running_rig(job_of(10))
  rig.plant.heaters = 0
  for _ in 0..2 {  // The head is already resting the second time.
    var pilot = Pilot.take_over(edit rig, round_trip)
    expect pilot.run(edit rig, 9999) == :resting
    expect pilot.legs_left() == 0 and rig.hoist.head == 0
  }
}
