import ./fixtures { full_power, job_of, reel_to, running_rig }
import ./hoist { Halt, Speed }
import ./plant { Heaters, Plant }
import ./rig { default_job, run }

type Step = reel(u16, Speed) | reel_to_boundary(u8, Speed) | heat(Heaters) | wait(u16) | freeze(u16)

// A drawn motion may send a resting head further down, which is refused.
fn reel_unless_resting(edit rig: Rig, to: Depth, speed: Speed) {
  _ = reel_to(edit rig, to, speed) catch :resting {}
}

// A hole that's open to 6 m, and is then worked at random. The reel and the plant end up stopped.
fn after(steps: [Step]) -> Rig {
  var rig = running_rig(job_of(12))
  expect reel_to(edit rig, 6000, 40) == :arrived
  for step in steps.first_items(8) {
    match step {
      :reel(to, speed) => reel_unless_resting(edit rig, Int(to) % 12_001, speed)
      :reel_to_boundary(meters, speed) =>
        reel_unless_resting(edit rig, Int(meters) % 13 * 1000, speed)
      :heat(heaters) => rig.plant.heaters = heaters
      :wait(seconds) => _ = run(edit rig, Int(seconds) % 600)
      :freeze(seconds) => {
        rig.plant.heaters = 0
        _ = run(edit rig, seconds)
      }
    }
  }

  rig.plant = Plant {}
  rig
}

// How the simulation itself ends a lift that begins at this time.
fn lifted_at(take rig: Rig, start: Seconds) -> (Halt?, Depth) {
  _ = run(edit rig, start - rig.now)
  halt = reel_to(edit rig, -1000, 200)
  (halt, rig.hoist.head)
}

test "the prediction is just what the simulation does" (steps: List<Step>, lands: Bool) {
  var rig = after(steps)
  if lands { reel_unless_resting(edit rig, 12_000, 200) }

  match predict(rig) {
    :any_time => expect lifted_at(rig, rig.now + 500_000) == (:arrived, -1000)
    :trapped(depth) => expect lifted_at(rig, rig.now) == (:narrow, depth)
    :by(last, depth) => {
      _ = run(edit rig, last - rig.now)
      expect predict(rig) == :by(last, depth)
      expect lifted_at(rig, last) == (:arrived, -1000)

      _ = rig.tick()
      expect predict(rig) == :trapped(depth)
      expect lifted_at(rig, last + 1) == (:narrow, depth)
    }
  }
}

test "a head on the surface can always get out, and one just under it can't" {
  var rig = Rig.new(default_job)
  expect reel_to(edit rig, 5000, 200) == :resting
  expect predict(rig) == :any_time

  rig = after([:reel(1, 200)])
  expect predict(rig) is :by(_, 1)
}

test "taking up slack costs time" {
  hanging = after([:heat(0), :reel(7000, 200)])
  resting = after([:heat(0), :reel(7200, 200)])
  expect hanging.hoist.head == 7000 and resting.hoist.head == 7000
  :by(last, depth) = predict(hanging) else panic("the hole is open")
  expect predict(resting) == :by(last - 1, depth)
}

test "the time may be past the season's end" {
  var rig = after([:reel(500, 200)])
  rig.plant = full_power
  _ = run(edit rig, 100_000)
  expect predict(rig) is :by(last, _) and last > units.season
}

test "a lift that begins in time gets out, whatever the plant does and however far up it is" (
  steps: List<Step>,
  rise: u16,
  plants: List<Plant>,
) {
  var rig = after(steps)
  :by(last, _) = predict(rig) else return
  head = rig.hoist.head
  _ = reel_to(edit rig, max(head - Int(rise), 0), 200)
  if rig.now > last { return }

  _ = run(edit rig, last - rig.now)
  rig.reel(lift)
  for plant in plants {
    rig.plant = plant
    if rig.tick() is not none { break }
  }

  expect reel_to(edit rig, -1000, 200) == :arrived
}

// The heat opens the section under the head in the lift's first second, and fails in the next. It
// takes many tries to open it so barely that it then closes again.
test "a lift with over 200 mm of slack is only stopped if the head sinks as it begins" {
  var outcomes = Set<Text>()
  for heaters in 1..=35 {
    for pumps in 1..=4 {
      var rig = after([:heat(0), :reel(7040, 200), :reel(7240, 200)])
      rig.plant = Plant { heaters, pumps }
      while rig.hoist.head == 7000 {
        var lifted = copy rig
        lifted.reel(lift)
        _ = lifted.tick()
        head = lifted.hoist.head
        lifted.plant = Plant {}
        outcomes.add("{head} {run(edit lifted, 999)?.name else "none"}")
        _ = rig.tick()
      }
    }
  }

  expect outcomes == Set.of(["7000 arrived", "7040 arrived", "7040 narrow"])
}
