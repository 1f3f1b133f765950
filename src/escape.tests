import ./fixtures { full_power, job_of, reel_to, running_rig }
import ./hoist { Halt, Speed }
import ./plant { Heaters, Plant }

type Step = reel(u16, Speed) | reel_to_boundary(u8, Speed) | heat(Heaters) | wait(u16) | freeze(u16)

// A drawn motion may send a resting head further down, which is refused.
fn reel_unless_resting(edit drill: Rig, to: Depth, speed: Speed) {
  _ = reel_to(edit drill, to, speed) catch :resting {}
}

// A hole that's open to 6 m, and is then worked at random. The reel and the plant end up stopped.
fn after(steps: [Step]) -> Rig {
  var drill = running_rig(job_of(12))
  expect reel_to(edit drill, 6000, 40) == :arrived
  for step in steps.first_items(8) {
    match step {
      :reel(to, speed) => reel_unless_resting(edit drill, Int(to) % 12_001, speed)
      :reel_to_boundary(meters, speed) =>
        reel_unless_resting(edit drill, Int(meters) % 13 * 1000, speed)
      :heat(heaters) => drill.plant.heaters = heaters
      :wait(seconds) => _ = rig.run(edit drill, Int(seconds) % 600)
      :freeze(seconds) => {
        drill.plant.heaters = 0
        _ = rig.run(edit drill, seconds)
      }
    }
  }

  drill.plant = Plant {}
  drill
}

// How the simulation itself ends a lift that begins at this time.
fn lifted_at(take drill: Rig, start: Seconds) -> (Halt?, Depth) {
  _ = rig.run(edit drill, start - drill.now)
  halt = reel_to(edit drill, -1000, 200)
  (halt, drill.hoist.head)
}

test "the prediction is just what the simulation does" (steps: List<Step>, lands: Bool) {
  var drill = after(steps)
  if lands { reel_unless_resting(edit drill, 12_000, 200) }

  match predict(drill) {
    :any_time => expect lifted_at(drill, drill.now + 500_000) == (:arrived, -1000)
    :trapped(depth) => expect lifted_at(drill, drill.now) == (:narrow, depth)
    :by(last, depth) => {
      _ = rig.run(edit drill, last - drill.now)
      expect predict(drill) == :by(last, depth)
      expect lifted_at(drill, last) == (:arrived, -1000)

      _ = drill.tick()
      expect predict(drill) == :trapped(depth)
      expect lifted_at(drill, last + 1) == (:narrow, depth)
    }
  }
}

test "a head on the surface can always get out, and one just under it can't" {
  var drill = Rig.new(rig.default_job)
  expect reel_to(edit drill, 5000, 200) == :resting
  expect predict(drill) == :any_time

  drill = after([:reel(1, 200)])
  expect predict(drill) is :by(_, 1)
}

test "taking up slack costs time" {
  hanging = after([:heat(0), :reel(7000, 200)])
  resting = after([:heat(0), :reel(7200, 200)])
  expect hanging.hoist.head == 7000 and resting.hoist.head == 7000
  :by(last, depth) = predict(hanging) else panic("the hole is open")
  expect predict(resting) == :by(last - 1, depth)
}

test "the time may be past the season's end" {
  var drill = after([:reel(500, 200)])
  drill.plant = full_power
  _ = rig.run(edit drill, 100_000)
  expect predict(drill) is :by(last, _) and last > units.season
}

test "a lift that begins in time gets out, whatever the plant does and however far up it is" (
  steps: List<Step>,
  rise: u16,
  plants: List<Plant>,
) {
  var drill = after(steps)
  :by(last, _) = predict(drill) else return
  head = drill.hoist.head
  _ = reel_to(edit drill, max(head - Int(rise), 0), 200)
  if drill.now > last { return }

  _ = rig.run(edit drill, last - drill.now)
  drill.reel(lift)
  for plant in plants {
    drill.plant = plant
    if drill.tick() is not none { break }
  }

  expect reel_to(edit drill, -1000, 200) == :arrived
}

// The heat opens the section under the head in the lift's first second, and fails in the next. It
// takes many tries to open it so barely that it then closes again.
test "a lift with over 200 mm of slack is only stopped if the head sinks as it begins" {
  var outcomes = Set<Text>()
  for heaters in 1..=35 {
    for pumps in 1..=4 {
      var drill = after([:heat(0), :reel(7040, 200), :reel(7240, 200)])
      drill.plant = Plant { heaters, pumps }
      while drill.hoist.head == 7000 {
        var lifted = copy drill
        lifted.reel(lift)
        _ = lifted.tick()
        head = lifted.hoist.head
        lifted.plant = Plant {}
        outcomes.add("{head} {rig.run(edit lifted, 999)?.name else "none"}")
        _ = drill.tick()
      }
    }
  }

  expect outcomes == Set.of(["7000 arrived", "7040 arrived", "7040 narrow"])
}
