// A hole of 9 m, whose first three and last three meters are about 1.1 m wide at time 0.
fn hole_with_plug() -> Hole {
  var hole = Hole.new(9)
  for depth in [1500, 7500] { hole.heat(depth, 1_200_000_000, 0) }
  hole
}

fn hanging_at(depth: Depth) -> Hoist { Hoist { hose: depth, head: depth } }

// Reels until something stops it, in a hole that doesn't change meanwhile.
fn Hoist.reel(edit self, hole: Hole, to: Depth, speed: Speed, now: Seconds = 0) -> Halt {
  @start(Motion { to, speed })
  loop {
    if @step(hole, now) is some(halt) { return halt }
  }
}

expect Hoist.parked().tension() == 5000
expect hanging_at(2_449_000).tension() == 24_600

test "the reel stops exactly where it was sent" (speed: Speed) {
  var hoist = Hoist.parked()
  expect hoist.reel(hole_with_plug(), 2345, speed) == :arrived
  expect hoist.head == 2345
  expect hoist.reel(hole_with_plug(), tower, speed) == :arrived
  expect hoist.is_parked()
}

test "a head that lands on ice stops the reel, and can only be lifted" (speed: Speed) {
  var hoist = Hoist.parked()
  expect hoist.reel(hole_with_plug(), 9000, speed) == :resting
  expect hoist.head == 3000 and hoist.motion is none
  expect hoist.tension() <= hanging_newtons(hoist.hose) - 500

  expect hoist.start(Motion { to: 9000, speed }) fails OnIce {}
  expect hoist.reel(hole_with_plug(), 1000, speed) == :arrived
  expect hoist.tension() == hanging_newtons(1000)
}

test "a resting head sinks when the ice under it melts" {
  var hoist = Hoist.parked(), hole = hole_with_plug()
  _ = hoist.reel(hole, 9000, 200)
  hole.heat(3000, 300_000_000, 0)
  expect hoist.step(hole, 0) is none
  expect hoist.head == 3200 and hoist.motion is none
}

test "the head isn't pulled into a narrow section" (speed: Speed) {
  var hoist = hanging_at(9000)
  expect hoist.reel(hole_with_plug(), tower, speed) == :narrow
  expect 6000 < hoist.head <= 6000 + speed
  expect hoist.hose == hoist.head
}

test "a head that has frozen in moves neither way" {
  var hoist = hanging_at(1500)
  expect hoist.reel(hole_with_plug(), 1400, 10, now: units.season) == :narrow
  expect hoist.reel(hole_with_plug(), 1600, 10, now: units.season) == :resting
  expect hoist.head == 1500
}
