// What a client gets by working the drill with STOP, WAIT and REEL, one second at a time. This is
// what claims mean by following a plan. The server runs none of it, and it knows nothing of the
// pilot, which is proved against it.
import ./hoist { Halt, Motion }
import ./pilot { Leg }
import ./plant { Plant }
import ./rig { Rig }
import ./units { season }

pub fn stopped(rig: Rig) -> Rig {
  var next = copy rig
  next.stop_reel()
  next
}

pub fn with_plant(rig: Rig, plant: Plant) -> Rig {
  var next = copy rig
  next.plant = plant
  next
}

// It's none if the motion is refused.
pub fn reeling(rig: Rig, motion: Motion) -> Rig? {
  var next = copy rig
  next.reel(motion) catch _ { return none }
  next
}

// It's none when the season is over.
fn ticked(rig: Rig) -> (Rig, Halt?)? {
  if rig.now == season { return none }
  var next = copy rig
  halt = next.tick()
  (next, halt)
}

// The drill after a wait, which ends early if the reel halts, and why it halted.
pub spec fn waited(rig: Rig, seconds: Int) -> (Rig, Halt?)? {
  claim if result is some((end, halt)) {
    end.now >= rig.now and (halt is none or end.now > rig.now)
  }

  if seconds <= 0 { return (rig, none) }
  (earlier, halt) = try waited(rig, seconds - 1)
  if halt is none { ticked(earlier) } else { (earlier, halt) }
}

// Waits, reels, and waits to arrive. It's none if anything is refused, or an interlock trips.
pub spec fn after_leg(rig: Rig, leg: Leg) -> Rig? {
  (paused, none) = try waited(rig, leg.wait) else return none
  started = try reeling(paused, leg.motion)
  (moved, halt) = try waited(started, season - started.now)
  if halt == :arrived { moved } else { none }
}

// The drill once it has made every leg without a stop, or none if it wouldn't.
pub spec fn followed(rig: Rig, legs: [Leg]) -> Rig? {
  claim if result is some(end) and not legs.is_empty() { end.now > rig.now }

  leg = legs.first() else return rig
  followed(try after_leg(rig, leg), legs[1..])
}

// How the time is cut into waits makes no difference.
pub proof fn waits_add_up(rig: Rig, first: Int, second: Int) {
  require first >= 0, second >= 0

  claim if waited(rig, first) is some((middle, halt)) {
    identical(
      waited(rig, first + second),
      if halt is none { waited(middle, second) } else { waited(rig, first) },
    )
  }

  if second > 0 { waits_add_up(rig, first, second - 1) }
}
