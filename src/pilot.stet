// Works the reel through a list of legs, just as a client could with WAIT and REEL.
import ./by_hand { after_leg, followed, waited, waits_add_up }
import ./hoist { Halt, Motion }
import ./rig { Rig, keeps_prediction, run }
import ./units { SeasonTime, season }

// The head stays where it is for `wait` seconds, and then makes the motion.
pub data Leg { wait: SeasonTime, motion: Motion }

// The first leg is the one under way. A pilot with no legs leaves the reel alone.
pub type Pilot { pub readonly legs: List<Leg> = [] }

pub fn Pilot.idle() -> Pilot { Pilot {} }

pub fn Pilot.take_over(edit rig: Rig, take legs: List<Leg>) -> Pilot {
  rig.stop_reel()
  Pilot { legs }
}

pub fn Pilot.legs_left(self) -> Size { @legs.size }

// The drill as it would be if a client made the rest of the legs by hand.
pub spec fn Pilot.destination(self, rig: Rig) -> Rig? { followed(rig, @legs) }

// The reel doesn't turn while a leg has time left to wait.
pub spec fn Pilot.has_control(self, rig: Rig) -> Bool {
  @legs.is_empty() or @legs[0].wait == 0 or rig.hoist.motion is none
}

// Simulates up to this many seconds. It ends early when the last leg arrives, or when an interlock
// stops the reel, and either way no legs are left.
pub fn Pilot.run(edit self, edit rig: Rig, seconds: SeasonTime) -> Halt? {
  proved require @has_control(rig)

  // However the time is cut up, the pilot ends where a client would, and only trips where one
  // would.
  claim if old @legs_left() > 0 {
    identical(
      (old self).destination(old rig),
      if result is none or result == :arrived { @destination(rig) } else { none },
    )
  }

  // With no legs, it's a plain wait.
  claim if old @legs_left() == 0 {
    waited(old rig, seconds) is some((after, halt)) and identical(rig, after) and result == halt
  }

  claim (@legs_left() > 0) == (old @legs_left() > 0 and result is none)
  claim if result is none { rig.now == old rig.now + seconds }
  claim if result == :arrived { rig.hoist.motion is none }
  claim rig.plant == old rig.plant and rig.now <= old rig.now + seconds
  claim @has_control(rig)
  claim rig.job == old rig.job and keeps_prediction(rig, old rig)

  end = rig.now + seconds
  while not @legs.is_empty() {
    // A leg that arrives leaves the destination as it was.
    invariant identical(@destination(rig), (old self).destination(old rig))
    invariant if @legs.is_empty() {
      old @legs_left() == 0 and identical(rig, old rig)
    } else {
      old @legs_left() > 0
    }

    halt = try run_leg(edit @legs[0], edit rig, end)
    if halt is :arrived { _ = @legs.remove(0) } else { @legs.clear() }
    if @legs.is_empty() { return halt }
  }

  run(edit rig, seconds)
}

// Carries on with a leg until the reel halts, or the time is `end`.
fn run_leg(edit leg: Leg, edit rig: Rig, end: SeasonTime) -> Halt? {
  proved require rig.now <= end
  proved require leg.wait == 0 or rig.hoist.motion is none

  // The leg comes out as it would by hand, whether it's still under way, arrives or trips.
  claim if result is none { identical(after_leg(old rig, old leg), after_leg(rig, leg)) }

  claim if result == :arrived { identical(after_leg(old rig, old leg), rig) }
  claim if result == :resting or result == :narrow { after_leg(old rig, old leg) is none }
  claim if result is none {
    rig.now == end and (leg.wait == 0 or rig.hoist.motion is none)
  }

  claim if result == :arrived { rig.now <= end and rig.hoist.motion is none }
  claim rig.job == old rig.job and keeps_prediction(rig, old rig)

  pause = min(leg.wait, end - rig.now)
  leg.wait -= pause
  proof waits_add_up(rig, pause, leg.wait)
  _ = run(edit rig, pause)
  if rig.now == end { return none }

  rig.reel(leg.motion) catch refusal {
    match refusal {
      :resting => return :resting
      :below_bottom => panic("a leg stays within its hole")
    }
  }

  proof waits_add_up(rig, end - rig.now, season - end)
  run(edit rig, end - rig.now)
}
