// Works the reel through a list of legs, just as a client could with WAIT and REEL.
import ./by_hand { after_leg, followed, waited, waits_add_up }
import ./hoist { Halt, Motion }
import ./rig { Rig }
import ./units { SeasonTime, season }

// The head stays where it is for `wait` seconds, and then makes the motion.
pub data Leg { wait: SeasonTime, motion: Motion }

// The first leg is the one under way. A pilot with no legs leaves the reel alone.
pub type Pilot { pub readonly legs: List<Leg> = [] }

pub fn Pilot.idle() -> Pilot { Pilot {} }

pub fn Pilot.take_over(edit rig: Rig, take legs: List<Leg>) -> Pilot {
  rig.stop_reel()
  Pilot { legs }
}

pub fn Pilot.legs_left(self) -> Size { @legs.size }

// The drill as it would be if a client made the rest of the legs by hand.
pub spec fn Pilot.destination(self, drill: Rig) -> Rig? { followed(drill, @legs) }

// The reel doesn't turn while a leg has time left to wait.
pub spec fn Pilot.has_control(self, drill: Rig) -> Bool {
  @legs.is_empty() or @legs[0].wait == 0 or drill.hoist.motion is none
}

// Simulates up to this many seconds. It ends early when the last leg arrives, or when an interlock
// stops the reel, and either way no legs are left.
pub fn Pilot.run(edit self, edit drill: Rig, seconds: SeasonTime) -> Halt? {
  proved require @has_control(drill)

  // However the time is cut up, the pilot ends where a client would, and only trips where one
  // would.
  claim if old @legs_left() > 0 {
    identical(
      (old self).destination(old drill),
      if result is none or result == :arrived { @destination(drill) } else { none },
    )
  }

  // With no legs, it's a plain wait.
  claim if old @legs_left() == 0 {
    waited(old drill, seconds) is some((after, halt)) and identical(drill, after) and result == halt
  }

  claim (@legs_left() > 0) == (old @legs_left() > 0 and result is none)
  claim if result is none { drill.now == old drill.now + seconds }
  claim if result == :arrived { drill.hoist.motion is none }
  claim drill.plant == old drill.plant and drill.now <= old drill.now + seconds
  claim @has_control(drill)
  claim drill.job == old drill.job and rig.keeps_prediction(drill, old drill)

  end = drill.now + seconds
  while not @legs.is_empty() {
    // A leg that arrives leaves the destination as it was.
    invariant identical(@destination(drill), (old self).destination(old drill))
    invariant if @legs.is_empty() {
      old @legs_left() == 0 and identical(drill, old drill)
    } else {
      old @legs_left() > 0
    }

    halt = try run_leg(edit @legs[0], edit drill, end)
    if halt is :arrived { _ = @legs.remove(0) } else { @legs.clear() }
    if @legs.is_empty() { return halt }
  }

  rig.run(edit drill, seconds)
}

// Carries on with a leg until the reel halts, or the time is `end`.
fn run_leg(edit leg: Leg, edit drill: Rig, end: SeasonTime) -> Halt? {
  proved require drill.now <= end
  proved require leg.wait == 0 or drill.hoist.motion is none

  // The leg comes out as it would by hand, whether it's still under way, arrives or trips.
  claim if result is none {
    identical(after_leg(old drill, old leg), after_leg(drill, leg))
  }

  claim if result == :arrived { identical(after_leg(old drill, old leg), drill) }
  claim if result == :resting or result == :narrow { after_leg(old drill, old leg) is none }
  claim if result is none {
    drill.now == end and (leg.wait == 0 or drill.hoist.motion is none)
  }

  claim if result == :arrived { drill.now <= end and drill.hoist.motion is none }
  claim drill.job == old drill.job and rig.keeps_prediction(drill, old drill)

  pause = min(leg.wait, end - drill.now)
  leg.wait -= pause
  proof waits_add_up(drill, pause, leg.wait)
  _ = rig.run(edit drill, pause)
  if drill.now == end { return none }

  drill.reel(leg.motion) catch refusal {
    match refusal {
      :resting => return :resting
      :below_bottom => panic("a leg stays within its hole")
    }
  }

  proof waits_add_up(drill, end - drill.now, season - end)
  rig.run(edit drill, end - drill.now)
}
