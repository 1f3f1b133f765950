// Works the reel through a list of legs, just as a client could with WAIT and REEL.
import ./hoist { Halt, Motion }
import ./rig { Rig }
import ./units { SeasonTime }

// The head stays where it is for `wait` seconds, and then makes the motion.
pub data Leg { wait: SeasonTime, motion: Motion }

// The first leg is the one under way. A pilot with no legs leaves the reel alone.
pub type Pilot { legs: List<Leg> = [] }

pub fn Pilot.idle() -> Pilot { Pilot {} }

pub fn Pilot.take_over(edit rig: Rig, take legs: List<Leg>) -> Pilot {
  rig.stop_reel()
  Pilot { legs }
}

pub fn Pilot.legs_left(self) -> Size { @legs.size }

// Simulates up to this many seconds. It ends early when the last leg arrives, or when an interlock
// stops the reel, and either way no legs are left.
pub fn Pilot.run(edit self, edit drill: Rig, seconds: SeasonTime) -> Halt? {
  claim rig.keeps_prediction(drill, old drill)

  end = drill.now + seconds
  while not @legs.is_empty() {
    invariant rig.keeps_prediction(drill, old drill)

    halt = try run_leg(edit @legs[0], edit drill, end)
    if halt is :arrived { _ = @legs.remove(0) } else { @legs.clear() }
    if @legs.is_empty() { return halt }
  }

  rig.run(edit drill, seconds)
}

// Carries on with a leg until the reel halts, or the time is `end`.
fn run_leg(edit leg: Leg, edit drill: Rig, end: SeasonTime) -> Halt? {
  pause = min(leg.wait, end - drill.now)
  leg.wait -= pause
  _ = rig.run(edit drill, pause)
  if drill.now == end { return none }

  drill.reel(leg.motion) catch refusal {
    match refusal {
      :resting => return :resting
      :below_bottom => panic("a leg stays within its hole")
    }
  }

  rig.run(edit drill, end - drill.now)
}
