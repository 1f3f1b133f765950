// The whole simulation: the plant, the hoist and the hole, on one clock.
import ./hoist { Halt, Hoist, Motion, is_clear }
import ./hole { Hole, Meters, RequiredWidth }
import ./plant { Plant }
import ./units { SeasonTime, season }

// What the hole is for: how deep it goes, and how wide it has to stay while the sensors are
// lowered.
pub data Job { meters: Meters, width: RequiredWidth, deployment: SeasonTime }

pub const default_job = Job { meters: 2450, width: 450_000, deployment: 24 * 3600 }

pub type ReelRefusal = resting | below_bottom

pub type Rig {
  pub readonly job: Job,
  pub readonly hole: Hole,
  pub readonly hoist: Hoist = Hoist.parked(),
  pub plant: Plant = Plant {},
  pub readonly now: SeasonTime = 0,
  pub readonly fuel_liters: F64 = 0.0,
}
  // The hole is tracked all the way down, and the hose never goes below it.
  claim @hole.sections.size == @job.meters and @hoist.hose <= @hole.bottom()
  claim if @hoist.motion is some(motion) { motion.to <= @hole.bottom() }

  // **Clearance.** Nothing moves the head through a section that's narrower than it is.
  claim every method {
    if @hoist.head != old @hoist.head { is_clear(@hole, old @hoist.head, @hoist.head, @now) }
  }

pub fn Rig.new(job: Job) -> Rig { Rig { job, hole: Hole.new(job.meters) } }

pub fn Rig.reel(edit self, motion: Motion) fails ReelRefusal {
  if motion.to > @hole.bottom() { fail ReelRefusal.below_bottom }
  @hoist.start(motion) catch _ { fail ReelRefusal.resting }
}

pub fn Rig.stop_reel(edit self) { @hoist.stop() }

pub fn Rig.seconds_left(self) -> SeasonTime { season - @now }

// Simulates one second.
pub fn Rig.tick(edit self) -> Halt? {
  require @now < season

  claim @now == old @now + 1

  @hole.heat(@hoist.head, @plant.nozzle_watts(@hoist.head), @now)
  @fuel_liters += @plant.fuel_liters_per_second()
  @now += 1
  @hoist.step(@hole, @now)
}

// Simulates up to this many seconds, and ends early if the reel halts.
pub fn run(edit rig: Rig, seconds: SeasonTime) -> Halt? {
  for _ in 0..seconds {
    if rig.tick() is some(halt) { return halt }
  }

  none
}
