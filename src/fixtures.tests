// How the tests of every module set up a drill.
import ./hoist { Halt, Motion, Speed }
import ./hole { Meters }
import ./plant { Plant }
import ./rig { Job, Rig, run }
import ./units { Depth }

pub const hour = 3600

pub const full_power = Plant { heaters: 35, pumps: 4 }

// The job that HOLE gives for these figures.
pub fn job_of(meters: Meters, millimeters: Int = 450, hours: Int = 24) -> Job {
  Job { meters, width: millimeters * 1000, deployment: hours * hour }
}

// Solid ice, with the drill parked and the plant running.
pub fn running_rig(job: Job, plant: Plant = full_power) -> Rig {
  var rig = Rig.new(job)
  rig.plant = plant
  rig
}

// Reels until the reel halts or the season ends. It fails if the motion is refused.
pub fn reel_to(edit rig: Rig, to: Depth, speed: Speed) -> Halt? {
  rig.reel(Motion { to, speed })
  run(edit rig, rig.seconds_left())
}
