// The whole simulation: the plant, the hoist and the hole, on one clock.
import ./by_hand { waited, waits_add_up }
import ./hoist { Halt, Hoist, Motion, is_clear }
import ./hole { Hole, Meters, RequiredWidth, is_wide }
import ./ice
import ./plant { Plant }
import ./units { SeasonTime, Seconds, season }

// What the hole is for: how deep it goes, and how wide it has to stay while the sensors are
// lowered.
pub data Job { meters: Meters, width: RequiredWidth, deployment: SeasonTime }

pub const default_job = Job { meters: 2450, width: 450_000, deployment: 24 * 3600 }

pub type ReelRefusal = resting | below_bottom

// `too_narrow` has the first section that wouldn't last, and its width as the deployment ended.
pub type NotReady = drill_not_parked | too_narrow(index: Size, width: units.Micrometers)

pub type Rig {
  pub readonly job: Job,
  pub readonly hole: Hole,
  pub readonly hoist: Hoist = Hoist.parked(),
  pub plant: Plant = Plant {},
  pub readonly now: SeasonTime = 0,
  pub readonly fuel_liters: F64 = 0.0,
}
  // The hole is tracked all the way down, and the hose never goes below it.
  claim @hole.sections.size == @job.meters and @hoist.hose <= @hole.bottom()
  claim if @hoist.motion is some(motion) { motion.to <= @hole.bottom() }

  // **Clearance.** Nothing moves the head through a section that's narrower than it is.
  claim every method {
    if @hoist.head != old @hoist.head { is_clear(@hole, old @hoist.head, @hoist.head, @now) }
  }

pub fn Rig.new(job: Job) -> Rig { Rig { job, hole: Hole.new(job.meters) } }

pub fn Rig.set_need(edit self, width: RequiredWidth, deployment: SeasonTime) {
  @job = Job { ..@job, width, deployment }
}

pub fn Rig.reel(edit self, motion: Motion) fails ReelRefusal {
  claim fails
    == (motion.to > @job.meters * 1000
      or motion.to > old @hoist.hose
        and old @hoist.tension() <= hoist.hanging_newtons(old @hoist.hose) - 500)
  claim if fails { identical(self, old self) } else { @hoist.motion == motion }

  if motion.to > @hole.bottom() { fail ReelRefusal.below_bottom }
  @hoist.start(motion) catch _ { fail ReelRefusal.resting }
}

pub fn Rig.stop_reel(edit self) { @hoist.stop() }

pub fn Rig.seconds_left(self) -> SeasonTime { season - @now }

// Every depth stays wide enough at every second from now until then, if no more heat arrives.
spec fn stays_wide(rig: Rig, until: Int) -> Bool {
  every time: Seconds {
    if rig.now <= time <= until { is_wide(rig.hole, rig.job.width, time) }
  }
}

// The hole is as deep as it was, and no section will be narrower than it was going to be.
pub spec fn keeps_prediction(rig: Rig, before: Rig) -> Bool {
  rig.job.meters == before.job.meters
    and rig.now >= before.now
    and every index in 0..rig.job.meters {
      ice.is_no_narrower(rig.hole.sections[index], before.hole.sections[index], rig.now)
    }
}

// The drill is out and staying out, and a deployment that began now would be safe.
pub spec fn is_ready(rig: Rig) -> Bool {
  rig.hoist.head == units.tower
    and rig.hoist.next_hose() == units.tower
    and stays_wide(rig, rig.now + rig.job.deployment)
}

// The last second at which lowering the sensors can begin. It's none if even now is too late.
pub fn Rig.deadline(self) -> Seconds? {
  claim (result is not none) == stays_wide(self, @now + @job.deployment)
  claim if result is some(deadline) {
    deadline >= @now
      and stays_wide(self, deadline + @job.deployment)
      and not stays_wide(self, deadline + @job.deployment + 1)
  }

  last = try @hole.wide_until(@job.width, @now + @job.deployment)
  last - @job.deployment
}

// Declares the hole ready, and returns the deadline.
pub fn Rig.declare_ready(self) -> Seconds fails NotReady {
  // **Ready.** That's exactly when the drill is out, and a deployment that began now would be safe.
  claim succeeds == is_ready(self)
  claim if succeeds { result == @deadline() }

  if not @hoist.is_parked() { fail NotReady.drill_not_parked }

  end = @now + @job.deployment
  if @hole.first_narrow(@job.width, end) is some(index) {
    fail NotReady.too_narrow(index, @hole.sections[index].width(end))
  }

  @deadline() else panic("no section is too narrow")
}

// Simulates one second.
pub fn Rig.tick(edit self) -> Halt? {
  require @now < season

  claim @now == old @now + 1
  claim identical(@job, old @job)
  claim keeps_prediction(self, old self)

  // Where the way is clear, the head goes just as far as the reel turns in a second.
  claim if is_clear(@hole, old @hoist.head, (old @hoist).next_hose(), @now) {
    @hoist.head == (old @hoist).next_hose() and @hoist.hose == @hoist.head
  }

  claim if old @hoist.is_parked() { @hoist.is_parked() and identical(@hole, old @hole) }

  @hole.heat(@hoist.head, @plant.nozzle_watts(@hoist.head), @now)
  @fuel_liters += @plant.fuel_liters_per_second()
  @now += 1
  @hoist.step(@hole, @now)
}

// Simulates up to this many seconds, and ends early if the reel halts.
pub fn run(edit rig: Rig, seconds: SeasonTime) -> Halt? {
  // It does just what that many ticks would, and the reel keeps turning unless it halts.
  claim waited(old rig, seconds) is some((after, halt)) and identical(rig, after) and result == halt
  claim rig.now <= old rig.now + seconds
    and (result is not none or rig.now == old rig.now + seconds)
  claim if result is none {
    rig.hoist.motion == old rig.hoist.motion
  } else {
    old rig.hoist.motion is not none and rig.hoist.motion is none
  }

  // **The deadline holds.** With the drill parked, the simulation itself keeps every depth wide
  // enough until a deployment that began at the deadline has ended.
  claim if old rig.hoist.is_parked() and (old rig).deadline() is some(deadline) {
    if rig.now <= deadline + rig.job.deployment { is_wide(rig.hole, rig.job.width, rig.now) }
  }

  claim rig.job == old rig.job and keeps_prediction(rig, old rig)

  for elapsed in 0..seconds {
    invariant waited(old rig, elapsed) is some((after, none)) and identical(rig, after)

    if rig.tick() is some(halt) {
      proof waits_add_up(old rig, elapsed + 1, seconds - elapsed - 1)
      return halt
    }
  }

  none
}

// **The deadline holds, whatever the drill does.** If every step since a deadline was given has
// kept the prediction, the hole is wide enough until a deployment that began at the deadline has
// ended.
pub proof fn deadline_holds(first: Rig, before: Rig, rig: Rig) {
  require keeps_prediction(before, first), keeps_prediction(rig, before)

  claim keeps_prediction(rig, first)
  claim if first.deadline() is some(deadline) and rig.now <= deadline + first.job.deployment {
    is_wide(rig.hole, first.job.width, rig.now)
  }
}
