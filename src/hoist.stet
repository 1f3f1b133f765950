// The reel, the hose and the drill head, with the two interlocks that stop the reel.
import ./hole { Hole, section_at }
import ./units { Depth, Micrometers, Seconds, millimeters_per_meter, tower }

pub const head_width: Micrometers = 300_000
pub const max_speed = 200

const head_newtons = 5000
const hose_newtons_per_meter = 8         // in water, where it nearly floats
const newtons_per_slack_millimeter = 10  // the weight that the ice takes from a slack hose
const resting_newtons = 500              // the loss of tension that shows that the head is resting

// Millimeters a second.
pub type Speed = Int where 1 <= it <= max_speed

// The reel turns until the hose reaches the depth `to`.
pub data Motion { to: Depth, speed: Speed }

// Why the reel stopped without being told to.
pub type Halt = arrived | resting | narrow | broken

pub data OnIce {}

pub type Hoist {
  pub readonly hose: Depth = tower,  // where the head would be if it hung freely
  pub readonly head: Depth = tower,
  pub readonly motion: Motion? = none,
}
  // **Resting.** The reel is never paying out while the tension is 500 N short of the hanging
  // weight.
  claim if @motion is some(motion) and motion.to > @hose {
    tension_of(@hose, @head) > hanging_newtons(@hose) - 500
  }

  // Whatever the tension shows, loose hose never piles up on the head.
  claim 0 <= @hose - @head < 250

  // In the air there's nothing to rest on.
  claim @head == @hose or @head >= 0

pub fn Hoist.parked() -> Hoist { Hoist {} }

// The head is in its tower, and hasn't been sent anywhere else.
pub fn Hoist.is_parked(self) -> Bool { @hose == tower and (@motion?.to else tower) == tower }

// The tension that a freely hanging head would give.
pub fn hanging_newtons(hose: Depth) -> Int {
  head_newtons + hose_newtons_per_meter * (hose - tower) / millimeters_per_meter
}

fn tension_of(hose: Depth, head: Depth) -> Int {
  hanging_newtons(hose) - newtons_per_slack_millimeter * (hose - head)
}

pub fn Hoist.tension(self) -> Int {
  // The tension shows that the head is resting just when there are 50 mm of slack.
  claim (result <= hanging_newtons(@hose) - 500) == (@hose - @head >= 50)

  tension_of(@hose, @head)
}

fn shows_resting(hose: Depth, head: Depth) -> Bool {
  hanging_newtons(hose) - tension_of(hose, head) >= resting_newtons
}

// A resting head may still be lifted, since that's how it gets off the ice.
pub fn Hoist.start(edit self, motion: Motion) fails OnIce {
  claim fails == (motion.to > old @hose and old @tension() <= hanging_newtons(old @hose) - 500)
  claim @hose == old @hose and @head == old @head
  claim @motion == if succeeds { motion } else { old @motion }

  if motion.to > @hose and shows_resting(@hose, @head) { fail OnIce {} }
  @motion = motion
}

pub fn Hoist.stop(edit self) { @motion = none }

// Every section that a head would be in between these depths, including both, is 300 mm wide.
pub spec fn is_clear(hole: Hole, a: Depth, b: Depth, time: Seconds) -> Bool {
  every index in 0..hole.sections.size {
    if index * 1000 < max(a, b) and min(a, b) <= (index + 1) * 1000 {
      hole.sections[index].width(time) >= 300_000
    }
  }
}

fn head_fits(hole: Hole, depth: Depth, now: Seconds) -> Bool {
  depth <= 0 or hole.sections[section_at(depth)].width(now) >= head_width
}

// Where a head comes to rest when it's let down toward a depth that's less than a meter below it.
fn sink(hole: Hole, head: Depth, toward: Depth, now: Seconds) -> Depth {
  if head == toward or not head_fits(hole, head, now) { return head }
  if head_fits(hole, toward, now) { toward } else { (section_at(head) + 1) * millimeters_per_meter }
}

// Where the hose will be in a second, if nothing stops it.
pub fn Hoist.next_hose(self) -> Depth {
  claim if @motion is some(motion) {
    min(@hose, motion.to) <= result <= max(@hose, motion.to)
      and (result - @hose).abs() == min(motion.speed, (motion.to - @hose).abs())
  }

  motion = @motion else return @hose
  motion.to.clamp(@hose - motion.speed, @hose + motion.speed)
}

// Moves the hose and the head for one second.
pub fn Hoist.step(edit self, hole: Hole, now: Seconds) -> Halt? {
  // **Clearance.** The head only moves through sections that are at least as wide as it is.
  claim if @head != old @head { is_clear(hole, old @head, @head, now) }

  // Where the way is clear, the head does follow the reel.
  claim if is_clear(hole, old @head, (old self).next_hose(), now) {
    @head == (old self).next_hose() and @hose == @head
  }

  // A stopped reel stays still, and a reel that halts has stopped.
  claim if old @motion is none { @hose == old @hose and @motion is none }
  claim @motion == if result is none { old @motion } else { none }

  // It halts for the reason that it gives.
  claim if result == :arrived { old @motion is some(motion) and @hose == motion.to }
  claim if result == :resting {
    @hose > old @hose and @tension() <= hanging_newtons(@hose) - 500
  }

  claim if result == :narrow {
    @hose == @head == old @head and (old self).next_hose() < @head
  }

  next = @next_hose()
  if next < @head and not (head_fits(hole, @head, now) and head_fits(hole, next, now)) {
    self = Hoist { hose: @head, head: @head }
    return :narrow
  }

  head = if next < @head { next } else { sink(hole, @head, next, now) }
  halt: Halt? = if next > @hose and shows_resting(next, head) {
    :resting
  } else if @motion?.to == next {
    :arrived
  } else {
    none
  }

  self = Hoist { hose: next, head, motion: if halt is none { @motion } else { none } }
  halt
}
