// How long the head can stay where it is, if the reel stops now and no more heat arrives.
import ./by_hand { waited }
import ./hoist { Halt, Motion, head_width }
import ./hole { section_at }
import ./ice
import ./rig { Rig, keeps_prediction }
import ./units { Depth, Seconds, millimeters_per_meter }

// The quickest way out, which is `REEL -1 200`.
pub const lift = Motion { to: units.tower, speed: hoist.max_speed }

// Any hole has frozen shut by then, and a lift that began then would still end in time.
const too_late = units.end_of_time / 2

type Start = Seconds where it <= too_late

// `by` has the last second at which the lift can begin. The depth is where the head would be
// stopped if it began a second later, or in `trapped` if it began now.
pub type Escape = any_time | by(Seconds, Depth) | trapped(Depth)

// If the hose came in at 200 mm/s from `start`, with no more heat, each section from the head's up
// would still be 300 mm wide when the hose had risen to its top.
pub spec fn has_way_out(rig: Rig, start: Int) -> Bool {
  0 <= start <= too_late and every index, section in rig.hole.sections {
    if index * 1000 < rig.hoist.head {
      section.width(start + seconds_to_top(rig, index)) >= 300_000
    }
  }
}

spec fn seconds_to_top(rig: Rig, index: Int) -> Int {
  (rig.hoist.hose - index * 1000).ceil_div(200)
}

pub fn predict(rig: Rig) -> Escape {
  claim (result is :any_time) == (rig.hoist.head <= 0)
  claim (result is :trapped(_)) == not has_way_out(rig, rig.now)
  claim if result is :by(last, _) {
    rig.now <= last < too_late and has_way_out(rig, last) and not has_way_out(rig, last + 1)
  }

  if rig.hoist.head <= 0 { return :any_time }
  if not is_in_time(rig, rig.now) { return :trapped(stopping_depth(rig, rig.now)) }

  var early: Start = rig.now, late: Start = too_late
  while late - early > 1 {
    // The last second is always between the two.
    invariant early < late and has_way_out(rig, early) and not has_way_out(rig, late)

    middle = (early + late) / 2
    if is_in_time(rig, middle) { early = middle } else { late = middle }
  }

  :by(early, stopping_depth(rig, late))
}

// A section is at its narrowest as the head leaves it, which is when the hose reaches its top.
// Going by the hose counts the time that slack takes.
fn is_in_time(rig: Rig, start: Start) -> Bool {
  claim result == has_way_out(rig, start)

  for index in 0..section_at(rig.hoist.head) + 1 {
    leaves = start + (rig.hoist.hose - index * millimeters_per_meter).ceil_div(lift.speed)
    if rig.hole.sections[index].width(leaves) < head_width { return false }
  }

  true
}

// Where the real interlock stops a lift that begins too late.
fn stopping_depth(rig: Rig, start: Start) -> Depth {
  var lifted = copy rig.hoist, now: Seconds = start
  lifted.start(lift) catch _ { panic("a resting head can be lifted") }
  loop {
    now += 1
    if lifted.step(rig.hole, now) is some(halt) {
      if halt is not :narrow { panic("the lift began too late") }
      return lifted.head
    }
  }
}

// **The escape time holds.** If every step since ESCAPE has kept the prediction, and neither the
// hose nor the head is lower, there's a way out at every second until the time that it gave.
pub proof fn escape_time_holds(asked: Rig, answer: Escape, rig: Rig) {
  require answer == predict(asked)
  require keeps_prediction(rig, asked)
  require rig.hoist.hose <= asked.hoist.hose, rig.hoist.head <= asked.hoist.head

  claim if answer is :any_time or answer is :by(last, _) and rig.now <= last {
    has_way_out(rig, rig.now)
  }

  if answer is :by(last, _) and rig.now <= last {
    // The head leaves each section no later than it would have, and heat has only widened it.
    prove every index, section in rig.hole.sections {
      if index * 1000 < rig.hoist.head {
        section.width(rig.now + seconds_to_top(rig, index)) >= 300_000
      }
    } by {
      spec leaves = rig.now + seconds_to_top(rig, index)
      ice.only_narrows(asked.hole.sections[index], leaves, last + seconds_to_top(asked, index))
    }
  }
}

// `REEL -1 200` is under way, and isn't late.
pub spec fn is_escaping(rig: Rig) -> Bool {
  rig.hoist.motion == Motion { to: -1000, speed: 200 } and has_way_out(rig, rig.now)
}

// The head will move down in the next second.
pub spec fn is_sinking(rig: Rig) -> Bool {
  waited(rig, 1) is some((next, _)) and next.hoist.head > rig.hoist.head
}

// The head has reached the tower, or else has been coming up at full speed and still isn't late.
pub spec fn gets_out(before: Rig, after: Rig, halt: Halt?) -> Bool {
  if halt is none {
    is_escaping(after) and after.hoist.hose == before.hoist.hose - 200 * (after.now - before.now)
  } else {
    halt == :arrived and after.hoist.head == -1000 and after.hoist.motion is none
  }
}

// **Escape.** Whatever the plant does, no interlock stops a lift that isn't late.
pub proof fn lift_gets_out(rig: Rig, seconds: Int) {
  claim if is_escaping(rig) and not is_sinking(rig) {
    if waited(rig, seconds) is some((after, halt)) {
      // After the first second, there's too little slack left for the head to sink.
      gets_out(rig, after, halt) and (seconds <= 0 or after.hoist.hose - after.hoist.head < 200)
    }
  }

  if seconds <= 0 or not is_escaping(rig) or is_sinking(rig) { return }
  lift_gets_out(rig, seconds - 1)
  if waited(rig, seconds - 1) is some((earlier, none)) { second_of_lift(earlier) }
}

proof fn second_of_lift(rig: Rig) {
  require is_escaping(rig)

  claim if rig.hoist.hose - rig.hoist.head <= 200 { not is_sinking(rig) }
  claim if not is_sinking(rig) and waited(rig, 1) is some((after, halt)) {
    gets_out(rig, after, halt) and after.hoist.hose - after.hoist.head < 200
  }

  if waited(rig, 1) is some((after, _)) {
    prove keeps_prediction(after, rig) and after.now == rig.now + 1

    // A section that will be wide enough when the head leaves it is wide enough before then.
    prove every index, section in after.hole.sections {
      if index * 1000 < rig.hoist.head { section.width(after.now) >= 300_000 }
    } by {
      spec leaves = rig.now + seconds_to_top(rig, index)
      ice.only_narrows(rig.hole.sections[index], after.now, leaves)
      prove section.width(after.now) >= rig.hole.sections[index].width(after.now)
    }
  }
}
