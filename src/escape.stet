// How long the head can stay where it is, if the reel stops now and no more heat arrives.
import ./hoist { Motion, head_width }
import ./hole { section_at }
import ./rig { Rig }
import ./units { Depth, Seconds, millimeters_per_meter }

// The quickest way out, which is `REEL -1 200`.
pub const lift = Motion { to: units.tower, speed: hoist.max_speed }

// Any hole has frozen shut by then, and a lift that began then would still end in time.
const too_late = units.end_of_time / 2

type Start = Seconds where it <= too_late

// `by` has the last second at which the lift can begin. The depth is where the head would be
// stopped if it began a second later, or in `trapped` if it began now.
pub type Escape = any_time | by(Seconds, Depth) | trapped(Depth)

pub fn predict(drill: Rig) -> Escape {
  if drill.hoist.head <= 0 { return :any_time }
  if not is_in_time(drill, drill.now) { return :trapped(stopping_depth(drill, drill.now)) }

  var early: Start = drill.now, late: Start = too_late
  while late - early > 1 {
    middle = (early + late) / 2
    if is_in_time(drill, middle) { early = middle } else { late = middle }
  }

  :by(early, stopping_depth(drill, late))
}

// A section is at its narrowest as the head leaves it, which is when the hose reaches its top.
// Going by the hose counts the time that slack takes.
fn is_in_time(drill: Rig, start: Start) -> Bool {
  for index in 0..section_at(drill.hoist.head) + 1 {
    leaves = start + (drill.hoist.hose - index * millimeters_per_meter).ceil_div(lift.speed)
    if drill.hole.sections[index].width(leaves) < head_width { return false }
  }

  true
}

// Where the real interlock stops a lift that begins too late.
fn stopping_depth(drill: Rig, start: Start) -> Depth {
  var lifted = copy drill.hoist, now: Seconds = start
  lifted.start(lift) catch _ { panic("a resting head can be lifted") }
  loop {
    now += 1
    if lifted.step(drill.hole, now) is some(halt) {
      if halt is not :narrow { panic("the lift began too late") }
      return lifted.head
    }
  }
}
