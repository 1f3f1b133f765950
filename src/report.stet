// The text of the replies that report on a drill.
import ./breakdowns { Alarm, Schedule }
import ./escape
import ./hoist { Halt }
import ./hole { Meters }
import ./planner { Plan }
import ./protocol { WrittenDepth }
import ./rig { Rig }
import ./units { Depth, Micrometers }

fn meters(depth: Depth) -> Text { WrittenDepth.units(depth).text().without_trailing_zeros() }

// This rounds down, so that a hole is never reported to be wider than it is.
fn millimeters(width: Micrometers) -> Int { width / units.micrometers_per_millimeter }

// A reply's last fields are this halt, and this alarm if there is one.
pub spec fn ends_wait(reply: Str, halt: Halt?, alarm: Alarm?) -> Bool {
  opaque

  if alarm is some(cause) {
    reply.ends_with(" halt={halt?.name else "none"} alarm={cause.name}")
  } else {
    reply.ends_with(" halt={halt?.name else "none"}")
  }
}

pub fn waited(rig: Rig, halt: Halt?, alarm: Alarm?) -> Text {
  claim result.starts_with("OK") and ends_wait(result, halt, alarm)

  text = "OK time={rig.now} depth={meters(rig.hoist.head)} halt={halt?.name else "none"}"
  if alarm is some(cause) { "{text} alarm={cause.name}" } else { text }
}

pub fn status(rig: Rig, legs_left: Size, schedule: Schedule) -> Text {
  claim result.starts_with("OK")

  head = rig.hoist.head
  [
    "OK time={rig.now} depth={meters(head)} hose={meters(rig.hoist.hose)} speed={velocity(rig)}",
    "tension={rig.hoist.tension()} hanging={hoist.hanging_newtons(rig.hoist.hose)}",
    "heaters={rig.plant.heaters} pumps={rig.plant.pumps} flow={rig.plant.liters_per_minute()}",
    "supply={rig.plant.supply_celsius().to_fixed(1)}",
    "nozzle={rig.plant.nozzle_celsius(head).to_fixed(1)}",
    "fuel={rig.fuel_liters.to_fixed(1)} deadline={deadline_or_none(rig)} legs={legs_left}",
    "broken_heaters={schedule.broken(:heaters, rig.now)}",
    "broken_pumps={schedule.broken(:pumps, rig.now)}",
    "broken_reel={schedule.broken(:reel, rig.now)}",
  ].join(" ")
}

pub fn need_set(rig: Rig, ends_auto: Bool) -> Text {
  "OK deadline={deadline_or_none(rig)}{auto_field(ends_auto)}"
}

pub fn plant_set(ends_auto: Bool) -> Text { "OK{auto_field(ends_auto)}" }

fn auto_field(ends_auto: Bool) -> Str {
  if ends_auto { " auto=ended" } else { "" }
}

fn deadline_or_none(rig: Rig) -> Text { rig.deadline().map(time => "{time}") else "none" }

// The reel's speed, which is negative on the way up.
fn velocity(rig: Rig) -> Int {
  motion = rig.hoist.motion else return 0
  motion.speed * (motion.to - rig.hoist.hose).sign()
}

// A line for each `step` meters, with its narrowest width and its coldest ice.
pub fn profile(rig: Rig, step: Meters) -> Text {
  claim result.starts_with("OK")

  var lines = List<Text>()
  for top in 0..rig.job.meters by step {
    bottom = min(top + step, rig.job.meters)
    sections = rig.hole.sections[top..bottom]
    width = sections.map(section => section.width(rig.now)).min() else panic("a step isn't empty")
    ice = (F64(-sections[0].cold) / 10.0).to_fixed(1)
    lines.push("from={top} to={bottom} width={millimeters(width)} ice={ice}")
  }

  "OK lines={lines.size}\n{lines.join("\n")}"
}

pub fn readiness(rig: Rig) -> Text {
  deadline = rig.declare_ready() catch reason {
    return match reason {
      :drill_not_parked => "ERR drill_not_parked"
      :too_narrow(index, width) => "ERR too_narrow depth={index} width={millimeters(width)}"
    }
  }

  "OK time={rig.now} deadline={deadline} fuel={rig.fuel_liters.to_fixed(1)}"
}

pub fn escape_time(rig: Rig) -> Text {
  match escape.predict(rig) {
    :any_time => "OK by=any"
    :by(last, depth) => "OK by={last} depth={meters(depth)}"
    :trapped(depth) => "ERR trapped depth={meters(depth)}"
  }
}

fn outcome(plan: Plan) -> Text {
  "parked={plan.parked} deadline={plan.deadline} fuel={plan.fuel_liters.to_fixed(1)}"
}

pub fn plan_started(plan: Plan) -> Text { "OK legs={plan.legs.size} {outcome(plan)}" }

pub fn plan(plan: Plan) -> Text {
  claim result.starts_with("OK")

  var text = "OK lines={plan.legs.size} {outcome(plan)}"
  for leg in plan.legs {
    text.add("\nwait={leg.wait} to={meters(leg.motion.to)} speed={leg.motion.speed}")
  }

  text
}
