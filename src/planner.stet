// Recommends the speeds that finish a hole from wherever the drill is, with the plant as it's set.
// The forecast only proposes them. They're offered once a rehearsal has ended with a ready hole.
import ./by_hand { after_leg, followed, stopped }
import ./escape
import ./forecast { Forecast, Goal }
import ./hoist { Motion, Speed }
import ./hole { section_at }
import ./pilot { Leg, Pilot }
import ./rig { Rig, is_ready }
import ./units { Depth, Micrometers, SeasonTime, Seconds, millimeters_per_meter }

// The speed changes at every 100 m.
const leg_length = 100 * millimeters_per_meter

// How much later a new plan may park than a lift that would leave a ready hole. Users are promised
// this figure, by rule 12 in NOTES.md.
const max_delay_after_lift = 8 * 3600

// The most that a trip is lengthened by going deeper for a margin. It's enough to pay out the whole
// hose and reel it in again.
const max_delay_for_deeper_trip = 8 * 3600

// The figures are exactly what the drill will report once it has followed the legs.
pub data Plan { legs: List<Leg>, parked: SeasonTime, deadline: Seconds, fuel_liters: F64 }

// A client that stops the reel and makes the legs is never refused or halted, and ends with a ready
// hole and the plan's figures.
pub spec fn works(plan: Plan, rig: Rig) -> Bool {
  followed(stopped(rig), plan.legs) is some(end)
    and is_ready(end)
    and end.now == plan.parked
    and end.deadline() == plan.deadline
    and identical(end.fuel_liters, plan.fuel_liters)
}

// The drill after `STOP`, `REEL -1 200` and a wait, unless it wouldn't get out.
spec fn lifted(rig: Rig) -> Rig? {
  after_leg(stopped(rig), Leg { wait: 0, motion: Motion { to: -1000, speed: 200 } })
}

pub spec fn is_ready_once_lifted(rig: Rig) -> Bool { lifted(rig) is some(end) and is_ready(end) }

// If lifting the drill straight out would leave a ready hole, this is at most 8 hours after that.
pub spec fn is_prompt(parked: Int, rig: Rig) -> Bool {
  if lifted(rig) is some(end) and is_ready(end) { parked <= end.now + 8 * 3600 }
}

// The way down leaves the hole at least `width` wide until the drill is parked.
data Descent { width: Micrometers, top_speed: Speed = hoist.max_speed }

// A wide hole loses more heat, so the way down does best to keep just the way back open.
const narrow_descent = Descent { width: hoist.head_width }

pub fn plan(rig: Rig) -> Plan? {
  // **Plans.** Whatever is recommended works.
  claim if result is some(plan) { works(plan, rig) }

  // A client is never told to give up on a hole that it could finish by pulling the drill out.
  claim if is_ready_once_lifted(rig) { result is not none }

  // Nor is it told to spend much longer on one.
  claim if result is some(plan) { is_prompt(plan.parked, rig) }

  // The forecast insists on a margin, which a finished hole may not have, and which a weak plant
  // may take weeks to make.
  lift =
    rehearse(copy rig, [Leg { wait: 0, motion: escape.lift }]) else return plan_with_margin(rig)
  if plan_with_margin(rig) is some(plan) and plan.parked - lift.parked <= max_delay_after_lift {
    return plan
  }

  lift
}

fn plan_with_margin(rig: Rig) -> Plan? {
  claim if result is some(plan) { works(plan, rig) }

  // If the slowest reaming couldn't make up the rest, the way down makes the full width. Even that
  // can leave too much for the way up, so the slowest gives the way down all the heat it can.
  wide_descent = Descent { width: max(rig.job.width, hoist.head_width) }
  slowest_descent = Descent { ..narrow_descent, top_speed: 1 }

  for descent in [narrow_descent, wide_descent, slowest_descent] {
    if propose(rig, descent) is some(legs) and rehearse(copy rig, legs) is some(plan) {
      return plan
    }
  }

  none
}

// Follows the legs on a copy of the drill, with its real interlocks.
pub fn rehearse(take rig: Rig, take legs: List<Leg>) -> Plan? {
  // It passes exactly the legs that would work.
  claim (result is not none)
    == (followed(stopped(old rig), old legs) is some(end) and is_ready(end))
  claim if result is some(plan) { plan.legs == old legs and works(plan, old rig) }

  var pilot = Pilot.take_over(edit rig, legs)
  if not legs.is_empty() and pilot.run(edit rig, rig.seconds_left()) != :arrived { return none }

  deadline = rig.declare_ready() catch _ { return none }
  Plan { legs, parked: rig.now, deadline, fuel_liters: rig.fuel_liters }
}

// The shortest trip turns just above a section that will barely last, which can put the deadline
// seconds after the drill is parked. So go deeper, unless the plant is too weak to do that in time.
fn propose(rig: Rig, descent: Descent) -> List<Leg>? {
  shortest = try settled_trip(rig, descent, 0)
  deeper = settled_trip(rig, descent, forecast.least_margin) else return shortest.legs
  if deeper.now - shortest.now <= max_delay_for_deeper_trip { deeper.legs } else { shortest.legs }
}

// The hole has to be wider if the drill is parked later, and a wider hole takes longer. So allow
// more and more time until the work fits in it. With too little heat it never does.
fn settled_trip(rig: Rig, descent: Descent, spare: Micrometers) -> Forecast? {
  var parked = rig.now
  loop {
    trip = try forecast_trip(rig, descent, spare, parked)
    if trip.now <= parked { return trip }

    // Without a little extra, the guesses would creep up on the answer for a long time.
    parked = try SeasonTime.of(trip.now + (trip.now - rig.now) / 100)
  }
}

// After the descent, the way up reams the hole to last through the deployment.
fn forecast_trip(rig: Rig, descent: Descent, spare: Micrometers, parked: SeasonTime) -> Forecast? {
  way_back = Goal { width: descent.width, time: parked }
  deployment = Goal { width: rig.job.width, time: parked + rig.job.deployment }

  var trip = Forecast.new(rig)
  turn = turning_depth(rig, deployment, spare)
  while trip.head < turn {
    next = (trip.head.floor_div(leg_length) + 1) * leg_length
    if not trip.add_leg(min(max(next, leg_length), turn), way_back, descent.top_speed) {
      return none
    }
  }

  while trip.head > units.tower {
    next = (trip.head.ceil_div(leg_length) - 1) * leg_length
    if not trip.add_leg(if next > 0 { next } else { units.tower }, deployment) { return none }
  }

  trip
}

// The drill only goes down for a section that would miss the goal, but then it goes on to any that
// would have less than `spare` to spare.
fn turning_depth(rig: Rig, goal: Goal, spare: Micrometers) -> Depth {
  if depth_to_heat(rig, goal, 0) is none { return rig.hoist.head }
  depth_to_heat(rig, goal, spare) else panic("a section that misses its goal has none to spare")
}

// The bottom of the deepest section that needs more heat, unless the nozzle can reach it already.
fn depth_to_heat(rig: Rig, goal: Goal, spare: Micrometers) -> Depth? {
  deepest = try rig.hole.sections.find_last_where(section => {
    section.width(goal.time) < goal.width + spare
  })

  if deepest <= section_at(rig.hoist.head) + 1 { return none }
  (deepest + 1) * millimeters_per_meter
}
