// A quick estimate of what legs will do to a hole, for choosing their speeds. A section gets all of
// a leg's heat at the moment that its heating begins, so the estimate errs on the narrow side.
import ./hoist { Motion, Speed, head_width }
import ./hole { section_at }
import ./ice { Section }
import ./pilot { Leg }
import ./plant { Plant }
import ./rig { Rig }
import ./units { Depth, Micrometers, SeasonTime, Seconds, millimeters_per_meter }

// Widths are aimed this far above what they have to be. That leaves an hour or so between parking
// the drill and the deadline.
const margin = 10_000

// This much will do for a section that it would take a wait, or a longer trip, to improve.
pub const least_margin = margin / 2

const max_wait = 6 * 3600

// Each section that the head passes should be this wide at this time.
pub data Goal { width: Micrometers, time: Seconds }

pub type Forecast {
  plant: Plant,
  sections: List<Section>,
  pub readonly head: Depth,
  pub readonly now: Seconds,
  pub readonly legs: List<Leg> = [],
}

pub fn Forecast.new(rig: Rig) -> Forecast {
  head = rig.hoist.head
  var forecast = Forecast { plant: rig.plant, sections: rig.hole.sections, head, now: rig.now }

  // Slack is taken up first, or the head would sink by itself when the ice under it melted.
  if rig.hoist.hose > head {
    forecast.legs.push(Leg { wait: 0, motion: Motion { to: head, speed: hoist.max_speed } })
    forecast.now += (rig.hoist.hose - head).ceil_div(hoist.max_speed)
  }

  forecast
}

// Adds the quickest leg to this depth that meets the goal. Returns false if none does.
pub fn Forecast.add_leg(
  edit self,
  to: Depth,
  goal: Goal,
  top_speed: Speed = hoist.max_speed,
) -> Bool {
  leg = @quickest_leg(to, goal, top_speed) else return false
  distance = (to - @head).abs()
  arrival = SeasonTime.of(@now + leg.wait + distance.ceil_div(leg.motion.speed)) else return false

  // The nozzle heats where it is as each second begins, so the heat at `to` is the next leg's.
  for index in @heated_by(to) {
    @sections[index] =
      @after(index, leg, distance - 1) else panic("heating begins before the arrival")
  }

  @head = to
  @now = arrival
  @legs.push(leg)
  true
}

// The speed is chosen for the sections that the nozzle has yet to reach.
fn Forecast.quickest_leg(self, to: Depth, goal: Goal, top_speed: Speed) -> Leg? {
  far = @heated_by(to).filter(index => not @is_near(index))
  speed = try fastest(top_speed, speed => {
    @serves_all(far, Leg { wait: 0, motion: Motion { to, speed } }, goal, margin)
  })

  leg = try @with_wait(Motion { to, speed }, goal)
  if leg.wait == 0 or @serves_all(far, leg, goal, least_margin) { return leg }

  // They go on freezing during the wait, and one that shuts meanwhile needs much more heat.
  slower = try fastest(speed, slower => {
    @with_wait(Motion { to, speed: slower }, goal) is some(delayed)
      and @serves_all(far, delayed, goal, margin)
  })

  @with_wait(Motion { to, speed: slower }, goal)
}

// The sections beside the nozzle may need more heat than they'd get in passing, as they do when it
// turns around, and the wait is for them.
fn Forecast.with_wait(self, motion: Motion, goal: Goal) -> Leg? {
  near = @heated_by(motion.to).filter(index => @is_near(index))

  // With the whole margin, rounding would put a short wait before most legs.
  wait = try least(max_wait, wait => @serves_all(near, Leg { wait, motion }, goal, least_margin))
  Leg { wait, motion }
}

fn fastest(top_speed: Speed, is_slow_enough: fn(Speed) -> Bool) -> Speed? {
  slowdown = try least(top_speed - 1, slowdown => is_slow_enough(top_speed - slowdown))
  top_speed - slowdown
}

// The least number in 0..=most that's enough, supposing that all those above it are too.
fn least(most: Size, is_enough: fn(Size) -> Bool) -> Size? {
  var low = 0, high = most + 1
  while low < high {
    middle = (low + high) / 2
    if is_enough(middle) { high = middle } else { low = middle + 1 }
  }

  if low <= most { low } else { none }
}

// The sections that get any heat on the way to this depth.
fn Forecast.heated_by(self, to: Depth) -> List<Int> {
  first = max(section_at(min(@head, to)) - 1, 0)
  end = min(section_at(max(@head, to)) + 2, @sections.size)
  List.filled_by(max(end - first, 0), offset => first + offset)
}

// The nozzle is heating this section already.
fn Forecast.is_near(self, index: Int) -> Bool { (index - section_at(@head)).abs() <= 1 }

// How far the head travels before it enters a section. It's negative if that's behind it.
fn Forecast.distance_to(self, index: Int, leg: Leg) -> Int {
  top = index * millimeters_per_meter
  if leg.motion.to > @head { top - @head } else { @head - (top + millimeters_per_meter) }
}

fn Forecast.serves_all(self, indexes: [Int], leg: Leg, goal: Goal, spare: Micrometers) -> Bool {
  indexes.all(index => @serves(index, leg, goal, spare))
}

// Whether the head will fit into a section when it gets there, and leave it wide enough for the
// goal if it carries on at this speed.
fn Forecast.serves(self, index: Int, leg: Leg, goal: Goal, spare: Micrometers) -> Bool {
  entry = @distance_to(index, leg)
  if entry >= -millimeters_per_meter {
    entered = @after(index, leg, max(entry, 0)) else return false
    time = @now + leg.wait + max(entry, 0).ceil_div(leg.motion.speed)
    if entered.width(time) < head_width + spare { return false }
  }

  passed = @after(index, leg, entry + 2 * millimeters_per_meter) else return false
  passed.width(goal.time) >= goal.width + spare
}

// A section as it will be once the head has traveled this far, or none if the season ends first.
// It's heated from a meter before the head enters it until a meter after the head has left.
fn Forecast.after(self, index: Int, leg: Leg, distance: Int) -> Section? {
  entry = @distance_to(index, leg)
  from = max(entry - millimeters_per_meter, 0)
  to = min(entry + 2 * millimeters_per_meter, distance)
  passing = max(to - from, 0) / leg.motion.speed
  (begins, seconds) = if @is_near(index) {
    (@now, leg.wait + passing)
  } else {
    (@now + leg.wait + from / leg.motion.speed, passing)
  }

  watts = @plant.nozzle_watts((index + 1) * millimeters_per_meter) / hole.heated_sections
  var section = @sections[index]

  // The nozzle may come a second after `begins`. If the section has shut by then, it's opened in
  // fresh ice, which closes far faster.
  if not @is_near(index) and section.width(begins + 1) == 0 {
    section = Section.solid(section.cold)
  }

  section.melt(watts * seconds, try SeasonTime.of(begins))
  section
}
