import ./fixtures { full_power, hour, job_of, reel_to, running_rig }
import ./hoist { Motion, Speed }
import ./plant { Heaters, Plant, Pumps }
import ./rig { Job, default_job, run }

fn some_plan(rig: Rig) -> Plan { plan(rig) else panic("there should be a plan") }

// Follows a plan as a client would, without the pilot, and expects what it promised.
fn expect_to_work(take rig: Rig, plan: Plan) {
  rig.stop_reel()
  for leg in plan.legs {
    expect run(edit rig, leg.wait) is none
    expect reel_to(edit rig, leg.motion.to, leg.motion.speed) == :arrived
  }

  expect rig.declare_ready() == plan.deadline
  expect rig.now == plan.parked and rig.fuel_liters == plan.fuel_liters
}

// The drill as a plan leaves it.
fn finished(take rig: Rig) -> Rig {
  var pilot = Pilot.take_over(edit rig, some_plan(rig).legs)
  expect pilot.run(edit rig, rig.seconds_left()) == :arrived
  rig
}

// A finished hole whose deadline passed this long ago.
fn overdue(take rig: Rig, seconds: SeasonTime) -> Rig {
  var late = finished(rig)
  _ = run(edit late, late.declare_ready() - late.now + seconds)
  late
}

test "a full-size hole takes about as long and as much fuel as a real one, with little to spare" {
  rig = running_rig(default_job)
  plan = some_plan(rig)
  expect_to_work(rig, plan)
  expect 24 * hour < plan.parked < 40 * hour
  expect 13_000.0 < plan.fuel_liters < 22_000.0
  expect hour < plan.deadline - plan.parked < 3 * hour
}

test "the cold ice near the top is reamed more slowly than the warm ice at the bottom" {
  legs = some_plan(running_rig(default_job)).legs
  expect legs.size == 50 and legs[24].motion.to == 2_450_000
  expect 2 * legs[49].motion.speed < legs[25].motion.speed
}

test "there's no plan if the ice closes faster than the plant can melt it" {
  plant = each(
    Plant { heaters: 0, pumps: 4 },
    Plant { heaters: 35, pumps: 0 },
    Plant { heaters: 2, pumps: 1 },
  )
  expect plan(running_rig(default_job, plant)) is none
}

test "a hole that's ready needs no legs, and one that has missed its deadline is reamed again" {
  var rig = running_rig(job_of(120))
  var pilot = Pilot.take_over(edit rig, some_plan(rig).legs)
  _ = pilot.run(edit rig, 99 * hour)
  expect some_plan(rig).legs.is_empty()

  _ = run(edit rig, 10 * hour)
  expect rig.deadline() is none
  expect_to_work(rig, some_plan(rig))
}

test "a hole with no margin left needs no legs, even at the last second" {
  rig = overdue(running_rig(job_of(120)), 0)
  expect some_plan(rig).legs.is_empty()
}

test "a hole that's reamed again leaves time to begin lowering the sensors" {
  (meters, millimeters, hours, heaters) = each((2181, 136, 36, 35), (2147, 319, 1, 23))
  job = job_of(meters, millimeters, hours)
  plan = some_plan(overdue(running_rig(job, Plant { heaters, pumps: 4 }), 1))
  expect plan.deadline - plan.parked > hour / 2
}

test "a weak plant makes a trip of an hour, when one with a margin would take days" {
  job = job_of(501, 597, 24)
  var rig = overdue(running_rig(job, Plant { heaters: 21, pumps: 4 }), 1)
  rig.plant = Plant { heaters: 4, pumps: 1 }
  expect some_plan(rig).parked - rig.now < 2 * hour
}

test "a client that asks again and again finishes about as soon as one that asks once" {
  var rig = running_rig(job_of(150))
  first = some_plan(rig)
  interval = each(7, 60, 1000)
  loop {
    var pilot = Pilot.take_over(edit rig, some_plan(rig).legs)
    if pilot.run(edit rig, interval) is not none { break }
    expect rig.now < first.parked * 11 / 10
  }

  _ = rig.declare_ready()
}

test "a hole that's too wide to ream in one pass is widened on the way down too" {
  rig = running_rig(job_of(122, 2000, 240))
  expect propose(rig, narrow_descent) is none
  expect_to_work(rig, some_plan(rig))
  expect some_plan(rig).legs[0].motion.speed > 1
}

test "a plan pauses for hours, where that's the only way to make the width" {
  job = job_of(1, 2000, 24)
  rig = running_rig(job, Plant { heaters: 2, pumps: 4 })
  plan = some_plan(rig)
  expect plan.legs.any(leg => leg.wait > 5 * hour)
  expect_to_work(rig, plan)
}

test "a plan only goes as deep as more heat is needed" {
  var rig = running_rig(job_of(40))
  for (to, speed) in [(20_000, 40), (40_000, 5), (20_000, 5), (units.tower, 200)] {
    expect reel_to(edit rig, to, speed) == :arrived
  }

  plan = some_plan(rig)
  expect plan.legs.size == 2 and 15_000 < plan.legs[0].motion.to <= 20_000
  expect_to_work(rig, plan)
}

// If the plant failed, the head could still be lifted out.
fn has_way_back(rig: Rig) -> Bool {
  passed = rig.hole.sections.first_items(max(section_at(rig.hoist.head), 0))
  passed.all(section => section.width(rig.now) >= hoist.head_width)
}

test "one heater either has no plan, or keeps the way back open all through it" {
  var offered = 0
  for meters in [10, 30, 50, 70, 90] {
    var rig = running_rig(job_of(meters, 100, 1), Plant { heaters: 1, pumps: 4 })
    legs = (plan(rig) else continue).legs
    offered += 1
    var pilot = Pilot.take_over(edit rig, legs)
    while pilot.run(edit rig, 600) is none { expect has_way_back(rig) }
  }

  expect offered >= 2
}

type Shallow = Int where 1 <= it <= 130
type Hours = Int where 1 <= it <= 240
type Millimeters = Int where 1 <= it <= 2000

test "any shallow hole has a plan at full power" (
  meters: Shallow,
  millimeters: Millimeters,
  hours: Hours,
) {
  rig = running_rig(job_of(meters, millimeters, hours))
  expect_to_work(rig, some_plan(rig))
}

// The least that a plan aims for is 5 mm, and the simulation rounds widths down at every second.
fn expect_width_to_spare(rig: Rig) {
  end = rig.now + rig.job.deployment
  expect rig.hole.first_narrow(rig.job.width + 4000, end) is none
}

test "a trip down leaves width to spare at every depth, even those that it doesn't reach" (
  meters: Shallow,
  millimeters: Millimeters,
  hours: Hours,
  delay: u16,
) {
  rig = running_rig(job_of(meters, millimeters, hours))
  expect_width_to_spare(finished(rig))
  for seconds in [1, 1 + Int(delay)] { expect_width_to_spare(finished(overdue(rig, seconds))) }
}

// With 18 or 19 heaters, the way down could go at 2 mm/s, which left too much for the way up.
test "a hole that needs the slowest speed both ways has a plan" {
  job = job_of(124, 1866, 233)
  rig = running_rig(job, Plant { heaters: each(17, 18, 19, 20), pumps: 3 })
  expect_to_work(rig, some_plan(rig))
}

type FewMeters = Int where 1 <= it <= 6

fn expect_more_heaters_to_keep_a_plan(job: Job, pumps: Pumps) {
  has_plan =
    List.filled_by(36, heaters => plan(running_rig(job, Plant { heaters, pumps })) is not none)
  expect has_plan.is_sorted()
}

test "another heater never takes a plan away, on holes where it once did" {
  (meters, millimeters, hours, pumps) =
    each((3, 1112, 136, 3), (5, 1289, 191, 4), (6, 1432, 162, 2))
  expect_more_heaters_to_keep_a_plan(job_of(meters, millimeters, hours), pumps)
}

test "another heater never takes a plan away" (
  meters: FewMeters,
  millimeters: Millimeters,
  hours: Hours,
  pumps: Pumps,
) {
  expect_more_heaters_to_keep_a_plan(job_of(meters, millimeters, hours), pumps)
}

test "any plant has a plan for a hole that it could finish at 1 mm/s with 10 cm to spare" (
  meters: FewMeters,
  hours: Hours,
  plant: Plant,
) {
  job = job_of(meters, hours: hours)
  var crawler = running_rig(job, plant)
  for to in [crawler.hole.bottom(), units.tower] {
    if reel_to(edit crawler, to, 1) != :arrived { return }
  }

  end = crawler.now + job.deployment
  narrowest =
    crawler.hole.sections.map(section => section.width(end)).min() else panic("no sections")
  if narrowest <= 100_000 { return }

  rig = running_rig(Job { ..job, width: narrowest - 100_000 }, plant)
  expect_to_work(rig, some_plan(rig))
}

type RigChange = set(Heaters, Pumps) | reel(u16, Speed) | pass(u16) | pass_briefly(u8)

test "whatever a client has done, full power can finish the hole" (changes: List<RigChange>) {
  var rig = running_rig(job_of(20))
  for change in changes.first_items(20) {
    match change {
      :set(heaters, pumps) => rig.plant = Plant { heaters, pumps }
      :reel(to, speed) => rig.reel(Motion { to: Int(to) % 21_001 - 1000, speed }) catch _ {}
      :pass(seconds) => _ = run(edit rig, seconds)
      :pass_briefly(seconds) => _ = run(edit rig, seconds)
    }
  }

  rig.plant = full_power
  expect_to_work(rig, some_plan(rig))
}

// The first second at which a meter will have frozen shut, if no more heat arrives.
fn shuts_at(rig: Rig, index: Int) -> Int {
  var open = rig.now, shut = units.season
  while shut - open > 1 {
    middle = (open + shut) / 2
    if rig.hole.sections[index].width(middle) > 0 { open = middle } else { shut = middle }
  }

  shut
}

// How long full power would take to finish the hole, from each of the last seconds before `time`.
fn durations_before(take rig: Rig, time: Int) -> List<Int> {
  _ = run(edit rig, time - 120 - rig.now)
  var durations = List<Int>()
  while rig.now <= time {
    rig.plant = full_power
    durations.push(some_plan(rig).parked - rig.now)
    rig.plant = Plant {}
    _ = run(edit rig, 1)
  }

  durations
}

// A drawn wait would hardly ever end in the minutes that matter, so this finds them.
fn expect_steady_plans_as_it_shuts(job: Job, index: Int) {
  ready = finished(running_rig(job))
  for head in [units.tower, job.meters * 500, job.meters * 1000] {
    var rig = copy ready
    rig.plant = Plant {}
    rig.reel(Motion { to: head, speed: 200 })
    expect run(edit rig, 99) == :arrived

    durations = durations_before(rig, shuts_at(rig, index))
    for second in 1..durations.size - 1 {
      earlier = durations[..second].min() else panic("there's an earlier second")
      later = durations[second + 1..].min() else panic("there's a later second")
      expect durations[second] <= max(earlier, later) * 11 / 10
    }
  }
}

type SlimMillimeters = Int where 1 <= it <= 600
type FewHours = Int where 1 <= it <= 48

test "as a meter freezes shut, no plan is much slower than both an earlier and a later one" (
  meters: FewMeters,
  millimeters: SlimMillimeters,
  hours: FewHours,
  watched: u8,
) {
  set_time_limit(120s)
  job = job_of(meters, millimeters, hours)
  expect_steady_plans_as_it_shuts(job, Int(watched) % meters)
}

test "plans are steady as the top meter freezes shut, on holes where they once weren't" {
  (meters, millimeters, hours) = each((1, 246, 16), (3, 351, 11))
  expect_steady_plans_as_it_shuts(job_of(meters, millimeters, hours), 0)
}

test "the rehearsal passes whatever is proposed, with any plant" (plant: Plant, meters: Shallow) {
  rig = running_rig(job_of(meters), plant)
  if propose(rig, narrow_descent) is some(legs) { expect rehearse(rig, legs) is not none }
}

test "the rehearsal refuses legs that land on the ice, or leave the hole too narrow" {
  rig = running_rig(job_of(20))
  down = Leg { wait: 0, motion: Motion { to: 20_000, speed: each(200, 40) } }
  up = Leg { wait: 0, motion: Motion { to: units.tower, speed: 200 } }
  expect rehearse(rig, [down, up]) is none
}
