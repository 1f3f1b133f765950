import ./fixtures { full_power, hour, job_of, running_rig }
import ./pilot { Pilot }
import ./rig { run }

const goal = Goal { width: 500_000, time: 10 * hour }

expect [0, 3, 9, 10].map(enough => least(9, n => n >= enough)) == [0, 3, 9, none]

test "the simulation bears out the forecast" {
  var rig = running_rig(job_of(30), Plant { heaters: each(4, 15, 35), pumps: 4 })
  var forecast = Forecast.new(rig)
  for to in [12_000, 30_000, units.tower] {
    expect forecast.add_leg(to, Goal {
      ..goal,
      width: if to > 0 { head_width } else { goal.width },
    })
  }

  var pilot = Pilot.take_over(edit rig, forecast.legs)
  expect pilot.run(edit rig, units.season) == :arrived
  expect rig.now == forecast.now
  for index, section in rig.hole.sections {
    width = section.width(goal.time)
    expect width >= goal.width
    expect 0 <= width - forecast.sections[index].width(goal.time) < 40_000
  }
}

type Meter = Int where -1 <= it <= 4
type SomeHeaters = Int where 1 <= it <= 35

test "from any state, the forecast has the right time and errs on the narrow side" (
  before: List<(Meter, Speed, u16)>,
  heaters: SomeHeaters,
  stops: List<Meter>,
) {
  var rig = Rig.new(job_of(4))
  for (meter, speed, pause) in before.first_items(4) {
    rig.plant = full_power
    rig.reel(Motion { to: meter * 1000, speed }) catch _ {}
    _ = run(edit rig, 5000)
    rig.plant = Plant {}
    _ = run(edit rig, pause)
  }

  rig.plant = Plant { heaters, pumps: 4 }
  start = rig.now
  var forecast = Forecast.new(rig)
  for meter in stops.first_items(4) {
    if meter * 1000 != forecast.head { _ = forecast.add_leg(meter * 1000, goal) }
  }

  if forecast.legs.is_empty() { return }
  var pilot = Pilot.take_over(edit rig, forecast.legs)
  expect pilot.run(edit rig, rig.seconds_left()) == :arrived
  expect rig.now == forecast.now

  // The simulation rounds a width down by up to a micrometer at every second.
  for index, section in rig.hole.sections {
    expect section.width(rig.now) + (rig.now - start) >= forecast.sections[index].width(rig.now)
  }
}

test "the nozzle waits at the surface, to open the first meter" {
  var rig = running_rig(job_of(30))
  rig.plant.heaters = 0
  rig.reel(Motion { to: 5000, speed: 100 })
  expect run(edit rig, 60) == :resting
  rig.plant = full_power

  var forecast = Forecast.new(rig)
  expect forecast.add_leg(30_000, goal)
  [slack, down] = forecast.legs else panic("two legs")
  expect slack.motion.to == 0 and down.wait > 20
}

test "the section at the turn gets no more heat than the nozzle will give it" {
  var rig = running_rig(job_of(1))
  for (to, speed) in [(1000, 10), (units.tower, 200)] {
    rig.reel(Motion { to, speed })
    expect run(edit rig, 999) == :arrived
  }

  // Fresh ice would narrow so fast during the legs as to hide any excess.
  _ = run(edit rig, 10 * hour)
  var forecast = Forecast.new(rig)
  for to in [1000, units.tower] {
    expect forecast.add_leg(to, Goal { width: 1, time: rig.now })
  }

  var pilot = Pilot.take_over(edit rig, forecast.legs)
  expect pilot.run(edit rig, 999) == :arrived
  expect rig.hole.sections[0].width(rig.now) >= forecast.sections[0].width(rig.now)
}

test "no leg melts ice without heat" {
  var forecast = Forecast.new(running_rig(job_of(30), Plant { heaters: 0, pumps: 4 }))
  expect not forecast.add_leg(30_000, goal)
  expect forecast.legs.is_empty()
}
