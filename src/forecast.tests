import ./fixtures { full_power, hour, job_of, running_rig }
import ./pilot { Pilot }

const goal = Goal { width: 500_000, time: 10 * hour }

expect [0, 3, 9, 10].map(enough => least(9, n => n >= enough)) == [0, 3, 9, none]

test "the simulation bears out the forecast" {
  var drill = running_rig(job_of(30), Plant { heaters: each(4, 15, 35), pumps: 4 })
  var forecast = Forecast.new(drill)
  for to in [12_000, 30_000, units.tower] {
    expect forecast.add_leg(to, Goal {
      ..goal,
      width: if to > 0 { head_width } else { goal.width },
    })
  }

  var pilot = Pilot.take_over(edit drill, forecast.legs)
  expect pilot.run(edit drill, units.season) == :arrived
  expect drill.now == forecast.now
  for index, section in drill.hole.sections {
    width = section.width(goal.time)
    expect width >= goal.width
    expect 0 <= width - forecast.sections[index].width(goal.time) < 40_000
  }
}

type Meter = Int where -1 <= it <= 4
type SomeHeaters = Int where 1 <= it <= 35

test "from any state, the forecast has the right time and errs on the narrow side" (
  before: List<(Meter, Speed, u16)>,
  heaters: SomeHeaters,
  stops: List<Meter>,
) {
  var drill = Rig.new(job_of(4))
  for (meter, speed, pause) in before.first_items(4) {
    drill.plant = full_power
    drill.reel(Motion { to: meter * 1000, speed }) catch _ {}
    _ = rig.run(edit drill, 5000)
    drill.plant = Plant {}
    _ = rig.run(edit drill, pause)
  }

  drill.plant = Plant { heaters, pumps: 4 }
  start = drill.now
  var forecast = Forecast.new(drill)
  for meter in stops.first_items(4) {
    if meter * 1000 != forecast.head { _ = forecast.add_leg(meter * 1000, goal) }
  }

  if forecast.legs.is_empty() { return }
  var pilot = Pilot.take_over(edit drill, forecast.legs)
  expect pilot.run(edit drill, drill.seconds_left()) == :arrived
  expect drill.now == forecast.now

  // The simulation rounds a width down by up to a micrometer at every second.
  for index, section in drill.hole.sections {
    expect section.width(drill.now) + (drill.now - start)
      >= forecast.sections[index].width(drill.now)
  }
}

test "the nozzle waits at the surface, to open the first meter" {
  var drill = running_rig(job_of(30))
  drill.plant.heaters = 0
  drill.reel(Motion { to: 5000, speed: 100 })
  expect rig.run(edit drill, 60) == :resting
  drill.plant = full_power

  var forecast = Forecast.new(drill)
  expect forecast.add_leg(30_000, goal)
  [slack, down] = forecast.legs else panic("two legs")
  expect slack.motion.to == 0 and down.wait > 20
}

test "the section at the turn gets no more heat than the nozzle will give it" {
  var drill = running_rig(job_of(1))
  for (to, speed) in [(1000, 10), (units.tower, 200)] {
    drill.reel(Motion { to, speed })
    expect rig.run(edit drill, 999) == :arrived
  }

  // Fresh ice would narrow so fast during the legs as to hide any excess.
  _ = rig.run(edit drill, 10 * hour)
  var forecast = Forecast.new(drill)
  for to in [1000, units.tower] {
    expect forecast.add_leg(to, Goal { width: 1, time: drill.now })
  }

  var pilot = Pilot.take_over(edit drill, forecast.legs)
  expect pilot.run(edit drill, 999) == :arrived
  expect drill.hole.sections[0].width(drill.now) >= forecast.sections[0].width(drill.now)
}

test "no leg melts ice without heat" {
  var forecast = Forecast.new(running_rig(job_of(30), Plant { heaters: 0, pumps: 4 }))
  expect not forecast.add_leg(30_000, goal)
  expect forecast.legs.is_empty()
}
