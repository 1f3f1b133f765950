fn pumps(count: Size, from: SeasonTime, until: SeasonTime) -> Breakdown {
  Breakdown { part: :pumps, count, from, until }
}

// They're out of order, and one begins just as another ends.
fn overlapping() -> Schedule {
  var schedule = Schedule.empty()
  for breakdown in [pumps(4, 25, 40), pumps(2, 10, 20), pumps(1, 15, 17), pumps(3, 20, 30)] {
    schedule.add(breakdown, 0)
  }

  schedule
}

test "overlapping breakdowns add up, to at most all of their part" {
  schedule = overlapping()
  expect [9, 10, 15, 17, 20, 25, 30, 39, 40].map(time => schedule.broken(:pumps, time))
    == [0, 2, 3, 2, 3, 4, 4, 4, 0]
  expect schedule.working(:pumps, 20) == 1 and schedule.working(:heaters, 20) == 35
}

test "each beginning and end has an alarm, and a breakdown's drowns out a repair's" {
  schedule = overlapping()
  var now = 0, heard = List<Text>()
  while now < 50 {
    now = schedule.next_alarm(now, 50)
    heard.push("{now} {schedule.alarm(now)?.name else "none"}")
  }

  expect heard.join(", ")
    == "10 breakdown, 15 breakdown, 17 repair, 20 breakdown, 25 breakdown, 30 repair, 40 repair, "
      + "50 none"
}

test "only breakdowns that have yet to end count toward the limit" {
  var schedule = Schedule.empty()
  schedule.add(pumps(1, 1, 10), 0)
  for _ in 0..99 { schedule.add(pumps(1, 1, 99), 0) }

  expect schedule.add(pumps(1, 9, 99), 9) fails :past
  expect schedule.add(pumps(1, 11, 99), 9) fails :too_many
  expect schedule.add(pumps(1, 11, 99), 10) succeeds
  expect schedule.add(pumps(1, 11, 99), 10) fails :too_many
  expect schedule.breakdowns.size == 100
}
