// When each part of the equipment fails, and when it's repaired. The rig and the planner know
// nothing of this, so a plan can't give away what's coming.
import ./plant
import ./units { SeasonTime }

const max_unfinished = 100

pub table Part | units: Size {
  heaters      | plant.max_heaters
  pumps        | plant.max_pumps
  reel         | 1
}

// That many units fail as the clock reaches `from`, and are repaired as it reaches `until`.
pub data Breakdown { part: Part, count: Size, from: SeasonTime, until: SeasonTime }
  where 1 <= count <= part.units and from < until

pub type Alarm = breakdown | repair

pub type BreakRefusal = past | too_many

// What's broken is worked out from the time, so the schedule doesn't change as time passes.
pub type Schedule { pub readonly breakdowns: List<Breakdown> = [] }

pub fn Schedule.empty() -> Schedule { Schedule {} }

pub fn Schedule.add(edit self, breakdown: Breakdown, now: SeasonTime) fails BreakRefusal {
  claim fails == (breakdown.from <= now or (old @breakdowns).count(each => each.until > now) >= 100)
  claim if fails { identical(self, old self) }

  // From now on, it adds to what was going to be out, and nothing is forgotten.
  claim if succeeds {
    every part: Part {
      every time: SeasonTime {
        if time >= now {
          @broken(part, time)
            == min((old self).broken(part, time) + breakdown.units_out(part, time), part.units)
        }
      }
    }
  }

  if breakdown.from <= now { fail BreakRefusal.past }

  unfinished = @breakdowns.filter(other => other.until > now)
  if unfinished.size >= max_unfinished { fail BreakRefusal.too_many }
  @breakdowns = unfinished + [breakdown]
}

fn Breakdown.units_out(self, part: Part, time: SeasonTime) -> Size {
  if @part == part and @from <= time < @until { @count } else { 0 }
}

pub fn Schedule.broken(self, part: Part, time: SeasonTime) -> Size {
  // Each breakdown takes its units for the whole of its time, and nothing fails without one.
  claim every each in @breakdowns {
    if each.part == part and each.from <= time < each.until { result >= each.count }
  }

  claim result == 0 or @breakdowns.any(each => each.part == part and each.from <= time < each.until)

  min(@breakdowns.sum(breakdown => breakdown.units_out(part, time)), part.units)
}

pub fn Schedule.working(self, part: Part, time: SeasonTime) -> Size {
  part.units - @broken(part, time)
}

// The alarm that sounds as the clock reaches this time.
pub fn Schedule.alarm(self, time: SeasonTime) -> Alarm? {
  claim (result is none) == @breakdowns.all(each => each.from != time and each.until != time)

  if @breakdowns.any(breakdown => breakdown.from == time) { return :breakdown }
  if @breakdowns.any(breakdown => breakdown.until == time) { :repair } else { none }
}

// The time of the first alarm after `now`, or `end` if that's sooner.
pub fn Schedule.next_alarm(self, now: SeasonTime, end: SeasonTime) -> SeasonTime {
  proved require now <= end

  claim now <= result <= end
  claim result == end or result > now and @alarm(result) is not none

  // Until then no alarm is missed, and nothing fails or is repaired.
  claim every time in now + 1..result { @alarm(time) is none }
  claim every part: Part {
    every time in now..result { @broken(part, time) == @broken(part, now) }
  }

  var next = end
  for breakdown in @breakdowns {
    if breakdown.from > now { next = min(next, breakdown.from) }
    if breakdown.until > now { next = min(next, breakdown.until) }
  }

  next
}
