// One client's drill, and the reply to each of its commands. Nothing here waits.
import ./breakdowns { Part, Schedule }
import ./by_hand
import ./escape
import ./hoist { Halt }
import ./hole { RequiredWidth }
import ./pilot { Pilot }
import ./planner { Plan }
import ./plant { Plant }
import ./protocol { Command }
import ./report
import ./rig { Rig, is_ready }
import ./units { SeasonTime }

pub type Session { rig: Rig, pilot: Pilot = Pilot.idle(), schedule: Schedule = Schedule.empty() }
  // **AUTO.** For as long as the pilot has legs, they lead to a ready hole without a stop, and the
  // time for that is still to come.
  claim if @pilot.legs_left() > 0 {
    @pilot.destination(@rig) is some(end) and is_ready(end) and @rig.now < end.now
  }
  claim @pilot.has_control(@rig)

  // **Breakdowns.** Nothing that's broken ever runs.
  claim @rig.plant.heaters + @schedule.broken(:heaters, @rig.now) <= 35
  claim @rig.plant.pumps + @schedule.broken(:pumps, @rig.now) <= 4
  claim if @schedule.broken(:reel, @rig.now) > 0 {
    @rig.hoist.motion is none and @pilot.legs_left() == 0
  }

pub fn Session.new() -> Session { Session { rig: Rig.new(rig.default_job) } }

// Carries out a command, and returns the reply without its last newline. It uses no port, so no
// other client can have a say in either.
pub fn Session.answer(edit self, command: Command) -> Text uses nothing {
  // **Refusals.** A command that isn't answered OK changes nothing, and nor does a question.
  claim result.starts_with("OK") or result.starts_with("ERR ") and identical(self, old self)
  claim if command is :status | :profile(_) | :ready | :plan | :escape { identical(self, old self) }

  // **The hole.** HOLE starts again, on the job that was asked for, and that's what READY goes by.
  claim if command is :hole(job) {
    @rig.job == job
      and @rig.now == 0
      and @rig.plant == Plant { heaters: 0, pumps: 0 }
      and @rig.hoist.is_parked()
      and @pilot.legs_left() == 0
      and @schedule.breakdowns.is_empty()
  }

  // Only HOLE and NEED change what the hole is for.
  claim if command is not :hole(_) | :need(_, _) { @rig.job == old @rig.job }

  // The head, the ice and the clock stand still between waits.
  claim if command is not :wait(_) | :hole(_) {
    @rig.hoist.head == old @rig.hoist.head
      and @rig.hole == old @rig.hole
      and @rig.now == old @rig.now
  }

  // **Ready.** READY is answered OK exactly when the hole is ready, and gives the true deadline.
  claim if command is :ready { result.starts_with("OK") == is_ready(@rig) }
  claim if command is :ready and is_ready(@rig) {
    @rig.deadline() is some(deadline)
      and result.starts_with("OK time={@rig.now} deadline={deadline} ")
  }

  // **Deadline.** Short of starting a new hole, no command makes a deadline or an escape time
  // untrue.
  claim if command is not :hole(_) { rig.keeps_prediction(@rig, old @rig) }

  // **Need.** NEED sets the two figures that READY goes by, and gives the true deadline for them.
  // What it does to the reel is under AUTO.
  claim if command is :need(width, deployment) {
    @rig.job == rig.Job { meters: old @rig.job.meters, width, deployment }
      and @rig.plant == old @rig.plant
      and identical(@rig.fuel_liters, old @rig.fuel_liters)
      and match @rig.deadline() {
        some(deadline) => result == "OK deadline={deadline}{@notice(old self)}"
        none => result == "OK deadline=none{@notice(old self)}"
      }
  }

  // **The plant.** The heaters and pumps are set as asked if enough are working, and that only
  // stops the reel under AUTO.
  claim if command is :heaters(count) {
    if count <= @working(:heaters) {
      @rig.plant == Plant { ..old @rig.plant, heaters: count } and result == "OK{@notice(old self)}"
    } else {
      result == "ERR broken working={@working(:heaters)}"
    }
  }

  claim if command is :pumps(count) {
    if count <= @working(:pumps) {
      @rig.plant == Plant { ..old @rig.plant, pumps: count } and result == "OK{@notice(old self)}"
    } else {
      result == "ERR broken working={@working(:pumps)}"
    }
  }

  claim if command is :heaters(_) | :pumps(_) and old @pilot.legs_left() == 0 {
    @rig.hoist == old @rig.hoist
  }

  // **By hand.** STOP, REEL and WAIT are the steps by which claims say that a plan is followed, and
  // they're only refused when they have to be.
  claim if command is :stop {
    identical(@rig, by_hand.stopped(old @rig)) and @pilot.legs_left() == 0
  }

  claim if command is :reel(motion) {
    if result == "OK" {
      identical(by_hand.reeling(old @rig, motion), @rig) and @pilot.legs_left() == 0
    } else {
      by_hand.reeling(old @rig, motion) is none or @working(:reel) == 0
    }
  }

  claim if command is :wait(seconds) {
    result.starts_with("OK") == (old @rig.now + seconds <= units.season)
  }

  claim if command is :wait(seconds) and old @pilot.legs_left() == 0 and result.starts_with("OK") {
    by_hand.waited(old @rig, (old self).end_of_wait(seconds) - old @rig.now) is some((after, halt))
      and @pilot.legs_left() == 0
      and if @working(:reel) == 0 and after.hoist.motion is not none {
        identical(@rig, by_hand.with_plant(by_hand.stopped(after), @rig.plant))
          and @reports(result, :broken, old @rig.now)
      } else {
        identical(@rig, by_hand.with_plant(after, @rig.plant))
          and @reports(result, halt, old @rig.now)
      }
  }

  // **Plans.** PLAN only gives a plan that works.
  claim if command is :plan and result.starts_with("OK") {
    @plan() is some(plan) and planner.works(plan, @rig) and result == report.plan(plan)
  }

  // If lifting the drill straight out would leave a ready hole, there's a plan while the reel
  // works.
  claim if command is :plan | :auto and planner.is_ready_once_lifted(old @rig) {
    result.starts_with("OK") == (@working(:reel) == 1)
  }

  // A new plan, from PLAN or from AUTO, never parks over 8 hours after that lift would.
  claim if command is :plan and result.starts_with("OK") and @pilot.legs_left() == 0 {
    @plan() is some(plan) and planner.is_prompt(plan.parked, @rig)
  }

  claim if command is :auto and result.starts_with("OK") and old @pilot.legs_left() == 0 {
    @pilot.destination(@rig) is some(end) and planner.is_prompt(end.now, old @rig)
  }

  // **AUTO.** It says where it will really end. Session's own claims say that it's always on course
  // for a ready hole.
  claim if command is :auto and result.starts_with("OK") {
    @pilot.destination(@rig) is some(end)
      and is_ready(end)
      and end.deadline() is some(deadline)
      and result.starts_with("OK legs={@pilot.legs_left()} parked={end.now} deadline={deadline} ")
  }

  // It stays on its course until it gets there, unless the client takes over.
  claim if old @pilot.legs_left() > 0 and @pilot.legs_left() > 0 {
    identical(@pilot.destination(@rig), (old @pilot).destination(old @rig))
  }

  // Asking again isn't taking over, and is never refused.
  claim if old @pilot.legs_left() > 0 and command is :plan | :auto {
    result.starts_with("OK") and @pilot.legs_left() > 0
  }

  // New figures end it, as STOP would. Otherwise NEED leaves it and the reel alone.
  claim if command is :need(_, _) {
    if old @pilot.legs_left() > 0 and @rig.job != old @rig.job {
      @pilot.legs_left() == 0 and @rig.hoist == by_hand.stopped(old @rig).hoist
    } else {
      @pilot == old @pilot and @rig.hoist == old @rig.hoist
    }
  }

  // In a wait, only a breakdown that takes the reel, or something that's running, ends it early.
  claim if old @pilot.legs_left() > 0 and command is :wait(seconds) and result.starts_with("OK") {
    if not @spares(old @rig.plant) {
      @pilot.legs_left() == 0 and @rig.hoist.motion is none
    } else if @pilot.legs_left() > 0 {
      @rig.now == (old self).end_of_wait(seconds) and @reports(result, none, old @rig.now)
    } else {
      identical((old @pilot).destination(old @rig), @rig)
        and @reports(result, :arrived, old @rig.now)
    }
  }

  // It never stops silently. It only ends if the client takes over, or in a wait, which gives its
  // halt, or with a reply that says so.
  claim if old @pilot.legs_left() > 0 and @pilot.legs_left() == 0 {
    command is :stop | :reel(_) | :hole(_) | :wait(_) or result.ends_with(" auto=ended")
  }

  // **Breakdowns.** BREAK schedules what it's given, and does nothing yet. Session's own claims say
  // that nothing broken ever runs, and `act_alike` that a breakdown comes as a surprise.
  claim if command is :break(breakdown) {
    identical((@rig, @pilot), (old @rig, old @pilot))
      and (result != "OK" or @schedule.breakdowns.has(breakdown))
  }

  // Only BREAK and HOLE change what's going to break.
  claim if command is not :break(_) | :hole(_) { identical(@schedule, old @schedule) }

  // A wait never runs past an alarm. Then idle units fail first, and repairs restart nothing.
  claim if command is :wait(seconds) and result.starts_with("OK") {
    @rig.now <= (old self).end_of_wait(seconds)
      and @rig.plant.heaters == min(old @rig.plant.heaters, @working(:heaters))
      and @rig.plant.pumps == min(old @rig.plant.pumps, @working(:pumps))
  }

  // No command starts a broken reel, or plans to.
  claim if command is :reel(_) | :plan | :auto and @working(:reel) == 0 {
    result == "ERR broken working=0"
  }

  // **Escape.** ESCAPE gives the true time, and a lift that isn't late carries on through any wait.
  claim if command is :escape {
    match escape.predict(@rig) {
      :any_time => result == "OK by=any"
      :by(last, _) => result.starts_with("OK by={last} ")
      :trapped(_) => result.starts_with("ERR trapped ")
    }
  }

  claim if command is :wait(_) and result.starts_with("OK") and old @pilot.legs_left() == 0 {
    if escape.is_escaping(old @rig) and not escape.is_sinking(old @rig) and @working(:reel) == 1 {
      escape.gets_out(old @rig, @rig, if @rig.hoist.motion is none { :arrived } else { none })
    }
  }

  if parts_used_by(command) is some((part, count)) and count > @working(part) {
    return "ERR broken working={@working(part)}"
  }

  match command {
    :hole(job) => self = Session { rig: Rig.new(job) }
    :need(width, deployment) => {
      ends_auto = @set_need(width, deployment)
      return report.need_set(@rig, ends_auto)
    }
    :heaters(count) => return report.plant_set(@set_plant(Plant { ..@rig.plant, heaters: count }))
    :pumps(count) => return report.plant_set(@set_plant(Plant { ..@rig.plant, pumps: count }))
    :reel(motion) => {
      @rig.reel(motion) catch refusal { return "ERR {refusal.name}" }
      @pilot = Pilot.idle()
    }
    :stop => @stop()
    :wait(seconds) => return @wait(seconds)
    :status => return report.status(@rig, @pilot.legs_left(), @schedule)
    :profile(step) => return report.profile(@rig, step)
    :ready => return report.readiness(@rig)
    :escape => return report.escape_time(@rig)
    :plan => return report.plan(@plan() else return "ERR no_plan")
    :auto => {
      plan = @plan() else return "ERR no_plan"
      @pilot = Pilot.take_over(edit @rig, plan.legs)
      return report.plan_started(plan)
    }
    :break(breakdown) => {
      @schedule.add(breakdown, @rig.now) catch refusal { return "ERR {refusal.name}" }
    }
  }

  "OK"
}

fn Session.working(self, part: Part) -> Size { @schedule.working(part, @rig.now) }

// What's broken now includes neither the reel nor anything that this plant runs.
spec fn Session.spares(self, plant: Plant) -> Bool {
  @working(:reel) == 1 and plant.heaters <= @working(:heaters) and plant.pumps <= @working(:pumps)
}

// When a wait would end, if the reel didn't halt.
spec fn Session.end_of_wait(self, seconds: SeasonTime) -> Int {
  @schedule.next_alarm(@rig.now, min(@rig.now + seconds, units.season))
}

// The reply to a wait that began at `start` ends with this halt, and with any alarm that's new.
spec fn Session.reports(self, reply: Str, halt: Halt?, start: SeasonTime) -> Bool {
  report.ends_wait(reply, halt, if @rig.now > start { @schedule.alarm(@rig.now) } else { none })
}

// What the reply to NEED, HEATERS or PUMPS ends with, given the session before it.
spec fn Session.notice(self, before: Session) -> Str {
  if before.pilot.legs_left() > 0 and @pilot.legs_left() == 0 { " auto=ended" } else { "" }
}

// The part that has to be working for a command, and how many of it.
fn parts_used_by(command: Command) -> (Part, Size)? {
  match command {
    :heaters(count) => (:heaters, count)
    :pumps(count) => (:pumps, count)
    :reel(_) | :plan | :auto => (:reel, 1)
    :hole(_) | :need(_, _) | :stop | :wait(_) | :break(_) => none
    :status | :profile(_) | :ready | :escape => none
  }
}

// Under AUTO, that's the rest of the plan under way. A new search might find a worse one, or none.
fn Session.plan(self) -> Plan? {
  if @pilot.legs_left() > 0 { planner.rehearse(copy @rig, @pilot.legs) } else { planner.plan(@rig) }
}

fn Session.stop(edit self) {
  @rig.stop_reel()
  @pilot = Pilot.idle()
}

// The pilot's speeds are only right for the plant, the width and the deployment that they were
// planned with, so a change to any of those ends AUTO. Returns true if this one does.
fn Session.end_auto_if(edit self, is_changed: Bool) -> Bool {
  ends_auto = is_changed and @pilot.legs_left() > 0
  if ends_auto { @stop() }
  ends_auto
}

// Sets the heaters and pumps, and returns true if that ends AUTO.
fn Session.set_plant(edit self, plant: Plant) -> Bool {
  proved require plant.heaters <= @working(:heaters) and plant.pumps <= @working(:pumps)

  ends_auto = @end_auto_if(plant != @rig.plant)
  @rig.plant = plant
  ends_auto
}

// Sets the width and the deployment, and returns true if that ends AUTO.
fn Session.set_need(edit self, width: RequiredWidth, deployment: SeasonTime) -> Bool {
  ends_auto = @end_auto_if(width != @rig.job.width or deployment != @rig.job.deployment)
  @rig.set_need(width, deployment)
  ends_auto
}

fn Session.wait(edit self, seconds: SeasonTime) -> Text {
  if seconds > @rig.seconds_left() { return "ERR season_over left={@rig.seconds_left()}" }

  start = @rig.now
  end = @schedule.next_alarm(start, start + seconds)
  proof escape.lift_gets_out(@rig, end - start)
  halt = @pilot.run(edit @rig, end - start)
  alarm = if @rig.now > start { @schedule.alarm(@rig.now) } else { none }
  failure = shut_down_broken(edit @rig, edit @pilot, @schedule)
  report.waited(@rig, halt else failure, alarm)
}

// Stops whatever is running but broken. There's a halt if that ends AUTO or stops the reel.
fn shut_down_broken(edit rig: Rig, edit pilot: Pilot, schedule: Schedule) -> Halt? {
  // Besides the plant, it changes nothing unless it halts, and then it does what STOP would.
  claim if result is none {
    identical((rig, pilot), (by_hand.with_plant(old rig, rig.plant), old pilot))
  } else {
    identical(rig, by_hand.with_plant(by_hand.stopped(old rig), rig.plant))
  }

  // Idle units fail first.
  left = Plant {
    heaters: min(rig.plant.heaters, schedule.working(:heaters, rig.now)),
    pumps: min(rig.plant.pumps, schedule.working(:pumps, rig.now)),
  }

  is_reel_broken = schedule.working(:reel, rig.now) == 0
  ends_auto = pilot.legs_left() > 0 and (is_reel_broken or left != rig.plant)
  jams = is_reel_broken and rig.hoist.motion is not none
  rig.plant = left
  if not (ends_auto or jams) { return none }

  rig.stop_reel()
  pilot = Pilot.idle()
  :broken
}

// **Surprise.** Apart from WAIT and BREAK, no command's reply, or what it does to the drill,
// depends on more of the schedule than what's broken now.
pub fn act_alike(take first: Session, take second: Session, command: Command) -> ProofOnly<Bool> {
  proved require identical((first.rig, first.pilot), (second.rig, second.pilot))
  proved require every part: Part { first.working(part) == second.working(part) }
  proved require command is not :wait(_) | :break(_)

  claim result

  replies = (first.answer(command), second.answer(command))
  proof_only(identical((replies.0, first.rig, first.pilot), (replies.1, second.rig, second.pilot)))
}
