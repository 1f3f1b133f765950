// One client's drill, and the reply to each of its commands. Nothing here waits.
import ./pilot { Pilot }
import ./planner
import ./plant { Plant }
import ./protocol { Command }
import ./report
import ./rig { Rig, is_ready }
import ./units { SeasonTime }

pub type Session { rig: Rig, pilot: Pilot = Pilot.idle() }
  claim @pilot.has_control(@rig)

pub fn Session.new() -> Session { Session { rig: Rig.new(rig.default_job) } }

// Carries out a command, and returns the reply without its last newline. It uses no port, so no
// other client can have a say in either.
pub fn Session.answer(edit self, command: Command) -> Text uses nothing {
  // **Refusals.** A command that isn't answered OK changes nothing, and nor does a question.
  claim result.starts_with("OK") or result.starts_with("ERR ") and identical(self, old self)
  claim if command is :status | :profile(_) | :ready | :plan { identical(self, old self) }

  // **Ready.** READY is answered OK exactly when the hole is ready, and gives the true deadline.
  claim if command is :ready { result.starts_with("OK") == is_ready(@rig) }
  claim if command is :ready and is_ready(@rig) {
    @rig.deadline() is some(deadline)
      and result.starts_with("OK time={@rig.now} deadline={deadline} ")
  }

  // **Deadline.** Short of starting a new hole, no command makes a deadline untrue.
  claim if command is not :hole(_) { rig.keeps_prediction(@rig, old @rig) }

  // The head, the ice and the clock stand still between waits.
  claim if command is not :wait(_) | :hole(_) {
    @rig.hoist.head == old @rig.hoist.head
      and @rig.hole == old @rig.hole
      and @rig.now == old @rig.now
  }

  // The heaters and pumps are set as asked, and that only stops the reel under AUTO.
  claim if command is :heaters(count) { @rig.plant == Plant { ..old @rig.plant, heaters: count } }
  claim if command is :pumps(count) { @rig.plant == Plant { ..old @rig.plant, pumps: count } }
  claim if command is :heaters(_) | :pumps(_) and old @pilot.legs_left() == 0 {
    @rig.hoist == old @rig.hoist
  }

  match command {
    :hole(job) => self = Session { rig: Rig.new(job) }
    :heaters(count) => @set_plant(Plant { ..@rig.plant, heaters: count })
    :pumps(count) => @set_plant(Plant { ..@rig.plant, pumps: count })
    :reel(motion) => {
      @rig.reel(motion) catch refusal { return "ERR {refusal.name}" }
      @pilot = Pilot.idle()
    }
    :stop => @stop()
    :wait(seconds) => return @wait(seconds)
    :status => return report.status(@rig, @pilot.legs_left())
    :profile(step) => return report.profile(@rig, step)
    :ready => return report.readiness(@rig)
    :plan => return report.plan(planner.plan(@rig) else return "ERR no_plan")
    :auto => {
      plan = planner.plan(@rig) else return "ERR no_plan"
      @pilot = Pilot.take_over(edit @rig, plan.legs)
      return report.plan_started(plan)
    }
  }

  "OK"
}

fn Session.stop(edit self) {
  @rig.stop_reel()
  @pilot = Pilot.idle()
}

// The pilot's speeds are only right for the plant that they were planned with.
fn Session.set_plant(edit self, plant: Plant) {
  if plant != @rig.plant and @pilot.legs_left() > 0 { @stop() }
  @rig.plant = plant
}

fn Session.wait(edit self, seconds: SeasonTime) -> Text {
  if seconds > @rig.seconds_left() { return "ERR season_over left={@rig.seconds_left()}" }
  halt = @pilot.run(edit @rig, seconds)
  report.waited(@rig, halt)
}
