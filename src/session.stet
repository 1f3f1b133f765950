// One client's drill, and the reply to each of its commands. Nothing here waits.
import ./protocol { Command }
import ./report
import ./rig { Rig }
import ./units { SeasonTime }

pub type Session { rig: Rig }

pub fn Session.new() -> Session { Session { rig: Rig.new(rig.default_job) } }

// Carries out a command, and returns the reply without its last newline.
pub fn Session.answer(edit self, command: Command) -> Text {
  match command {
    :hole(job) => @rig = Rig.new(job)
    :heaters(count) => @rig.plant.heaters = count
    :pumps(count) => @rig.plant.pumps = count
    :reel(motion) => @rig.reel(motion) catch refusal { return "ERR {refusal.name}" }
    :stop => @rig.stop_reel()
    :wait(seconds) => return @wait(seconds)
    :status => return report.status(@rig)
    :profile(step) => return report.profile(@rig, step)
    :ready => return report.readiness(@rig)
  }

  "OK"
}

fn Session.wait(edit self, seconds: SeasonTime) -> Text {
  if seconds > @rig.seconds_left() { return "ERR season_over left={@rig.seconds_left()}" }
  halt = rig.run(edit @rig, seconds)
  report.waited(@rig, halt)
}
