// One client's drill, and the reply to each of its commands. Nothing here waits.
import ./plant { Plant }
import ./protocol { Command }

pub type Session { plant: Plant = Plant {} }

pub fn Session.new() -> Session { Session {} }

// Carries out a command, and returns the reply without its last newline.
pub fn Session.answer(edit self, command: Command) -> Text {
  match command {
    :heaters(count) => @plant.heaters = count
    :pumps(count) => @plant.pumps = count
    :status => return status(@plant)
  }

  "OK"
}

fn status(plant: Plant) -> Text {
  [
    "OK heaters={plant.heaters} pumps={plant.pumps} flow={plant.liters_per_minute()}",
    "supply={plant.supply_celsius().to_fixed(1)}",
  ].join(" ")
}
