// The text of the replies that report on a drill.
import ./hoist { Halt }
import ./protocol { WrittenDepth }
import ./rig { Rig }
import ./units { Depth }

fn meters(depth: Depth) -> Text { WrittenDepth.units(depth).text().without_trailing_zeros() }

pub fn waited(rig: Rig, halt: Halt?) -> Text {
  "OK time={rig.now} depth={meters(rig.hoist.head)} halt={halt?.name else "none"}"
}

pub fn status(rig: Rig) -> Text {
  head = rig.hoist.head
  [
    "OK time={rig.now} depth={meters(head)} hose={meters(rig.hoist.hose)} speed={velocity(rig)}",
    "tension={rig.hoist.tension()} hanging={hoist.hanging_newtons(rig.hoist.hose)}",
    "heaters={rig.plant.heaters} pumps={rig.plant.pumps} flow={rig.plant.liters_per_minute()}",
    "supply={rig.plant.supply_celsius().to_fixed(1)}",
    "nozzle={rig.plant.nozzle_celsius(head).to_fixed(1)}",
    "fuel={rig.fuel_liters.to_fixed(1)}",
  ].join(" ")
}

// The reel's speed, which is negative on the way up.
fn velocity(rig: Rig) -> Int {
  motion = rig.hoist.motion else return 0
  motion.speed * (motion.to - rig.hoist.hose).sign()
}
