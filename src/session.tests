// The helpers for testing a session. The tests are in session/, with a file for each subject.
import ./fixtures { full_power, hour, job_of }
import ./hoist { Speed }
import ./plant { Heaters, Pumps }
import ./protocol { WrittenDepth }
import ./rig { Job }

// It talks straight to a session, with no connection between them.
pub type Client { pub readonly session: Session }

pub fn Client.new() -> Client { Client { session: Session.new() } }

pub fn Client.rig(self) -> read Rig { @session.rig }

pub fn Client.pilot(self) -> read Pilot { @session.pilot }

pub fn Client.send(edit self, command: Command) -> Text { @session.answer(command) }

// Sends each line, and returns the last reply. Those before it have to be OK.
pub fn Client.say(edit self, lines: Str) -> Text {
  var reply = "OK"
  for line in lines.lines() {
    expect reply.starts_with("OK")
    reply = @send(protocol.parse(line))
  }

  reply
}

// The values of some of STATUS's fields.
pub fn Client.gauges(edit self, names: Str) -> Text {
  status = @say("STATUS")
  names.words().map(name => field(status, name)).join(" ")
}

// Sends the legs of PLAN's reply as README.md says to, and returns READY's reply.
pub fn Client.follow(edit self, plan: Str) -> Text {
  _ = @say("STOP")
  for leg in plan.lines()[1..] {
    reel = "REEL {field(leg, "to")} {field(leg, "speed")}"
    expect @say("WAIT {field(leg, "wait")}\n{reel}") == "OK"
    expect @say("WAIT {min(99_999, @rig().seconds_left())}").ends_with("halt=arrived")
  }

  @say("READY")
}

// The value after `name=` in a reply.
pub fn field(reply: Str, name: Str) -> Text {
  word = reply.words().first_where(word => word.starts_with("{name}=")) else panic("no {name}")
  word.trim_prefix("{name}=")
}

// What a plan says that READY will reply, after `time=`.
pub fn outcome(plan: Str) -> Text {
  "{field(plan, "parked")} deadline={field(plan, "deadline")} fuel={field(plan, "fuel")}"
}

// The commands that run this plant.
pub fn switch_on(plant: Plant) -> Text { "PUMPS {plant.pumps}\nHEATERS {plant.heaters}" }

// A client that has asked for this hole, and has its plant running.
pub fn started(job: Job = job_of(100, 450, 10), plant: Plant = full_power) -> Client {
  var client = Client.new()
  hole = "HOLE {job.meters} {job.width / 1000} {job.deployment / hour}"
  expect client.say("{hole}\n{switch_on(plant)}") == "OK"
  client
}

// The default hole, at the moment when every heater fails under AUTO.
pub fn without_heaters(until: Int) -> Client {
  var client = started(rig.default_job)
  expect client.say("BREAK heaters 35 50000 {until}\nESCAPE") == "OK by=any"
  expect client.say("AUTO") == "OK legs=50 parked=122353 deadline=129692 fuel=18624.8"
  expect client.say("WAIT 86400") == "OK time=50000 depth=1625.843 halt=broken alarm=breakdown"
  client
}

// Something that a client might send, for tests to draw.
pub type Mishap =
  | break(Part, u8, u8, u8)
  | heaters(Heaters)
  | pumps(Pumps)
  | reel(u16, Speed)          // to any millimeter from the tower to the bottom
  | reel_to_meter(u8, Speed)  // which may be one below the bottom
  | wait(u8)
  | wait_long
  | linger(u16)  // for up to 18 hours, so that the hole can close in
  | auto
  | stop
  | need(u8, u8)

// These are for tests that take many steps, or go a second at a time.
pub type QuickMishap = Mishap where it is not :linger(_)

// Breakdowns begin and end at multiples of 5 s, so that they often coincide.
pub fn Mishap.line(self, rig: Rig) -> Text {
  match self {
    :break(part, count, delay, length) => {
      from = (rig.now / 5 + Int(delay) % 12) * 5
      "BREAK {part.name} {Int(count) % part.units + 1} {from} {from + 5 + Int(length) % 12 * 5}"
    }
    :heaters(count) => "HEATERS {count}"
    :pumps(count) => "PUMPS {count}"
    :reel(to, speed) => {
      depth = Int(to) % (rig.job.meters * 1000 + 1001) - 1000
      "REEL {WrittenDepth.units(depth).text()} {speed}"
    }
    :reel_to_meter(to, speed) => "REEL {Int(to) % (rig.job.meters + 3) - 1} {speed}"
    :wait(seconds) => "WAIT {seconds}"
    :wait_long => "WAIT 500"
    :linger(seconds) => "WAIT {seconds}"
    :auto => "AUTO"
    :stop => "STOP"
    :need(width, hours) => "NEED {Int(width) % 4 * 100 + 300} {Int(hours) % 2 * 9 + 1}"
  }
}
