import ./breakdowns { Breakdown }
import ./fixtures { full_power, hour, job_of }
import ./hoist { Speed }
import ./plant { Heaters, Pumps }
import ./protocol { WrittenDepth }
import ./rig { Job }

// It talks straight to a session, with no connection between them.
pub type Client { pub readonly session: Session }

pub fn Client.new() -> Client { Client { session: Session.new() } }

pub fn Client.rig(self) -> read Rig { @session.rig }

pub fn Client.pilot(self) -> read Pilot { @session.pilot }

pub fn Client.send(edit self, command: Command) -> Text { @session.answer(command) }

// Sends each line, and returns the last reply. Those before it have to be OK.
pub fn Client.say(edit self, lines: Str) -> Text {
  var reply = "OK"
  for line in lines.lines() {
    expect reply.starts_with("OK")
    reply = @send(protocol.parse(line))
  }

  reply
}

// The values of some of STATUS's fields.
pub fn Client.gauges(edit self, names: Str) -> Text {
  status = @say("STATUS")
  names.words().map(name => field(status, name)).join(" ")
}

// Sends the legs of PLAN's reply as README.md says to, and returns READY's reply.
pub fn Client.follow(edit self, plan: Str) -> Text {
  _ = @say("STOP")
  for leg in plan.lines()[1..] {
    reel = "REEL {field(leg, "to")} {field(leg, "speed")}"
    expect @say("WAIT {field(leg, "wait")}\n{reel}") == "OK"
    expect @say("WAIT {min(99_999, @rig().seconds_left())}").ends_with("halt=arrived")
  }

  @say("READY")
}

// The value after `name=` in a reply.
pub fn field(reply: Str, name: Str) -> Text {
  word = reply.words().first_where(word => word.starts_with("{name}=")) else panic("no {name}")
  word.trim_prefix("{name}=")
}

// What a plan says that READY will reply, after `time=`.
pub fn outcome(plan: Str) -> Text {
  "{field(plan, "parked")} deadline={field(plan, "deadline")} fuel={field(plan, "fuel")}"
}

// The commands that run this plant.
pub fn switch_on(plant: Plant) -> Text { "PUMPS {plant.pumps}\nHEATERS {plant.heaters}" }

// A client that has asked for this hole, and has its plant running.
pub fn started(job: Job = job_of(100, 450, 10), plant: Plant = full_power) -> Client {
  var client = Client.new()
  hole = "HOLE {job.meters} {job.width / 1000} {job.deployment / hour}"
  expect client.say("{hole}\n{switch_on(plant)}") == "OK"
  client
}

// The default hole, at the moment when every heater fails under AUTO.
pub fn without_heaters(until: Int) -> Client {
  var client = started(rig.default_job)
  expect client.say("BREAK heaters 35 50000 {until}\nESCAPE") == "OK by=any"
  expect client.say("AUTO") == "OK legs=50 parked=122353 deadline=129692 fuel=18624.8"
  expect client.say("WAIT 86400") == "OK time=50000 depth=1625.843 halt=broken alarm=breakdown"
  client
}

// Something that a client might send, for tests to draw.
pub type Mishap =
  | break(Part, u8, u8, u8)
  | heaters(Heaters)
  | pumps(Pumps)
  | reel(u16, Speed)          // to any millimeter from the tower to the bottom
  | reel_to_meter(u8, Speed)  // which may be one below the bottom
  | wait(u8)
  | wait_long
  | linger(u16)  // for up to 18 hours, so that the hole can close in
  | auto
  | stop
  | need(u8, u8)

// These are for tests that take many steps, or go a second at a time.
pub type QuickMishap = Mishap where it is not :linger(_)

// Breakdowns begin and end at multiples of 5 s, so that they often coincide.
pub fn Mishap.line(self, rig: Rig) -> Text {
  match self {
    :break(part, count, delay, length) => {
      from = (rig.now / 5 + Int(delay) % 12) * 5
      "BREAK {part.name} {Int(count) % part.units + 1} {from} {from + 5 + Int(length) % 12 * 5}"
    }
    :heaters(count) => "HEATERS {count}"
    :pumps(count) => "PUMPS {count}"
    :reel(to, speed) => {
      depth = Int(to) % (rig.job.meters * 1000 + 1001) - 1000
      "REEL {WrittenDepth.units(depth).text()} {speed}"
    }
    :reel_to_meter(to, speed) => "REEL {Int(to) % (rig.job.meters + 3) - 1} {speed}"
    :wait(seconds) => "WAIT {seconds}"
    :wait_long => "WAIT 500"
    :linger(seconds) => "WAIT {seconds}"
    :auto => "AUTO"
    :stop => "STOP"
    :need(width, hours) => "NEED {Int(width) % 4 * 100 + 300} {Int(hours) % 2 * 9 + 1}"
  }
}

test "losing the heaters ends AUTO, and the hole can be finished once they're repaired" {
  var client = without_heaters(until: 57_200)
  expect client.say("STATUS")
    == "OK time=50000 depth=1625.843 hose=1625.843 speed=0 tension=18014 hanging=18014 "
      + "heaters=0 pumps=4 flow=760 supply=0.0 nozzle=0.0 fuel=7611.1 deadline=none legs=0 "
      + "broken_heaters=35 broken_pumps=0 broken_reel=0"
  expect client.say("HEATERS 1") == "ERR broken working=0"
  expect client.say("ESCAPE") == "OK by=81452 depth=1625.043"

  // Backing off buys time.
  expect client.say("REEL 1620 200\nWAIT 60") == "OK time=50030 depth=1620 halt=arrived"
  expect client.say("ESCAPE") == "OK by=124050 depth=0.2"
  expect client.say("WAIT 86400") == "OK time=57200 depth=1620 halt=none alarm=repair"
  expect client.gauges("heaters broken_heaters") == "0 0"
  expect client.say("HEATERS 35\nAUTO") == "OK legs=34 parked=130799 deadline=137098 fuel=18910.5"
  expect client.say("WAIT 200000") == "OK time=130799 depth=-1 halt=arrived"
  expect client.say("READY") == "OK time=130799 deadline=137098 fuel=18910.5"
}

test "idle heaters fail first, and AUTO carries on until an overlap takes a running one" {
  var client = started(job_of(200, 450, 24), Plant { heaters: 30, pumps: 4 })
  _ = client.say("BREAK heaters 5 100 200\nBREAK heaters 3 300 500\nBREAK heaters 4 400 600")
  expect client.say("AUTO") == "OK legs=4 parked=10717 deadline=16654 fuel=1418.7"
  expect client.say("WAIT 86400") == "OK time=100 depth=3 halt=none alarm=breakdown"
  expect client.say("WAIT 86400") == "OK time=200 depth=7 halt=none alarm=repair"
  expect client.say("WAIT 86400") == "OK time=300 depth=11 halt=none alarm=breakdown"
  expect client.say("WAIT 86400") == "OK time=400 depth=15 halt=broken alarm=breakdown"
  expect client.say("HEATERS 29") == "ERR broken working=28"
  expect client.say("WAIT 86400") == "OK time=500 depth=15 halt=none alarm=repair"
  expect client.gauges("speed heaters fuel legs broken_heaters") == "0 28 65.4 0 4"
}

test "a jammed reel ends AUTO, and nothing can move it until it's repaired" {
  var client = started(job_of(200, 450, 24))
  expect client.say("BREAK reel 1 1000 4600\nAUTO")
    == "OK legs=4 parked=9138 deadline=15629 fuel=1391.0"
  expect client.say("WAIT 86400") == "OK time=1000 depth=44 halt=broken alarm=breakdown"
  for line in ["REEL 300 10", "PLAN", "AUTO"] { expect client.say(line) == "ERR broken working=0" }
  expect client.say("STOP") == "OK"
  expect client.say("ESCAPE") == "OK by=26850 depth=43.2"
  expect client.gauges("heaters pumps broken_reel") == "35 4 1"
  expect client.say("WAIT 86400") == "OK time=4600 depth=44 halt=none alarm=repair"
  expect client.say("AUTO") == "OK legs=4 parked=12738 deadline=19229 fuel=1939.0"
}

// This leaves the clock at 25, with two breakdowns that have yet to end.
fn after_coincidences() -> Client {
  var client = Client.new()
  _ = client.say("HOLE 10 450 24\nPUMPS 4\nBREAK pumps 3 10 20\nBREAK pumps 3 20 30")
  _ = client.say("BREAK pumps 4 25 40\nbreak REEL 1 10 15\nREEL 0 100")
  expect client.say("WAIT 100") == "OK time=10 depth=0 halt=arrived alarm=breakdown"
  expect client.say("WAIT 100") == "OK time=15 depth=0 halt=none alarm=repair"
  expect client.say("WAIT 100") == "OK time=20 depth=0 halt=none alarm=breakdown"
  expect client.gauges("pumps broken_pumps") == "1 3"
  expect client.say("WAIT 5") == "OK time=25 depth=0 halt=none alarm=breakdown"
  client
}

test "in one second, a halt comes first, then repairs, then breakdowns, and one alarm sounds once" {
  var client = after_coincidences()
  expect client.gauges("pumps broken_pumps") == "0 4"
  expect client.say("WAIT 0") == "OK time=25 depth=0 halt=none"
}

test "BREAK is refused in the past or over the limit, and HOLE clears every breakdown" {
  var client = after_coincidences()
  expect client.say("BREAK pumps 1 25 50") == "ERR past"
  for _ in 0..98 { expect client.say("BREAK heaters 1 1000 2000") == "OK" }
  expect client.say("BREAK heaters 1 1000 2000") == "ERR too_many"
  expect client.say("HOLE 10 450 24\nPUMPS 4\nWAIT 3000") == "OK time=3000 depth=-1 halt=none"
}

test "without AUTO, only the reel's own breakdown stops it, and its repair doesn't restart it" {
  var client = started()
  _ = client.say("BREAK heaters 1 10 99\nBREAK pumps 1 20 99\nBREAK reel 1 30 40\nREEL 50 10")
  expect client.say("WAIT 99") == "OK time=10 depth=-0.9 halt=none alarm=breakdown"
  expect client.say("WAIT 99") == "OK time=20 depth=-0.8 halt=none alarm=breakdown"
  expect client.say("WAIT 99") == "OK time=30 depth=-0.7 halt=broken alarm=breakdown"
  expect client.say("WAIT 99") == "OK time=40 depth=-0.7 halt=none alarm=repair"
  expect client.gauges("speed heaters pumps") == "0 34 3"
}

test "a breakdown ends AUTO between its legs too, but an arrival in the tower is reported" {
  var client = started()
  _ = client.say("AUTO")
  turn = client.pilot().legs[0].wait + 101_000.ceil_div(client.pilot().legs[0].motion.speed)
  parked = field(client.say("PLAN"), "parked").to_int() else panic("no number")
  expect client.pilot().legs[1].wait > 1

  (time, ending) = each(
    (turn, "depth=100 halt=broken"),
    (turn + 1, "depth=100 halt=broken"),
    (parked, "depth=-1 halt=arrived"),
  )

  expect client.say("BREAK {each("heaters", "pumps", "reel")} 1 {time} 99999\nWAIT 99999")
    == "OK time={time} {ending} alarm=breakdown"
  expect client.gauges("speed legs") == "0 0"
}

test "the season's end refuses a wait that a breakdown would have cut short" {
  var client = started()
  expect client.say("BREAK reel 1 5 9\nWAIT 1\nWAIT 8640000") == "ERR season_over left=8639999"
}

// The rules for breakdowns, a second at a time. Its session is never told of one, so a reply that
// matches can't have given one away. `out` counts each part's failures, less its repairs.
type Model { plain: Client, breakdowns: List<Breakdown> = [], out: [Int; 3] = [0, 0, 0] }

const fleet = [35, 4, 1]

fn Model.broken(self, part: Part) -> Int { min(@out[Int(part)], fleet[Int(part)]) }

fn Model.working(self, part: Part) -> Int { fleet[Int(part)] - @broken(part) }

fn Model.answer(edit self, command: Command) -> Text {
  match command {
    :break(breakdown) if breakdown.from <= @plain.rig().now => "ERR past"
    :break(breakdown) => {
      @breakdowns.push(breakdown)
      "OK"
    }
    :heaters(count) if count > @working(:heaters) => "ERR broken working={@working(:heaters)}"
    :pumps(count) if count > @working(:pumps) => "ERR broken working={@working(:pumps)}"
    :reel(_) | :plan | :auto if @working(:reel) == 0 => "ERR broken working=0"
    :wait(seconds) => @wait(seconds)
    :status => {
      counts = Part.all.map(part => " broken_{part.name}={@broken(part)}")
      "{@plain.say("STATUS").cut_text(" broken_").0}{counts.join("")}"
    }
    else => @plain.send(command)
  }
}

fn Model.wait(edit self, seconds: Int) -> Text {
  for _ in 0..seconds {
    reply = @plain.say("WAIT 1")
    ending = @breakdowns.filter(breakdown => breakdown.until == @plain.rig().now)
    beginning = @breakdowns.filter(breakdown => breakdown.from == @plain.rig().now)
    for breakdown in ending { @out[Int(breakdown.part)] -= breakdown.count }

    was_busy = @is_busy()
    for breakdown in beginning { @break_down(breakdown) }
    if was_busy and not @is_busy() { return "{reply.replace("=none", "=broken")} alarm=breakdown" }
    if not beginning.is_empty() { return "{reply} alarm=breakdown" }
    if not ending.is_empty() { return "{reply} alarm=repair" }
    if not reply.ends_with("halt=none") { return reply }
  }

  @plain.say("WAIT 0")
}

fn Model.is_busy(self) -> Bool {
  @plain.pilot().legs_left() > 0 or @plain.rig().hoist.motion is not none
}

// A breakdown does what a client would by turning those units off.
fn Model.break_down(edit self, breakdown: Breakdown) {
  @out[Int(breakdown.part)] += breakdown.count
  _ = @plain.say(match breakdown.part {
    :heaters => "HEATERS {min(@plain.rig().plant.heaters, @working(:heaters))}"
    :pumps => "PUMPS {min(@plain.rig().plant.pumps, @working(:pumps))}"
    :reel => "STOP"
  })
}

test "breakdowns do just what a plain model says, and give nothing away" (
  mishaps: List<QuickMishap>,
) {
  var client = started(job_of(3, 400, 1), Plant { heaters: 25, pumps: 3 })
  _ = client.say("AUTO")
  var model = Model { plain: client }

  // The last waits hear out whatever is still to come.
  for mishap in mishaps.first_items(30) + List<QuickMishap>.filled(8, :wait_long) {
    for line in [mishap.line(client.rig()), "STATUS", "PLAN", "ESCAPE", "READY"] {
      command = protocol.parse(line)
      expect client.send(command) == model.answer(command)
    }
  }
}
