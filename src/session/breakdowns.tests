// What BREAK schedules, and what happens as each breakdown begins and ends.
import ../breakdowns { Breakdown, Part }
import ../fixtures { job_of }
import ../plant { Plant }
import ../protocol { Command }
import ../session { Client, QuickMishap, field, started, without_heaters }

// **What a breakdown stops.**

test "losing the heaters ends AUTO, and the hole can be finished once they're repaired" {
  var client = without_heaters(until: 57_200)
  expect client.say("STATUS")
    == "OK time=50000 depth=1625.843 hose=1625.843 speed=0 tension=18014 hanging=18014 "
      + "heaters=0 pumps=4 flow=760 supply=0.0 nozzle=0.0 fuel=7611.1 deadline=none legs=0 "
      + "broken_heaters=35 broken_pumps=0 broken_reel=0"
  expect client.say("HEATERS 1") == "ERR broken working=0"
  expect client.say("ESCAPE") == "OK by=81452 depth=1625.043"

  // Backing off buys time.
  expect client.say("REEL 1620 200\nWAIT 60") == "OK time=50030 depth=1620 halt=arrived"
  expect client.say("ESCAPE") == "OK by=124050 depth=0.2"
  expect client.say("WAIT 86400") == "OK time=57200 depth=1620 halt=none alarm=repair"
  expect client.gauges("heaters broken_heaters") == "0 0"
  expect client.say("HEATERS 35\nAUTO") == "OK legs=34 parked=130799 deadline=137098 fuel=18910.5"
  expect client.say("WAIT 200000") == "OK time=130799 depth=-1 halt=arrived"
  expect client.say("READY") == "OK time=130799 deadline=137098 fuel=18910.5"
}

test "idle heaters fail first, and AUTO carries on until an overlap takes a running one" {
  var client = started(job_of(200, 450, 24), Plant { heaters: 30, pumps: 4 })
  _ = client.say("BREAK heaters 5 100 200\nBREAK heaters 3 300 500\nBREAK heaters 4 400 600")
  expect client.say("AUTO") == "OK legs=4 parked=10717 deadline=16654 fuel=1418.7"
  expect client.say("WAIT 86400") == "OK time=100 depth=3 halt=none alarm=breakdown"
  expect client.say("WAIT 86400") == "OK time=200 depth=7 halt=none alarm=repair"
  expect client.say("WAIT 86400") == "OK time=300 depth=11 halt=none alarm=breakdown"
  expect client.say("WAIT 86400") == "OK time=400 depth=15 halt=broken alarm=breakdown"
  expect client.say("HEATERS 29") == "ERR broken working=28"
  expect client.say("WAIT 86400") == "OK time=500 depth=15 halt=none alarm=repair"
  expect client.gauges("speed heaters fuel legs broken_heaters") == "0 28 65.4 0 4"
}

test "a jammed reel ends AUTO, and nothing can move it until it's repaired" {
  var client = started(job_of(200, 450, 24))
  expect client.say("BREAK reel 1 1000 4600\nAUTO")
    == "OK legs=4 parked=9138 deadline=15629 fuel=1391.0"
  expect client.say("WAIT 86400") == "OK time=1000 depth=44 halt=broken alarm=breakdown"
  for line in ["REEL 300 10", "PLAN", "AUTO"] { expect client.say(line) == "ERR broken working=0" }
  expect client.say("STOP") == "OK"
  expect client.say("ESCAPE") == "OK by=26850 depth=43.2"
  expect client.gauges("heaters pumps broken_reel") == "35 4 1"
  expect client.say("WAIT 86400") == "OK time=4600 depth=44 halt=none alarm=repair"
  expect client.say("AUTO") == "OK legs=4 parked=12738 deadline=19229 fuel=1939.0"
}

test "a breakdown ends AUTO between its legs too, but an arrival in the tower is reported" {
  var client = started()
  _ = client.say("AUTO")
  turn = client.pilot().legs[0].wait + 101_000.ceil_div(client.pilot().legs[0].motion.speed)
  parked = field(client.say("PLAN"), "parked").to_int() else panic("no number")
  expect client.pilot().legs[1].wait > 1

  (time, ending) = each(
    (turn, "depth=100 halt=broken"),
    (turn + 1, "depth=100 halt=broken"),
    (parked, "depth=-1 halt=arrived"),
  )

  expect client.say("BREAK {each("heaters", "pumps", "reel")} 1 {time} 99999\nWAIT 99999")
    == "OK time={time} {ending} alarm=breakdown"
  expect client.gauges("speed legs") == "0 0"
}

test "without AUTO, only the reel's own breakdown stops it, and its repair doesn't restart it" {
  var client = started()
  _ = client.say("BREAK heaters 1 10 99\nBREAK pumps 1 20 99\nBREAK reel 1 30 40\nREEL 50 10")
  expect client.say("WAIT 99") == "OK time=10 depth=-0.9 halt=none alarm=breakdown"
  expect client.say("WAIT 99") == "OK time=20 depth=-0.8 halt=none alarm=breakdown"
  expect client.say("WAIT 99") == "OK time=30 depth=-0.7 halt=broken alarm=breakdown"
  expect client.say("WAIT 99") == "OK time=40 depth=-0.7 halt=none alarm=repair"
  expect client.gauges("speed heaters pumps") == "0 34 3"
}

test "heaters with no pump burn nothing but still break down, and pumps burn fuel by themselves" {
  var client = Client.new()
  expect client.say("HOLE 10 450 24\nHEATERS 35\nBREAK heaters 5 100 200\nWAIT 3600")
    == "OK time=100 depth=-1 halt=none alarm=breakdown"
  expect client.gauges("heaters fuel") == "30 0.0"
  expect client.say("HEATERS 0\nPUMPS 3\nWAIT 3600")
    == "OK time=200 depth=-1 halt=none alarm=repair"
  expect client.say("WAIT 3500").starts_with("OK")
  expect client.gauges("time fuel") == "3700 36.0"
}

// **Alarms and refusals.**

test "a reel that's broken twice over sounds every alarm, and only works after both repairs" {
  var client = Client.new()
  expect client.say("HOLE 10 450 24\nBREAK reel 1 10 40\nBREAK reel 1 20 30") == "OK"
  expect client.say("WAIT 99") == "OK time=10 depth=-1 halt=none alarm=breakdown"
  expect client.say("WAIT 99") == "OK time=20 depth=-1 halt=none alarm=breakdown"
  expect client.say("WAIT 99") == "OK time=30 depth=-1 halt=none alarm=repair"
  expect client.say("REEL 0 100") == "ERR broken working=0"
  expect client.say("WAIT 99") == "OK time=40 depth=-1 halt=none alarm=repair"
  expect client.say("REEL 0 100") == "OK"
}

// This leaves the clock at 25, with two breakdowns that have yet to end.
fn after_coincidences() -> Client {
  var client = Client.new()
  _ = client.say("HOLE 10 450 24\nPUMPS 4\nBREAK pumps 3 10 20\nBREAK pumps 3 20 30")
  _ = client.say("BREAK pumps 4 25 40\nbreak REEL 1 10 15\nREEL 0 100")
  expect client.say("WAIT 100") == "OK time=10 depth=0 halt=arrived alarm=breakdown"
  expect client.say("WAIT 100") == "OK time=15 depth=0 halt=none alarm=repair"
  expect client.say("WAIT 100") == "OK time=20 depth=0 halt=none alarm=breakdown"
  expect client.gauges("pumps broken_pumps") == "1 3"
  expect client.say("WAIT 5") == "OK time=25 depth=0 halt=none alarm=breakdown"
  client
}

test "in one second, a halt comes first, then repairs, then breakdowns, and one alarm sounds once" {
  var client = after_coincidences()
  expect client.gauges("pumps broken_pumps") == "0 4"
  expect client.say("WAIT 0") == "OK time=25 depth=0 halt=none"
}

test "BREAK is refused in the past or over the limit, and HOLE clears every breakdown" {
  var client = after_coincidences()
  expect client.say("BREAK pumps 1 25 50") == "ERR past"
  for _ in 0..98 { expect client.say("BREAK heaters 1 1000 2000") == "OK" }
  expect client.say("BREAK heaters 1 1000 2000") == "ERR too_many"
  expect client.say("HOLE 10 450 24\nPUMPS 4\nWAIT 3000") == "OK time=3000 depth=-1 halt=none"
}

test "the season's end refuses a wait that a breakdown would have cut short" {
  var client = started()
  expect client.say("BREAK reel 1 5 9\nWAIT 1\nWAIT 8640000") == "ERR season_over left=8639999"
}

// **A slow model.**

// The rules for breakdowns, a second at a time. Its session is never told of one, so a reply that
// matches can't have given one away. `out` counts each part's failures, less its repairs.
type Model { plain: Client, breakdowns: List<Breakdown> = [], out: [Int; 3] = [0, 0, 0] }

const fleet = [35, 4, 1]

fn Model.broken(self, part: Part) -> Int { min(@out[Int(part)], fleet[Int(part)]) }

fn Model.working(self, part: Part) -> Int { fleet[Int(part)] - @broken(part) }

fn Model.answer(edit self, command: Command) -> Text {
  match command {
    :break(breakdown) if breakdown.from <= @plain.rig().now => "ERR past"
    :break(breakdown) => {
      @breakdowns.push(breakdown)
      "OK"
    }
    :heaters(count) if count > @working(:heaters) => "ERR broken working={@working(:heaters)}"
    :pumps(count) if count > @working(:pumps) => "ERR broken working={@working(:pumps)}"
    :reel(_) | :plan | :auto if @working(:reel) == 0 => "ERR broken working=0"
    :wait(seconds) => @wait(seconds)
    :status => {
      counts = Part.all.map(part => " broken_{part.name}={@broken(part)}")
      "{@plain.say("STATUS").cut_text(" broken_").0}{counts.join("")}"
    }
    else => @plain.send(command)
  }
}

fn Model.wait(edit self, seconds: Int) -> Text {
  for _ in 0..seconds {
    reply = @plain.say("WAIT 1")
    ending = @breakdowns.filter(breakdown => breakdown.until == @plain.rig().now)
    beginning = @breakdowns.filter(breakdown => breakdown.from == @plain.rig().now)
    for breakdown in ending { @out[Int(breakdown.part)] -= breakdown.count }

    was_busy = @is_busy()
    for breakdown in beginning { @break_down(breakdown) }
    if was_busy and not @is_busy() { return "{reply.replace("=none", "=broken")} alarm=breakdown" }
    if not beginning.is_empty() { return "{reply} alarm=breakdown" }
    if not ending.is_empty() { return "{reply} alarm=repair" }
    if not reply.ends_with("halt=none") { return reply }
  }

  @plain.say("WAIT 0")
}

fn Model.is_busy(self) -> Bool {
  @plain.pilot().legs_left() > 0 or @plain.rig().hoist.motion is not none
}

// A breakdown does what a client would by turning those units off.
fn Model.break_down(edit self, breakdown: Breakdown) {
  @out[Int(breakdown.part)] += breakdown.count
  _ = @plain.say(match breakdown.part {
    :heaters => "HEATERS {min(@plain.rig().plant.heaters, @working(:heaters))}"
    :pumps => "PUMPS {min(@plain.rig().plant.pumps, @working(:pumps))}"
    :reel => "STOP"
  })
}

test "breakdowns do just what a plain model says, and give nothing away" (
  mishaps: List<QuickMishap>,
) {
  var client = started(job_of(3, 400, 1), Plant { heaters: 25, pumps: 3 })
  _ = client.say("AUTO")
  var model = Model { plain: client }

  // The last waits hear out whatever is still to come.
  for mishap in mishaps.first_items(30) + List<QuickMishap>.filled(8, :wait_long) {
    for line in [mishap.line(client.rig()), "STATUS", "PLAN", "ESCAPE", "READY"] {
      command = protocol.parse(line)
      expect client.send(command) == model.answer(command)
    }
  }
}
