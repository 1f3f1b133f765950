// What STATUS and PROFILE show.
import ../fixtures { job_of }
import ../hole { Meters }
import ../session { Client, field, started }

test "the status shows every gauge" {
  var client = started()
  expect client.say("REEL 100 25\nWAIT 2500") == "OK time=2500 depth=61.5 halt=none"
  expect client.say("STATUS")
    == "OK time=2500 depth=61.5 hose=61.5 speed=25 tension=5500 hanging=5500 "
      + "heaters=35 pumps=4 flow=760 supply=82.5 nozzle=82.0 fuel=380.6 deadline=none legs=0 "
      + "broken_heaters=0 broken_pumps=0 broken_reel=0"
  expect client.say("REEL 0 70\nSTATUS").contains(" speed=-70 ")
  expect client.say("STOP\nWAIT 10") == "OK time=2510 depth=61.5 halt=none"
}

test "the gauges of a resting head are the head's, and only `hose` and `hanging` are the hose's" {
  var client = started()
  _ = client.say("REEL 4 25\nWAIT 9999\nHEATERS 0\nREEL 100 200\nWAIT 9999\nHEATERS 10\nPUMPS 2")
  expect client.say("STATUS")
    == "OK time=206 depth=5 hose=5.2 speed=0 tension=3049 hanging=5049 "
      + "heaters=10 pumps=2 flow=380 supply=47.1 nozzle=47.1 fuel=30.5 deadline=none legs=0 "
      + "broken_heaters=0 broken_pumps=0 broken_reel=0"

  // Taking up slack is going up, even toward a depth that's below the head.
  expect field(client.say("REEL 5.1 7\nSTATUS"), "speed") == "-7"
}

// The slack is worth under 0.01 °C, so it takes many plants for one to round the other way.
test "the nozzle's gauge reads the water at a resting head" {
  var client = started()
  _ = client.say("REEL 90 25\nWAIT 9999\nHEATERS 0\nREEL 100 200\nWAIT 99")
  expect client.rig().hoist.head == 91_000 and client.rig().hoist.hose == 91_200
  status = client.say("HEATERS {each(1..=35)}\nPUMPS {each(1..=4)}\nSTATUS")
  expect field(status, "nozzle") == client.rig().plant.nozzle_celsius(91_000).to_fixed(1)
}

test "STATUS has the deadline while the drill is still in the hole" {
  var client = started()
  status = client.say("REEL 100 10\nWAIT 99999\nWAIT 100\nSTATUS")
  deadline = client.rig().deadline() else panic("the hole is wide")
  expect field(status, "depth") == "100" and field(status, "deadline") == "{deadline}"
}

test "the profile has the narrowest width of each step" {
  var client = started()
  expect client.say("REEL 70 25\nWAIT 9999\nPROFILE 40") == """
    OK lines=3
    from=0 to=40 width=705 ice=-51.0
    from=40 to=80 width=0 ice=-51.0
    from=80 to=100 width=0 ice=-51.0
    """
}

// In the top 100 m, all the ice reads the same.
test "the profile has the coldest ice of each step" {
  var client = Client.new()
  expect client.say("PROFILE 1000") == """
    OK lines=3
    from=0 to=1000 width=0 ice=-51.0
    from=1000 to=2000 width=0 ice=-45.7
    from=2000 to=2450 width=0 ice=-29.6
    """
}

test "each line of a profile sums up its own meters" (step: Meters, seconds: u16) {
  var client = started(job_of(600, 450, 10))
  profile = client.say("AUTO\nWAIT {seconds}\nPROFILE {step}")
  expect field(profile, "lines") == "{profile.lines().size - 1}"

  var top = 0
  for line in profile.lines()[1..] {
    var bottom = top, narrowest = Int.max_value(), coldest = 0
    while bottom < top + step and bottom < 600 {
      section = client.rig().hole.sections[bottom]
      narrowest = min(narrowest, section.width(client.rig().now))
      coldest = max(coldest, section.cold)
      bottom += 1
    }

    expect line
      == "from={top} to={bottom} width={narrowest / 1000} ice=-{coldest / 10}.{coldest % 10}"
    top = bottom
  }

  expect top == 600
}
