// Sends each line, and returns the last reply. Those before it have to be OK.
fn Session.say(edit self, lines: Str) -> Text {
  var reply = "OK"
  for line in lines.lines() {
    expect reply.starts_with("OK")
    reply = @answer(protocol.parse(line))
  }

  reply
}

// A hole of 100 m that has to stay 450 mm wide for 10 hours, with the plant at full power.
fn started() -> Session {
  var session = Session.new()
  _ = session.say("HOLE 100 450 10\nPUMPS 4\nHEATERS 35")
  session
}

test "the status shows every gauge" {
  var session = started()
  expect session.say("REEL 100 25\nWAIT 2500") == "OK time=2500 depth=61.5 halt=none"
  expect session.say("STATUS")
    == "OK time=2500 depth=61.5 hose=61.5 speed=25 tension=5500 hanging=5500 "
      + "heaters=35 pumps=4 flow=760 supply=82.5 nozzle=82.0 fuel=380.6"
  expect session.say("REEL 0 70\nSTATUS").contains(" speed=-70 ")
  expect session.say("STOP\nWAIT 10") == "OK time=2510 depth=61.5 halt=none"
}

test "a wait ends as soon as the reel halts" {
  var session = started()
  expect session.say("REEL 4 25\nWAIT 9999") == "OK time=200 depth=4 halt=arrived"
  expect session.say("HEATERS 0\nREEL 100 100\nWAIT 9999") == "OK time=211 depth=5 halt=resting"
  expect session.say("STATUS").contains("hose=5.1 speed=0 tension=4048 hanging=5048")
  expect session.say("REEL 100 1") == "ERR resting"
  expect session.say("WAIT 200000\nREEL -1 100\nWAIT 60\nSTATUS").contains("depth=5 hose=5 speed=0")
  expect session.say("REEL -1 100\nWAIT 60").ends_with("depth=5 halt=narrow")
}

test "the hole's bottom and the season's end are limits" {
  var session = started()
  expect session.say("REEL 100.001 10") == "ERR below_bottom"
  expect session.say("WAIT 1\nWAIT 8640000") == "ERR season_over left=8639999"
}

test "a new hole starts everything again" {
  var session = started(), fresh = Session.new()
  expect session.say("REEL 50 25\nWAIT 100\nHOLE 2450 450 24") == "OK"
  expect session == fresh
}
