// What ESCAPE says, and what becomes of a lift that goes by it.
import ../fixtures { full_power }
import ../session { Client, started, switch_on, without_heaters }

test "a lift that begins at the last second gets out" {
  var client = without_heaters(until: 200_000)
  expect client.say("WAIT 31452") == "OK time=81452 depth=1625.843 halt=none"
  expect client.say("ESCAPE") == "OK by=81452 depth=1625.043"
  expect client.say("REEL -1 200\nWAIT 10000") == "OK time=89587 depth=-1 halt=arrived"
}

test "a lift that begins one second late is stopped where ESCAPE said" {
  var client = without_heaters(until: 200_000)
  expect client.say("WAIT 31453") == "OK time=81453 depth=1625.843 halt=none"
  expect client.say("ESCAPE") == "ERR trapped depth=1625.043"
  expect client.say("REEL -1 200\nWAIT 10000") == "OK time=81458 depth=1625.043 halt=narrow"
}

test "the season can end in the middle of a lift that began in time" {
  var client = Client.new()
  expect client.say("HOLE 200 450 24\nWAIT 8635000\n{switch_on(full_power)}\nREEL 100 25") == "OK"
  expect client.say("WAIT 4900") == "OK time=8639040 depth=100 halt=arrived"
  expect client.say("WAIT 900\nESCAPE") == "OK by=8780450 depth=0.2"
  expect client.say("REEL -1 200\nWAIT 61") == "ERR season_over left=60"
  expect client.say("WAIT 60") == "OK time=8640000 depth=88 halt=none"
  expect client.say("WAIT 1") == "ERR season_over left=0"
  expect client.say("READY") == "ERR drill_not_parked"
}

test "ESCAPE supposes that the reel and the plant stop, but leaves them and AUTO running" {
  var client = started()
  _ = client.say("AUTO\nWAIT 1000")
  before = copy client
  reply = client.say("ESCAPE")
  expect client == before
  expect client.say("STOP\nHEATERS 0\nPUMPS 0\nESCAPE") == reply
}
