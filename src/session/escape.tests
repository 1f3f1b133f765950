// What ESCAPE says, and what becomes of a lift that goes by it.
import ../session { started, without_heaters }

test "a lift that begins at the last second gets out" {
  var client = without_heaters(until: 200_000)
  expect client.say("WAIT 31452") == "OK time=81452 depth=1625.843 halt=none"
  expect client.say("ESCAPE") == "OK by=81452 depth=1625.043"
  expect client.say("REEL -1 200\nWAIT 10000") == "OK time=89587 depth=-1 halt=arrived"
}

test "a lift that begins one second late is stopped where ESCAPE said" {
  var client = without_heaters(until: 200_000)
  expect client.say("WAIT 31453") == "OK time=81453 depth=1625.843 halt=none"
  expect client.say("ESCAPE") == "ERR trapped depth=1625.043"
  expect client.say("REEL -1 200\nWAIT 10000") == "OK time=81458 depth=1625.043 halt=narrow"
}

test "ESCAPE supposes that the reel and the plant stop, but leaves them and AUTO running" {
  var client = started()
  _ = client.say("AUTO\nWAIT 1000")
  before = copy client
  reply = client.say("ESCAPE")
  expect client == before
  expect client.say("STOP\nHEATERS 0\nPUMPS 0\nESCAPE") == reply
}
