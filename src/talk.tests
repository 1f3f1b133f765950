import ./fixtures { job_of }
import ./session { started }

fn drilling() -> Session {
  var client = started(job_of(20, 450, 10))
  expect client.say("REEL 20 10") == "OK"
  client.session
}

test "plans and long waits are kept off the thread that serves the other clients" {
  expect protocol.parse(each("PLAN", "AUTO", "WAIT 601", "WAIT 8640000")).may_take_long()
}

test "a command does just the same on a helper thread" {
  command = protocol.parse(each("PLAN", "AUTO", "WAIT 1000"))
  var here = drilling(), there = drilling()
  expect answer_on_helper(edit there, command) == here.answer(command)
  expect there == here
}

test "a command that's dropped is refused, and changes nothing" {
  command = protocol.parse(each("PLAN", "AUTO", "WAIT 1000"))
  var session = drilling()

  // A helper thread drops the work of a caller that's out of time.
  expect tasks.limit_waits(0s, () => answer_on_helper(edit session, command)) == "ERR busy"
  expect session == drilling()
}
