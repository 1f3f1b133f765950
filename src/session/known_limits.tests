// These keep the figures true in README.md's known limits of plans.
import ../fixtures { full_power, job_of }
import ../plant { Plant }
import ../session { field, outcome, started, switch_on }
import ../units

test "a weak plant has no plan for some holes that can be drilled by hand" {
  (job, plant) = each(
    (job_of(177, 389, 24), Plant { heaters: 2, pumps: 2 }),
    (job_of(3, 1285, 171), Plant { heaters: 8, pumps: 3 }),
    (job_of(1, 2000, 24), Plant { heaters: 1, pumps: 4 }),
  )

  var client = started(job, plant)
  expect client.say("PLAN") == "ERR no_plan"
}

test "a twelfth heater can make a plan 18% longer" {
  (heaters, parked) = each((11, "419300"), (12, "494641"))
  var client = started(job_of(344, 1272, 60), Plant { heaters, pumps: 4 })
  expect field(client.say("PLAN"), "parked") == parked
}

test "asking again partway can end 54% later" {
  var client = started(job_of(131, 1089, 24), Plant { heaters: 23, pumps: 1 })
  expect field(client.say("AUTO"), "parked") == "97570"
  plan = client.say("WAIT 11426\nSTOP\nAUTO")
  expect field(plan, "parked") == "150311"
  expect client.say("WAIT 999999\nREADY") == "OK time={outcome(plan)}"
}

test "a plan from down the hole can take 13 days longer than lifting out and planning afresh" {
  var client = started(job_of(2220, 450, 137))
  slow = client.say("AUTO\nWAIT 153132\nHEATERS 20\nPLAN")
  expect field(slow, "parked") == "2101920"
  afresh = client.say("REEL -1 200\nWAIT 86400\nAUTO")
  expect field(afresh, "parked") == "954719"
  expect client.say("WAIT 999999\nREADY") == "OK time={outcome(afresh)}"
}

test "a plan can leave 4 seconds before its deadline" {
  var client = started(job_of(200, 450, 24))
  plan = client.say("AUTO\nWAIT 8750\nSTOP\nWAIT 6495\nAUTO")
  expect plan.contains(" parked=15625 deadline=15629 ")
}

test "a plan that would end 26 minutes before the season does can be missed" {
  var client = started(job_of(200, 450, 24))
  usual = client.say("PLAN")
  expect client.say("HOLE 200 450 24\nWAIT 8629300\n{switch_on(full_power)}\nAUTO") == "ERR no_plan"
  expect client.follow(usual).starts_with("OK time={units.season - 26 * 60 - 2} ")
}
