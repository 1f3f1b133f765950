expect parse("HEATERS 35") == :heaters(35)
expect parse("  pumps\t0 ") == :pumps(0)
expect parse("STATUS") == :status
expect parse("HOLE 2450 450 24") == :hole(rig.default_job)
expect parse("REEL -1 200") == :reel(Motion { to: -1000, speed: 200 })
expect parse("REEL 12.345 1") == :reel(Motion { to: 12_345, speed: 1 })

test "a job may be at either end of each range" {
  expect parse("HOLE 1 1 1") == :hole(Job { meters: 1, width: 1000, deployment: 3600 })
  expect parse("HOLE 2800 2000 240")
    == :hole(Job { meters: 2800, width: 2_000_000, deployment: 864_000 })
  expect parse(each("HOLE 1 2001 1", "HOLE 1 1 0")) fails :usage(:hole)
}

test "NEED has HOLE's ranges and units" {
  expect parse("NEED 1 1") == :need(1000, 3600)
  expect parse("need 2000 240") == :need(2_000_000, 864_000)
}

test "a known command with bad arguments gets its usage" {
  expect parse(each("HEATERS", "HEATERS 36", "HEATERS -1", "HEATERS x")) fails :usage(:heaters)
  expect parse(each("PUMPS 5", "PUMPS 1 1", "PUMPS 99999999999999999999")) fails :usage(:pumps)
  expect parse(each("HOLE 0 1 1", "HOLE 2801 1 1", "HOLE 1 0 1", "HOLE 1 1 241")) fails :usage(
    :hole
  )
  expect parse(each("REEL -1.001 1", "REEL 0.0001 1", "REEL 1e99 1")) fails :usage(:reel)
  expect parse(each("REEL 5 0", "REEL 5 201", "REEL 5")) fails :usage(:reel)
  expect parse(each("WAIT -1", "WAIT 8640001")) fails :usage(:wait)
  expect parse(each("PROFILE", "PROFILE 0")) fails :usage(:profile)
  expect parse("STATUS now") fails :usage(:status)
  expect parse("ESCAPE now") fails :usage(:escape)
}

test "a breakdown may be at either end of each range, and its part in either case" {
  expect parse("break REEL 1 0 1") == :break(Breakdown { part: :reel, count: 1, from: 0, until: 1 })
  expect parse("BREAK Heaters 35 8639999 8640000")
    == :break(Breakdown { part: :heaters, count: 35, from: 8_639_999, until: 8_640_000 })
  expect parse("BREAK pumps 4 5 6") succeeds
}

test "a breakdown needs a part, a count that the part has, and an end after its beginning" {
  arguments = each(
    "hose 1 50 60",
    "reel 2 50 60",
    "pumps 5 50 60",
    "heaters 36 50 60",
    "heaters 0 50 60",
    "pumps 1 50 50",
    "pumps 1 50 49",
    "pumps 1 -1 50",
    "pumps 1 50 8640001",
    "pumps 1 50",
    "pumps 1 50 60 70",
  )

  expect parse("BREAK {arguments}") fails :usage(:break)
}

test "anything else isn't a command" {
  expect parse(each("", "DIG 5", "Host: example.com")) fails :unknown_command
  expect parse([0xff, 0xfe]) fails :unknown_command
}

test "no line makes the parser panic" (line: [u8]) {
  _ = parse(line) catch _ {}
}
