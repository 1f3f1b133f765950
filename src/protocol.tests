expect parse("HEATERS 35") == :heaters(35)
expect parse("  pumps\t0 ") == :pumps(0)
expect parse("STATUS") == :status

test "a known command with bad arguments gets its usage" {
  expect parse(each("HEATERS", "HEATERS 36", "HEATERS -1", "HEATERS x")) fails :usage(:heaters)
  expect parse(each("PUMPS 5", "PUMPS 1 1", "PUMPS 99999999999999999999")) fails :usage(:pumps)
  expect parse("STATUS now") fails :usage(:status)
}

test "anything else isn't a command" {
  expect parse(each("", "DIG 5", "Host: example.com")) fails :unknown_command
  expect parse([0xff, 0xfe]) fails :unknown_command
}

test "no line makes the parser panic" (line: [u8]) {
  _ = parse(line) catch _ {}
}
