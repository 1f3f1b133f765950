fn open_sections(hole: Hole) -> List<Bool> { hole.sections.map(section => section.width(0) > 0) }

expect [-1000, -999, 0, 1, 1000, 1001].map(depth => section_at(depth)) == [-2, -1, -1, 0, 0, 1]

test "the nozzle heats its own section and the two beside it" {
  var hole = Hole.new(5)
  hole.heat(2500, 3_000_000, 0)
  expect open_sections(hole) == [false, true, true, true, false]

  var alone = Section.solid(510)
  alone.melt(1_000_000, 0)
  expect hole.sections[2] == alone
}

test "the nozzle reaches the ice from the surface, but not from the tower" {
  var hole = Hole.new(2)
  hole.heat(units.tower, 3_000_000, 0)
  expect open_sections(hole) == [false, false]
  hole.heat(0, 3_000_000, 0)
  expect open_sections(hole) == [true, false]
}

test "a hole with one solid section is never wide enough" {
  var hole = Hole.new(3)
  hole.heat(500, 900_000_000, 0)
  expect hole.first_narrow(1, 0) == 2
  expect hole.wide_until(1, 0) is none
}

test "the prediction matches watching each second" (top: u8, bottom: u8, millimeters: u8) {
  var hole = Hole.new(4)
  hole.heat(500, Int(top) * 100_000, 0)
  hole.heat(3500, Int(bottom) * 100_000, 10)
  width = (Int(millimeters) + 1) * 1000

  var last: Int? = none, time = 10
  while hole.sections.all(section => section.width(time) >= width) {
    last = time
    time += 1
  }

  expect hole.wide_until(width, 10) == last
}
