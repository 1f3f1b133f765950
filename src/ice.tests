import math { pi }
import ./fixtures { hour }

fn melted(cold: Cold, megajoules: Size) -> Section {
  var section = Section.solid(cold)
  section.melt(megajoules * 1_000_000, 0)
  section
}

expect [0, 1000, 2000, 2799].map(index => cold_at(index)) == [510, 457, 296, 91]
expect Section.solid(510).width(each(0, hour)) == 0

test "a section follows the textbook formulas, to within a millimeter" (cold: Cold, hours: u8) {
  kelvin = F64(cold) / 10.0
  seconds = F64(Int(hours) * hour)
  area = 200_000_000.0 / (917.0 * (334_000.0 + 2000.0 * kelvin))
  conducted = 2.3 * kelvin * (2.0 * (seconds / (pi * 1.2e-6)).sqrt() + 0.4 * seconds / 0.3)
  expected = max((4.0 * area / pi).sqrt() - 2.0 * conducted / (917.0 * 334_000.0), 0.0)

  meters = F64(melted(cold, 200).width(Int(hours) * hour)) / 1e6
  expect (meters - expected).abs() < 0.001
}

test "a section that's still open closes more slowly than a fresh one" {
  var reamed = melted(510, 100)
  reamed.melt(50_000_000, 20 * hour)
  expect reamed.width(20 * hour) - reamed.width(21 * hour) < 10_000

  fresh = melted(510, 100)
  expect fresh.width(0) - fresh.width(hour) > 50_000
}

test "a section that has frozen shut starts again as solid ice" {
  var section = melted(510, 10)
  expect section.width(100 * hour) == 0
  section.melt(10_000_000, 100 * hour)
  expect section.width(101 * hour) == melted(510, 10).width(hour)
}

test "heat never narrows a section" (cold: Cold, joules: u32, seconds: u16) {
  var section = melted(cold, 100)
  before = section.width(seconds)
  section.melt(joules, seconds)
  expect section.width(seconds) >= before
}
