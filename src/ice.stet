// One meter of the hole: how heat widens it, and how the cold closes it again.
import ./units { Micrometers, SeasonTime, Seconds, SectionIndex, max_meters }

// Tenths of a degree below freezing.
pub type Cold = Int where 90 <= it <= 510

// The ice at the South Pole warms from -51 °C at the surface to -9 °C at the bedrock.
pub fn cold_at(index: SectionIndex) -> Cold {
  510 - 420 * index * index / (max_meters * max_meters)
}

// The micrometers of width that freeze in a section's first `age` seconds, for each degree of cold.
// The root is conduction into fresh ice, which slows as that ice warms. The other term is the
// steady loss from a cylinder about 60 cm wide.
fn closure_per_degree(age: Seconds) -> Size { (240 * age).isqrt() + age / 50 }

fn closure(cold: Cold, age: Seconds) -> Size { cold * closure_per_degree(age) / 10 }

// What a joule adds to the square of a section's width, in square micrometers. It has to warm the
// ice, at 200 J/kg for each tenth of a degree, and then melt it, at 334 kJ/kg. The numerator is
// 10^12 * 4 / pi, over the density of 917 kg/m³.
fn melt_per_joule(cold: Cold) -> Size { 1_388_483_691 / (334_000 + 200 * cold) }

// Freezing is worked out from the time, so only the sections that are being heated ever change.
pub type Section {
  pub readonly cold: Cold,
  opened: SeasonTime = 0,
  melted: Micrometers = 0,  // its width, plus all that has frozen since it opened
}

pub fn Section.solid(cold: Cold) -> Section { Section { cold } }

fn Section.frozen_by(self, time: Seconds) -> Size {
  if time <= @opened { 0 } else { closure(@cold, time - @opened) }
}

// The width at a time from the last melting on, if no more heat arrives.
pub fn Section.width(self, time: Seconds) -> Micrometers { max(@melted - @frozen_by(time), 0) }

// At no time from `now` on will the section be narrower than `before` would have been.
pub spec fn is_no_narrower(section: Section, before: Section, now: Seconds) -> Bool {
  every time: Seconds {
    if time >= now { section.width(time) >= before.width(time) }
  }
}

pub fn Section.melt(edit self, joules: Size, now: SeasonTime) {
  claim is_no_narrower(self, old self, now)

  if joules == 0 { return }
  width = @width(now)
  if width == 0 { @opened = now }
  widened = (width * width + joules * melt_per_joule(@cold)).isqrt()
  prove widened >= width  // Rounding the root down never takes back more than the heat added.
  @melted = widened + @frozen_by(now)
}

// Without heat, a section never gets wider.
pub proof fn only_narrows(section: Section, earlier: Seconds, later: Seconds) {
  require earlier <= later

  claim section.width(later) <= section.width(earlier)
}

// Of two sections that were melted alike, the one in colder ice is never the wider.
pub proof fn colder_closes_faster(warmer: Section, colder: Section, time: Seconds) {
  require warmer.cold <= colder.cold, warmer.opened == colder.opened, warmer.melted == colder.melted

  claim colder.width(time) <= warmer.width(time)
}
