// The whole hole, and the prediction of how long it will stay wide enough.
import ./ice { Section }
import ./units { Depth, Micrometers, SeasonTime, Seconds, end_of_time, millimeters_per_meter }

// The jet melts the section below the head, and the rising water melts the head's own section and
// the one above it. Each of the three gets the same share.
pub const heated_sections = 3

pub type Meters = Int where 1 <= it <= units.max_meters
pub type RequiredWidth = Micrometers where it > 0

pub type Hole { pub readonly sections: List<Section> } where 1 <= sections.size <= units.max_meters

// Solid ice, down to the depth that the hole is meant to reach.
pub fn Hole.new(meters: Meters) -> Hole {
  Hole { sections: List.filled_by(meters, index => Section.solid(ice.cold_at(index))) }
}

// The section that a head at this depth is in, which is negative in the air. A head that's exactly
// on a boundary touches the section below, but isn't in it yet.
pub fn section_at(depth: Depth) -> Int {
  claim result * 1000 < depth <= (result + 1) * 1000

  depth.ceil_div(millimeters_per_meter) - 1
}

pub fn Hole.bottom(self) -> Depth { @sections.size * millimeters_per_meter }

// Spends the heat of a nozzle at this depth. A share that's above or below the hole is lost.
pub fn Hole.heat(edit self, depth: Depth, joules: Size, now: SeasonTime) {
  claim @sections.size == old @sections.size
  claim if depth == units.tower { identical(self, old self) }
  claim every index in 0..@sections.size {
    ice.is_no_narrower(@sections[index], (old @sections)[index], now)
  }

  center = section_at(depth)
  for index in max(center - 1, 0)..min(center + 2, @sections.size) {
    @sections[index].melt(joules / heated_sections, now)
  }
}

// Every depth is at least this wide at that time.
pub spec fn is_wide(hole: Hole, width: Int, time: Seconds) -> Bool {
  every section in hole.sections { section.width(time) >= width }
}

// The first section that will be narrower than `width` at that time.
pub fn Hole.first_narrow(self, width: RequiredWidth, time: Seconds) -> Size? {
  claim (result is none) == is_wide(self, width, time)

  @sections.find_where(section => section.width(time) < width)
}

// The last second at which every depth will still be wide enough, if no more heat arrives. It's
// none if that's before `earliest`.
pub fn Hole.wide_until(self, width: RequiredWidth, earliest: Seconds) -> Seconds? {
  claim (result is not none) == is_wide(self, width, earliest)
  claim if result is some(last) {
    earliest <= last < end_of_time
      and is_wide(self, width, last)
      and not is_wide(self, width, last + 1)
  }

  if @first_narrow(width, earliest) is not none { return none }

  var wide: Seconds = earliest, narrow: Seconds = end_of_time
  while narrow - wide > 1 {
    // The moment that the hole gets too narrow is always between the two.
    invariant is_wide(self, width, wide) and not is_wide(self, width, narrow)

    middle = (wide + narrow) / 2
    if @first_narrow(width, middle) is none { wide = middle } else { narrow = middle }
  }

  wide
}
