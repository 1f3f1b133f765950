// The quantities that several modules share. Lengths and times are whole numbers, so that the
// safety rules can be proved exactly.

pub const millimeters_per_meter = 1000

// The length of the hose, which reaches the bedrock at the South Pole.
pub const max_meters = 2800

// The head is parked in a tower, one meter above the ice.
pub const tower: Depth = -millimeters_per_meter

// Millimeters below the surface of the ice.
pub type Depth = Int where -millimeters_per_meter <= it <= max_meters * millimeters_per_meter

// Sections of the hole are one meter long, and section n begins n meters down.
pub type SectionIndex = Int where 0 <= it < max_meters

// Simulated seconds since the hole was begun. Any hole has frozen shut long before the limit.
pub const end_of_time = 1 << 36
pub type Seconds = Int where 0 <= it <= end_of_time

// A drill runs for one polar summer at most, though predictions may look further.
pub const season = 100 * 24 * 3600
pub type SeasonTime = Seconds where it <= season

// Widths are diameters. They're kept in micrometers, since a second only changes one by a few.
pub const micrometers_per_millimeter = 1000
pub type Micrometers = Int where 0 <= it <= 1_000_000_000
