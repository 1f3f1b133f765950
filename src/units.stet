// The quantities that several modules share. Lengths and times are whole numbers, so that the
// safety rules can be proved exactly.

pub const millimeters_per_meter = 1000

// The length of the hose, which reaches the bedrock at the South Pole.
pub const max_meters = 2800

// The head is parked in a tower, one meter above the ice.
pub const tower: Depth = -millimeters_per_meter

// Millimeters below the surface of the ice.
pub type Depth = Int where -millimeters_per_meter <= it <= max_meters * millimeters_per_meter
