// The heaters and pumps on the surface, and the water that they send down the hose.
import ./units { Depth, millimeters_per_meter }

pub const max_heaters = 35
pub const max_pumps = 4

const watts_per_heater = 125_000.0
const liters_per_minute_per_pump = 190
const thermostat_celsius = 88.0
const water_joules_per_liter_kelvin = 4186.0
const hose_watts_per_meter_kelvin = 5.0            // what leaks through the hose's wall
const useful_joules_per_fuel_liter = 31_500_000.0  // 35 MJ, burned at 90% efficiency
const fuel_liters_per_pump_hour = 12.0

pub type Heaters = Int where 0 <= it <= max_heaters
pub type Pumps = Int where 0 <= it <= max_pumps

// How many of each are running.
pub data Plant { heaters: Heaters = 0, pumps: Pumps = 0 }

pub fn Plant.liters_per_minute(self) -> Int { @pumps * liters_per_minute_per_pump }

// The heat that the flow carries for each degree above freezing.
fn Plant.watts_per_kelvin(self) -> F64 {
  F64(@liters_per_minute()) / 60.0 * water_joules_per_liter_kelvin
}

// The water comes back from the hole at 0 °C. Heaters don't fire without a flow, and they throttle
// back at the thermostat's setting.
pub fn Plant.supply_celsius(self) -> F64 {
  if @pumps == 0 { return 0.0 }
  min(F64(@heaters) * watts_per_heater / @watts_per_kelvin(), thermostat_celsius)
}

// Each meter of hose in the hole loses the same share of the heat that's left, and a slower flow
// loses a larger share.
pub fn Plant.nozzle_celsius(self, depth: Depth) -> F64 {
  if @pumps == 0 or depth <= 0 { return @supply_celsius() }
  meters = F64(depth) / F64(millimeters_per_meter)
  @supply_celsius() * (-meters * hose_watts_per_meter_kelvin / @watts_per_kelvin()).exp()
}

pub fn Plant.nozzle_watts(self, depth: Depth) -> Size {
  (@nozzle_celsius(depth) * @watts_per_kelvin()).to_int(0, 10_000_000)
    else panic("the heaters make less than 10 MW")
}

pub fn Plant.fuel_liters_per_second(self) -> F64 {
  heating = @supply_celsius() * @watts_per_kelvin() / useful_joules_per_fuel_liter
  heating + F64(@pumps) * fuel_liters_per_pump_hour / 3600.0
}
