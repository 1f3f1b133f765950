import ./fixtures { full_power }

// These were worked out by hand: 4,375 kW in 760 liters a minute, with a decay length of 10.6 km.
expect full_power.supply_celsius().to_fixed(1) == "82.5"
expect full_power.nozzle_celsius(-1000).to_fixed(1) == "82.5"
expect full_power.nozzle_celsius(2_450_000).to_fixed(1) == "65.5"
expect full_power.nozzle_watts(2_450_000) / 1000 == 3472
expect (full_power.fuel_liters_per_second() * 3600.0).to_fixed(0) == "548"

test "heaters that the flow can't cool throttle back, and burn less" {
  plant = Plant { heaters: 35, pumps: 1 }
  expect plant.supply_celsius() == 88.0
  expect (plant.fuel_liters_per_second() * 3600.0).to_fixed(0) == "145"
}

test "without a pump, nothing is heated and nothing is burned" (heaters: Heaters, depth: Depth) {
  plant = Plant { heaters, pumps: 0 }
  expect plant.nozzle_watts(depth) == 0
  expect plant.fuel_liters_per_second() == 0.0
}

test "water only cools on its way down" (plant: Plant, a: Depth, b: Depth) {
  expect plant.nozzle_watts(max(a, b)) <= plant.nozzle_watts(min(a, b)) <= plant.heaters * 125_000
}
