// How weather builds and melts a sleeve of ice, and loads the wire inside it.

import math { pi }
import vectors { vec3 }
import ./catenary { Vector }
import ./wire { Wire, gravity }

// The weather at a span, for one hour.
pub data Weather {
  // Of the air, in degrees Celsius, from -90 to 60.
  temperature: F64,
  // The wind's part across the line, in meters a second, from -90 to 90. It's positive if it blows
  // to the left.
  crosswind: F64,
  // In millimeters, from 0 to 400. It freezes onto the wire at or below 0 °C, so leave out snow.
  rain: F64,
}

const absolute_zero = -273.15

const ice_density = 900.0     // kg/m³
const water_density = 1000.0  // kg/m³
const heat_of_fusion = 334e3  // J/kg
const seconds_in_hour = 3600.0

// An even, round coat of glaze. Its thicknesses are radial, in meters.
pub type Sleeve {
  pub readonly thickness: F64,
  // The thickest that it has been since the wire was last bare.
  pub readonly thickest: F64,
}
  claim 0.0 <= @thickness <= @thickest and @thickest.is_finite()
  claim @thickness > 0.0 or @thickest == 0.0

pub const bare = Sleeve { thickness: 0.0, thickest: 0.0 }

// Returns a sleeve that has melted from `thickest`. If that's no thicker, nothing has melted yet.
pub fn Sleeve.new(thickness: F64, thickest: F64 = 0.0) -> Sleeve {
  require thickness.is_finite(), thickness >= 0.0, thickest.is_finite()

  Sleeve { thickness, thickest: if thickness > 0.0 { max(thickness, thickest) } else { 0.0 } }
}

// Returns the sleeve an hour later, or none if it would grow past what a number can hold. In a
// thaw, it all drops once `shed_fraction` of it has melted.
pub fn Sleeve.after(self, weather: Weather, wire: Wire, shed_fraction: F64) -> Sleeve? {
  require not weather.temperature.is_nan(), 0.0 < shed_fraction <= 1.0

  // Ice never melts in a frost, and never grows in a thaw.
  claim if weather.temperature <= 0.0 and result is some(next) { next.thickness >= @thickness }
  claim if weather.temperature > 0.0 { result is some(next) and next.thickness <= @thickness }

  if weather.temperature <= 0.0 {
    grown = @thickness + accretion(weather)
    if not grown.is_finite() { return none }
    return Sleeve { thickness: grown, thickest: max(@thickest, grown) }
  }

  left = @thickness - melting(weather, @diameter(wire))
  if left <= @thickest * (1.0 - shed_fraction) { return bare }
  Sleeve { thickness: left, thickest: @thickest }
}

// Jones's simple model of freezing rain (1998). All the water that falls or is blown onto the wire
// freezes, and spreads evenly around it.
fn accretion(weather: Weather) -> F64 {
  fallen = weather.rain / 1000.0 * water_density
  water_in_air = 0.067e-3 * weather.rain.pow(0.846)
  blown = water_in_air * weather.crosswind * seconds_in_hour
  (fallen * fallen + blown * blown).sqrt() / (pi * ice_density)
}

const air_conductivity = 0.0244  // W/(m K)
const air_viscosity = 1.35e-5    // m²/s
const still_air_transfer = 5.0   // W/(m² K)

// Ice melts by the heat that the air brings, from Hilpert's formula for a cylinder in a cross flow.
fn melting(weather: Weather, diameter: F64) -> F64 {
  reynolds = weather.crosswind.abs() * diameter / air_viscosity
  by_wind = 0.174 * reynolds.pow(0.618) * air_conductivity / diameter

  // If the diameter has overflowed, `by_wind` is NaN, which `max` would pass on.
  transfer = if by_wind > still_air_transfer { by_wind } else { still_air_transfer }
  transfer * weather.temperature * seconds_in_hour / (heat_of_fusion * ice_density)
}

pub fn Sleeve.diameter(self, wire: Wire) -> F64 { wire.diameter + 2.0 * @thickness }

// Melting ice holds the wire inside it at 0 °C.
pub fn Sleeve.wire_temperature(self, weather: Weather) -> F64 {
  if @thickness > 0.0 { min(weather.temperature, 0.0) } else { weather.temperature }
}

const drag_coefficient = 1.0
const air_density_at_freezing = 1.293  // kg/m³, at sea level

// Returns the weight and wind on one meter of the wire and its ice, in newtons.
pub fn Sleeve.load(self, weather: Weather, wire: Wire) -> Vector {
  ice_mass = ice_density * pi * @thickness * (wire.diameter + @thickness)
  air_density = air_density_at_freezing * absolute_zero / (absolute_zero - weather.temperature)
  pressure = 0.5 * air_density * weather.crosswind * weather.crosswind.abs()
  vec3(0.0, drag_coefficient * pressure * @diameter(wire), -(wire.mass + ice_mass) * gravity)
}
