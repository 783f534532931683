// How a wire's length follows its tension, its temperature and its past.

pub const gravity = 9.80665

pub data Wire {
  // In meters.
  diameter: F64,
  // In kilograms for each meter, as strung.
  mass: F64,
  // The elastic modulus times the area of the cross section, in newtons.
  stiffness: F64,
  // The growth in length for each degree Celsius, as a fraction.
  expansion: F64,
  // The mean tension above which a new wire stretches for good, in newtons.
  elastic_limit: F64,
  // How fast permanent stretch raises that limit, in newtons. Each 0.001 of stretch raises it by a
  // thousandth of this.
  hardening: F64,
  // In newtons.
  breaking_strength: F64,
}

// A tension that isn't a number counts as a break.
pub fn Wire.breaks_at(self, tension: F64) -> Bool { not tension < @breaking_strength }

// Returns the permanent stretch of a wire that had `stretch`, once it has borne this mean tension.
pub fn Wire.stretch_after(self, stretch: F64, tension: F64) -> F64 {
  claim if stretch >= 0.0 { result >= stretch }

  demanded = (tension - @elastic_limit) / @hardening
  if demanded > stretch { demanded } else { stretch }
}

// Returns the wire's length, as a multiple of its length when new, slack and at 0 °C.
pub fn Wire.growth(self, stretch: F64, tension: F64, temperature: F64) -> F64 {
  1.0 + @expansion * temperature + tension / @stiffness + @stretch_after(stretch, tension)
}

// Returns the derivative of `growth` by the tension.
pub fn Wire.compliance(self, stretch: F64, tension: F64) -> F64 {
  is_yielding = @stretch_after(stretch, tension) > stretch
  1.0 / @stiffness + (if is_yielding { 1.0 / @hardening } else { 0.0 })
}
