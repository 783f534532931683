import ./wire { Wire }

// Close to "Drake", a common wire of aluminum around a steel core.
pub const drake = Wire {
  diameter: 0.0281,
  mass: 1.628,
  stiffness: 34e6,
  expansion: 19e-6,
  elastic_limit: 60e3,
  hardening: 20e6,
  breaking_strength: 140e3,
}
