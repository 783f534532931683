// Weather for the tests to use. None of it has rain.

import ../../physics/ice { Weather }

pub fn calm(temperature: F64) -> Weather { Weather { temperature, crosswind: 0.0, rain: 0.0 } }

// The weather that the sites' wires were strung in.
pub const mild = calm(15.0)

pub const frost = calm(-2.0)

// This thins 20 mm of ice for six hours, and drops it in the seventh.
pub const slow_thaw = Weather { temperature: 2.0, crosswind: 3.0, rain: 0.0 }

// This drops 20 mm of ice within the hour.
pub const fast_thaw = Weather { temperature: 7.0, crosswind: 10.0, rain: 0.0 }
