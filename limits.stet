// The limits on what a caller may give, for survey.stet's checks and messages. The claims have
// their own copy in sensible.stet.

// Both ends are allowed. `words` says the same for a message, as in "from 0 to 400 mm".
pub data Limit { least: F64, most: F64, words: Text }

// These keep out codes for missing data, such as -999, 99.9 and 9999.
pub const height = between(-900.0, 9000.0, "m")
pub const strung_temperature = between(-90.0, 90.0, "°C")
pub const air_temperature = between(-90.0, 60.0, "°C")
pub const crosswind = between(-90.0, 90.0, "m/s")
pub const rain = between(0.0, 400.0, "mm")

// All of a span's cuts, as a share of the distance along the line between its pylons.
pub const total_cut = between(0.0, 1.0, "%")

// Its most as a fraction, and a billionth more, so that rounding doesn't refuse cuts that come to
// exactly the limit.
pub const max_cut_share = total_cut.most * (1e9 + 1.0) / (100.0 * 1e9)

fn between(least: F64, most: F64, unit: Str) -> Limit {
  (from, to) = ("{least}".with_commas(), "{most}".with_commas())
  Limit { least, most, words: "from {from} to {to} {unit}" }
}

pub fn Limit.allows(self, value: F64) -> Bool { @least <= value <= @most }
