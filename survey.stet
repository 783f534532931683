// What the caller says about a line and its weather, and the checks that it has to pass.

import ./limits
import ./physics/ice { Weather }
import ./physics/pylon { Pylon }
import ./physics/wire { Wire }
import ./sensible { is_sensible_hour, is_sensible_settings, is_sensible_survey }

// A straight row of pylons. Span i runs from pylon i to pylon i + 1, and the first and last pylons
// are anchors.
pub data Survey { wire: Wire, pylons: [Pylon], spans: [Span], ground: [GroundPoint] }

pub data Span {
  // The horizontal tension that the new wire was strung to, in newtons, bare and in still air.
  strung_tension: F64,
  // Its temperature at the time, in degrees Celsius, from -90 to 90.
  strung_temperature: F64,
  // How the span is now. Copy it from an earlier report, or leave all of it zero for a new, bare
  // wire, including one that replaces another.
  condition: Condition = Condition {},
}

pub data Condition {
  // The radial thickness of ice, in meters.
  ice: F64 = 0.0,
  // Permanent stretch, as a fraction of the wire's length when new.
  stretch: F64 = 0.0,
  // Whether the span has reached its breaking strength.
  is_broken: Bool = false,
  // The thickest that the ice has been since the span was last bare, in meters. In a survey, a
  // value below `ice` counts as `ice`, and on a bare span it counts as zero.
  thickest_ice: F64 = 0.0,
  // The total that has been cut out of the wire since it was strung, in meters as strung. It's at
  // most 1% of the distance along the line between the span's pylons.
  cut: F64 = 0.0,
}

// A place under the line. All three are in meters, and the height is from -900 to 9,000. The points
// may come in any order.
pub data GroundPoint { position: F64, height: F64, required_clearance: F64 }

pub data Settings {
  // The share of its thickness that ice loses in a thaw before the rest drops. With 1, it stays on
  // until it has all melted.
  shed_fraction: F64 = 0.2,
  // How many corrections a search for a balance may take. It ends sooner if 100 in a row don't
  // halve its error. The solver has two ways to search, and a step is unbalanced if both fail.
  max_iterations: Int = 100,
}

// Why input was refused. `index` is the position of the item at fault, or 0 if it isn't in a list.
// But for `no_such_span` it's the number that was given, so don't look it up in any list.
pub data Problem { fault: Fault, index: Int = 0 }

pub type Fault =
  | bad_wire
  | bad_settings
  | span_count
  | bad_pylon
  | pylon_out_of_order
  | end_not_anchored
  | bad_span
  | cannot_be_strung
  | bad_ground_point
  | ground_off_line
  | weather_count
  | bad_weather
  | no_such_span

// Says what's wrong, in English.
export fn Problem.message(self) -> Text {
  match @fault {
    :bad_wire => "the wire's numbers must be finite, and all but its expansion above zero"
    :bad_settings => "shed_fraction must be above 0 and at most 1, and max_iterations at least 1"
    :span_count => "a line needs at least one span, and one more pylon than spans"
    :bad_pylon => "pylon {@index} has a number that isn't finite, a negative length, mass or "
      + "rating, or a height that isn't {limits.height.words}"
    :pylon_out_of_order => "pylon {@index} isn't past the one before it"
    :end_not_anchored => "pylon {@index} ends the line, so its insulator_length must be 0"
    :bad_span => "span {@index} has an impossible tension, temperature, ice, stretch or cut "
      + "(its strung temperature must be {limits.strung_temperature.words}, "
      + "and cuts must be {limits.total_cut.least} or more, "
      + "and total at most {limits.total_cut.most}% of the distance between its pylons)"
    :cannot_be_strung => "span {@index} can't hang at its strung tension without breaking"
    :bad_ground_point => "ground point {@index} has a number that isn't finite, a negative "
      + "clearance, or a height that isn't {limits.height.words}"
    :ground_off_line => "ground point {@index} isn't between the first and last pylons"
    :weather_count => "give one weather for the whole line, or one for each span"
    :bad_weather => "weather {@index} must have a temperature {limits.air_temperature.words}, "
      + "a crosswind {limits.crosswind.words}, and rain {limits.rain.words}"
    :no_such_span => "there's no span {@index} to shed or cut"
  }
}

Problem is Shown {
  fn text(self) -> Text { @message() }
}

pub fn Survey.check(self) fails Problem {
  claim fails == not is_sensible_survey(self)

  if not is_possible_wire(@wire) { fail Problem { fault: :bad_wire } }
  if @spans.is_empty() or @pylons.size != @spans.size + 1 { fail Problem { fault: :span_count } }

  check_each(@pylons, :bad_pylon, is_possible_pylon)
  for index in 1..@pylons.size {
    invariant every i in 1..index { @pylons[i - 1].position < @pylons[i].position }

    if @pylons[index].position <= @pylons[index - 1].position {
      fail Problem { fault: :pylon_out_of_order, index }
    }
  }

  for index in [0, @spans.size] {
    if not @pylons[index].is_anchor() { fail Problem { fault: :end_not_anchored, index } }
  }

  prove @pylons[0].is_anchor() and @pylons[@spans.size].is_anchor()
  for index, span in @spans {
    invariant every i in 0..index { is_possible_span(@spans[i], @pylons[i], @pylons[i + 1]) }

    if not is_possible_span(span, @pylons[index], @pylons[index + 1]) {
      fail Problem { fault: :bad_span, index }
    }
  }

  check_each(@ground, :bad_ground_point, is_possible_point)
  (first, last) = (@pylons[0].position, @pylons[@spans.size].position)
  check_each(@ground, :ground_off_line, point => first <= point.position <= last)
}

pub fn Settings.check(self) fails Problem {
  claim fails == not is_sensible_settings(self)

  if not (0.0 < @shed_fraction <= 1.0 and @max_iterations >= 1) {
    fail Problem { fault: :bad_settings }
  }
}

pub fn check_hour(weather: [Weather], shed: [Int], span_count: Int) fails Problem {
  claim fails == not is_sensible_hour(weather, shed, span_count)

  if weather.size != 1 and weather.size != span_count { fail Problem { fault: :weather_count } }
  check_each(weather, :bad_weather, is_possible_weather)
  for index in shed { check_span_exists(index, span_count) }
}

pub fn check_span_exists(index: Int, span_count: Int) fails Problem {
  if not 0 <= index < span_count { fail Problem { fault: :no_such_span, index } }
}

// Whether `length` may be cut from the span between these pylons, on top of its earlier cuts.
pub fn is_possible_cut(length: F64, earlier: F64, near: Pylon, far: Pylon) -> Bool {
  is_amount(length) and is_possible_total_cut(earlier + length, near, far)
}

fn check_each<T>(items: [T], fault: Fault, is_good: fn(T) -> Bool) fails Problem {
  if items.find_where(item => not is_good(item)) is some(index) { fail Problem { fault, index } }
}

fn is_possible_wire(wire: Wire) -> Bool {
  strengths = [wire.stiffness, wire.elastic_limit, wire.hardening, wire.breaking_strength]
  is_positive(wire.diameter)
    and is_positive(wire.mass)
    and wire.expansion.is_finite()
    and strengths.all(is_positive)
}

fn is_possible_pylon(pylon: Pylon) -> Bool {
  ratings = pylon.ratings
  pylon.position.is_finite()
    and limits.height.allows(pylon.height)
    and is_amount(pylon.insulator_length)
    and is_amount(pylon.insulator_mass)
    and [ratings.along, ratings.across, ratings.downward, ratings.swing].all(is_amount)
}

fn is_possible_span(span: Span, near: Pylon, far: Pylon) -> Bool {
  is_positive(span.strung_tension)
    and limits.strung_temperature.allows(span.strung_temperature)
    and is_amount(span.condition.ice)
    and is_amount(span.condition.stretch)
    and is_amount(span.condition.thickest_ice)
    and is_possible_total_cut(span.condition.cut, near, far)
}

fn is_possible_total_cut(total: F64, near: Pylon, far: Pylon) -> Bool {
  is_amount(total) and total <= (far.position - near.position) * limits.max_cut_share
}

fn is_possible_point(point: GroundPoint) -> Bool {
  point.position.is_finite()
    and limits.height.allows(point.height)
    and is_amount(point.required_clearance)
}

fn is_possible_weather(weather: Weather) -> Bool {
  limits.air_temperature.allows(weather.temperature)
    and limits.crosswind.allows(weather.crosswind)
    and limits.rain.allows(weather.rain)
}

fn is_positive(x: F64) -> Bool { x.is_finite() and x > 0.0 }
fn is_amount(x: F64) -> Bool { x.is_finite() and x >= 0.0 }
