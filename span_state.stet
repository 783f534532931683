// What a span carries from one hour to the next.

import vectors { vec3 }
import ./physics/balance { HangingSpan, LoadedSpan }
import ./physics/catenary { Catenary, Vector }
import ./physics/ice { Sleeve, Weather }
import ./physics/pylon { Pylon }
import ./physics/wire { Wire, gravity }
import ./survey { Condition, Span }

pub type SpanState {
  // Weight and wind act on the length as strung, and tension on the length at rest. Both are from
  // before any cut.
  strung_length: F64,
  rest_length: F64,
  // How much of the length as strung has been cut out.
  pub cut: F64,
  pub readonly stretch: F64,
  pub readonly is_broken: Bool,
  pub ice: Sleeve,
  // The pull at the last balance, which the next search starts from.
  pub readonly pull: Vector,
}
  claim @stretch >= 0.0

// Gives the new wire the length at which it has the span's tension when both insulators are plumb.
// Returns none if it would break, or stretch without end. Any cut on record came after that.
pub fn SpanState.strung(wire: Wire, span: Span, near: Pylon, far: Pylon) -> SpanState? {
  require span.condition.stretch >= 0.0, span.condition.ice.is_finite(), span.condition.ice >= 0.0
  require span.condition.thickest_ice.is_finite()

  claim if result is some(state) { state.stretch >= span.condition.stretch }

  run = far.position - near.position
  rise = (far.height - far.insulator_length) - (near.height - near.insulator_length)
  weight = wire.mass * gravity
  half_turn = weight * run / (2.0 * span.strung_tension)
  strung_length = rise.hypot(run * half_turn.sinh() / half_turn)
  pull = vec3(span.strung_tension, 0.0, weight * rise / (2.0 * half_turn.tanh()))

  curve = Catenary(pull, vec3(0.0, 0.0, -weight * strung_length))
  growth = wire.growth(0.0, curve.mean_tension(), span.strung_temperature)
  if not (curve.peak_tension() < wire.breaking_strength and growth > 0.0) { return none }

  stretch = wire.stretch_after(span.condition.stretch, curve.mean_tension())
  if not stretch.is_finite() { return none }

  SpanState {
    strung_length,
    rest_length: strung_length / growth,
    cut: span.condition.cut,
    stretch,
    is_broken: span.condition.is_broken,
    ice: Sleeve(span.condition.ice, span.condition.thickest_ice),
    pull,
  }
}

pub fn SpanState.condition(self) -> Condition {
  Condition {
    ice: @ice.thickness,
    stretch: @stretch,
    is_broken: @is_broken,
    thickest_ice: @ice.thickest,
    cut: @cut,
  }
}

// A span that's strung from its condition is the same span, apart from where its next search
// starts. So any state that's added to a span has to be added to its condition too.
pub proof fn resumes(wire: Wire, span: Span, near: Pylon, far: Pylon, now: SpanState) {
  require span.condition.stretch >= 0.0, span.condition.ice.is_finite(), span.condition.ice >= 0.0
  require span.condition.thickest_ice.is_finite()
  require SpanState.strung(wire, span, near, far) is some(first) and now.may_follow(first)

  claim SpanState.strung(wire, Span { ..span, condition: now.condition() }, near, far) is some(next)
    and next.ice == now.ice
    and identical(next, SpanState { ..now, ice: next.ice, pull: next.pull })
}

// Whether this wire was strung to the same length, and has at least as much stretch, and any cut.
spec fn SpanState.may_follow(self, first: SpanState) -> Bool {
  identical(@strung_length, first.strung_length)
    and identical(@rest_length, first.rest_length)
    and first.stretch <= @stretch
    and @stretch.is_finite()
}

// Whether this wire was strung to the same length, and has had the same cuts.
pub spec fn SpanState.has_length_of(self, other: SpanState) -> Bool {
  identical(@strung_length, other.strung_length)
    and identical(@rest_length, other.rest_length)
    and identical(@cut, other.cut)
}

// Whether this is `before` with that much more cut out, and no other change.
pub spec fn SpanState.is_cut_from(self, before: SpanState, length: F64) -> Bool {
  identical(self, SpanState { ..before, cut: before.cut + length })
}

pub fn SpanState.loaded(self, wire: Wire, sleeve: Sleeve, weather: Weather) -> LoadedSpan {
  LoadedSpan {
    rest_length: @rest_length * (1.0 - @cut / @strung_length),
    stretch: @stretch,
    temperature: sleeve.wire_temperature(weather),
    load: sleeve.load(weather, wire) * (@strung_length - @cut),
  }
}

// Keeps the pull of a balance, and any stretch or break that it caused.
pub fn SpanState.settle(edit self, wire: Wire, hanging: HangingSpan) {
  claim @stretch >= old @stretch

  @stretch = wire.stretch_after(@stretch, hanging.curve.mean_tension())
  if wire.breaks_at(hanging.curve.peak_tension()) { @is_broken = true }
  @pull = hanging.pull
}
