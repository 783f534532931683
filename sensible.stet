// Which input makes sense, as the claims state it. The checks in survey.stet are proved to agree
// with this, so it mustn't call them, or one slip would change both.

import ./physics/ice { Weather }
import ./physics/pylon { Pylon }
import ./physics/wire { Wire }
import ./survey { GroundPoint, Settings, Span, Survey }

pub spec fn is_sensible_survey(survey: Survey) -> Bool {
  (pylons, last) = (survey.pylons, survey.spans.size)
  is_sensible_wire(survey.wire)
    and last >= 1
    and pylons.size == last + 1
    and (every pylon in pylons { is_sensible_pylon(pylon) })
    and (every i in 1..=last { pylons[i - 1].position < pylons[i].position })
    and pylons[0].insulator_length == 0.0
    and pylons[last].insulator_length == 0.0
    and (every i, span in survey.spans { is_sensible_span(span, pylons[i], pylons[i + 1]) })
    and every point in survey.ground { is_sensible_point(point, pylons[0], pylons[last]) }
}

pub spec fn is_sensible_settings(settings: Settings) -> Bool {
  0.0 < settings.shed_fraction <= 1.0 and settings.max_iterations >= 1
}

pub spec fn is_sensible_hour(weather: [Weather], shed: [Int], span_count: Int) -> Bool {
  (weather.size == 1 or weather.size == span_count)
    and (every item in weather { is_sensible_weather(item) })
    and every index in shed { 0 <= index < span_count }
}

pub spec fn is_sensible_cut(length: F64, earlier: F64, near: Pylon, far: Pylon) -> Bool {
  is_at_least(length, 0.0) and is_sensible_total_cut(earlier + length, near, far)
}

spec fn is_sensible_wire(wire: Wire) -> Bool {
  is_above(wire.diameter, 0.0)
    and is_above(wire.mass, 0.0)
    and is_above(wire.stiffness, 0.0)
    and wire.expansion.is_finite()
    and is_above(wire.elastic_limit, 0.0)
    and is_above(wire.hardening, 0.0)
    and is_above(wire.breaking_strength, 0.0)
}

spec fn is_sensible_pylon(pylon: Pylon) -> Bool {
  pylon.position.is_finite()
    and -900.0 <= pylon.height <= 9000.0
    and is_at_least(pylon.insulator_length, 0.0)
    and is_at_least(pylon.insulator_mass, 0.0)
    and is_at_least(pylon.ratings.along, 0.0)
    and is_at_least(pylon.ratings.across, 0.0)
    and is_at_least(pylon.ratings.downward, 0.0)
    and is_at_least(pylon.ratings.swing, 0.0)
}

spec fn is_sensible_span(span: Span, near: Pylon, far: Pylon) -> Bool {
  is_above(span.strung_tension, 0.0)
    and -90.0 <= span.strung_temperature <= 90.0
    and is_at_least(span.condition.ice, 0.0)
    and is_at_least(span.condition.stretch, 0.0)
    and is_at_least(span.condition.thickest_ice, 0.0)
    and is_sensible_total_cut(span.condition.cut, near, far)
}

// The limit is 1%, with the margin for rounding that NOTES.md gives.
spec fn is_sensible_total_cut(total: F64, near: Pylon, far: Pylon) -> Bool {
  is_at_least(total, 0.0) and total <= (far.position - near.position) * 0.01000000001
}

spec fn is_sensible_point(point: GroundPoint, first: Pylon, last: Pylon) -> Bool {
  point.position.is_finite()
    and first.position <= point.position <= last.position
    and -900.0 <= point.height <= 9000.0
    and is_at_least(point.required_clearance, 0.0)
}

spec fn is_sensible_weather(weather: Weather) -> Bool {
  -90.0 <= weather.temperature <= 60.0
    and -90.0 <= weather.crosswind <= 90.0
    and 0.0 <= weather.rain <= 400.0
}

spec fn is_above(x: F64, limit: F64) -> Bool { x.is_finite() and x > limit }
spec fn is_at_least(x: F64, limit: F64) -> Bool { x.is_finite() and x >= limit }
