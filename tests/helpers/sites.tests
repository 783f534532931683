// Lines for the tests to use.

import ../../physics/pylon { Pylon }
import ../../physics/samples { drake }
import ../../physics/wire { Wire }
import ../../survey { Condition, GroundPoint, Span, Survey }

// A survey that owns its lists, so that a test can edit them.
pub data Site { wire: Wire, pylons: List<Pylon>, spans: List<Span>, ground: List<GroundPoint> }

pub fn Site.survey(self) -> Survey {
  Survey { wire: @wire, pylons: @pylons, spans: @spans, ground: @ground }
}

// Spans of 300 m on flat ground, with every clamp 20 m up, and a ground point under each midspan.
pub fn flat_site(span_count: Size) -> Site {
  pylons = List.filled_by(span_count + 1, i => {
    length = if i == 0 or i == span_count { 0.0 } else { 3.0 }
    Pylon {
      position: 300.0 * F64(i),
      height: 20.0 + length,
      insulator_length: length,
      insulator_mass: 30.0 * length,
    }
  })

  ground = List.filled_by(span_count, i => {
    GroundPoint { position: 150.0 + 300.0 * F64(i), height: 0.0, required_clearance: 8.0 }
  })

  spans = List.filled(span_count, Span { strung_tension: 28e3, strung_temperature: 15.0 })
  Site { wire: drake, pylons, spans, ground }
}

pub fn iced_site(span_count: Size, ice: F64) -> Site {
  var site = flat_site(span_count)
  for edit span in site.spans { span.condition.ice = ice }
  site
}

// Seven spans with 20 mm of ice, whose inner pylons are rated for this force along the line.
pub fn rated_site(along: F64) -> Site {
  var site = iced_site(7, 0.02)
  for i in 1..=6 { site.pylons[i].ratings.along = along }
  site
}

// Makes an inner pylon an anchor, which holds the wire where its insulator did when plumb.
pub fn Site.anchor(edit self, index: Int) {
  edit pylon = @pylons[index]
  pylon.height -= pylon.insulator_length
  (pylon.insulator_length, pylon.insulator_mass) = (0.0, 0.0)
}

// Puts a report's conditions in the survey, as the caller's asset records would.
pub fn Site.record(edit self, conditions: [Condition]) {
  for i, condition in conditions { @spans[i].condition = condition }
}

pub fn ground_point(
  position: F64,
  height: F64 = 0.0,
  required_clearance: F64 = 8.0,
) -> GroundPoint {
  GroundPoint { position, height, required_clearance }
}
