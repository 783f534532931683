// Random lines over hills, and random storms to run on them.

import random { Rng }
import ../../iceline { Line }
import ../../physics/ice { Weather }
import ../../physics/pylon { Ratings }
import ../../physics/wire { Wire }
import ../../report { Report }
import ../../survey { GroundPoint }
import ./sites { Site, flat_site }

pub const required_clearance = 13.0

pub fn hilly_site(edit rng: Rng, min_spans: Size = 1, max_spans: Size = 5) -> Site {
  var site = flat_site(rng.between(min_spans, max_spans)), position = -500.0, level = 100.0
  site.ground.clear()
  for i, edit pylon in site.pylons {
    if i > 0 {
      (run, slope) = (60.0 + 400.0 * rng.float(), 0.08 * rng.normal())
      for share in [rng.float(), 0.5, 0.9999] {
        (along, height) = (position + run * share, level + run * slope * share)
        site.ground.push(GroundPoint { position: along, height, required_clearance })
      }

      (position, level) = (position + run, level + run * slope)
    }

    if rng.chance(0.15) { pylon.insulator_length = 0.0 }
    (pylon.position, pylon.height) = (position, level + 20.0 + pylon.insulator_length)
  }

  for edit span in site.spans {
    span.strung_tension = 26e3 + 4e3 * rng.float()
    span.strung_temperature = 5.0 + 20.0 * rng.float()
    span.condition.ice = max(0.02 * rng.normal(), 0.0)
    span.condition.stretch = max(0.0005 * rng.normal(), 0.0)
    span.condition.is_broken = rng.chance(0.02)
    span.condition.thickest_ice = max(0.02 * rng.normal(), 0.0)
    if rng.chance(0.2) { span.condition.cut = 0.1 * rng.float() }
  }

  site.wire = any_wire(site.wire, edit rng)
  rng.shuffle(edit site.ground)
  if rng.chance(0.5) {
    for edit pylon in site.pylons { pylon.ratings = any_ratings(edit rng) }
  }

  site
}

fn any_wire(usual: Wire, edit rng: Rng) -> Wire {
  Wire {
    diameter: usual.diameter * about_one(edit rng),
    mass: usual.mass * about_one(edit rng),
    stiffness: usual.stiffness * about_one(edit rng),
    expansion: usual.expansion * about_one(edit rng),
    elastic_limit: usual.elastic_limit * about_one(edit rng),
    hardening: usual.hardening * about_one(edit rng),
    breaking_strength: usual.breaking_strength * about_one(edit rng),
  }
}

fn about_one(edit rng: Rng) -> F64 { 0.7 + 0.6 * rng.float() }

fn any_ratings(edit rng: Rng) -> Ratings {
  Ratings {
    along: any_rating(40e3, edit rng),
    across: any_rating(5e3, edit rng),
    downward: any_rating(25e3, edit rng),
    swing: any_rating(30.0, edit rng),
  }
}

fn any_rating(usual: F64, edit rng: Rng) -> F64 {
  if rng.chance(0.3) { usual * about_one(edit rng) } else { 0.0 }
}

pub data Cut { span: Int, length: F64 }

// The cuts are made just before the step.
pub data Hour { cuts: List<Cut>, weather: List<Weather>, shed: List<Int>, report: Report }

pub fn run_storm(edit line: Line, site: Site, edit rng: Rng, hours: Size = 12) -> List<Hour> {
  // Half of the storms have no cuts, which would otherwise keep most long lines tight.
  (span_count, has_cuts) = (site.spans.size, rng.chance(0.5))
  var allowed = List.filled_by(span_count, i => {
    (site.pylons[i + 1].position - site.pylons[i].position) / 100.0 - site.spans[i].condition.cut
  })

  List.filled_by(hours, _ => {
    (temperature, wind) = (8.0 * rng.normal() - 3.0, 12.0 * rng.normal())
    weather = List.filled_by(span_count, _ => Weather {
      temperature: temperature + rng.normal(),
      crosswind: wind + rng.normal(),
      rain: 25.0 * rng.float(),
    })

    shed = List.filled_by(span_count, i => i).filter(_ => rng.chance(0.1))
    cuts = if has_cuts { any_cuts(edit allowed, edit rng) } else { List<Cut>() }
    make_cuts(edit line, cuts)
    report = line.step(weather, shed)
    Hour { cuts, weather, shed, report }
  })
}

pub fn make_cuts(edit line: Line, cuts: [Cut]) {
  for cut in cuts { line.cut(cut.span, cut.length) }
}

// Most cuts are a few centimeters, but some take nearly all that their span has left to give.
fn any_cuts(edit allowed: List<F64>, edit rng: Rng) -> List<Cut> {
  var cuts = List<Cut>()
  for span, edit left in allowed {
    while rng.chance(0.05) {
      length = left * rng.float().powi(5)
      left -= length
      cuts.push(Cut { span, length })
    }
  }

  cuts
}
