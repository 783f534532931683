// Runs random storms over random hills, and checks each report against a slow, plain model. The
// model lays each span out as a chain of straight links, and calls none of the library's physics.

import math { pi }
import random { Rng }
import vectors { vec3 }
import ../iceline { Line }
import ../physics/catenary { Vector }
import ../physics/ice { Weather }
import ../report { Loads, Report }
import ../survey { Condition, Settings }
import ../violations { Violation }
import ./helpers/reports { loads_at_end }
import ./helpers/sites { Site }
import ./helpers/storms { Hour, hilly_site, required_clearance, run_storm }

const g = 9.80665
const links = 1000

// Returns the force in each link, given the force at the near end and the whole span's load.
fn link_forces(near: Vector, load: Vector) -> List<Vector> {
  List.filled_by(links, i => near - load * ((F64(i) + 0.5) / F64(links)))
}

fn mean_length(forces: [Vector]) -> F64 {
  var total = 0.0
  for force in forces { total += force.length() }
  total / F64(forces.size)
}

// Returns a span's length and mean tension as strung, from the textbook's inclined catenary.
fn as_strung(site: Site, i: Int) -> (F64, F64) {
  (near, far, tension) = (site.pylons[i], site.pylons[i + 1], site.spans[i].strung_tension)
  weight = site.wire.mass * g
  rise = far.height - far.insulator_length - near.height + near.insulator_length
  angle = (far.position - near.position) * weight / tension / 2.0
  length = rise.hypot(2.0 * tension / weight * angle.sinh())
  force = vec3(tension, 0.0, weight / 2.0 * (rise / angle.tanh() - length))
  (length, mean_length(link_forces(force, vec3(0.0, 0.0, -weight * length))))
}

// The loads that a report gives for this ice, weather and total cut on each span.
data Balance { ice: List<F64>, weather: List<Weather>, cuts: List<F64>, loads: Loads }

// Walks from the first pylon to the last with only the reported forces, and expects to pass through
// each reported clamp, sag and clearance, and to have no force left at the end.
fn expect_balance(site: Site, balance: Balance, edit stretches: List<F64>) {
  (wire, loads) = (site.wire, balance.loads)
  var force = Vector.zero(), checked = Set<Int>()
  for i, pylon in site.pylons {
    load = loads.pylons[i]
    force += load.force + vec3(0.0, 0.0, pylon.insulator_mass * g)
    reach = load.clamp - vec3(pylon.position, 0.0, pylon.height)
    on_clamp = load.force + vec3(0.0, 0.0, pylon.insulator_mass * g / 2.0)
    expect reach.length() <= pylon.insulator_length + 1e-9
    if on_clamp.length() > 1.0 {
      expect (reach - on_clamp * (pylon.insulator_length / on_clamp.length())).length() < 1e-3
    }

    drop = reach.length() * load.swing.to_radians().cos()
    expect 0.0 <= load.swing <= 180.0 and drop.is_near(-reach.z, 1e-9)
    on_wire = load.force.z + pylon.insulator_mass * g
    expect load.is_lifted == (pylon.insulator_length > 0.0 and on_wire >= -1.0)

    rated = [
      (load.force.x.abs(), pylon.ratings.along),
      (load.force.y.abs(), pylon.ratings.across),
      (-load.force.z, pylon.ratings.downward),
      (load.swing, pylon.ratings.swing),
    ]

    expect load.is_overloaded == rated.any(((borne, rating)) => 0.0 < rating < borne)

    if i == site.spans.size { break }

    (weather, ice) = (balance.weather[i], balance.ice[i])
    (uncut_length, strung_tension) = as_strung(site, i)
    strung_length = uncut_length - balance.cuts[i]
    radius = wire.diameter / 2.0 + ice
    mass = wire.mass + 900.0 * pi * (radius.powi(2) - wire.diameter.powi(2) / 4.0)
    air = 1.293 * 273.15 / (273.15 + weather.temperature)
    drag = air * weather.crosswind * weather.crosswind.abs() * radius
    span_load = vec3(0.0, drag, -mass * g) * strung_length
    forces = link_forces(force, span_load)
    expect loads.spans[i].pull.is_near(force.x, 1e-6)
    expect loads.spans[i].peak_tension.is_near(
      max(force.length(), (force - span_load).length()),
      1e-6,
    )
    force -= span_load

    tension = mean_length(forces)
    stretches[i] = max(stretches[i], (tension - wire.elastic_limit) / wire.hardening)

    temperature = if ice > 0.0 and weather.temperature > 0.0 { 0.0 } else { weather.temperature }
    was = 1.0 + wire.expansion * site.spans[i].strung_temperature + strung_tension / wire.stiffness
    now = 1.0 + wire.expansion * temperature + tension / wire.stiffness + stretches[i]
    halfway = (load.clamp + loads.pylons[i + 1].clamp) * 0.5
    (start, end) = (load.clamp.x - 1.0, loads.pylons[i + 1].clamp.x + 1.0)
    nearby =
      List.filled_by(site.ground.size, p => p).filter(p => start <= site.ground[p].position <= end)
    var at = load.clamp, sag = F64.nan()
    for link_force in forces {
      link = link_force * (strung_length * now / was / F64(links) / link_force.length())
      for p in nearby {
        point = site.ground[p]
        if not -1e-3 <= point.position - at.x <= link.x + 1e-3 { continue }
        height = at.z + link.z * (point.position - at.x) / link.x
        if loads.clearances[p].is_near(height - radius - point.height, 2e-3) { checked.add(p) }
      }

      if at.x <= halfway.x {
        sag = (at + link * ((halfway.x - at.x) / link.x) - halfway).length()
      }

      at += link
    }

    expect loads.spans[i].sag.is_near(sag, 1e-3)
    expect (at - loads.pylons[i + 1].clamp).length() < 1e-3
  }

  expect force.length() < 1e-6
  expect checked.size == site.ground.size
}

// Returns the balance under each span's heaviest ice, if any was lost, and then the hour's last.
fn balances_in(site: Site, hour: Hour, before: [Condition]) -> List<Balance> {
  (weather, report) = (hour.weather, hour.report)
  ice = report.conditions.map(condition => condition.ice)
  loads = loads_at_end(report)
  var cuts = before.map(condition => condition.cut)
  for cut in hour.cuts { cuts[cut.span] += cut.length }
  expect report.conditions.map(condition => condition.cut) == cuts
  heaviest = List.filled_by(ice.size, i => {
    max(before[i].ice, weathered(site, before[i].ice, weather[i]))
  })

  if every i in 0..ice.size { ice[i].is_near(heaviest[i], 1e-15) } {
    expect report.under_lost_ice == Loads {}
    return [Balance { ice, weather, cuts, loads }]
  }

  [
    Balance { ice: heaviest, weather, cuts, loads: report.under_lost_ice },
    Balance { ice, weather, cuts, loads },
  ]
}

fn expect_storm_balances(site: Site, hours: Size, edit rng: Rng) {
  var line = Line(site.survey()), stretches = site.spans.map(span => span.condition.stretch)
  var before = site.spans.map(span => span.condition), peaks = site.spans.map(_ => 0.0)
  for hour in run_storm(edit line, site, edit rng, hours) {
    expect hour.report.verdict != :unbalanced
    var is_overloaded = false, is_low = false, is_lifted = false
    for balance in balances_in(site, hour, before) {
      expect_balance(site, balance, edit stretches)
      for i, span in balance.loads.spans { peaks[i] = max(peaks[i], span.peak_tension) }
      if balance.loads.clearances.any(height => height < required_clearance) { is_low = true }
      if balance.loads.pylons.any(pylon => pylon.is_lifted) { is_lifted = true }
      if balance.loads.pylons.any(pylon => pylon.is_overloaded) { is_overloaded = true }
    }

    for i, stretch in stretches {
      expect hour.report.conditions[i].stretch.is_near(stretch, 1e-8)
    }

    marks = List.filled_by(peaks.size, i => {
      site.spans[i].condition.is_broken or peaks[i] >= site.wire.breaking_strength
    })

    expect hour.report.conditions.map(condition => condition.is_broken) == marks
    expect hour.report.verdict == match (marks.has(true), is_overloaded, is_low, is_lifted) {
      (true, _, _, _) => :broken
      (_, true, _, _) => :overloaded
      (_, _, true, _) => :too_low
      (_, _, _, true) => :lifted
      else => :safe
    }

    before = hour.report.conditions
  }
}

test "every hour of a storm balances as a chain of links would" (seed: Int) {
  set_time_limit(120s)
  var rng = random.new(seed)
  site = hilly_site(edit rng)
  expect_storm_balances(site, 12, edit rng)
}

test "a long line balances as a chain of links would, right to its last span" (seed: Int) {
  set_time_limit(120s)
  var rng = random.new(seed)
  site = hilly_site(edit rng, 6, 80)
  expect_storm_balances(site, 2, edit rng)
}

// Returns the thickness after an hour's freezing or melting, before any of it drops.
fn weathered(site: Site, ice: F64, weather: Weather) -> F64 {
  wind = weather.crosswind.abs()
  if weather.temperature <= 0.0 {
    millimeters = weather.rain.hypot(3.6 * wind * 0.067 * weather.rain.pow(0.846)) / (0.9 * pi)
    return ice + millimeters / 1000.0
  }

  diameter = site.wire.diameter + 2.0 * ice
  nusselt = 0.174 * (wind * diameter / 1.35e-5).pow(0.618)
  watts = max(nusselt * 0.0244 / diameter, 5.0) * weather.temperature
  ice - watts * 3600.0 / 334e3 / 900.0
}

test "each span's ice follows its own weather, even if some steps fail" (seed: Int) {
  var rng = random.new(seed)
  site = hilly_site(edit rng)
  settings = Settings { shed_fraction: 1.0 - rng.float(), max_iterations: each(2, 100) }
  var line = Line(site.survey(), settings)
  hours = run_storm(edit line, site, edit rng)
  for i, span in site.spans {
    var since_bare: List<F64> = [span.condition.ice]
    if span.condition.ice > 0.0 { since_bare.insert(0, span.condition.thickest_ice) }
    for hour in hours {
      ice = weathered(site, since_bare[since_bare.size - 1], hour.weather[i])
      has_dropped = hour.weather[i].temperature > 0.0
        and since_bare.any(earlier => earlier - ice >= earlier * settings.shed_fraction)
      since_bare = if has_dropped or hour.shed.has(i) { [0.0] } else { since_bare + [ice] }
      expect hour.report.conditions[i].ice.is_near(since_bare[since_bare.size - 1], 1e-12)
      thickest = since_bare.max() else panic("it has this hour's ice")
      expect hour.report.conditions[i].thickest_ice.is_near(thickest, 1e-12)
    }
  }
}

// Finds the violations afterward, from all the reports at once.
fn violations_in(site: Site, reports: [Report]) -> List<Violation> {
  var violations = List<Violation>()
  for point, ground in site.ground {
    clearance = reports.map(report => {
      both = [report.under_lost_ice.clearances.get(point), report.clearances.get(point)]
      both.filter_map(it => it).min() else F64.nan()
    })

    var tick = 0
    while tick < reports.size {
      if clearance[tick] < ground.required_clearance {
        first_tick = tick
        while tick < reports.size and not clearance[tick] >= ground.required_clearance { tick += 1 }
        known = clearance[first_tick..tick].filter(it => not it.is_nan())
        least_clearance = known.min() else panic("the first tick is known")
        violations.push(Violation { point, first_tick, last_tick: tick - 1, least_clearance })
      }

      tick += 1
    }
  }

  violations
}

test "a storm's violations are the runs in its clearances, even if some steps fail" (seed: Int) {
  var rng = random.new(seed)
  site = hilly_site(edit rng)
  var line = Line(site.survey(), Settings { max_iterations: each(4, 100) })
  reports = run_storm(edit line, site, edit rng).map(hour => hour.report)
  reported = reports.flat_map(report => report.violations) + line.finish()
  expect reported.sorted_by(it => (it.point, it.first_tick)) == violations_in(site, reports)

  for tick, report in reports {
    expect report.tick == tick
    if reported.any(it => it.first_tick <= tick <= it.last_tick) { expect report.verdict != :safe }
  }
}
