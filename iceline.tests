import ./physics/pylon { Ratings }
import ./report { Verdict }
import ./tests/helpers/reports { hours_until_bare }
import ./tests/helpers/sites { Site, flat_site, ground_point, iced_site }
import ./tests/helpers/weathers { calm, frost, mild }

test "an unbalanced step is flagged, gives no loads and stretches nothing, but its ice grows" {
  var line = Line(iced_site(2, 0.035).survey(), Settings { max_iterations: 1 })
  report = line.step([Weather { ..calm(-5.0), rain: 5.0 }])
  expect report.verdict == :unbalanced and report.spans.is_empty() and report.pylons.is_empty()
  expect report.clearances.is_empty()
  expect report.conditions.all(condition => condition.stretch == 0.0 and condition.ice > 0.036)

  // The ice is no easier to balance in the hour that it drops, but the bare wire then is.
  expect line.step([mild], [0, 1]).verdict == :unbalanced
  next = line.step([mild])
  expect next.tick == 2 and next.verdict == :safe
}

test "a refused step changes nothing" {
  var line = Line(flat_site(2).survey())
  expect line.step([Weather { ..calm(-5.0), rain: 5.0 }], [2]) fails Problem { .. }
  report = line.step([calm(-5.0)])
  expect report.tick == 0 and report.conditions[0].ice == 0.0
}

test "a code for missing data is refused, and leaves the line as it was" {
  site = iced_site(3, each(0.0, 0.035))
  var line = Line(site.survey()), untouched = Line(site.survey())
  code = each(
    calm(99.9),
    calm(-99.9),
    Weather { ..frost, crosswind: 999.9 },
    Weather { ..frost, rain: 9999.0 },
  )

  expect line.step([code]) fails Problem { fault: :bad_weather, index: 0 }
  expect line.step([frost, code, code]) fails Problem { fault: :bad_weather, index: 1 }
  expect line.step([frost]) == untouched.step([frost])
}

test "a span is measured as ever at the limits of height and of strung temperature" {
  (level, strung_temperature, height, verdict) = each(
    (-900.0, 15.0, 13.57, Verdict.too_low),
    (8980.0, 15.0, 13.57, Verdict.too_low),
    (0.0, 90.0, 16.29, Verdict.safe),
    (0.0, -90.0, 10.04, Verdict.too_low),
  )

  var site = flat_site(1)
  site.ground = [ground_point(150.0, level, 14.0)]
  for edit pylon in site.pylons { pylon.height += level }
  site.spans[0].strung_temperature = strung_temperature
  var line = Line(site.survey())
  report = line.step([mild])
  expect report.verdict == verdict and report.clearances[0].is_near(height, 0.005)
}

test "a span that would break as it was strung is refused" {
  var site = flat_site(2)
  site.spans[1].strung_tension = each(140e3, 139.99e3, 28.0, 1e-300)
  expect Line(site.survey()) fails Problem { fault: :cannot_be_strung, index: 1 }
}

test "a wire that would have had no length as it was strung is refused" {
  var site = flat_site(1)
  site.wire.expansion = -0.1
  expect Line(site.survey()) fails Problem { fault: :cannot_be_strung, index: 0 }
}

test "clearance is measured to the wire's underside, at points in any order" {
  var site = flat_site(2)
  site.ground = [
    ground_point(600.0),
    ground_point(150.0, 2.0),
    ground_point(0.0),
    ground_point(525.0),
    ground_point(300.0),
  ]
  site.ground.push(site.ground[1])
  var line = Line(site.survey())
  clearances = line.step([mild]).clearances
  expected = [20.0, 18.0 - 6.418, 20.0, 20.0 - 4.814, 20.0, 18.0 - 6.418]
  expect clearances.size == 6
  for i, height in expected { expect clearances[i].is_near(height - 0.01405, 0.001) }
}

test "one low point among many makes a step unsafe, and exactly enough clearance doesn't" {
  var site = flat_site(3), line = Line(site.survey())
  i = each(0..3)
  exact = line.step([mild]).clearances[i]
  site.ground[i].required_clearance = exact
  line = Line(site.survey())
  expect line.step([mild]).verdict == :safe

  site.ground[i].required_clearance = exact + 1e-9
  line = Line(site.survey())
  expect line.step([mild]).verdict == :too_low
}

test "a point beside a pylon is measured to the span that has swung over it" {
  var site = iced_site(2, 0.02)
  site.ground = [ground_point(300.1)]
  var line = Line(site.survey())
  report = line.step([frost], [0])
  clamp = report.pylons[1].clamp
  expect clamp.x > 300.1

  // The bare span climbs to the clamp at its weight over its pull.
  drop = (clamp.x - 300.1) * 15.965 * 150.0 / report.spans[0].pull
  expect report.clearances[0].is_near(clamp.z - drop - 0.01405, 1e-4)
}

test "a shedding can drop the neighboring span too low" {
  var site = iced_site(3, 0.02)
  for edit point in site.ground { point.required_clearance = 11.5 }
  var line = Line(site.survey())
  even = line.step([frost])
  report = line.step([frost], [1])
  expect even.verdict == :safe and report.verdict == :too_low

  // These were worked out separately, with parabolas.
  expect even.clearances[0].is_near(12.016, 0.01) and report.clearances[0].is_near(11.067, 0.01)
}

test "a wire that has reached its breaking strength is never safe again" {
  var site = iced_site(2, 0.08)
  site.ground.clear()
  var line = Line(site.survey())
  report = line.step([calm(-5.0)])
  expect report.spans[0].peak_tension > 140e3 and report.verdict == :broken
  expect line.step([mild], [0, 1]).verdict == :broken
}

test "a step is unbalanced if the ice that it dropped can't be balanced" {
  var line = Line(iced_site(2, 0.035).survey(), Settings { max_iterations: 1 })
  expect line.step([mild], [0, 1]).verdict == :unbalanced
  expect line.step([mild]).verdict == :safe
}

test "frost lifts the insulator of a low pylon, though an anchor there holds" {
  var site = flat_site(2)
  site.ground.clear()
  site.pylons[1].height = 0.0
  site.pylons[1].insulator_mass = each(0.0, 90.0)
  for i in [0, 2] { site.pylons[i].height = 20.0 }
  var line = Line(site.survey())
  expect line.step([mild]).verdict == :safe
  report = line.step([calm(-30.0)])
  expect report.verdict == :lifted
  expect report.pylons.map(pylon => pylon.is_lifted) == [false, true, false]

  site.anchor(1)
  line = Line(site.survey())
  held = line.step([calm(-30.0)])
  expect held.verdict == :safe and held.pylons[1].force.z > 0.0
}

test "a break comes first, then an overload, then a low wire, and then a lifted insulator" {
  (is_weak, is_low, is_tight) = (each(true, false), each(true, false), each(true, false))
  is_frail = each(true, false)
  var site = flat_site(2)
  site.pylons[0].ratings.along = if is_frail { 20e3 } else { 90e3 }
  site.pylons[1].height = if is_tight { 0.0 } else { 23.0 }
  site.wire.breaking_strength = if is_weak { 30e3 } else { 140e3 }
  site.ground = [ground_point(0.0, required_clearance: if is_low { 25.0 } else { 8.0 })]
  var line = Line(site.survey())
  report = line.step([calm(-30.0)])
  expect report.pylons[1].is_lifted == is_tight
  expect report.verdict == match (is_weak, is_frail, is_low, is_tight) {
    (true, _, _, _) => :broken
    (_, true, _, _) => :overloaded
    (_, _, true, _) => :too_low
    (_, _, _, true) => :lifted
    else => :safe
  }

  // A worse verdict doesn't hide the violation.
  expect line.finish().size == if is_low { 1 } else { 0 }
}

test "a wire breaks at exactly its breaking strength, whichever span has it" {
  var site = flat_site(3)
  site.spans[each(0..3)].condition.ice = 0.01
  var line = Line(site.survey())
  peak = line.step([calm(-5.0)]).spans.map(span => span.peak_tension).max() else panic("no spans")
  (margin, verdict) = each((0.0, Verdict.broken), (1e-6, Verdict.safe))
  site.wire.breaking_strength = peak + margin
  line = Line(site.survey())
  expect line.step([calm(-5.0)]).verdict == verdict
}

test "a violation runs from the hour that ice brings the wire too low until it's shed" {
  var site = flat_site(1)
  site.ground = [ground_point(10.0), ground_point(150.0, required_clearance: 13.0)]
  var line = Line(site.survey())
  downpour = Weather { ..calm(-1.0), rain: 25.0 }
  reports = [
    line.step([downpour]),
    line.step([downpour]),
    line.step([downpour]),
    line.step([calm(-1.0)], [0]),
    line.step([calm(-1.0)]),
    line.step([calm(60.0)]),
  ]

  expect reports.map(report => report.verdict)
    == [:safe, :too_low, :too_low, :too_low, :safe, :too_low]
  expect reports.map(report => report.violations.size) == [0, 0, 0, 0, 1, 0]
  iced = min(reports[2].clearances[1], reports[3].under_lost_ice.clearances[1])
  hot = reports[5].clearances[1]
  expect reports[4].violations[0]
    == Violation { point: 1, first_tick: 1, last_tick: 3, least_clearance: iced }
  expect line.finish()
    == [Violation { point: 1, first_tick: 5, last_tick: 5, least_clearance: hot }]
}

test "a step gives no loads from its first balance if its second fails" {
  // The wire hangs as strung under a trace of ice at 0 °C, and then warms to 40 °C without it.
  var site = iced_site(1, 1e-12)
  site.spans[0].strung_temperature = 0.0
  site.ground[0].required_clearance = 15.0
  var line = Line(site.survey(), Settings { max_iterations: 1 })
  expect line.step([calm(0.0)]).verdict == :too_low

  line = Line(site.survey(), Settings { max_iterations: 1 })
  expect line.step([calm(40.0)])
    == Report { tick: 0, verdict: :unbalanced, conditions: [Condition {}] }
  expect line.finish().is_empty()
}

test "a wind from either side can overload a pylon, by its force or its swing" {
  (ratings, verdict) = each(
    (Ratings { across: 5000.0 }, Verdict.overloaded),
    (Ratings { swing: 20.0 }, Verdict.overloaded),
    (Ratings { across: 5200.0, swing: 22.0 }, Verdict.safe),
  )

  var site = iced_site(3, 0.02)
  site.pylons[1].ratings = ratings
  var line = Line(site.survey())
  side = each(-1.0, 1.0)
  report = line.step([Weather { ..frost, crosswind: 20.0 * side }])
  pylon = report.pylons[1]
  expect pylon.force.y.is_near(5104.0 * side, 0.5) and pylon.swing.is_near(21.0, 0.05)
  expect report.verdict == verdict
  expect report.pylons.map(it => it.is_overloaded) == [false, verdict == :overloaded, false, false]
}

test "an anchor at either end may bear exactly its rating, and no more" {
  var site = iced_site(2, 0.02), line = Line(site.survey())
  end = each(0, 2)
  (shortfall, verdict) = each((0.0, Verdict.safe), (1e-6, Verdict.overloaded))
  site.pylons[end].ratings.along = line.step([frost]).pylons[end].force.x.abs() - shortfall
  line = Line(site.survey())
  expect line.step([frost]).verdict == verdict
}

test "an unbalanced step doesn't split a violation" {
  var site = flat_site(2)
  site.ground[0].required_clearance = 15.0
  var line = Line(site.survey(), Settings { max_iterations: 1 })
  reports = [line.step([mild]), line.step([calm(-40.0)]), line.step([mild])]
  expect reports.map(report => report.verdict) == [:too_low, :unbalanced, :too_low]
  expect reports.all(report => report.violations.is_empty())
  expect line.finish().map(it => (it.point, it.first_tick, it.last_tick)) == [(0, 0, 2)]
}

// Every step has to return, even if the caller sets no real limit on its corrections.
fn any_limit() -> Settings { Settings { max_iterations: each(100, Int.max_value()) } }

test "however wild the weather, a safe step has only finite numbers" (hours: List<Weather>) {
  set_time_limit(120s)
  var line = Line(flat_site(2).survey(), any_limit())
  for weather in hours + [mild] {
    report = line.step([weather, calm(0.0)]) catch _ { continue }
    expect report.conditions.all(it => it.stretch.is_finite() and it.ice.is_finite())
    if report.verdict == :safe {
      expect report.pylons.all(pylon => pylon.force.is_finite() and pylon.clamp.is_finite())
      expect report.clearances.all(clearance => 8.0 <= clearance < 30.0)
    }
  }
}

test "weather at its limits is accepted and balances, hour after hour" {
  weather = Weather {
    temperature: each(-90.0, 0.0, 15.0, 60.0),
    crosswind: each(-90.0, 0.0, 90.0),
    rain: each(0.0, 400.0),
  }

  var line = Line(flat_site(3).survey())
  for hour in [[weather, weather, weather], [weather, calm(0.0), weather], List.filled(3, mild)] {
    report = line.step(hour)
    expect report.verdict != :unbalanced and report.pylons.all(pylon => pylon.force.is_finite())
  }
}

// Returns a survey of two spans in which one number, chosen from all 19 kinds, has this value.
fn site_with(value: F64) -> Site {
  var site = flat_site(2)
  match each(0..19) {
    0 => site.wire.diameter = value
    1 => site.wire.mass = value
    2 => site.wire.stiffness = value
    3 => site.wire.expansion = value
    4 => site.wire.elastic_limit = value
    5 => site.wire.hardening = value
    6 => site.wire.breaking_strength = value
    7 => site.pylons[2].position = value
    8 => site.pylons[1].height = value
    9 => site.pylons[1].insulator_length = value
    10 => site.pylons[each(0, 1)].insulator_mass = value
    11 => site.spans[0].strung_tension = value
    12 => site.spans[0].strung_temperature = value
    13 => site.spans[0].condition.ice = value
    14 => site.spans[0].condition.stretch = value
    15 => site.spans[0].condition = Condition { ice: 0.01, thickest_ice: value }
    16 => site.spans[0].condition.cut = value
    17 => site.ground[0].height = value
    else => site.ground[0].required_clearance = value
  }

  site
}

test "however wild the survey, what a step reports is finite, and can go in the next survey" {
  var site = site_with(each(5e-324, 1e-150, 1e-9, 19.0, 1e9, 1e150, 1.7e308) * each(1.0, -1.0))
  site.spans[1].strung_tension = each(28e3, 80e3)
  var line = Line(site.survey(), any_limit()) catch _ { return }
  for weather in [calm(5.0), Weather { temperature: -5.0, crosswind: 9.0, rain: 9.0 }, calm(30.0)] {
    study = line.study([weather])
    loads = study.pylons.flat_map(it => [it.along, it.across, it.downward, it.swing])
    expect (study.clearances + study.peak_tensions + loads).all(worst => worst.value.is_finite())

    report = line.step([weather])
    lost = report.under_lost_ice
    expect (report.spans + lost.spans).all(it => it.pull > 0.0 and it.peak_tension.is_finite())
    expect (report.pylons + lost.pylons).all(it => it.force.is_finite() and it.clamp.is_finite())
    expect (report.clearances + lost.clearances).all(clearance => clearance.is_finite())
    site.record(report.conditions)
    expect Line(site.survey()) succeeds
  }
}

test "a load that overflows the arithmetic is flagged as unbalanced" {
  var site = flat_site(2)
  (ice, diameter) = each((1e150, site.wire.diameter), (0.0, 1e300))
  (site.spans[0].condition.ice, site.wire.diameter) = (ice, diameter)
  var line = Line(site.survey())
  expect line.step([Weather { ..calm(-1.0), crosswind: 90.0 }]).verdict == :unbalanced
}

test "a step that can't balance is flagged, even with no real limit on its corrections" {
  (diameter, ice) = each((3.5e12, 0.0), (3.5e68, 0.0), (1e143, 1e-140))
  var site = iced_site(each(2, 3), ice)
  site.wire.diameter = diameter
  var line = Line(site.survey(), Settings { max_iterations: Int.max_value() })
  expect line.step([Weather { ..frost, crosswind: 90.0 }]).verdict == :unbalanced
}

test "freezing rain that would leave infinite ice is refused, and changes nothing" {
  var line = Line(flat_site(2).survey())
  (drizzle, shed) = (Weather { ..calm(-1.0), rain: 1.0 }, List.filled(each(0, 1), 1))
  flood = each(Weather { ..drizzle, rain: 1e300 }, Weather { ..drizzle, crosswind: -1e300 })
  expect line.step([flood], shed) fails Problem { fault: :bad_weather, index: 0 }
  expect line.step([drizzle, flood], shed) fails Problem { fault: :bad_weather, index: 1 }

  report = line.step([calm(5.0)])
  expect report.tick == 0 and report.verdict == :safe
  expect report.conditions.all(condition => condition.ice == 0.0)
}
