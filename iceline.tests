import ./physics/pylon { Ratings }
import ./report { Verdict }
import ./tests/helpers/reports { hours_until_bare }
import ./tests/helpers/sites { Site, flat_site, ground_point, iced_site }
import ./tests/helpers/weathers { calm, frost, mild }

test "in the weather that it was strung in, a line hangs as strung, even on a hillside" {
  var site = flat_site(3)
  slope = each(0.0, 0.4)
  for edit pylon in site.pylons { pylon.height += slope * pylon.position }
  var line = Line(site.survey())
  report = line.step([mild])
  expect report.tick == 0 and report.verdict == :safe
  expect report.spans.all(span => span.pull.is_near(28e3, 0.01))
  expect report.pylons.all(pylon => pylon.swing < 1e-6)
}

test "a span follows the textbook's change of state equation" {
  var line = Line(iced_site(1, 0.0127).survey())
  span = line.step([calm(-5.0)]).spans[0]

  // The parabola's length grows by as much as tension and temperature lengthen the wire.
  slack = (30.333 * 300.0 / span.pull).powi(2) / 24.0 - (15.965 * 300.0 / 28e3).powi(2) / 24.0
  expect slack.is_near((span.pull - 28e3) / 34e6 - 20.0 * 19e-6, 2e-6)
  expect span.sag.is_near(30.333 * 300.0 * 300.0 / (8.0 * span.pull), 0.02)
}

test "in a wind, sag is along the tilted load, and the wire drops by less than that" {
  var line = Line(flat_site(1).survey())
  report = line.step([Weather { ..mild, crosswind: each(30.0, -30.0) }])
  (span, weight) = (report.spans[0], 15.965)
  load = weight.hypot(15.499)
  expect span.sag.is_near(load * 300.0 * 300.0 / (8.0 * span.pull), 0.02)
  expect report.clearances[0].is_near(20.0 - span.sag * weight / load - 0.01405, 0.001)
}

test "wind swings the insulators with it, by the ratio of wind to weight" {
  var line = Line(flat_site(6).survey())
  side = each(1.0, -1.0)
  pylon = line.step([Weather { ..mild, crosswind: 20.0 * side }]).pylons[3]
  (wind, weight) = (6.888 * 300.0, 15.965 * 300.0 + 45.0 * 9.807)
  expect pylon.force.y.is_near(wind * side, 10.0) and pylon.clamp.y * side > 1.0
  expect pylon.swing.is_near((wind / weight).atan().to_degrees(), 0.05)
}

test "when one span sheds, its neighbors pull the wire toward themselves" {
  var line = Line(iced_site(5, 0.02).survey())
  even = line.step([frost])
  uneven = line.step([frost], [2])
  expect even.pylons[1..5].all(pylon => pylon.force.x.abs() < 1.0)
  expect uneven.conditions.map(condition => condition.ice) == [0.02, 0.02, 0.0, 0.02, 0.02]

  // The uneven pull is what holds the insulator out of plumb against the weight on it.
  pylon = uneven.pylons[3]
  weight = -pylon.force.z - 45.0 * 9.80665
  expect pylon.force.x.is_near(weight * pylon.swing.to_radians().tan(), 0.01)
  expect uneven.pylons[2].force.x.is_near(-pylon.force.x, 0.01)
  expect uneven.pylons[2].clamp.x < 599.9 and uneven.pylons[3].clamp.x > 900.1
  expect uneven.spans[2].sag < even.spans[2].sag - 2.0
  expect uneven.spans[1].sag > even.spans[1].sag + 0.5
}

test "the pylons of a long line carry the ice on all of its spans" {
  var line = Line(iced_site(40, 0.02).survey())
  report = line.step([frost])
  expect report.pylons.sum(pylon => -pylon.force.z).is_near(546.7e3, 50.0)
  expect report.clearances.size == 40 and report.clearances.all(it => it.is_near(12.01, 0.005))
}

test "an anchor keeps a shedding from the spans beyond it" {
  var site = iced_site(4, 0.02)
  site.anchor(2)
  var line = Line(site.survey())
  even = line.step([frost])
  uneven = line.step([frost], [1])
  expect uneven.spans[2].pull.is_near(even.spans[2].pull, 0.1)
  expect uneven.pylons[2].force.x > 10e3 and uneven.pylons[2].swing == 0.0
}

test "the span with the warmest weather sheds first" {
  var line = Line(iced_site(3, 0.002).survey())
  ice = line.step([calm(-1.0), calm(9.0), calm(1.0)]).conditions.map(condition => condition.ice)
  expect ice[0] == 0.002 and ice[1] == 0.0 and 0.0019 < ice[2] < 0.002
}

test "ice drops once the caller's share of it has melted, or by default a fifth" {
  (settings, hours) = each(
    (Settings { shed_fraction: 0.01 }, 1),
    (default_settings(), 7),
    (Settings { shed_fraction: 0.5 }, 17),
    (Settings { shed_fraction: 1.0 }, 34),
  )

  var line = Line(iced_site(1, 0.01).survey(), settings)
  expect hours_until_bare(edit line) == hours
}

test "a span that has shed, by thaw or on request, forgets how thick its ice was" {
  var line = Line(iced_site(1, 0.02).survey())
  hot_wind = Weather { ..calm(40.0), crosswind: 5.0 }
  _ = if each(true, false) { line.step([calm(-1.0)], [0]) } else { line.step([hot_wind]) }
  expect line.step([Weather { ..calm(-1.0), rain: 28.3 }]).conditions[0].ice.is_near(0.01, 1e-4)
  expect hours_until_bare(edit line) == 7
}

test "an unbalanced step is flagged, gives no loads and stretches nothing, but its ice grows" {
  var line = Line(iced_site(2, 0.035).survey(), Settings { max_iterations: 1 })
  report = line.step([Weather { ..calm(-5.0), rain: 5.0 }])
  expect report.verdict == :unbalanced and report.spans.is_empty() and report.pylons.is_empty()
  expect report.clearances.is_empty()
  expect report.conditions.all(condition => condition.stretch == 0.0 and condition.ice > 0.036)

  // The ice is no easier to balance in the hour that it drops, but the bare wire then is.
  expect line.step([mild], [0, 1]).verdict == :unbalanced
  next = line.step([mild])
  expect next.tick == 2 and next.verdict == :safe
}

test "a refused step changes nothing" {
  var line = Line(flat_site(2).survey())
  expect line.step([Weather { ..calm(-5.0), rain: 5.0 }], [2]) fails Problem { .. }
  report = line.step([calm(-5.0)])
  expect report.tick == 0 and report.conditions[0].ice == 0.0
}

test "a code for missing data is refused, and leaves the line as it was" {
  site = iced_site(3, each(0.0, 0.035))
  var line = Line(site.survey()), untouched = Line(site.survey())
  code = each(
    calm(99.9),
    calm(-99.9),
    Weather { ..frost, crosswind: 999.9 },
    Weather { ..frost, rain: 9999.0 },
  )

  expect line.step([code]) fails Problem { fault: :bad_weather, index: 0 }
  expect line.step([frost, code, code]) fails Problem { fault: :bad_weather, index: 1 }
  expect line.step([frost]) == untouched.step([frost])
}

test "a span is measured as ever at the limits of height and of strung temperature" {
  (level, strung_temperature, height, verdict) = each(
    (-900.0, 15.0, 13.57, Verdict.too_low),
    (8980.0, 15.0, 13.57, Verdict.too_low),
    (0.0, 90.0, 16.29, Verdict.safe),
    (0.0, -90.0, 10.04, Verdict.too_low),
  )

  var site = flat_site(1)
  site.ground = [ground_point(150.0, level, 14.0)]
  for edit pylon in site.pylons { pylon.height += level }
  site.spans[0].strung_temperature = strung_temperature
  var line = Line(site.survey())
  report = line.step([mild])
  expect report.verdict == verdict and report.clearances[0].is_near(height, 0.005)
}

test "a wire that's strung above its elastic limit starts with the stretch that this caused" {
  var site = flat_site(1)
  site.spans[0].strung_tension = 80e3
  var line = Line(site.survey())
  expect line.step([calm(40.0)]).conditions[0].stretch.is_near(0.001, 1e-6)
  expect line.step([mild]).spans[0].pull.is_near(80e3, 0.1)
}

test "a span that would break as it was strung is refused" {
  var site = flat_site(2)
  site.spans[1].strung_tension = each(140e3, 139.99e3, 28.0, 1e-300)
  expect Line(site.survey()) fails Problem { fault: :cannot_be_strung, index: 1 }
}

test "a wire that would have had no length as it was strung is refused" {
  var site = flat_site(1)
  site.wire.expansion = -0.1
  expect Line(site.survey()) fails Problem { fault: :cannot_be_strung, index: 0 }
}

test "clearance is measured to the wire's underside, at points in any order" {
  var site = flat_site(2)
  site.ground = [
    ground_point(600.0),
    ground_point(150.0, 2.0),
    ground_point(0.0),
    ground_point(525.0),
    ground_point(300.0),
  ]
  site.ground.push(site.ground[1])
  var line = Line(site.survey())
  clearances = line.step([mild]).clearances
  expected = [20.0, 18.0 - 6.418, 20.0, 20.0 - 4.814, 20.0, 18.0 - 6.418]
  expect clearances.size == 6
  for i, height in expected { expect clearances[i].is_near(height - 0.01405, 0.001) }
}

test "one low point among many makes a step unsafe, and exactly enough clearance doesn't" {
  var site = flat_site(3), line = Line(site.survey())
  i = each(0..3)
  exact = line.step([mild]).clearances[i]
  site.ground[i].required_clearance = exact
  line = Line(site.survey())
  expect line.step([mild]).verdict == :safe

  site.ground[i].required_clearance = exact + 1e-9
  line = Line(site.survey())
  expect line.step([mild]).verdict == :too_low
}

test "a point beside a pylon is measured to the span that has swung over it" {
  var site = iced_site(2, 0.02)
  site.ground = [ground_point(300.1)]
  var line = Line(site.survey())
  report = line.step([frost], [0])
  clamp = report.pylons[1].clamp
  expect clamp.x > 300.1

  // The bare span climbs to the clamp at its weight over its pull.
  drop = (clamp.x - 300.1) * 15.965 * 150.0 / report.spans[0].pull
  expect report.clearances[0].is_near(clamp.z - drop - 0.01405, 1e-4)
}

test "a shedding can drop the neighboring span too low" {
  var site = iced_site(3, 0.02)
  for edit point in site.ground { point.required_clearance = 11.5 }
  var line = Line(site.survey())
  even = line.step([frost])
  report = line.step([frost], [1])
  expect even.verdict == :safe and report.verdict == :too_low

  // These were worked out separately, with parabolas.
  expect even.clearances[0].is_near(12.016, 0.01) and report.clearances[0].is_near(11.067, 0.01)
}

test "a wire that has reached its breaking strength is never safe again" {
  var site = iced_site(2, 0.08)
  site.ground.clear()
  var line = Line(site.survey())
  report = line.step([calm(-5.0)])
  expect report.spans[0].peak_tension > 140e3 and report.verdict == :broken
  expect line.step([mild], [0, 1]).verdict == :broken
}

test "surveyed ice stretches and breaks the wire, even if it drops in the first hour" {
  (ice, verdict) = each((0.035, Verdict.safe), (0.08, Verdict.broken))
  site = iced_site(3, ice)
  var kept = Line(site.survey()), dropped = Line(site.survey(), Settings { shed_fraction: 0.001 })
  stretch = kept.step([calm(0.0)]).conditions[1].stretch
  report = if each(true, false) {
    dropped.step([calm(0.0)], [0, 1, 2])
  } else {
    dropped.step([calm(5.0)])
  }

  expect report.verdict == verdict and stretch > 0.0005
  expect report.conditions[1] == Condition { ice: 0.0, stretch, is_broken: verdict == :broken }
}

test "surveyed ice loads the wire in full, even if some of it melts in the first hour" {
  site = iced_site(1, 0.035)
  var frozen = Line(site.survey()), thawed = Line(site.survey())
  condition = thawed.step([calm(20.0)]).conditions[0]
  expect 0.03 < condition.ice < 0.034
  expect condition.stretch == frozen.step([calm(0.0)]).conditions[0].stretch
}

test "ice that's shed in the hour that it grew loads the wire as if it were shed in the next" {
  (rain, shed) = (each(120.0, 250.0), List.filled_by(each(1, 3), i => i))
  var early = Line(flat_site(3).survey()), late = Line(flat_site(3).survey())
  downpour = Weather { ..calm(-1.0), rain }
  _ = early.step([calm(-1.0)])
  _ = late.step([calm(-1.0)])
  _ = late.step([downpour])
  (report, expected) = (early.step([downpour], shed), late.step([calm(-1.0)], shed))
  expect report.conditions[0].stretch > 0.001
  expect (report.verdict == :broken) == (rain == 250.0)

  // The hour under the ice has no report of its own, so no violation of its own.
  lost = report.under_lost_ice
  expect report == Report { ..expected, tick: 1, violations: [], under_lost_ice: lost }
  expect lost == expected.under_lost_ice
}

test "ice bears the wind of the hour in which it's lost, though an earlier report showed it" {
  var line = Line(iced_site(1, 0.05).survey(), Settings { shed_fraction: 0.01 })
  expect line.step([frost]).verdict != :broken
  report = if each(true, false) {
    line.step([Weather { ..frost, crosswind: 45.0 }], [0])
  } else {
    line.step([Weather { ..calm(2.0), crosswind: 45.0 }])
  }

  expect report.conditions[0].ice == 0.0 and report.verdict == :broken
}

test "ice that only an unbalanced step has shown still breaks the wire before it's lost" {
  var site = iced_site(3, 0.02)
  site.wire.breaking_strength = 50e3
  var line = Line(site.survey(), Settings { max_iterations: 6 })
  gales = [90.0, 0.0, -90.0].map(crosswind => Weather { ..frost, crosswind })
  expect line.step(gales).verdict == :unbalanced
  expect line.step([frost], [0, 1, 2]).verdict == :broken
}

test "rain beyond an anchor doesn't change how far a span stretches" {
  var site = iced_site(2, 0.03)
  site.anchor(1)
  gale = Weather { ..frost, crosswind: 35.0 }
  stretches = [0.0, 1.0].map(rain => {
    var line = Line(site.survey())
    _ = line.step([frost])
    line.step([gale, Weather { ..gale, rain }], [0, 1]).conditions[0].stretch
  })

  expect stretches[0].is_near(stretches[1], 1e-8)
}

test "a step is unbalanced if the ice that it dropped can't be balanced" {
  var line = Line(iced_site(2, 0.035).survey(), Settings { max_iterations: 1 })
  expect line.step([mild], [0, 1]).verdict == :unbalanced
  expect line.step([mild]).verdict == :safe
}

test "frost lifts the insulator of a low pylon, though an anchor there holds" {
  var site = flat_site(2)
  site.ground.clear()
  site.pylons[1].height = 0.0
  site.pylons[1].insulator_mass = each(0.0, 90.0)
  for i in [0, 2] { site.pylons[i].height = 20.0 }
  var line = Line(site.survey())
  expect line.step([mild]).verdict == :safe
  report = line.step([calm(-30.0)])
  expect report.verdict == :lifted
  expect report.pylons.map(pylon => pylon.is_lifted) == [false, true, false]

  site.anchor(1)
  line = Line(site.survey())
  held = line.step([calm(-30.0)])
  expect held.verdict == :safe and held.pylons[1].force.z > 0.0
}

test "a break comes first, then an overload, then a low wire, and then a lifted insulator" {
  (is_weak, is_low, is_tight) = (each(true, false), each(true, false), each(true, false))
  is_frail = each(true, false)
  var site = flat_site(2)
  site.pylons[0].ratings.along = if is_frail { 20e3 } else { 90e3 }
  site.pylons[1].height = if is_tight { 0.0 } else { 23.0 }
  site.wire.breaking_strength = if is_weak { 30e3 } else { 140e3 }
  site.ground = [ground_point(0.0, required_clearance: if is_low { 25.0 } else { 8.0 })]
  var line = Line(site.survey())
  report = line.step([calm(-30.0)])
  expect report.pylons[1].is_lifted == is_tight
  expect report.verdict == match (is_weak, is_frail, is_low, is_tight) {
    (true, _, _, _) => :broken
    (_, true, _, _) => :overloaded
    (_, _, true, _) => :too_low
    (_, _, _, true) => :lifted
    else => :safe
  }

  // A worse verdict doesn't hide the violation.
  expect line.finish().size == if is_low { 1 } else { 0 }
}

test "a wire breaks at exactly its breaking strength, whichever span has it" {
  var site = flat_site(3)
  site.spans[each(0..3)].condition.ice = 0.01
  var line = Line(site.survey())
  peak = line.step([calm(-5.0)]).spans.map(span => span.peak_tension).max() else panic("no spans")
  (margin, verdict) = each((0.0, Verdict.broken), (1e-6, Verdict.safe))
  site.wire.breaking_strength = peak + margin
  line = Line(site.survey())
  expect line.step([calm(-5.0)]).verdict == verdict
}

test "a violation runs from the hour that ice brings the wire too low until it's shed" {
  var site = flat_site(1)
  site.ground = [ground_point(10.0), ground_point(150.0, required_clearance: 13.0)]
  var line = Line(site.survey())
  downpour = Weather { ..calm(-1.0), rain: 25.0 }
  reports = [
    line.step([downpour]),
    line.step([downpour]),
    line.step([downpour]),
    line.step([calm(-1.0)], [0]),
    line.step([calm(-1.0)]),
    line.step([calm(60.0)]),
  ]

  expect reports.map(report => report.verdict)
    == [:safe, :too_low, :too_low, :too_low, :safe, :too_low]
  expect reports.map(report => report.violations.size) == [0, 0, 0, 0, 1, 0]
  iced = min(reports[2].clearances[1], reports[3].under_lost_ice.clearances[1])
  hot = reports[5].clearances[1]
  expect reports[4].violations[0]
    == Violation { point: 1, first_tick: 1, last_tick: 3, least_clearance: iced }
  expect line.finish()
    == [Violation { point: 1, first_tick: 5, last_tick: 5, least_clearance: hot }]
}

// Three spans whose ice holds them at 9.13 m, where 10 m is required.
fn sagging_site() -> Site {
  var site = iced_site(3, 0.035)
  for edit point in site.ground { point.required_clearance = 10.0 }
  site
}

const frosty_breeze = Weather { temperature: -2.0, crosswind: 5.0, rain: 0.0 }

test "the loads under lost ice are reported apart from those at the end of the hour" {
  var line = Line(sagging_site().survey())
  report = line.step([frosty_breeze], [0, 1, 2])
  lost = report.under_lost_ice
  for i in 0..3 {
    expect lost.clearances[i].is_near(9.13, 0.005) and report.clearances[i].is_near(12.24, 0.005)
    expect lost.spans[i].peak_tension.is_near(81.0e3, 50.0)
    expect report.spans[i].peak_tension.is_near(23.3e3, 50.0)
  }

  // A bare span has no ice to lose.
  expect line.step([frosty_breeze], List.filled(each(0, 1), 1)).under_lost_ice == Loads {}
}

test "a step gives no loads from its first balance if its second fails" {
  // The wire hangs as strung under a trace of ice at 0 °C, and then warms to 40 °C without it.
  var site = iced_site(1, 1e-12)
  site.spans[0].strung_temperature = 0.0
  site.ground[0].required_clearance = 15.0
  var line = Line(site.survey(), Settings { max_iterations: 1 })
  expect line.step([calm(0.0)]).verdict == :too_low

  line = Line(site.survey(), Settings { max_iterations: 1 })
  expect line.step([calm(40.0)])
    == Report { tick: 0, verdict: :unbalanced, conditions: [Condition {}] }
  expect line.finish().is_empty()
}

test "a wire is too low in the hour that it sheds, even if that's the first" {
  var line = Line(sagging_site().survey())
  last = each(0, 2)
  for tick in 0..=last {
    report = line.step([frosty_breeze], [0, 1, 2].filter(_ => tick == last))
    expect report.verdict == :too_low and report.violations.is_empty()
  }

  after = line.step([frosty_breeze])
  expect after.verdict == :safe
  expect after.violations.map(it => (it.point, it.first_tick, it.last_tick))
    == [(0, 0, last), (1, 0, last), (2, 0, last)]
  expect after.violations.all(it => it.least_clearance.is_near(9.13, 0.005))
  expect line.finish().is_empty()
}

// The ice on span 2 pulls the wire tight over pylon 1, which is in a dip.
fn dipping_site() -> Site {
  var site = flat_site(3)
  site.ground.clear()
  for i, height in [36.0, 23.0, 39.0, 36.0] { site.pylons[i].height = height }
  site.spans[2].condition.ice = 0.035
  site
}

test "an insulator is lifted in the hour that the ice which lifts it is shed" {
  var line = Line(dipping_site().survey())
  report = line.step([frost], [2])
  expect report.under_lost_ice.pylons[1].is_lifted and not report.pylons[1].is_lifted
  expect report.verdict == :lifted
  expect line.step([frost], [2]).verdict == :safe
}

test "an overload under lost ice counts for that hour alone, and hides no violation" {
  var site = iced_site(3, 0.02)
  site.pylons[1].ratings.downward = 13e3
  for edit point in site.ground { point.required_clearance = 13.0 }
  var line = Line(site.survey())
  report = line.step([frost], [0, 1, 2])
  (laden, bare) = (report.under_lost_ice.pylons[1], report.pylons[1])
  expect report.verdict == :overloaded
  expect laden.is_overloaded and laden.force.z.is_near(-13.69e3, 5.0)
  expect not bare.is_overloaded and bare.force.z.is_near(-5.68e3, 5.0)

  next = line.step([frost])
  expect next.verdict == :safe
  expect next.violations.map(it => (it.point, it.first_tick, it.last_tick))
    == [(0, 0, 0), (1, 0, 0), (2, 0, 0)]
  expect next.violations.all(it => it.least_clearance.is_near(12.01, 0.005))
}

test "a wind from either side can overload a pylon, by its force or its swing" {
  (ratings, verdict) = each(
    (Ratings { across: 5000.0 }, Verdict.overloaded),
    (Ratings { swing: 20.0 }, Verdict.overloaded),
    (Ratings { across: 5200.0, swing: 22.0 }, Verdict.safe),
  )

  var site = iced_site(3, 0.02)
  site.pylons[1].ratings = ratings
  var line = Line(site.survey())
  side = each(-1.0, 1.0)
  report = line.step([Weather { ..frost, crosswind: 20.0 * side }])
  pylon = report.pylons[1]
  expect pylon.force.y.is_near(5104.0 * side, 0.5) and pylon.swing.is_near(21.0, 0.05)
  expect report.verdict == verdict
  expect report.pylons.map(it => it.is_overloaded) == [false, verdict == :overloaded, false, false]
}

test "an anchor at either end may bear exactly its rating, and no more" {
  var site = iced_site(2, 0.02), line = Line(site.survey())
  end = each(0, 2)
  (shortfall, verdict) = each((0.0, Verdict.safe), (1e-6, Verdict.overloaded))
  site.pylons[end].ratings.along = line.step([frost]).pylons[end].force.x.abs() - shortfall
  line = Line(site.survey())
  expect line.step([frost]).verdict == verdict
}

test "an unbalanced step doesn't split a violation" {
  var site = flat_site(2)
  site.ground[0].required_clearance = 15.0
  var line = Line(site.survey(), Settings { max_iterations: 1 })
  reports = [line.step([mild]), line.step([calm(-40.0)]), line.step([mild])]
  expect reports.map(report => report.verdict) == [:too_low, :unbalanced, :too_low]
  expect reports.all(report => report.violations.is_empty())
  expect line.finish().map(it => (it.point, it.first_tick, it.last_tick)) == [(0, 0, 2)]
}

// Every step has to return, even if the caller sets no real limit on its corrections.
fn any_limit() -> Settings { Settings { max_iterations: each(100, Int.max_value()) } }

test "however wild the weather, a safe step has only finite numbers" (hours: List<Weather>) {
  set_time_limit(120s)
  var line = Line(flat_site(2).survey(), any_limit())
  for weather in hours + [mild] {
    report = line.step([weather, calm(0.0)]) catch _ { continue }
    expect report.conditions.all(it => it.stretch.is_finite() and it.ice.is_finite())
    if report.verdict == :safe {
      expect report.pylons.all(pylon => pylon.force.is_finite() and pylon.clamp.is_finite())
      expect report.clearances.all(clearance => 8.0 <= clearance < 30.0)
    }
  }
}

test "weather at its limits is accepted and balances, hour after hour" {
  weather = Weather {
    temperature: each(-90.0, 0.0, 15.0, 60.0),
    crosswind: each(-90.0, 0.0, 90.0),
    rain: each(0.0, 400.0),
  }

  var line = Line(flat_site(3).survey())
  for hour in [[weather, weather, weather], [weather, calm(0.0), weather], List.filled(3, mild)] {
    report = line.step(hour)
    expect report.verdict != :unbalanced and report.pylons.all(pylon => pylon.force.is_finite())
  }
}

// Returns a survey of two spans in which one number, chosen from all 19 kinds, has this value.
fn site_with(value: F64) -> Site {
  var site = flat_site(2)
  match each(0..19) {
    0 => site.wire.diameter = value
    1 => site.wire.mass = value
    2 => site.wire.stiffness = value
    3 => site.wire.expansion = value
    4 => site.wire.elastic_limit = value
    5 => site.wire.hardening = value
    6 => site.wire.breaking_strength = value
    7 => site.pylons[2].position = value
    8 => site.pylons[1].height = value
    9 => site.pylons[1].insulator_length = value
    10 => site.pylons[each(0, 1)].insulator_mass = value
    11 => site.spans[0].strung_tension = value
    12 => site.spans[0].strung_temperature = value
    13 => site.spans[0].condition.ice = value
    14 => site.spans[0].condition.stretch = value
    15 => site.spans[0].condition = Condition { ice: 0.01, thickest_ice: value }
    16 => site.spans[0].condition.cut = value
    17 => site.ground[0].height = value
    else => site.ground[0].required_clearance = value
  }

  site
}

test "however wild the survey, what a step reports is finite, and can go in the next survey" {
  var site = site_with(each(5e-324, 1e-150, 1e-9, 19.0, 1e9, 1e150, 1.7e308) * each(1.0, -1.0))
  site.spans[1].strung_tension = each(28e3, 80e3)
  var line = Line(site.survey(), any_limit()) catch _ { return }
  for weather in [calm(5.0), Weather { temperature: -5.0, crosswind: 9.0, rain: 9.0 }, calm(30.0)] {
    study = line.study([weather])
    loads = study.pylons.flat_map(it => [it.along, it.across, it.downward, it.swing])
    expect (study.clearances + study.peak_tensions + loads).all(worst => worst.value.is_finite())

    report = line.step([weather])
    lost = report.under_lost_ice
    expect (report.spans + lost.spans).all(it => it.pull > 0.0 and it.peak_tension.is_finite())
    expect (report.pylons + lost.pylons).all(it => it.force.is_finite() and it.clamp.is_finite())
    expect (report.clearances + lost.clearances).all(clearance => clearance.is_finite())
    site.record(report.conditions)
    expect Line(site.survey()) succeeds
  }
}

test "a load that overflows the arithmetic is flagged as unbalanced" {
  var site = flat_site(2)
  (ice, diameter) = each((1e150, site.wire.diameter), (0.0, 1e300))
  (site.spans[0].condition.ice, site.wire.diameter) = (ice, diameter)
  var line = Line(site.survey())
  expect line.step([Weather { ..calm(-1.0), crosswind: 90.0 }]).verdict == :unbalanced
}

test "a step that can't balance is flagged, even with no real limit on its corrections" {
  (diameter, ice) = each((3.5e12, 0.0), (3.5e68, 0.0), (1e143, 1e-140))
  var site = iced_site(each(2, 3), ice)
  site.wire.diameter = diameter
  var line = Line(site.survey(), Settings { max_iterations: Int.max_value() })
  expect line.step([Weather { ..frost, crosswind: 90.0 }]).verdict == :unbalanced
}

test "freezing rain that would leave infinite ice is refused, and changes nothing" {
  var line = Line(flat_site(2).survey())
  (drizzle, shed) = (Weather { ..calm(-1.0), rain: 1.0 }, List.filled(each(0, 1), 1))
  flood = each(Weather { ..drizzle, rain: 1e300 }, Weather { ..drizzle, crosswind: -1e300 })
  expect line.step([flood], shed) fails Problem { fault: :bad_weather, index: 0 }
  expect line.step([drizzle, flood], shed) fails Problem { fault: :bad_weather, index: 1 }

  report = line.step([calm(5.0)])
  expect report.tick == 0 and report.verdict == :safe
  expect report.conditions.all(condition => condition.ice == 0.0)
}
