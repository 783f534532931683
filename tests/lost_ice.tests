// When a span loses its ice, and what that ice does in the hour that it's lost.

import ../iceline { Line, default_settings }
import ../physics/ice { Weather }
import ../report { Loads, Report, Verdict }
import ../survey { Condition, Settings }
import ./helpers/reports { hours_until_bare, shed_by }
import ./helpers/sites { Site, flat_site, iced_site, rated_site }
import ./helpers/weathers { calm, fast_thaw, frost }

test "the span with the warmest weather sheds first" {
  var line = Line(iced_site(3, 0.002).survey())
  ice = line.step([calm(-1.0), calm(9.0), calm(1.0)]).conditions.map(condition => condition.ice)
  expect ice[0] == 0.002 and ice[1] == 0.0 and 0.0019 < ice[2] < 0.002
}

test "ice drops once the caller's share of it has melted, or by default a fifth" {
  (settings, hours) = each(
    (Settings { shed_fraction: 0.01 }, 1),
    (default_settings(), 7),
    (Settings { shed_fraction: 0.5 }, 17),
    (Settings { shed_fraction: 1.0 }, 34),
  )

  var line = Line(iced_site(1, 0.01).survey(), settings)
  expect hours_until_bare(edit line) == hours
}

test "a span that has shed, by thaw or on request, forgets how thick its ice was" {
  var line = Line(iced_site(1, 0.02).survey())
  hot_wind = Weather { ..calm(40.0), crosswind: 5.0 }
  _ = if each(true, false) { line.step([calm(-1.0)], [0]) } else { line.step([hot_wind]) }
  expect line.step([Weather { ..calm(-1.0), rain: 28.3 }]).conditions[0].ice.is_near(0.01, 1e-4)
  expect hours_until_bare(edit line) == 7
}

test "surveyed ice stretches and breaks the wire, even if it drops in the first hour" {
  (ice, verdict) = each((0.035, Verdict.safe), (0.08, Verdict.broken))
  site = iced_site(3, ice)
  var kept = Line(site.survey()), dropped = Line(site.survey(), Settings { shed_fraction: 0.001 })
  stretch = kept.step([calm(0.0)]).conditions[1].stretch
  report = if each(true, false) {
    dropped.step([calm(0.0)], [0, 1, 2])
  } else {
    dropped.step([calm(5.0)])
  }

  expect report.verdict == verdict and stretch > 0.0005
  expect report.conditions[1] == Condition { ice: 0.0, stretch, is_broken: verdict == :broken }
}

test "surveyed ice loads the wire in full, even if some of it melts in the first hour" {
  site = iced_site(1, 0.035)
  var frozen = Line(site.survey()), thawed = Line(site.survey())
  condition = thawed.step([calm(20.0)]).conditions[0]
  expect 0.03 < condition.ice < 0.034
  expect condition.stretch == frozen.step([calm(0.0)]).conditions[0].stretch
}

test "ice that's shed in the hour that it grew loads the wire as if it were shed in the next" {
  (rain, shed) = (each(120.0, 250.0), List.filled_by(each(1, 3), i => i))
  var early = Line(flat_site(3).survey()), late = Line(flat_site(3).survey())
  downpour = Weather { ..calm(-1.0), rain }
  _ = early.step([calm(-1.0)])
  _ = late.step([calm(-1.0)])
  _ = late.step([downpour])
  (report, expected) = (early.step([downpour], shed), late.step([calm(-1.0)], shed))
  expect report.conditions[0].stretch > 0.001
  expect (report.verdict == :broken) == (rain == 250.0)

  // The hour under the ice has no report of its own, so no violation of its own.
  lost = report.under_lost_ice
  expect report == Report { ..expected, tick: 1, violations: [], under_lost_ice: lost }
  expect lost == expected.under_lost_ice
}

test "ice bears the wind of the hour in which it's lost, though an earlier report showed it" {
  var line = Line(iced_site(1, 0.05).survey(), Settings { shed_fraction: 0.01 })
  expect line.step([frost]).verdict != :broken
  report = if each(true, false) {
    line.step([Weather { ..frost, crosswind: 45.0 }], [0])
  } else {
    line.step([Weather { ..calm(2.0), crosswind: 45.0 }])
  }

  expect report.conditions[0].ice == 0.0 and report.verdict == :broken
}

test "ice that only an unbalanced step has shown still breaks the wire before it's lost" {
  var site = iced_site(3, 0.02)
  site.wire.breaking_strength = 50e3
  var line = Line(site.survey(), Settings { max_iterations: 6 })
  gales = [90.0, 0.0, -90.0].map(crosswind => Weather { ..frost, crosswind })
  expect line.step(gales).verdict == :unbalanced
  expect line.step([frost], [0, 1, 2]).verdict == :broken
}

// Three spans whose ice holds them at 9.13 m, where 10 m is required.
fn sagging_site() -> Site {
  var site = iced_site(3, 0.035)
  for edit point in site.ground { point.required_clearance = 10.0 }
  site
}

const frosty_breeze = Weather { temperature: -2.0, crosswind: 5.0, rain: 0.0 }

test "the loads under lost ice are reported apart from those at the end of the hour" {
  var line = Line(sagging_site().survey())
  report = line.step([frosty_breeze], [0, 1, 2])
  lost = report.under_lost_ice
  for i in 0..3 {
    expect lost.clearances[i].is_near(9.13, 0.005) and report.clearances[i].is_near(12.24, 0.005)
    expect lost.spans[i].peak_tension.is_near(81.0e3, 50.0)
    expect report.spans[i].peak_tension.is_near(23.3e3, 50.0)
  }

  // A bare span has no ice to lose.
  expect line.step([frosty_breeze], List.filled(each(0, 1), 1)).under_lost_ice == Loads {}
}

test "a wire is too low in the hour that it sheds, even if that's the first" {
  var line = Line(sagging_site().survey())
  last = each(0, 2)
  for tick in 0..=last {
    report = line.step([frosty_breeze], [0, 1, 2].filter(_ => tick == last))
    expect report.verdict == :too_low and report.violations.is_empty()
  }

  after = line.step([frosty_breeze])
  expect after.verdict == :safe
  expect after.violations.map(it => (it.point, it.first_tick, it.last_tick))
    == [(0, 0, last), (1, 0, last), (2, 0, last)]
  expect after.violations.all(it => it.least_clearance.is_near(9.13, 0.005))
  expect line.finish().is_empty()
}

// The ice on span 2 pulls the wire tight over pylon 1, which is in a dip.
fn dipping_site() -> Site {
  var site = flat_site(3)
  site.ground.clear()
  for i, height in [36.0, 23.0, 39.0, 36.0] { site.pylons[i].height = height }
  site.spans[2].condition.ice = 0.035
  site
}

test "an insulator is lifted in the hour that the ice which lifts it is shed" {
  var line = Line(dipping_site().survey())
  report = line.step([frost], [2])
  expect report.under_lost_ice.pylons[1].is_lifted and not report.pylons[1].is_lifted
  expect report.verdict == :lifted
  expect line.step([frost], [2]).verdict == :safe
}

test "an overload under lost ice counts for that hour alone, and hides no violation" {
  var site = iced_site(3, 0.02)
  site.pylons[1].ratings.downward = 13e3
  for edit point in site.ground { point.required_clearance = 13.0 }
  var line = Line(site.survey())
  report = line.step([frost], [0, 1, 2])
  (laden, bare) = (report.under_lost_ice.pylons[1], report.pylons[1])
  expect report.verdict == :overloaded
  expect laden.is_overloaded and laden.force.z.is_near(-13.69e3, 5.0)
  expect not bare.is_overloaded and bare.force.z.is_near(-5.68e3, 5.0)

  next = line.step([frost])
  expect next.verdict == :safe
  expect next.violations.map(it => (it.point, it.first_tick, it.last_tick))
    == [(0, 0, 0), (1, 0, 0), (2, 0, 0)]
  expect next.violations.all(it => it.least_clearance.is_near(12.01, 0.005))
}

test "a step doesn't judge the order in which spans shed within its hour, though a study does" {
  weather = List.filled(3, fast_thaw) + List.filled(4, Weather { ..fast_thaw, temperature: 12.0 })
  var line = Line(rated_site(2500.0).survey())
  study = line.study(weather)
  along = study.pylons[3].along
  expect study.verdict == :overloaded
  expect along.value.is_near(3.94e3, 5.0) and shed_by(along.trial) == [3, 4, 5, 6]

  report = line.step(weather)
  expect report.verdict == :safe and report.conditions.all(it => it.ice == 0.0)
  expect report.pylons[3].force.x.is_near(-70.0, 0.5)
}
