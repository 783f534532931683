// How a step measures clearances, and reports violations.

import ../iceline { Line }
import ../physics/ice { Weather }
import ../report { Verdict }
import ../survey { Settings }
import ../violations { Violation }
import ./helpers/sites { flat_site, ground_point, iced_site }
import ./helpers/weathers { calm, frost, mild }

test "clearance is measured to the wire's underside, at points in any order" {
  var site = flat_site(2)
  site.ground = [
    ground_point(600.0),
    ground_point(150.0, 2.0),
    ground_point(0.0),
    ground_point(525.0),
    ground_point(300.0),
  ]
  site.ground.push(site.ground[1])
  var line = Line(site.survey())
  clearances = line.step([mild]).clearances
  expected = [20.0, 18.0 - 6.418, 20.0, 20.0 - 4.814, 20.0, 18.0 - 6.418]
  expect clearances.size == 6
  for i, height in expected { expect clearances[i].is_near(height - 0.01405, 0.001) }
}

test "one low point among many makes a step unsafe, and exactly enough clearance doesn't" {
  var site = flat_site(3), line = Line(site.survey())
  i = each(0..3)
  exact = line.step([mild]).clearances[i]
  site.ground[i].required_clearance = exact
  line = Line(site.survey())
  expect line.step([mild]).verdict == :safe

  site.ground[i].required_clearance = exact + 1e-9
  line = Line(site.survey())
  expect line.step([mild]).verdict == :too_low
}

test "a point beside a pylon is measured to the span that has swung over it" {
  var site = iced_site(2, 0.02)
  site.ground = [ground_point(300.1)]
  var line = Line(site.survey())
  report = line.step([frost], [0])
  clamp = report.pylons[1].clamp
  expect clamp.x > 300.1

  // The bare span climbs to the clamp at its weight over its pull.
  drop = (clamp.x - 300.1) * 15.965 * 150.0 / report.spans[0].pull
  expect report.clearances[0].is_near(clamp.z - drop - 0.01405, 1e-4)
}

test "a shedding can drop the neighboring span too low" {
  var site = iced_site(3, 0.02)
  for edit point in site.ground { point.required_clearance = 11.5 }
  var line = Line(site.survey())
  even = line.step([frost])
  report = line.step([frost], [1])
  expect even.verdict == :safe and report.verdict == :too_low

  // These were worked out separately, with parabolas.
  expect even.clearances[0].is_near(12.016, 0.01) and report.clearances[0].is_near(11.067, 0.01)
}

test "a violation runs from the hour that ice brings the wire too low until it's shed" {
  var site = flat_site(1)
  site.ground = [ground_point(10.0), ground_point(150.0, required_clearance: 13.0)]
  var line = Line(site.survey())
  downpour = Weather { ..calm(-1.0), rain: 25.0 }
  reports = [
    line.step([downpour]),
    line.step([downpour]),
    line.step([downpour]),
    line.step([calm(-1.0)], [0]),
    line.step([calm(-1.0)]),
    line.step([calm(60.0)]),
  ]

  expect reports.map(report => report.verdict)
    == [:safe, :too_low, :too_low, :too_low, :safe, :too_low]
  expect reports.map(report => report.violations.size) == [0, 0, 0, 0, 1, 0]
  iced = min(reports[2].clearances[1], reports[3].under_lost_ice.clearances[1])
  hot = reports[5].clearances[1]
  expect reports[4].violations[0]
    == Violation { point: 1, first_tick: 1, last_tick: 3, least_clearance: iced }
  expect line.finish()
    == [Violation { point: 1, first_tick: 5, last_tick: 5, least_clearance: hot }]
}

test "an unbalanced step doesn't split a violation" {
  var site = flat_site(2)
  site.ground[0].required_clearance = 15.0
  var line = Line(site.survey(), Settings { max_iterations: 1 })
  reports = [line.step([mild]), line.step([calm(-40.0)]), line.step([mild])]
  expect reports.map(report => report.verdict) == [:too_low, :unbalanced, :too_low]
  expect reports.all(report => report.violations.is_empty())
  expect line.finish().map(it => (it.point, it.first_tick, it.last_tick)) == [(0, 0, 2)]
}

test "a point right at an inner anchor is measured only to the span after it" {
  (iced, verdict, clearance) = each((1, Verdict.too_low, 7.986), (0, Verdict.safe, 8.016))
  var site = flat_site(2)
  site.anchor(1)
  site.ground = [ground_point(300.0, 11.97)]
  site.spans[iced].condition.ice = 0.03
  var line = Line(site.survey())
  study = line.study([frost])
  expect study.verdict == verdict and study.clearances[0].value.is_near(clearance, 0.0005)
  report = line.step([frost])
  expect report.verdict == verdict and report.clearances[0].is_near(clearance, 0.0005)
}
