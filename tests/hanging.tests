// How the spans and their insulators hang under ice, wind and heat.

import ../iceline { Line }
import ../physics/ice { Weather }
import ./helpers/sites { flat_site, iced_site }
import ./helpers/weathers { calm, frost, mild }

test "in the weather that it was strung in, a line hangs as strung, even on a hillside" {
  var site = flat_site(3)
  slope = each(0.0, 0.4)
  for edit pylon in site.pylons { pylon.height += slope * pylon.position }
  var line = Line(site.survey())
  report = line.step([mild])
  expect report.tick == 0 and report.verdict == :safe
  expect report.spans.all(span => span.pull.is_near(28e3, 0.01))
  expect report.pylons.all(pylon => pylon.swing < 1e-6)
}

test "a span follows the textbook's change of state equation" {
  var line = Line(iced_site(1, 0.0127).survey())
  span = line.step([calm(-5.0)]).spans[0]

  // The parabola's length grows by as much as tension and temperature lengthen the wire.
  slack = (30.333 * 300.0 / span.pull).powi(2) / 24.0 - (15.965 * 300.0 / 28e3).powi(2) / 24.0
  expect slack.is_near((span.pull - 28e3) / 34e6 - 20.0 * 19e-6, 2e-6)
  expect span.sag.is_near(30.333 * 300.0 * 300.0 / (8.0 * span.pull), 0.02)
}

test "in a wind, sag is along the tilted load, and the wire drops by less than that" {
  var line = Line(flat_site(1).survey())
  report = line.step([Weather { ..mild, crosswind: each(30.0, -30.0) }])
  (span, weight) = (report.spans[0], 15.965)
  load = weight.hypot(15.499)
  expect span.sag.is_near(load * 300.0 * 300.0 / (8.0 * span.pull), 0.02)
  expect report.clearances[0].is_near(20.0 - span.sag * weight / load - 0.01405, 0.001)
}

test "wind swings the insulators with it, by the ratio of wind to weight" {
  var line = Line(flat_site(6).survey())
  side = each(1.0, -1.0)
  pylon = line.step([Weather { ..mild, crosswind: 20.0 * side }]).pylons[3]
  (wind, weight) = (6.888 * 300.0, 15.965 * 300.0 + 45.0 * 9.807)
  expect pylon.force.y.is_near(wind * side, 10.0) and pylon.clamp.y * side > 1.0
  expect pylon.swing.is_near((wind / weight).atan().to_degrees(), 0.05)
}

test "when one span sheds, its neighbors pull the wire toward themselves" {
  var line = Line(iced_site(5, 0.02).survey())
  even = line.step([frost])
  uneven = line.step([frost], [2])
  expect even.pylons[1..5].all(pylon => pylon.force.x.abs() < 1.0)
  expect uneven.conditions.map(condition => condition.ice) == [0.02, 0.02, 0.0, 0.02, 0.02]

  // The uneven pull is what holds the insulator out of plumb against the weight on it.
  pylon = uneven.pylons[3]
  weight = -pylon.force.z - 45.0 * 9.80665
  expect pylon.force.x.is_near(weight * pylon.swing.to_radians().tan(), 0.01)
  expect uneven.pylons[2].force.x.is_near(-pylon.force.x, 0.01)
  expect uneven.pylons[2].clamp.x < 599.9 and uneven.pylons[3].clamp.x > 900.1
  expect uneven.spans[2].sag < even.spans[2].sag - 2.0
  expect uneven.spans[1].sag > even.spans[1].sag + 0.5
}

test "the pylons of a long line carry the ice on all of its spans" {
  var line = Line(iced_site(40, 0.02).survey())
  report = line.step([frost])
  expect report.pylons.sum(pylon => -pylon.force.z).is_near(546.7e3, 50.0)
  expect report.clearances.size == 40 and report.clearances.all(it => it.is_near(12.01, 0.005))
}

test "an anchor keeps a shedding from the spans beyond it" {
  var site = iced_site(4, 0.02)
  site.anchor(2)
  var line = Line(site.survey())
  even = line.step([frost])
  uneven = line.step([frost], [1])
  expect uneven.spans[2].pull.is_near(even.spans[2].pull, 0.1)
  expect uneven.pylons[2].force.x > 10e3 and uneven.pylons[2].swing == 0.0
}

test "rain beyond an anchor doesn't change how far a span stretches" {
  var site = iced_site(2, 0.03)
  site.anchor(1)
  gale = Weather { ..frost, crosswind: 35.0 }
  stretches = [0.0, 1.0].map(rain => {
    var line = Line(site.survey())
    _ = line.step([frost])
    line.step([gale, Weather { ..gale, rain }], [0, 1]).conditions[0].stretch
  })

  expect stretches[0].is_near(stretches[1], 1e-8)
}

test "a wire that's strung above its elastic limit starts with the stretch that this caused" {
  var site = flat_site(1)
  site.spans[0].strung_tension = 80e3
  var line = Line(site.survey())
  expect line.step([calm(40.0)]).conditions[0].stretch.is_near(0.001, 1e-6)
  expect line.step([mild]).spans[0].pull.is_near(80e3, 0.1)
}
