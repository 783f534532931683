// What a step reports and keeps if one of its balances fails.

import ../iceline { Line }
import ../physics/ice { Weather }
import ../report { Report }
import ../survey { Condition, Settings }
import ./helpers/sites { flat_site, iced_site }
import ./helpers/weathers { calm, frost, mild }

test "an unbalanced step is flagged, gives no loads and stretches nothing, but its ice grows" {
  var line = Line(iced_site(2, 0.035).survey(), Settings { max_iterations: 1 })
  report = line.step([Weather { ..calm(-5.0), rain: 5.0 }])
  expect report.verdict == :unbalanced and report.spans.is_empty() and report.pylons.is_empty()
  expect report.clearances.is_empty()
  expect report.conditions.all(condition => condition.stretch == 0.0 and condition.ice > 0.036)

  // The ice is no easier to balance in the hour that it drops, but the bare wire then is.
  expect line.step([mild], [0, 1]).verdict == :unbalanced
  next = line.step([mild])
  expect next.tick == 2 and next.verdict == :safe
}

test "a step is unbalanced if the ice that it dropped can't be balanced" {
  var line = Line(iced_site(2, 0.035).survey(), Settings { max_iterations: 1 })
  expect line.step([mild], [0, 1]).verdict == :unbalanced
  expect line.step([mild]).verdict == :safe
}

test "a step gives no loads from its first balance if its second fails" {
  // The wire hangs as strung under a trace of ice at 0 °C, and then warms to 40 °C without it.
  var site = iced_site(1, 1e-12)
  site.spans[0].strung_temperature = 0.0
  site.ground[0].required_clearance = 15.0
  var line = Line(site.survey(), Settings { max_iterations: 1 })
  expect line.step([calm(0.0)]).verdict == :too_low

  line = Line(site.survey(), Settings { max_iterations: 1 })
  expect line.step([calm(40.0)])
    == Report { tick: 0, verdict: :unbalanced, conditions: [Condition {}] }
  expect line.finish().is_empty()
}

test "if only its second balance fails, a step keeps the first one's stretch, but no violation" {
  var site = iced_site(1, 0.025)
  site.ground[0].required_clearance = 12.0
  var line = Line(site.survey(), Settings { max_iterations: 5 })
  report = line.step([frost], [0])
  stretch = report.conditions[0].stretch
  expect report == Report { tick: 0, verdict: :unbalanced, conditions: [Condition { stretch }] }
  expect stretch.is_near(0.00033, 5e-6)
  expect line.finish().is_empty()
}

test "a load that overflows the arithmetic is flagged as unbalanced" {
  var site = flat_site(2)
  (ice, diameter) = each((1e150, site.wire.diameter), (0.0, 1e300))
  (site.spans[0].condition.ice, site.wire.diameter) = (ice, diameter)
  var line = Line(site.survey())
  expect line.step([Weather { ..calm(-1.0), crosswind: 90.0 }]).verdict == :unbalanced
}

test "a step that can't balance is flagged, even with no real limit on its corrections" {
  (diameter, ice) = each((3.5e12, 0.0), (3.5e68, 0.0), (1e143, 1e-140))
  var site = iced_site(each(2, 3), ice)
  site.wire.diameter = diameter
  var line = Line(site.survey(), Settings { max_iterations: Int.max_value() })
  expect line.step([Weather { ..frost, crosswind: 90.0 }]).verdict == :unbalanced
}
