// When a step is broken, overloaded or lifted, and which of those comes first.

import ../iceline { Line }
import ../physics/ice { Weather }
import ../physics/pylon { Ratings }
import ../report { Verdict }
import ./helpers/sites { flat_site, ground_point, iced_site }
import ./helpers/weathers { calm, frost, mild }

test "a break comes first, then an overload, then a low wire, and then a lifted insulator" {
  (is_weak, is_low, is_tight) = (each(true, false), each(true, false), each(true, false))
  is_frail = each(true, false)
  var site = flat_site(2)
  site.pylons[0].ratings.along = if is_frail { 20e3 } else { 90e3 }
  site.pylons[1].height = if is_tight { 0.0 } else { 23.0 }
  site.wire.breaking_strength = if is_weak { 30e3 } else { 140e3 }
  site.ground = [ground_point(0.0, required_clearance: if is_low { 25.0 } else { 8.0 })]
  var line = Line(site.survey())
  report = line.step([calm(-30.0)])
  expect report.pylons[1].is_lifted == is_tight
  expect report.verdict == match (is_weak, is_frail, is_low, is_tight) {
    (true, _, _, _) => :broken
    (_, true, _, _) => :overloaded
    (_, _, true, _) => :too_low
    (_, _, _, true) => :lifted
    else => :safe
  }

  // A worse verdict doesn't hide the violation.
  expect line.finish().size == if is_low { 1 } else { 0 }
}

test "a wire breaks at exactly its breaking strength, whichever span has it" {
  var site = flat_site(3)
  site.spans[each(0..3)].condition.ice = 0.01
  var line = Line(site.survey())
  peak = line.step([calm(-5.0)]).spans.map(span => span.peak_tension).max() else panic("no spans")
  (margin, verdict) = each((0.0, Verdict.broken), (1e-6, Verdict.safe))
  site.wire.breaking_strength = peak + margin
  line = Line(site.survey())
  expect line.step([calm(-5.0)]).verdict == verdict
}

test "a wire that has reached its breaking strength is never safe again" {
  var site = iced_site(2, 0.08)
  site.ground.clear()
  var line = Line(site.survey())
  report = line.step([calm(-5.0)])
  expect report.spans[0].peak_tension > 140e3 and report.verdict == :broken
  expect line.step([mild], [0, 1]).verdict == :broken
}

test "a wind from either side can overload a pylon, by its force or its swing" {
  (ratings, verdict) = each(
    (Ratings { across: 5000.0 }, Verdict.overloaded),
    (Ratings { swing: 20.0 }, Verdict.overloaded),
    (Ratings { across: 5200.0, swing: 22.0 }, Verdict.safe),
  )

  var site = iced_site(3, 0.02)
  site.pylons[1].ratings = ratings
  var line = Line(site.survey())
  side = each(-1.0, 1.0)
  report = line.step([Weather { ..frost, crosswind: 20.0 * side }])
  pylon = report.pylons[1]
  expect pylon.force.y.is_near(5104.0 * side, 0.5) and pylon.swing.is_near(21.0, 0.05)
  expect report.verdict == verdict
  expect report.pylons.map(it => it.is_overloaded) == [false, verdict == :overloaded, false, false]
}

test "an anchor at either end may bear exactly its rating, and no more" {
  var site = iced_site(2, 0.02), line = Line(site.survey())
  end = each(0, 2)
  (shortfall, verdict) = each((0.0, Verdict.safe), (1e-6, Verdict.overloaded))
  site.pylons[end].ratings.along = line.step([frost]).pylons[end].force.x.abs() - shortfall
  line = Line(site.survey())
  expect line.step([frost]).verdict == verdict
}

test "frost lifts the insulator of a low pylon, though an anchor there holds" {
  var site = flat_site(2)
  site.ground.clear()
  site.pylons[1].height = 0.0
  site.pylons[1].insulator_mass = each(0.0, 90.0)
  for i in [0, 2] { site.pylons[i].height = 20.0 }
  var line = Line(site.survey())
  expect line.step([mild]).verdict == :safe
  report = line.step([calm(-30.0)])
  expect report.verdict == :lifted
  expect report.pylons.map(pylon => pylon.is_lifted) == [false, true, false]

  site.anchor(1)
  line = Line(site.survey())
  held = line.step([calm(-30.0)])
  expect held.verdict == :safe and held.pylons[1].force.z > 0.0
}

test "an anchor that's pulled upward is neither lifted nor overloaded, whatever its ratings" {
  var site = flat_site(2)
  site.anchor(1)
  for i in [0, 2] { site.pylons[i].height = 100.0 }
  site.pylons[1].ratings = Ratings { along: 3e3, across: 3e3, downward: 3e3, swing: 1.0 }
  var line = Line(site.survey())
  study = line.study([calm(-20.0)])
  expect study.verdict == :safe and study.pylons[1].downward.value.is_near(-14.05e3, 5.0)
  report = line.step([calm(-20.0)])
  expect report.verdict == :safe
  expect report.pylons[1].force.z.is_near(14.05e3, 5.0) and not report.pylons[1].is_lifted
}

test "a step doesn't judge the start of an hour in which ice grows" {
  (rain, verdict, swing) = each((0.0, Verdict.overloaded, 18.6), (10.0, Verdict.safe, 15.9))
  var site = iced_site(3, 0.03)
  site.pylons[1].ratings.swing = 17.0
  var line = Line(site.survey())
  report = line.step([Weather { ..frost, crosswind: 20.0, rain }])
  expect report.verdict == verdict and report.pylons[1].swing.is_near(swing, 0.05)
}
