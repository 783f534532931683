// Cutting wire out of a span.

import ../iceline { Line }
import ../report { Verdict }
import ../survey { Condition, Problem, Settings }
import ./helpers/reports { expect_clearances, shed_by }
import ./helpers/sites { flat_site, iced_site, rated_site }
import ./helpers/weathers { fast_thaw, frost, mild }

test "a cut raises a low span, takes no tick, and lets the next step end the violation" {
  var site = flat_site(1)
  site.ground[0].required_clearance = 14.0
  var line = Line(site.survey())
  for _ in 0..2 {
    low = line.step([mild])
    expect low.verdict == :too_low
    expect_clearances(low.clearances, [13.57])
  }

  line.cut(0, 0.1)
  report = line.step([mild])
  expect report.tick == 2 and report.verdict == :safe
  expect_clearances(report.clearances, [14.23])
  expect report.spans[0].peak_tension.is_near(31.31e3, 5.0)
  expect report.violations.map(it => (it.point, it.first_tick, it.last_tick)) == [(0, 0, 1)]
}

test "cuts to one span add up, from before the first step" {
  var line = Line(flat_site(1).survey())
  for tick, (length, clearance) in [(0.04, 13.83), (0.06, 14.23), (0.0, 14.23)] {
    line.cut(0, length)
    report = line.step([mild])
    expect report.tick == tick
    expect_clearances(report.clearances, [clearance])
  }
}

test "the insulators swing toward a span that's cut, and carry less wire" {
  var line = Line(flat_site(3).survey())
  expect line.step([mild]).pylons[1..3].all(it => it.force.z.is_near(-5678.0, 0.5))

  line.cut(1, 0.3)
  report = line.step([mild])
  expect_clearances(report.clearances, [14.22, 14.26, 14.22])
  expect report.pylons[1].force.x.is_near(171.0, 0.5)
  expect report.pylons[2].force.x.is_near(-171.0, 0.5)
  expect report.pylons[1..3].all(it => it.force.z.is_near(-5676.0, 0.5))
}

test "a cut can overload an anchor, which keeps it from the spans beyond" {
  var site = flat_site(3)
  site.anchor(2)
  site.pylons[2].ratings.along = 3000.0
  var line = Line(site.survey())
  expect line.step([mild]).verdict == :safe

  line.cut(2, 0.1)
  report = line.step([mild])
  expect report.tick == 1 and report.verdict == :overloaded
  expect report.pylons[2].force.x.is_near(3219.0, 0.5)
  expect_clearances(report.clearances, [13.57, 13.57, 14.23])
}

test "a study has the shorter wire before any step has, and the ice keeps its thickness" {
  var site = iced_site(3, 0.01)
  for edit point in site.ground { point.required_clearance = 12.5 }
  var line = Line(site.survey())
  before = line.study([frost])
  expect before.verdict == :too_low
  expect_clearances(before.clearances.map(it => it.value), [11.86, 11.82, 11.86])

  line.cut(1, 0.3)
  after = line.study([frost])
  expect after.verdict == :safe
  expect_clearances(after.clearances.map(it => it.value), [12.63, 12.65, 12.63])

  if each(true, false) {
    report = line.step([frost])
    expect report.tick == 0 and report.conditions.all(it => it.ice == 0.01)
    expect_clearances(report.clearances, [13.73, 13.78, 13.73])
  } else {
    expect_clearances(line.step([frost], [1]).under_lost_ice.clearances, [13.73, 13.78, 13.73])
  }
}

test "a cut is refused for its span first and then for its length, and changes nothing" {
  var line = Line(flat_site(3).survey()), untouched = Line(flat_site(3).survey())
  expect line.cut(3, 0.1) fails Problem { fault: :no_such_span, index: 3 }
  expect line.cut(-1, 0.1) fails Problem { fault: :no_such_span, index: -1 }
  expect line.cut(3, -1.0) fails Problem { fault: :no_such_span, index: 3 }
  for length in [-0.1, 3.01, F64.infinity(), -F64.infinity(), F64.nan()] {
    expect line.cut(1, length) fails Problem { fault: :bad_span, index: 1 }
  }

  report = line.step([mild])
  expect report.tick == 0 and report == untouched.step([mild])
  expect_clearances(report.clearances, [13.57, 13.57, 13.57])
}

test "each span's cuts may total 1% of it and can't be undone, even on a resumed line" {
  var site = flat_site(3), line = Line(site.survey())
  line.cut(1, 2.0)
  if each(false, true) {
    site.record(line.step([mild]).conditions)
    line = Line(site.survey())
  }

  line.cut(1, 1.0)
  expect line.cut(1, each(0.01, -0.01)) fails Problem { fault: :bad_span, index: 1 }
  line.cut(0, 0.01)
  expect line.step([mild]).conditions.map(it => it.cut) == [0.01, 3.0, 0.0]
}

test "rounding doesn't refuse cuts that come to exactly 1%, and a slope doesn't allow more" {
  (far, length, count) = each((600.0, 0.1, 30), (630.0, 1.1, 3), (512.3, 2.123, 1))
  var site = flat_site(2)
  (site.pylons[2].position, site.pylons[2].height) = (far, each(20.0, 120.0))
  var line = Line(site.survey())
  for _ in 0..count { line.cut(1, length) }
  expect line.cut(1, 1e-8) fails Problem { fault: :bad_span, index: 1 }

  site.spans[1].condition = line.step([mild]).conditions[1]
  expect Line(site.survey()) succeeds
}

test "a cut of zero leaves the next report exactly as it would have been" {
  site = iced_site(3, 0.035)
  var line = Line(site.survey()), untouched = Line(site.survey())
  for span in 0..3 {
    line.cut(span, each(0.0, -0.0))
    expect line.step([frost], [span]) == untouched.step([frost], [span])
  }
}

test "a long cut stretches a lone span for good, and the longest that's allowed breaks it" {
  // These were worked out separately, with parabolas.
  (length, stretch, verdict) = each((2.0, 0.0029, Verdict.safe), (3.0, 0.0050, Verdict.broken))
  var line = Line(flat_site(1).survey())
  line.cut(0, length)
  report = line.step([mild])
  expect report.verdict == verdict and report.conditions[0].stretch.is_near(stretch, 5e-5)
}

test "a cut keeps a span's stretch, ice and mark, and outlasts an unbalanced step" {
  var site = flat_site(1)
  condition = Condition { ice: 0.01, stretch: 0.001, is_broken: true, thickest_ice: 0.011 }
  site.spans[0].condition = condition
  max_iterations = each(1, 100)
  var line = Line(site.survey(), Settings { max_iterations })
  line.cut(0, 0.3)
  report = line.step([frost])
  expect report.verdict == if max_iterations == 1 { :unbalanced } else { :broken }
  expect report.conditions == [Condition { ..condition, cut: 0.3 }]
}

test "a study of a thaw has the shorter wire, whether it's cut on the line or on record" {
  is_on_record = each(false, true)
  var site = rated_site(3000.0)
  if is_on_record { site.spans[3].condition.cut = 0.5 }
  var line = Line(site.survey())
  if not is_on_record { line.cut(3, 0.5) }
  study = line.study([fast_thaw])
  (along, least) = (study.pylons[3].along, study.clearances[3])
  expect study.verdict == :overloaded
  expect along.value.is_near(3.87e3, 5.0) and shed_by(along.trial) == [0, 1, 2]
  expect least.value.is_near(8.18, 0.005) and shed_by(least.trial) == [0, 1, 2, 4, 5, 6]
}
