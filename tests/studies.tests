// Studies whose answers are known. trials.tests compares random ones with real steps.

import ../iceline { Line }
import ../physics/ice { Weather }
import ../physics/pylon { Ratings }
import ../report { Verdict }
import ../study { Study }
import ../survey { Problem, Settings }
import ../trial { no_shedding }
import ./helpers/reports { expect_clearances, shed_by }
import ./helpers/sites { Site, flat_site, iced_site, rated_site }
import ./helpers/weathers { fast_thaw, frost }

fn study_of(site: Site, weather: Weather = frost) -> Study { Line(site.survey()).study([weather]) }

test "a span hangs lowest when all the others shed, though the next step is safe" {
  var line = Line(iced_site(7, 0.02).survey())
  study = line.study([frost])
  expect study.verdict == :too_low
  expect_clearances(study.clearances.map(it => it.value), [
    8.39, 8.10, 7.93, 7.87, 7.93, 8.10, 8.39,
  ])
  for i, least in study.clearances {
    expect shed_by(least.trial) == [0, 1, 2, 3, 4, 5, 6].filter(span => span != i)
  }

  pylon = study.pylons[3]
  expect pylon.along.value.is_near(3347.0, 0.5) and shed_by(pylon.along.trial) == [3, 4, 5, 6]
  expect pylon.swing.value.is_near(19.8, 0.05) and shed_by(pylon.swing.trial) == [3, 4, 5, 6]
  expect pylon.downward.value.is_near(13.69e3, 5.0) and pylon.downward.trial == no_shedding
  expect study.peak_tensions.size == 7
  expect study.peak_tensions.all(it => it.value.is_near(60.67e3, 5.0) and it.trial == no_shedding)

  report = line.step([frost])
  expect report.tick == 0 and report.verdict == :safe
  expect report.clearances.all(it => it.is_near(12.01, 0.005))
  expect line.finish().is_empty()
}

test "a study marks the pylon that a shedding would overload, and gives the same clearances" {
  var site = iced_site(7, 0.02)
  unrated = study_of(site)
  site.pylons[3].ratings.along = 3000.0
  study = study_of(site)
  expect study.verdict == :overloaded and shed_by(study.trial) == [3, 4, 5, 6]
  for i, pylon in study.pylons { expect pylon.is_overloaded == (i == 3) }
  expect study.clearances == unrated.clearances

  site.pylons[3].ratings.along = each(3400.0, unrated.pylons[3].along.value)
  expect study_of(site) == unrated
}

test "a shedding can swing an insulator past a rating that the wind alone doesn't reach" {
  var site = iced_site(3, 0.02)
  site.pylons[1].ratings = Ratings { across: 5200.0, swing: 22.0 }
  study = study_of(site, Weather { ..frost, crosswind: -20.0 })
  swing = study.pylons[1].swing
  expect study.verdict == :overloaded
  expect swing.value.is_near(23.8, 0.05) and shed_by(swing.trial) == [1, 2]
}

test "a strong wind holds up a wire that a study of a calm finds too low" {
  (crosswind, verdict, least) = each((25.0, Verdict.safe, 9.29), (0.0, Verdict.too_low, 7.87))
  study = study_of(iced_site(7, 0.02), Weather { ..frost, crosswind })
  expect study.verdict == verdict and study.clearances[3].value.is_near(least, 0.005)
}

test "sections shed one at a time, and the anchor between them bears the difference" {
  var site = iced_site(5, 0.02)
  site.anchor(2)
  study = study_of(site)
  expect study.verdict == :safe and study.trial == no_shedding
  expect_clearances(study.clearances.map(it => it.value), [10.41, 10.41, 9.55, 9.45, 9.55])
  expect shed_by(study.clearances[0].trial) == [1] and shed_by(study.clearances[3].trial) == [2, 4]
  along = study.pylons[2].along
  expect along.value.is_near(29.45e3, 5.0)
  expect shed_by(along.trial) == [0, 1] or shed_by(along.trial) == [2, 3, 4]

  site.pylons[2].ratings.along = 25e3
  expect study_of(site).verdict == :overloaded
  site.pylons[2].ratings.along = 30e3
  expect study_of(site).verdict == :safe
}

test "a low pylon is lifted when the spans on both sides of it shed" {
  var site = iced_site(6, 0.02)
  site.ground.clear()
  site.pylons[3].height = 8.0
  study = study_of(site)
  expect study.verdict == :lifted and shed_by(study.trial) == [2, 3]
  for i, pylon in study.pylons { expect pylon.is_lifted == (i == 3) }
  expect shed_by(study.pylons[3].lifted_by) == [2, 3]
}

test "the hour's new ice counts in a study" {
  study = study_of(flat_site(3), Weather { ..frost, crosswind: 5.0, rain: 30.0 })
  least = study.clearances[1]
  expect study.verdict == :safe
  expect least.value.is_near(11.09, 0.005) and shed_by(least.trial) == [0, 2]
}

test "a study refuses the weather that a step would" {
  line = Line(flat_site(3).survey())
  code = Weather { ..frost, crosswind: 999.9 }
  expect line.study([code]) fails Problem { fault: :bad_weather, index: 0 }
  expect line.study([frost, code, code]) fails Problem { fault: :bad_weather, index: 1 }
  expect line.study(List.filled(each(0, 2), frost)) fails Problem { fault: :weather_count, .. }
}

test "an unbalanced study names a trial, and gives nothing else" {
  line = Line(iced_site(7, 0.02).survey(), Settings { max_iterations: 1 })
  expect line.study([frost]) == Study { verdict: :unbalanced, trial: no_shedding }
}

test "a break in a study leaves no mark and no stretch on the line" {
  var site = iced_site(3, 0.05)
  for edit point in site.ground { point.required_clearance = 5.0 }
  var line = Line(site.survey())
  study = line.study([Weather { ..frost, crosswind: 45.0 }])
  expect study.verdict == :broken and study.trial == no_shedding
  expect study.peak_tensions[0].value.is_near(143.9e3, 50.0)

  report = line.step([frost])
  expect report.tick == 0 and report.verdict == :safe
  expect report.conditions.all(it => not it.is_broken and it.stretch.is_near(0.00221, 5e-6))
  expect report.clearances.all(it => it.is_near(6.47, 0.005))
}

test "a study is unbalanced if only a shedding is, and names that one" {
  // Two corrections keep up with a drizzle on span 1, but not with its shedding.
  var site = flat_site(2)
  site.anchor(1)
  for edit span in site.spans { span.strung_temperature = frost.temperature }
  var line = Line(site.survey(), Settings { max_iterations: 2 })
  for _ in 0..40 {
    expect line.step([frost, Weather { ..frost, rain: 1.0 }]).verdict == :safe
  }

  study = line.study([frost])
  expect study == Study { verdict: :unbalanced, trial: study.trial } and shed_by(study.trial) == [1]
  expect line.step([frost], [1]).verdict == :unbalanced
}

test "a study is broken if the survey marked a span, or if only a shedding breaks one" {
  var site = iced_site(2, 0.005)
  site.spans[0].condition.is_broken = true
  expect study_of(site).verdict == :broken and study_of(site).trial == no_shedding

  // This wire tightens as it warms, and its ice holds it at 0 °C.
  site = iced_site(1, 0.005)
  (site.wire.expansion, site.wire.breaking_strength) = (-1e-4, 50e3)
  site.spans[0].strung_temperature = 0.0
  study = study_of(site, Weather { ..frost, temperature: 15.0 })
  expect study.verdict == :broken and shed_by(study.trial) == [0]
}

// A distant shedding does nothing to a span, but its trial rebalances it to other last digits.
test "a trial isn't named for being worse by no more than the solver's error" {
  var site = iced_site(60, each(0.01, 0.015, 0.02, 0.03))
  for i in 1..60 {
    (site.pylons[i].height, site.pylons[i].insulator_length) = (20.3, 0.3)
  }

  study = study_of(site)
  expect study.peak_tensions.all(it => it.trial == no_shedding)
  expect study.pylons.all(it => it.downward.trial == no_shedding)
}

test "a study of a thaw sheds spans while the others have all their ice, though a step doesn't" {
  var line = Line(rated_site(3000.0).survey())
  study = line.study([fast_thaw])
  (along, least) = (study.pylons[3].along, study.clearances[3])
  expect study.verdict == :overloaded and study.pylons[3].is_overloaded
  expect along.value.is_near(3720.0, 5.0) and shed_by(along.trial) == [3, 4, 5, 6]
  expect least.value.is_near(7.51, 0.005) and shed_by(least.trial) == [0, 1, 2, 4, 5, 6]

  report = line.step([fast_thaw], [3, 4, 5, 6])
  expect report.tick == 0 and report.verdict == :safe
  expect report.conditions.all(it => it.ice == 0.0)
}

test "a study has the hour's heaviest ice, whether the weather thins it or takes none" {
  (weather, along, least) = each(
    (Weather { ..fast_thaw, temperature: 6.0 }, 3670.0, 7.56),
    (frost, 3350.0, 7.87),
    (Weather { ..frost, crosswind: 25.0 }, 4600.0, 9.29),
  )

  study = study_of(rated_site(3000.0), weather)
  expect study.verdict == :overloaded
  expect study.pylons[3].along.value.is_near(along, 5.0)
  expect study.clearances[3].value.is_near(least, 0.005)
}

test "in a thaw, an anchor bears the ice that the next section hasn't lost yet" {
  var site = iced_site(2, 0.02)
  site.anchor(1)
  site.pylons[1].ratings.along = 20e3
  study = study_of(site, fast_thaw)
  along = study.pylons[1].along
  expect study.verdict == :overloaded and along.value.is_near(30.83e3, 5.0)
  expect shed_by(along.trial) == [0] or shed_by(along.trial) == [1]
}
