// Checks studies against a slow, plain model, which strings the whole line again for each trial and
// takes real steps. It lists the trials by itself, and calls none of the study's code.

import random { Rng }
import ../iceline { Line }
import ../physics/ice { Weather }
import ../report { Loads, Report, Verdict }
import ../study { Study, Worst }
import ../survey { Condition, GroundPoint, Settings }
import ../trial { Trial, no_shedding }
import ./helpers/reports { loads_at_end, shed_by }
import ./helpers/sites { Site, iced_site }
import ./helpers/storms { Cut, Hour, hilly_site, make_cuts, run_storm }
import ./helpers/weathers { frost }

// Returns each trial's list to shed, starting with the empty one.
fn lists_to_shed(site: Site) -> List<List<Int>> {
  anchors =
    List.filled_by(site.pylons.size, i => i).filter(i => site.pylons[i].insulator_length == 0.0)
  var lists: List<List<Int>> = [[]]
  for next in 1..anchors.size {
    section = List.filled_by(anchors[next] - anchors[next - 1], i => anchors[next - 1] + i)
    for from in 0..section.size {
      for to in from + 1..=section.size {
        if from > 0 and to - from > 2 { continue }
        group = copy section[from..to]
        lists.push_unique(section.filter(span => not group.has(span)))
        lists.push_unique(group)
      }
    }
  }

  lists
}

// A trial's own step, and its shedding while all the other spans have their heaviest ice.
data Step { shed: List<Int>, verdict: Verdict, balances: List<Loads> }

fn take_every_step(site: Site, past: [Hour], cuts: [Cut], weather: [Weather]) -> List<Step> {
  laden = under_heaviest_ice(site, past, cuts, weather)
  lists_to_shed(site).map(shed => {
    var early = copy laden
    for span in shed { early[span].ice = 0.0 }
    reports = [step_after(site, past, cuts, weather, shed), hold_ice(site, early, weather)]
    expect reports.all(report => report.verdict != :unbalanced)
    verdict = worst_of(reports.map(report => report.verdict))
    Step { shed, verdict, balances: reports.flat_map(balances_of) }
  })
}

fn step_after(site: Site, past: [Hour], cuts: [Cut], weather: [Weather], shed: [Int]) -> Report {
  var line = Line(site.survey())
  for hour in past {
    make_cuts(edit line, hour.cuts)
    _ = line.step(hour.weather, hour.shed)
  }

  make_cuts(edit line, cuts)
  line.step(weather, shed)
}

// Returns the spans with their heaviest ice of the next hour, and the stretch that it leaves.
fn under_heaviest_ice(
  site: Site,
  past: [Hour],
  cuts: [Cut],
  weather: [Weather],
) -> List<Condition> {
  var conditions = past.last()?.report.conditions else site.spans.map(span => span.condition)
  for i, next in step_after(site, past, cuts, weather, []).conditions {
    (conditions[i].ice, conditions[i].cut) = (max(conditions[i].ice, next.ice), next.cut)
  }

  hold_ice(site, conditions, weather).conditions
}

// Strings spans in these conditions, and loads them as this weather would if it left their ice
// alone.
fn hold_ice(take site: Site, conditions: [Condition], weather: [Weather]) -> Report {
  site.record(conditions)
  var line = Line(site.survey())
  line.step(List.filled_by(conditions.size, i => {
    Weather { temperature, crosswind, .. } = weather[i]
    if temperature <= 0.0 or conditions[i].ice == 0.0 {
      return Weather { temperature, crosswind, rain: 0.0 }
    }

    // Melting ice holds its wire at 0 °C anyway. Air that cold is denser, so it takes less wind.
    easing = (273.15 / (273.15 + temperature)).sqrt()
    Weather { temperature: 0.0, crosswind: crosswind * easing, rain: 0.0 }
  }))
}

fn balances_of(report: Report) -> List<Loads> {
  [loads_at_end(report), report.under_lost_ice].filter(loads => not loads.spans.is_empty())
}

fn worst_of(verdicts: [Verdict]) -> Verdict {
  order = [Verdict.broken, Verdict.overloaded, Verdict.too_low, Verdict.lifted, Verdict.safe]
  order.filter(verdict => verdicts.has(verdict))[0]
}

fn named_step(steps: [Step], trial: Trial) -> read Step {
  shed = shed_by(trial)
  expect shed.is_empty() == (trial == no_shedding)
  steps.first_where(step => step.shed == shed) else panic("{shed} isn't a trial")
}

fn Step.greatest(self, measure: fn(Loads) -> F64) -> F64 {
  @balances.map(measure).max() else panic("the step balanced")
}

fn expect_greatest(worst: Worst, steps: [Step], margin: F64, measure: fn(Loads) -> F64) {
  greatest = steps.map(step => step.greatest(measure)).max() else panic("one sheds nothing")
  expect worst.value.is_near(greatest, margin)
  expect named_step(steps, worst.trial).greatest(measure).is_near(greatest, margin)
  if steps[0].greatest(measure).is_near(greatest, margin / 100.0) {
    expect worst.trial == no_shedding
  }
}

fn expect_summary(study: Study, site: Site, steps: [Step]) {
  expect study.verdict == worst_of(steps.map(step => step.verdict))
  expect named_step(steps, study.trial).verdict == study.verdict
  expect (study.trial == no_shedding) == (steps[0].verdict == study.verdict)

  expect study.clearances.size == site.ground.size
  for i, least in study.clearances {
    expect_greatest(Worst { ..least, value: -least.value }, steps, 1e-3, it => -it.clearances[i])
  }

  expect study.peak_tensions.size == site.spans.size
  for i, peak in study.peak_tensions {
    expect_greatest(peak, steps, 2.0, it => it.spans[i].peak_tension)
  }

  expect study.pylons.size == site.pylons.size
  for i, pylon in study.pylons {
    expect_greatest(pylon.along, steps, 2.0, it => it.pylons[i].force.x.abs())
    expect_greatest(pylon.across, steps, 2.0, it => it.pylons[i].force.y.abs())
    expect_greatest(pylon.downward, steps, 2.0, it => -it.pylons[i].force.z)
    expect_greatest(pylon.swing, steps, 0.01, it => it.pylons[i].swing)
    expect pylon.is_overloaded
      == steps.any(step => step.balances.any(it => it.pylons[i].is_overloaded))

    lifts = steps.filter(step => step.balances.any(it => it.pylons[i].is_lifted)).map(it => it.shed)
    expect pylon.is_lifted == not lifts.is_empty()
    if pylon.is_lifted {
      expect lifts.has(named_step(steps, pylon.lifted_by).shed)
      expect (pylon.lifted_by == no_shedding) == lifts[0].is_empty()
    }
  }
}

// Returns a hilly line with a point right at each pylon too, and whose ground may be far enough
// down that only a shedding brings the wire too close.
fn studied_site(edit rng: Rng) -> Site {
  var site = hilly_site(edit rng, 1, 10)
  for pylon in site.pylons {
    (position, height) = (pylon.position, pylon.height - 23.0)
    site.ground.push(GroundPoint { position, height, required_clearance: 0.0 })
  }

  (required, depth) = (10.0 * rng.float(), 20.0 * rng.float())
  for edit point in site.ground {
    point.required_clearance = required
    point.height -= depth
  }

  site
}

test "partway through a storm, a study gives the worst of its trials' balances" (seed: Int) {
  set_time_limit(120s)
  var rng = random.new(seed)
  site = studied_site(edit rng)
  var ahead = Line(site.survey()), line = Line(site.survey())
  hours = run_storm(edit ahead, site, edit rng, 3)
  for tick, hour in hours {
    steps = take_every_step(site, hours[..tick], hour.cuts, hour.weather)
    make_cuts(edit line, hour.cuts)
    expect_summary(line.study(hour.weather), site, steps)
    _ = line.step(hour.weather, hour.shed)
  }
}

test "a thaw hides no shedding, whether it thins or drops the ice of some spans or all" (
  seed: Int,
) {
  set_time_limit(120s)
  var rng = random.new(seed), site = studied_site(edit rng)
  for edit span in site.spans { span.condition.ice = max(0.03 * rng.float() - 0.005, 0.0) }
  (warmth, share_thawing) = (20.0 * rng.float(), each(0.3, 1.0))
  weather = site.spans.map(_ => Weather {
    temperature: if rng.chance(share_thawing) { warmth } else { -2.0 },
    crosswind: 10.0 + rng.normal(),
    rain: 10.0 * rng.float(),
  })

  expect_summary(Line(site.survey()).study(weather), site, take_every_step(site, [], [], weather))
}

test "a study finds the one trial that isn't safe, though it's a pair in the middle" {
  var site = iced_site(6, 0.02)
  site.ground.clear()
  site.pylons[3].height = 8.0
  weather = List.filled(6, frost)
  steps = take_every_step(site, [], [], weather)
  expect steps.filter(step => step.verdict != :safe).map(step => step.shed) == [[2, 3]]
  expect_summary(Line(site.survey()).study(weather), site, steps)
}

test "a storm's reports are exactly the same if every hour is studied" (seed: Int) {
  set_time_limit(120s)
  var rng = random.new(seed)
  (site, settings) = (hilly_site(edit rng), Settings { max_iterations: each(4, 100) })
  var alone = Line(site.survey(), settings), studied = Line(site.survey(), settings)
  for hour in run_storm(edit alone, site, edit rng, 6) {
    make_cuts(edit studied, hour.cuts)
    _ = studied.study(hour.weather)
    _ = studied.study([Weather { temperature: -5.0, crosswind: 60.0, rain: 90.0 }])
    expect studied.step(hour.weather, hour.shed) == hour.report
  }

  expect studied.finish() == alone.finish()
}
