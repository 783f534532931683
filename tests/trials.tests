// Checks studies against a slow, plain model, which strings the whole line again for each trial and
// takes a real step. It lists the trials by itself, and calls none of the study's code.

import random { Rng }
import ../iceline { Line }
import ../physics/ice { Weather }
import ../report { Loads, Report, Verdict }
import ../sites { Site, iced_site }
import ../study { Study, Worst }
import ../survey { GroundPoint, Settings }
import ../trial { Trial, no_shedding }
import ./storms { Cut, Hour, hilly_site, make_cuts, run_storm }

// Returns each trial's list to shed, starting with the empty one.
fn lists_to_shed(site: Site) -> List<List<Int>> {
  anchors =
    List.filled_by(site.pylons.size, i => i).filter(i => site.pylons[i].insulator_length == 0.0)
  var lists: List<List<Int>> = [[]]
  for next in 1..anchors.size {
    section = List.filled_by(anchors[next] - anchors[next - 1], i => anchors[next - 1] + i)
    for from in 0..section.size {
      for to in from + 1..=section.size {
        if from > 0 and to - from > 2 { continue }
        group = copy section[from..to]
        lists.push_unique(section.filter(span => not group.has(span)))
        lists.push_unique(group)
      }
    }
  }

  lists
}

data Step { shed: List<Int>, verdict: Verdict, balances: List<Loads> }

fn take_every_step(site: Site, past: [Hour], cuts: [Cut], weather: [Weather]) -> List<Step> {
  lists_to_shed(site).map(shed => {
    var line = Line(site.survey())
    for hour in past {
      make_cuts(edit line, hour.cuts)
      _ = line.step(hour.weather, hour.shed)
    }

    make_cuts(edit line, cuts)
    Report { verdict, spans, pylons, clearances, under_lost_ice, .. } = line.step(weather, shed)
    expect verdict != :unbalanced
    both = [Loads { spans, pylons, clearances }, under_lost_ice]
    Step { shed, verdict, balances: both.filter(loads => not loads.spans.is_empty()) }
  })
}

fn named_step(steps: [Step], trial: Trial) -> read Step {
  shed = List.filled_by(100, i => i).filter(i => trial.sheds(i))
  expect shed.is_empty() == (trial == no_shedding)
  steps.first_where(step => step.shed == shed) else panic("{shed} isn't a trial")
}

fn Step.greatest(self, measure: fn(Loads) -> F64) -> F64 {
  @balances.map(measure).max() else panic("the step balanced")
}

fn expect_greatest(worst: Worst, steps: [Step], margin: F64, measure: fn(Loads) -> F64) {
  greatest = steps.map(step => step.greatest(measure)).max() else panic("one sheds nothing")
  expect worst.value.is_near(greatest, margin)
  expect named_step(steps, worst.trial).greatest(measure).is_near(greatest, margin)
  if steps[0].greatest(measure).is_near(greatest, margin / 100.0) {
    expect worst.trial == no_shedding
  }
}

fn expect_summary(study: Study, site: Site, steps: [Step]) {
  order = [Verdict.broken, Verdict.overloaded, Verdict.too_low, Verdict.lifted, Verdict.safe]
  expect study.verdict == order.filter(verdict => steps.any(step => step.verdict == verdict))[0]
  expect named_step(steps, study.trial).verdict == study.verdict
  expect (study.trial == no_shedding) == (steps[0].verdict == study.verdict)

  expect study.clearances.size == site.ground.size
  for i, least in study.clearances {
    expect_greatest(Worst { ..least, value: -least.value }, steps, 1e-3, it => -it.clearances[i])
  }

  expect study.peak_tensions.size == site.spans.size
  for i, peak in study.peak_tensions {
    expect_greatest(peak, steps, 2.0, it => it.spans[i].peak_tension)
  }

  expect study.pylons.size == site.pylons.size
  for i, pylon in study.pylons {
    expect_greatest(pylon.along, steps, 2.0, it => it.pylons[i].force.x.abs())
    expect_greatest(pylon.across, steps, 2.0, it => it.pylons[i].force.y.abs())
    expect_greatest(pylon.downward, steps, 2.0, it => -it.pylons[i].force.z)
    expect_greatest(pylon.swing, steps, 0.01, it => it.pylons[i].swing)
    expect pylon.is_overloaded
      == steps.any(step => step.balances.any(it => it.pylons[i].is_overloaded))

    lifts = steps.filter(step => step.balances.any(it => it.pylons[i].is_lifted)).map(it => it.shed)
    expect pylon.is_lifted == not lifts.is_empty()
    if pylon.is_lifted {
      expect lifts.has(named_step(steps, pylon.lifted_by).shed)
      expect (pylon.lifted_by == no_shedding) == lifts[0].is_empty()
    }
  }
}

// Returns a hilly line with a point right at each pylon too, and whose ground may be far enough
// down that only a shedding brings the wire too close.
fn studied_site(edit rng: Rng) -> Site {
  var site = hilly_site(edit rng, 1, 10)
  for pylon in site.pylons {
    (position, height) = (pylon.position, pylon.height - 23.0)
    site.ground.push(GroundPoint { position, height, required_clearance: 0.0 })
  }

  (required, depth) = (10.0 * rng.float(), 20.0 * rng.float())
  for edit point in site.ground {
    point.required_clearance = required
    point.height -= depth
  }

  site
}

test "partway through a storm, a study gives the worst of its trials' own steps" (seed: Int) {
  set_time_limit(120s)
  var rng = random.new(seed)
  site = studied_site(edit rng)
  var ahead = Line(site.survey()), line = Line(site.survey())
  hours = run_storm(edit ahead, site, edit rng, 3)
  for tick, hour in hours {
    steps = take_every_step(site, hours[..tick], hour.cuts, hour.weather)
    make_cuts(edit line, hour.cuts)
    expect_summary(line.study(hour.weather), site, steps)
    _ = line.step(hour.weather, hour.shed)
  }
}

test "a study finds the one trial that isn't safe, though it's a pair in the middle" {
  var site = iced_site(6, 0.02)
  site.ground.clear()
  site.pylons[3].height = 8.0
  frost = [Weather { temperature: -2.0, crosswind: 0.0, rain: 0.0 }]
  steps = take_every_step(site, [], [], frost)
  expect steps.filter(step => step.verdict != :safe).map(step => step.shed) == [[2, 3]]
  expect_summary(Line(site.survey()).study(frost), site, steps)
}

test "a storm's reports are exactly the same if every hour is studied" (seed: Int) {
  set_time_limit(120s)
  var rng = random.new(seed)
  (site, settings) = (hilly_site(edit rng), Settings { max_iterations: each(4, 100) })
  var alone = Line(site.survey(), settings), studied = Line(site.survey(), settings)
  for hour in run_storm(edit alone, site, edit rng, 6) {
    make_cuts(edit studied, hour.cuts)
    _ = studied.study(hour.weather)
    _ = studied.study([Weather { temperature: -5.0, crosswind: 60.0, rain: 90.0 }])
    expect studied.step(hour.weather, hour.shed) == hour.report
  }

  expect studied.finish() == alone.finish()
}
