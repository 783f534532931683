// A line that's resumed, or surveyed with its ice, starts its first search from the bare wire as it
// was strung. That can be far from its balance, above all with a long span beside short ones.

import random { Rng }
import ../iceline { Line }
import ../physics/ice { Weather }
import ../report { Loads }
import ../survey { Condition, Settings }
import ./helpers/reports { loads_at_end }
import ./helpers/sites { Site, flat_site, ground_point }
import ./helpers/storms { hilly_site, make_cuts, run_storm }
import ./helpers/weathers { frost }

// Returns bare spans between pylons with these positions and heights.
fn uneven_site(places: [(F64, F64)], strung_tension: F64) -> Site {
  var site = flat_site(places.size - 1)
  for i, edit pylon in site.pylons { (pylon.position, pylon.height) = places[i] }
  for edit span in site.spans { span.strung_tension = strung_tension }
  site.ground = [ground_point(350.0, 2.0)]
  site
}

test "a long iced span beside two short ones goes on as it was when it's resumed" {
  var site = uneven_site([(0.0, 20.0), (700.0, 113.0), (710.0, 110.0), (720.0, 110.0)], 22e3)
  var line = Line(site.survey())
  reports = List.filled_by(11, _ => line.step([Weather { ..frost, rain: 10.0 }]))
  site.record(reports[10].conditions)
  expect site.spans.all(span => span.condition.ice.is_near(0.0389, 5e-5))

  is_resumed = each(false, true)
  if is_resumed { line = Line(site.survey()) }
  expect line.study([frost]).verdict == :too_low
  report = line.step([frost])
  expect report.verdict == :too_low and report.clearances[0].is_near(7.74, 0.005)
  expect report.spans[0].peak_tension.is_near(108.2e3, 50.0)
  if is_resumed {
    expect line.finish().map(it => (it.first_tick, it.last_tick)) == [(0, 0)]
  }
}

test "a slack span beside two short ones balances in any frost, if it's surveyed with its ice" {
  var site = uneven_site([(0.0, 20.0), (750.0, 253.0), (775.0, 250.0), (795.0, 251.0)], 10e3)
  for edit span in site.spans { span.condition.ice = 0.025 }
  var line = Line(site.survey())
  temperature = F64(each(-20..=0))
  report = line.step([Weather { ..frost, temperature }])
  expect report.verdict == :too_low
  if temperature == -2.0 {
    expect report.clearances[0].is_near(4.78, 0.005)
    expect report.spans[0].peak_tension.is_near(46.5e3, 50.0)
  }
}

// Returns a long, steep span with two or three short ones after it.
fn lopsided_site(edit rng: Rng) -> Site {
  var position = 0.0, height = 20.0, places: List<(F64, F64)> = [(position, height)]
  for span in 0..rng.between(3, 4) {
    run = if span == 0 { 500.0 + 700.0 * rng.float() } else { 5.0 + 25.0 * rng.float() }
    (position, height) = (position + run, height + run * (0.8 * rng.float() - 0.4))
    places.push((position, height))
  }

  uneven_site(places, 8e3 + 20e3 * rng.float())
}

test "a long span beside short ones hangs the same when it's resumed in a storm" (seed: Int) {
  set_time_limit(120s)
  var rng = random.new(seed)
  for _ in 0..20 {
    var site = lopsided_site(edit rng), line = Line(site.survey())
    for _ in 0..15 {
      report = line.step([Weather { ..frost, rain: 10.0 }])
      site.record(report.conditions)
      var fresh = Line(site.survey())
      resumed = fresh.step([frost])
      expect report.verdict != :unbalanced and resumed.verdict == report.verdict
      for i, span in report.spans { expect resumed.spans[i].sag.is_near(span.sag, 1e-3) }
    }
  }
}

test "a line that's strung afresh from a report goes on as the old one does" (seed: Int) {
  var rng = random.new(seed), site = hilly_site(edit rng)
  site.wire.breaking_strength *= each(0.5, 1.0)
  settings = Settings { shed_fraction: each(1.0, 1.0 - rng.float()) }
  var line = Line(site.survey(), settings)
  for hour in run_storm(edit line, site, edit rng) {
    var fresh = Line(site.survey(), settings)
    make_cuts(edit fresh, hour.cuts)
    (report, expected) = (fresh.step(hour.weather, hour.shed), hour.report)
    expect report.verdict == expected.verdict
    for i, condition in expected.conditions {
      // Only the stretch comes from the solver, whose last digits depend on where it starts.
      expect Condition { ..report.conditions[i], stretch: condition.stretch } == condition
      expect report.conditions[i].stretch.is_near(condition.stretch, 1e-7)
    }

    expect_same_loads(loads_at_end(report), loads_at_end(expected))
    expect_same_loads(report.under_lost_ice, expected.under_lost_ice)
    site.record(expected.conditions)
  }
}

fn expect_same_loads(loads: Loads, expected: Loads) {
  expect loads.spans.size == expected.spans.size
  for i, span in expected.spans {
    expect loads.spans[i].sag.is_near(span.sag, 1e-3)
    expect loads.spans[i].peak_tension.is_near(span.peak_tension, 2.0)
  }

  for i, pylon in expected.pylons { expect (loads.pylons[i].force - pylon.force).length() < 2.0 }
  for i, height in expected.clearances { expect loads.clearances[i].is_near(height, 1e-3) }
}
