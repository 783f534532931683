// A line that is strung from the conditions in an earlier report.

import random { Rng }
import ../iceline { Line }
import ../physics/ice { Weather }
import ../report { Loads }
import ../survey { Condition, Settings, Span }
import ./helpers/reports { hours_until_bare, loads_at_end }
import ./helpers/sites { Site, flat_site, ground_point, iced_site }
import ./helpers/storms { hilly_site, make_cuts, run_storm }
import ./helpers/weathers { calm, frost, mild, slow_thaw }

test "heavy ice leaves the wire longer for good, and a new line can start from that record" {
  var site = iced_site(2, 0.035), line = Line(site.survey())
  loaded = line.step([calm(-5.0)])
  after = line.step([mild], [0, 1])
  expect loaded.conditions[0].stretch > 0.001
  expect after.conditions[0].stretch == loaded.conditions[0].stretch
  expect after.spans[0].pull < 23e3

  site.record(after.conditions)
  var resumed = Line(site.survey())
  expect resumed.step([mild]).spans[0].pull.is_near(after.spans[0].pull, 0.1)
}

test "a broken span is marked, and stays broken on a new line until its mark is cleared" {
  var site = flat_site(2)
  site.anchor(1)
  site.spans[0].condition.ice = 0.05
  for edit point in site.ground { point.required_clearance = 5.0 }
  var line = Line(site.survey())
  gale = line.step([Weather { ..frost, crosswind: 45.0 }], [0])
  expect gale.verdict == :broken and gale.conditions.map(it => it.is_broken) == [true, false]

  site.record(gale.conditions)
  line = Line(site.survey())
  resumed = line.step([frost])
  expect resumed.tick == 0 and resumed.verdict == :broken and resumed.conditions == gale.conditions

  site.spans[0].condition.is_broken = false
  line = Line(site.survey())
  unmarked = line.step([frost])
  expect unmarked.verdict == :safe and unmarked.clearances[0].is_near(7.55, 0.005)
}

test "a new wire is as tight as it was strung, but only if the old one's whole record is cleared" {
  var site = iced_site(1, 0.05)
  site.pylons[0].ratings.along = 30e3
  var line = Line(site.survey())
  gale = line.step([Weather { ..frost, crosswind: 45.0 }], [0])
  expect gale.verdict == :broken

  site.record(gale.conditions)
  site.spans[0].condition.is_broken = false
  line = Line(site.survey())
  stretched = line.step([calm(-20.0)])
  expect stretched.verdict == :safe and stretched.pylons[0].force.x.is_near(15e3, 500.0)

  site.spans[0] = Span { strung_tension: 28e3, strung_temperature: 15.0 }
  line = Line(site.survey())
  replaced = line.step([calm(-20.0)])
  expect replaced.verdict == :overloaded and replaced.pylons[0].force.x.is_near(35.28e3, 5.0)
  expect replaced.conditions == [Condition {}]
}

test "an unbalanced step keeps a surveyed mark, though that isn't its verdict" {
  var site = flat_site(2)
  site.spans[1].condition.is_broken = true
  var line = Line(site.survey(), Settings { max_iterations: 1 })
  report = line.step([calm(-40.0)])
  expect report.verdict == :unbalanced
    and report.conditions.map(it => it.is_broken) == [false, true]
  expect line.step([mild]).verdict == :broken
}

test "a cut on record raises the wire, and is in the next record" {
  var site = flat_site(1)
  site.spans[0].condition.cut = 0.1
  var line = Line(site.survey())
  report = line.step([mild])
  expect report.clearances[0].is_near(14.23, 0.005)
  expect report.conditions == [Condition { cut: 0.1 }]
}

test "a report from before a cut doesn't have it, so the caller adds it to the record" {
  var site = flat_site(1), line = Line(site.survey())
  site.record(line.step([mild]).conditions)
  line.cut(0, 1.0)
  expect line.step([calm(-20.0)]).spans[0].peak_tension.is_near(84.93e3, 5.0)

  (added, peak_tension) = each((0.0, 35.37e3), (1.0, 84.93e3))
  site.spans[0].condition.cut += added
  var resumed = Line(site.survey())
  expect resumed.step([calm(-20.0)]).spans[0].peak_tension.is_near(peak_tension, 5.0)
}

test "a thaw drops the ice in the same hour, even if a new line is strung for each" {
  var site = iced_site(3, 0.02), line = Line(site.survey())
  is_restarted = each(false, true)
  for hour in 1..=7 {
    if is_restarted { line = Line(site.survey()) }
    report = line.step([slow_thaw])
    site.record(report.conditions)
    if hour == 6 {
      expect report.conditions.all(it => it.ice.is_near(0.01651, 5e-6))
    }

    if hour == 7 { expect report.conditions.all(it => it.ice == 0.0) }
    expect report.conditions.all(it => it.thickest_ice == if hour < 7 { 0.02 } else { 0.0 })
  }
}

test "surveyed ice drops by its thickest on record, which counts as no less than the ice" {
  (thickest_ice, is_dropped) = each((0.02, true), (0.0, false), (0.01, false))
  var site = flat_site(3)
  for edit span in site.spans { span.condition = Condition { ice: 0.01651, thickest_ice } }
  var line = Line(site.survey())
  for condition in line.step([slow_thaw]).conditions {
    expect (condition.ice == 0.0) == is_dropped
    expect condition.thickest_ice == if is_dropped { 0.0 } else { 0.01651 }
  }
}

test "a bare span's thickest on record counts as zero, so it doesn't drop new ice early" {
  var site = flat_site(1)
  site.spans[0].condition.thickest_ice = 0.05
  var line = Line(site.survey())
  grown = line.step([Weather { ..calm(-1.0), rain: 28.3 }]).conditions[0]
  expect grown.ice.is_near(0.01, 1e-4) and grown.thickest_ice == grown.ice
  expect hours_until_bare(edit line) == 7
}

test "a line that's strung afresh from a report goes on as the old one does" (seed: Int) {
  var rng = random.new(seed), site = hilly_site(edit rng)
  site.wire.breaking_strength *= each(0.5, 1.0)
  settings = Settings { shed_fraction: each(1.0, 1.0 - rng.float()) }
  var line = Line(site.survey(), settings)
  for hour in run_storm(edit line, site, edit rng) {
    var fresh = Line(site.survey(), settings)
    make_cuts(edit fresh, hour.cuts)
    (report, expected) = (fresh.step(hour.weather, hour.shed), hour.report)
    expect report.verdict == expected.verdict
    for i, condition in expected.conditions {
      // Only the stretch comes from the solver, whose last digits depend on where it starts.
      expect Condition { ..report.conditions[i], stretch: condition.stretch } == condition
      expect report.conditions[i].stretch.is_near(condition.stretch, 1e-7)
    }

    expect_same_loads(loads_at_end(report), loads_at_end(expected))
    expect_same_loads(report.under_lost_ice, expected.under_lost_ice)
    site.record(expected.conditions)
  }
}

fn expect_same_loads(loads: Loads, expected: Loads) {
  expect loads.spans.size == expected.spans.size
  for i, span in expected.spans {
    expect loads.spans[i].sag.is_near(span.sag, 1e-3)
    expect loads.spans[i].peak_tension.is_near(span.peak_tension, 2.0)
  }

  for i, pylon in expected.pylons { expect (loads.pylons[i].force - pylon.force).length() < 2.0 }
  for i, height in expected.clearances { expect loads.clearances[i].is_near(height, 1e-3) }
}

// A line that's resumed, or surveyed with its ice, starts its first search from the bare wire as it
// was strung. That can be far from its balance, above all with a long span beside short ones.

// Returns bare spans between pylons with these positions and heights.
fn uneven_site(places: [(F64, F64)], strung_tension: F64) -> Site {
  var site = flat_site(places.size - 1)
  for i, edit pylon in site.pylons { (pylon.position, pylon.height) = places[i] }
  for edit span in site.spans { span.strung_tension = strung_tension }
  site.ground = [ground_point(350.0, 2.0)]
  site
}

test "a long iced span beside two short ones goes on as it was when it's resumed" {
  var site = uneven_site([(0.0, 20.0), (700.0, 113.0), (710.0, 110.0), (720.0, 110.0)], 22e3)
  var line = Line(site.survey())
  reports = List.filled_by(11, _ => line.step([Weather { ..frost, rain: 10.0 }]))
  site.record(reports[10].conditions)
  expect site.spans.all(span => span.condition.ice.is_near(0.0389, 5e-5))

  is_resumed = each(false, true)
  if is_resumed { line = Line(site.survey()) }
  expect line.study([frost]).verdict == :too_low
  report = line.step([frost])
  expect report.verdict == :too_low and report.clearances[0].is_near(7.74, 0.005)
  expect report.spans[0].peak_tension.is_near(108.2e3, 50.0)
  if is_resumed {
    expect line.finish().map(it => (it.first_tick, it.last_tick)) == [(0, 0)]
  }
}

test "a slack span beside two short ones balances in any frost, if it's surveyed with its ice" {
  var site = uneven_site([(0.0, 20.0), (750.0, 253.0), (775.0, 250.0), (795.0, 251.0)], 10e3)
  for edit span in site.spans { span.condition.ice = 0.025 }
  var line = Line(site.survey())
  temperature = F64(each(-20..=0))
  report = line.step([Weather { ..frost, temperature }])
  expect report.verdict == :too_low
  if temperature == -2.0 {
    expect report.clearances[0].is_near(4.78, 0.005)
    expect report.spans[0].peak_tension.is_near(46.5e3, 50.0)
  }
}

// Returns a long, steep span with two or three short ones after it.
fn lopsided_site(edit rng: Rng) -> Site {
  var position = 0.0, height = 20.0, places: List<(F64, F64)> = [(position, height)]
  for span in 0..rng.between(3, 4) {
    run = if span == 0 { 500.0 + 700.0 * rng.float() } else { 5.0 + 25.0 * rng.float() }
    (position, height) = (position + run, height + run * (0.8 * rng.float() - 0.4))
    places.push((position, height))
  }

  uneven_site(places, 8e3 + 20e3 * rng.float())
}

test "a long span beside short ones hangs the same when it's resumed in a storm" (seed: Int) {
  set_time_limit(120s)
  var rng = random.new(seed)
  for _ in 0..20 {
    var site = lopsided_site(edit rng), line = Line(site.survey())
    for _ in 0..15 {
      report = line.step([Weather { ..frost, rain: 10.0 }])
      site.record(report.conditions)
      var fresh = Line(site.survey())
      resumed = fresh.step([frost])
      expect report.verdict != :unbalanced and resumed.verdict == report.verdict
      for i, span in report.spans { expect resumed.spans[i].sag.is_near(span.sag, 1e-3) }
    }
  }
}
