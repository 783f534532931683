// Input that's at its limits, or far from any real line's.

import ../iceline { Line }
import ../physics/ice { Weather }
import ../report { Verdict }
import ../survey { Condition, Settings }
import ./helpers/sites { Site, flat_site, ground_point }
import ./helpers/weathers { calm, mild }

test "a span is measured as ever at the limits of height and of strung temperature" {
  (level, strung_temperature, height, verdict) = each(
    (-900.0, 15.0, 13.57, Verdict.too_low),
    (8980.0, 15.0, 13.57, Verdict.too_low),
    (0.0, 90.0, 16.29, Verdict.safe),
    (0.0, -90.0, 10.04, Verdict.too_low),
  )

  var site = flat_site(1)
  site.ground = [ground_point(150.0, level, 14.0)]
  for edit pylon in site.pylons { pylon.height += level }
  site.spans[0].strung_temperature = strung_temperature
  var line = Line(site.survey())
  report = line.step([mild])
  expect report.verdict == verdict and report.clearances[0].is_near(height, 0.005)
}

test "weather at its limits is accepted and balances, hour after hour" {
  weather = Weather {
    temperature: each(-90.0, 0.0, 15.0, 60.0),
    crosswind: each(-90.0, 0.0, 90.0),
    rain: each(0.0, 400.0),
  }

  var line = Line(flat_site(3).survey())
  for hour in [[weather, weather, weather], [weather, calm(0.0), weather], List.filled(3, mild)] {
    report = line.step(hour)
    expect report.verdict != :unbalanced and report.pylons.all(pylon => pylon.force.is_finite())
  }
}

// Every step has to return, even if the caller sets no real limit on its corrections.
fn any_limit() -> Settings { Settings { max_iterations: each(100, Int.max_value()) } }

test "however wild the weather, a safe step has only finite numbers" (hours: List<Weather>) {
  set_time_limit(120s)
  var line = Line(flat_site(2).survey(), any_limit())
  for weather in hours + [mild] {
    report = line.step([weather, calm(0.0)]) catch _ { continue }
    expect report.conditions.all(it => it.stretch.is_finite() and it.ice.is_finite())
    if report.verdict == :safe {
      expect report.pylons.all(pylon => pylon.force.is_finite() and pylon.clamp.is_finite())
      expect report.clearances.all(clearance => 8.0 <= clearance < 30.0)
    }
  }
}

// Returns a survey of two spans in which one number, chosen from all 19 kinds, has this value.
fn site_with(value: F64) -> Site {
  var site = flat_site(2)
  match each(0..19) {
    0 => site.wire.diameter = value
    1 => site.wire.mass = value
    2 => site.wire.stiffness = value
    3 => site.wire.expansion = value
    4 => site.wire.elastic_limit = value
    5 => site.wire.hardening = value
    6 => site.wire.breaking_strength = value
    7 => site.pylons[2].position = value
    8 => site.pylons[1].height = value
    9 => site.pylons[1].insulator_length = value
    10 => site.pylons[each(0, 1)].insulator_mass = value
    11 => site.spans[0].strung_tension = value
    12 => site.spans[0].strung_temperature = value
    13 => site.spans[0].condition.ice = value
    14 => site.spans[0].condition.stretch = value
    15 => site.spans[0].condition = Condition { ice: 0.01, thickest_ice: value }
    16 => site.spans[0].condition.cut = value
    17 => site.ground[0].height = value
    else => site.ground[0].required_clearance = value
  }

  site
}

test "however wild the survey, what a step reports is finite, and can go in the next survey" {
  var site = site_with(each(5e-324, 1e-150, 1e-9, 19.0, 1e9, 1e150, 1.7e308) * each(1.0, -1.0))
  site.spans[1].strung_tension = each(28e3, 80e3)
  var line = Line(site.survey(), any_limit()) catch _ { return }
  for weather in [calm(5.0), Weather { temperature: -5.0, crosswind: 9.0, rain: 9.0 }, calm(30.0)] {
    study = line.study([weather])
    loads = study.pylons.flat_map(it => [it.along, it.across, it.downward, it.swing])
    expect (study.clearances + study.peak_tensions + loads).all(worst => worst.value.is_finite())

    report = line.step([weather])
    lost = report.under_lost_ice
    expect (report.spans + lost.spans).all(it => it.pull > 0.0 and it.peak_tension.is_finite())
    expect (report.pylons + lost.pylons).all(it => it.force.is_finite() and it.clamp.is_finite())
    expect (report.clearances + lost.clearances).all(clearance => clearance.is_finite())
    site.record(report.conditions)
    expect Line(site.survey()) succeeds
  }
}
