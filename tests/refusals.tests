// What a line refuses, and that this changes nothing. survey.tests tries each limit.

import ../iceline { Line }
import ../physics/ice { Weather }
import ../survey { Problem }
import ./helpers/sites { flat_site, iced_site }
import ./helpers/weathers { calm, frost, mild }

test "a refused step changes nothing" {
  var line = Line(flat_site(2).survey())
  expect line.step([Weather { ..calm(-5.0), rain: 5.0 }], [2]) fails Problem { .. }
  report = line.step([calm(-5.0)])
  expect report.tick == 0 and report.conditions[0].ice == 0.0
}

test "a code for missing data is refused, and leaves the line as it was" {
  site = iced_site(3, each(0.0, 0.035))
  var line = Line(site.survey()), untouched = Line(site.survey())
  code = each(
    calm(99.9),
    calm(-99.9),
    Weather { ..frost, crosswind: 999.9 },
    Weather { ..frost, rain: 9999.0 },
  )

  expect line.step([code]) fails Problem { fault: :bad_weather, index: 0 }
  expect line.step([frost, code, code]) fails Problem { fault: :bad_weather, index: 1 }
  expect line.step([frost]) == untouched.step([frost])
}

test "rain or wind far past its limit is refused, even on a span that sheds, and leaves no ice" {
  var line = Line(flat_site(2).survey())
  (drizzle, shed) = (Weather { ..calm(-1.0), rain: 1.0 }, List.filled(each(0, 1), 1))
  flood = each(Weather { ..drizzle, rain: 1e300 }, Weather { ..drizzle, crosswind: -1e300 })
  expect line.step([flood], shed) fails Problem { fault: :bad_weather, index: 0 }
  expect line.step([drizzle, flood], shed) fails Problem { fault: :bad_weather, index: 1 }

  report = line.step([calm(5.0)])
  expect report.tick == 0 and report.verdict == :safe
  expect report.conditions.all(condition => condition.ice == 0.0)
}

test "a span that would break as it was strung is refused" {
  var site = flat_site(2)
  site.spans[1].strung_tension = each(140e3, 139.99e3, 28.0, 1e-300)
  expect Line(site.survey()) fails Problem { fault: :cannot_be_strung, index: 1 }
}

test "a wire that would have had no length as it was strung is refused" {
  var site = flat_site(1)
  site.wire.expansion = -0.1
  expect Line(site.survey()) fails Problem { fault: :cannot_be_strung, index: 0 }
}

test "a step is refused for its count of weathers, then a weather, and then a span to shed" {
  var line = Line(flat_site(3).survey())
  code = calm(99.9)
  expect line.step([code, code], [3]) fails Problem { fault: :weather_count, .. }
  expect line.step([mild, mild, code], [3]) fails Problem { fault: :bad_weather, index: 2 }
  expect line.step([mild], [1, 7, 3]) fails Problem { fault: :no_such_span, index: 7 }
}
