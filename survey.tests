import ./physics/pylon { Ratings }
import ./physics/samples { drake }
import ./tests/helpers/sites { Site, flat_site }

const not_finite = [F64.nan(), F64.infinity(), -F64.infinity()]

// Returns what's wrong with a good survey of three spans, once it has had this change.
fn problem_after(change: fn(edit Site)) -> (Fault, Int)? {
  var site = flat_site(3)
  change(edit site)
  site.survey().check() catch problem { return (problem.fault, problem.index) }
  none
}

test "a survey may have no ground, or ground in any order right up to its ends" {
  expect problem_after((edit site) => site.ground.clear()) is none
  expect problem_after((edit site) => site.ground[1].position = each(0.0, 150.0, 900.0)) is none
}

test "every number in a survey has to be finite" {
  bad = each(not_finite)
  expect problem_after((edit site) => site.wire.expansion = bad) == (:bad_wire, 0)
  expect problem_after((edit site) => site.wire.hardening = bad) == (:bad_wire, 0)
  expect problem_after((edit site) => site.pylons[1].position = bad) == (:bad_pylon, 1)
  expect problem_after((edit site) => site.pylons[2].height = bad) == (:bad_pylon, 2)
  expect problem_after((edit site) => site.spans[1].strung_temperature = bad) == (:bad_span, 1)
  expect problem_after((edit site) => site.spans[2].condition.ice = bad) == (:bad_span, 2)
  expect problem_after((edit site) => site.ground[2].height = bad) == (:bad_ground_point, 2)
}

test "each of the wire's sizes and strengths has to be finite and above zero" {
  bad = each(0.0, -1.0, F64.nan(), F64.infinity())
  wire = each(
    Wire { ..drake, diameter: bad },
    Wire { ..drake, mass: bad },
    Wire { ..drake, stiffness: bad },
    Wire { ..drake, elastic_limit: bad },
    Wire { ..drake, hardening: bad },
    Wire { ..drake, breaking_strength: bad },
  )

  expect problem_after((edit site) => site.wire = wire) == (:bad_wire, 0)
}

test "a wire may keep its length in the heat, or shorten" {
  expect problem_after((edit site) => site.wire.expansion = each(0.0, -1e-6)) is none
}

test "a size that's impossible is refused" {
  expect problem_after((edit site) => site.wire.mass = 0.0) == (:bad_wire, 0)
  expect problem_after((edit site) => site.wire.diameter = 0.0) == (:bad_wire, 0)
  expect problem_after((edit site) => site.pylons[1].insulator_length = -1.0) == (:bad_pylon, 1)
  expect problem_after((edit site) => site.pylons[1].insulator_mass = -1.0) == (:bad_pylon, 1)
  expect problem_after((edit site) => site.spans[0].strung_tension = 0.0) == (:bad_span, 0)
  expect problem_after((edit site) => site.spans[0].condition.stretch = -1e-9) == (:bad_span, 0)
  expect problem_after((edit site) => site.ground[0].required_clearance = -1.0)
    == (:bad_ground_point, 0)
}

test "a rating that's negative or not finite makes a bad pylon, even of an anchor" {
  (bad, i) = (each(-1.0, each(not_finite)), each(1, 3))
  ratings = each(
    Ratings { along: bad },
    Ratings { across: bad },
    Ratings { downward: bad },
    Ratings { swing: bad },
  )

  expect problem_after((edit site) => site.pylons[i].ratings = ratings) == (:bad_pylon, i)
}

test "the thickest ice has to be finite and not negative, even where it wouldn't count" {
  condition = Condition { ice: each(0.0, 0.01651), thickest_ice: each(-0.001, each(not_finite)) }
  expect problem_after((edit site) => site.spans[1].condition = condition) == (:bad_span, 1)
}

test "a cut on record is from zero to 1% of the distance along the line between its own pylons" {
  (good, bad) = (each(0.0, 3.0), each(-1e-9, 3.000001, each(not_finite)))
  expect problem_after((edit site) => site.spans[1].condition.cut = good) is none
  expect problem_after((edit site) => site.spans[1].condition.cut = bad) == (:bad_span, 1)

  var uneven = flat_site(2)
  (uneven.pylons[1].position, uneven.pylons[1].height) = (400.0, 123.0)
  for edit span in uneven.spans { span.condition.cut = 2.01 }
  expect uneven.survey().check() fails Problem { fault: :bad_span, index: 1 }
}

test "the pylons have to make a row between two anchors" {
  end = each(0, 3)
  expect flat_site(0).survey().check() fails Problem { fault: :span_count, .. }
  expect problem_after((edit site) => site.spans.truncate(2)) == (:span_count, 0)
  expect problem_after((edit site) => site.pylons[2].position = 300.0) == (:pylon_out_of_order, 2)
  expect problem_after((edit site) => site.pylons[end].insulator_length = 1.0)
    == (:end_not_anchored, end)
}

test "a ground point with no wire over it is refused, and not skipped" {
  position = each(-0.01, 900.01)
  expect problem_after((edit site) => site.ground[1].position = position) == (:ground_off_line, 1)
}

test "settings have to be in range" {
  expect Settings { shed_fraction: 1.0, max_iterations: 1 }.check() succeeds
  expect Settings { shed_fraction: each(0.0, 1.1, F64.nan()) }.check() fails Problem { .. }
  expect Settings { max_iterations: 0 }.check() fails Problem { fault: :bad_settings, .. }
}

const breeze = Weather { temperature: 10.0, crosswind: -3.0, rain: 0.0 }

test "an hour has one weather or one for each span, and sheds only spans that exist" {
  expect check_hour(List.filled(each(1, 3), breeze), [2, 0, 2], 3) succeeds
  expect check_hour(List.filled(each(0, 2, 4), breeze), [], 3) fails Problem {
    fault: :weather_count,
    ..,
  }

  expect check_hour([breeze], [0, -1], 3) fails Problem { fault: :no_such_span, index: -1 }
  expect check_hour([breeze], [0, 3], 3) fails Problem { fault: :no_such_span, index: 3 }
}

test "impossible weather is refused" {
  bad = each(
    Weather { ..breeze, temperature: -9999.0 },
    Weather { ..breeze, crosswind: F64.nan() },
    Weather { ..breeze, rain: -0.1 },
    Weather { ..breeze, temperature: each(-90.1, 60.1, F64.nan()) },
    Weather { ..breeze, crosswind: each(-90.1, 90.1) },
    Weather { ..breeze, rain: each(400.1, F64.nan()) },
  )

  expect check_hour([breeze, bad], [], 2) fails Problem { fault: :bad_weather, index: 1 }
}

test "a height that's off the earth, such as a code for missing data, is refused" {
  bad = each(-9999.0, -999.0, -900.01, 9000.01, 9999.0)
  expect problem_after((edit site) => site.ground[0].height = bad) == (:bad_ground_point, 0)
  i = each(0, 1, 3)
  expect problem_after((edit site) => site.pylons[i].height = bad) == (:bad_pylon, i)
}

test "a strung temperature has its own limits, which aren't the weather's" {
  (good, bad) = (each(-90.0, 60.1, 90.0), each(99.9, 90.01, -90.01, -273.0))
  i = each(0, 1)
  expect problem_after((edit site) => site.spans[i].strung_temperature = good) is none
  expect problem_after((edit site) => site.spans[i].strung_temperature = bad) == (:bad_span, i)
}

test "of several codes, the first pylon's is named, or else the first span's or point's" {
  var site = flat_site(3)
  for i in [1, 2] {
    site.pylons[i].height = -9999.0
    site.spans[i].strung_temperature = 99.9
    site.ground[i].height = -9999.0
  }

  site.ground[0].position = -1.0
  expect site.survey().check() fails Problem { fault: :bad_pylon, index: 1 }
  site.pylons = flat_site(3).pylons
  expect site.survey().check() fails Problem { fault: :bad_span, index: 1 }
  site.spans = flat_site(3).spans
  expect site.survey().check() fails Problem { fault: :bad_ground_point, index: 1 }
}

test "each fault has its own message, which names the item if it's in a list" {
  fault = each(Fault.all)
  message = Problem { fault, index: 7 }.message()
  is_in_list = fault is not (:bad_wire | :bad_settings | :span_count | :weather_count)
  expect message.contains(" 7 ") == is_in_list
  expect Fault.all.count(other => Problem { fault: other, index: 7 }.message() == message) == 1
}

expect Problem { fault: :no_such_span, index: 7 }.message() == "there's no span 7 to shed or cut"
