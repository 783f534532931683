import random
import ./samples { drake }

fn Sleeve.later(self, weather: Weather, shed_fraction: F64) -> Sleeve {
  @after(weather, drake, shed_fraction) else panic("overflowed")
}

fn weather_of(temperature: F64, crosswind: F64 = 0.0, rain: F64 = 0.0) -> Weather {
  Weather { temperature, crosswind, rain }
}

test "in still air, 10 mm of freezing rain leaves 3.5 mm of ice" {
  weather = weather_of(each(-5.0, 0.0), rain: 10.0)
  expect bare.later(weather, 0.2).thickness.is_near(0.003537, 1e-6)
}

test "wind from either side drives more rain onto the wire" {
  // Jones's formula gives sqrt(2² + (3.6 * 10 * 0.1204)²) / (0.9 pi) = 1.689 mm.
  weather = weather_of(-2.0, each(10.0, -10.0), 2.0)
  expect Sleeve(0.01).later(weather, 0.2).thickness.is_near(0.011689, 1e-6)
}

test "a dry frost leaves the ice as it is, and warm rain leaves none" {
  expect Sleeve(0.01).later(weather_of(-10.0, 20.0), 0.2) == Sleeve(0.01)
  expect bare.later(weather_of(0.1, 5.0, 10.0), 0.2) == bare
}

test "a breeze speeds up a thaw" {
  // At 5 °C, still air brings 25 W/m², and a wind of 5 m/s brings 187.
  expect Sleeve(0.01).later(weather_of(5.0), 1.0).thickness.is_near(0.009701, 1e-6)
  expect Sleeve(0.01).later(weather_of(5.0, -5.0), 1.0).thickness.is_near(0.00776, 1e-5)
}

test "the ice drops all at once when its share has melted, even if a frost came between" {
  var ice = Sleeve(0.01)
  for _ in 0..6 {
    ice = ice.later(weather_of(5.0), 0.2).later(weather_of(-5.0), 0.2)
  }

  expect ice.thickness.is_near(0.0082, 1e-5)
  expect ice.later(weather_of(5.0), 0.2) == bare
}

test "ice never grows in a thaw, melts in a frost or goes below nothing" (seed: Int) {
  var rng = random.new(seed), ice = bare
  shed_fraction = each(0.01, 0.2, 1.0)
  for _ in 0..100 {
    weather = weather_of(4.0 * rng.normal(), 8.0 * rng.normal(), max(3.0 * rng.normal(), 0.0))
    next = ice.later(weather, shed_fraction)
    if weather.temperature > 0.0 {
      expect 0.0 <= next.thickness <= ice.thickness
    } else {
      expect next.thickness >= ice.thickness
    }

    ice = next
  }
}

test "the thickest ice that a number can hold is still a number after a thaw" {
  next = Sleeve(F64.max_value()).later(weather_of(5.0, each(0.0, 5.0, 1e300)), 0.2)
  expect next.thickness == F64.max_value()
}

expect bare.after(weather_of(-1.0, rain: 1e300), drake, 0.2) is none

test "the worst freezing rain that a step accepts can't overflow the thickest ice" {
  next = Sleeve(F64.max_value()).later(weather_of(-5.0, each(90.0, -90.0), 400.0), 0.2)
  expect next.thickness == F64.max_value()
}

test "half an inch of ice adds a pound to each foot of Drake, and catches more wind" {
  load = Sleeve(0.0127).load(weather_of(0.0, -20.0), drake)
  expect load.x == 0.0 and load.y.is_near(-13.835, 0.001) and load.z.is_near(-30.333, 0.001)
  expect bare.load(weather_of(15.0, 20.0), drake).y.is_near(0.5 * 1.2257 * 400.0 * 0.0281, 0.001)
}

test "a wire is as warm as the air, unless it's inside melting ice" {
  expect bare.wire_temperature(weather_of(5.0)) == 5.0
  expect Sleeve(each(1e-6, 0.01)).wire_temperature(weather_of(5.0)) == 0.0
  expect Sleeve(0.01).wire_temperature(weather_of(-5.0)) == -5.0
}
