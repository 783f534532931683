import random { Rng }
import vectors { vec3 }
import ./wire { gravity }
import ./samples { drake }

fn pylon_at(position: F64, height: F64, insulator_length: F64) -> Pylon {
  Pylon { position, height, insulator_length, insulator_mass: 30.0 * insulator_length }
}

fn span(rest_length: F64, weight: F64) -> LoadedSpan {
  LoadedSpan { rest_length, stretch: 0.0, temperature: 0.0, load: vec3(0.0, 0.0, -weight) }
}

fn balance(pylons: [Pylon], spans: [LoadedSpan], max_iterations: Int = 100) -> Shape? {
  start = List.filled(spans.size, vec3(30e3, 0.0, 0.0))
  Row { wire: drake, pylons, spans }.balance(start, max_iterations)
}

const two_spans = [pylon_at(0.0, 30.0, 0.0), pylon_at(300.0, 33.0, 3.0), pylon_at(600.0, 30.0, 0.0)]

test "equal spans leave the insulator between them plumb" {
  shape = balance(two_spans, [span(300.2, 5000.0), span(300.2, 5000.0)]) else panic("unbalanced")
  expect (shape.insulators[1].reach() - vec3(0.0, 0.0, -3.0)).length() < 1e-6
  expect (shape.insulators[1].wire_force - vec3(0.0, 0.0, -5000.0)).length() < 0.01
}

test "an insulator swings toward the heavier span" {
  shape = balance(two_spans, [span(300.2, 5000.0), span(300.2, 12e3)]) else panic("unbalanced")
  expect shape.insulators[1].reach().x > 0.1
  expect shape.insulators[1].reach().length().is_near(3.0, 1e-9)
  expect shape.spans[1].curve.sag() > shape.spans[0].curve.sag()
}

test "a wire that's tight over a low pylon leaves its insulator slack" {
  pylons = [pylon_at(0.0, 30.0, 0.0), pylon_at(300.0, 12.0, 3.0), pylon_at(600.0, 30.0, 0.0)]
  shape = balance(pylons, [span(300.55, 5000.0), span(300.55, 5000.0)]) else panic("unbalanced")
  expect shape.insulators[1].reach().length() < 2.9
  expect shape.insulators[1].wire_force.z.is_near(45.0 * gravity, 0.1)
}

test "a row isn't balanced if the corrections run out, or if a load isn't a number" {
  expect balance(two_spans, [span(300.2, 5000.0), span(300.2, 12e3)], 1) is none
  expect balance(two_spans, [span(300.2, 5000.0), span(300.2, F64.nan())]) is none
}

fn rough_country(edit rng: Rng) -> (List<Pylon>, List<LoadedSpan>) {
  count = rng.between(1, 40)
  var pylons: List<Pylon> = [pylon_at(0.0, 0.0, 0.0)], spans = List<LoadedSpan>()
  for i in 1..=count {
    run = 20.0 + 600.0 * rng.float()
    rise = 0.15 * run * rng.normal()
    length = if i == count or rng.chance(0.1) { 0.0 } else { 0.5 + 4.0 * rng.float() }
    last = pylons[i - 1]
    pylons.push(
      pylon_at(last.position + run, last.height - last.insulator_length + rise + length, length)
    )
    spans.push(LoadedSpan {
      rest_length: run.hypot(rise) * (0.999 + 0.004 * rng.float()),
      stretch: 0.001 * rng.float(),
      temperature: 15.0 * rng.normal(),
      load: vec3(0.0, 10.0 * rng.normal(), -16.0 - 80.0 * rng.float().powi(4)) * run,
    })
  }

  (pylons, spans)
}

fn balance_rough_country(seed: Int, max_iterations: Int = 100) -> Shape? {
  var rng = random.new(seed)
  (pylons, spans) = rough_country(edit rng)
  balance(pylons, spans, max_iterations)
}

test "rough country under uneven loads balances from a cold start" (seed: Int) {
  expect balance_rough_country(seed) is not none
}

test "a row comes to the same balance wherever its search starts" (seed: Int) {
  var rng = random.new(seed)
  (pylons, spans) = rough_country(edit rng)
  start = spans.map(_ => vec3(200e3.pow(rng.float()), 0.0, 10e3 * rng.normal()))
  usual = balance(pylons, spans) else panic("unbalanced from the usual start")
  shape = Row { wire: drake, pylons, spans }.balance(start, 100) else panic("unbalanced")

  // Each search may leave a gap of 1 µm, which is 1.7 N on the shortest span.
  for i, span in shape.spans { expect (span.pull - usual.spans[i].pull).length() < 4.0 }
}

test "a row with many slack insulators balances, where plain Newton steps stall" {
  expect balance_rough_country(16443) is not none
}

// A slip in a derivative still ends at the right balance, and only shows in how long that takes.
test "rough country takes under 13 corrections on average" {
  fewest = List.filled_by(40, seed => {
    (100).partition_point(limit => balance_rough_country(seed, limit) is none)
  })

  expect fewest.sum() < 13 * fewest.size
}
