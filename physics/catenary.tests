import random
import vectors { vec3 }

data Loading { pull: Vector, load: Vector }

// Ranges from slack to very tight, and from level to steep.
fn any_loading(seed: Int) -> Loading {
  var rng = random.new(seed)
  weight = 100.0 + 9000.0 * rng.float()
  along = weight * (12.0 * rng.float() - 1.5).exp()
  Loading {
    pull: vec3(along, along * 0.1 * rng.normal(), along * 0.5 * rng.normal()),
    load: vec3(0.0, weight * rng.normal(), -weight),
  }
}

test "a level span hangs as the textbook's cosh does" {
  // 400 m of wire at 20 N/m, pulled with 30 kN, has a catenary constant of 1,500 m.
  curve = Catenary(vec3(30_000.0, 0.0, 0.0), vec3(0.0, 0.0, -8000.0))
  span = 400.0 * curve.chord().x
  sag = 400.0 * curve.sag()
  expect (3000.0 * (span / 3000.0).sinh()).is_near(400.0, 1e-9)
  expect sag.is_near(1500.0 * ((span / 3000.0).cosh() - 1.0), 1e-9)
  expect curve.peak_tension().is_near(30_000.0 + 20.0 * sag, 1e-6)
  expect curve.chord().y == 0.0 and curve.chord().z == 0.0
}

test "the curve is that of a chain of short links, each lying along its pull" (seed: Int) {
  Loading { pull, load } = any_loading(seed)
  curve = Catenary(pull, load)
  links = 2000
  var at = Vector.zero(), mean_tension = 0.0
  for link in 0..links {
    force = pull - load * ((F64(link) + 0.5) / F64(links) - 0.5)
    at += force * (1.0 / force.length() / F64(links))
    mean_tension += force.length() / F64(links)
    if link % 100 == 0 { expect (curve.point_at(at.x) - at).length() < 1e-5 }
  }

  expect (curve.chord() - at).length() < 1e-6
  expect (curve.mean_tension() / mean_tension).is_near(1.0, 1e-6)
}

test "flexibility is the chord's derivative" (seed: Int) {
  Loading { pull, load } = any_loading(seed)
  nudge = each(vec3(1.0, 0.0, 0.0), vec3(0.0, 1.0, 0.0), vec3(0.0, 0.0, 1.0)) * (pull.x * 1e-4)
  moved = Catenary(pull + nudge, load).chord() - Catenary(pull - nudge, load).chord()
  expect (Catenary(pull, load).flexibility().apply(nudge) * 2.0 - moved).length() < 1e-11
}
