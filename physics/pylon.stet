// A pylon, and the hinged insulator that carries the wire.

import vectors { vec3 }
import ./catenary { Matrix, Vector, outer }
import ./wire { gravity }

pub data Pylon {
  // The distance along the line, in meters.
  position: F64,
  // The height of the point that the insulator hangs from, in meters above any fixed level. It's
  // from -900 to 9,000.
  height: F64,
  // In meters. Zero makes the pylon an anchor, which holds the wire rigidly.
  insulator_length: F64,
  // In kilograms.
  insulator_mass: F64,
  ratings: Ratings = Ratings {},
}

// The most that a pylon may bear of each load. Zero leaves that load unrated.
pub data Ratings {
  // The force along the line, and the force across it, in newtons in either direction.
  along: F64 = 0.0,
  across: F64 = 0.0,
  // In newtons. It doesn't limit an upward force.
  downward: F64 = 0.0,
  // The insulator's angle from plumb, in degrees.
  swing: F64 = 0.0,
}

// Exactly the rating is allowed. A rated load that isn't a number is not.
pub fn Ratings.allow(self, force: Vector, swing: F64) -> Bool {
  is_within(force.x.abs(), @along)
    and is_within(force.y.abs(), @across)
    and is_within(-force.z, @downward)
    and is_within(swing, @swing)
}

fn is_within(load: F64, rating: F64) -> Bool { rating == 0.0 or load <= rating }

pub fn Pylon.is_anchor(self) -> Bool { @insulator_length == 0.0 }

pub fn Pylon.hinge(self) -> Vector { vec3(@position, 0.0, @height) }

pub data Insulator {
  length: F64,
  // The force of the wires on the clamp at its lower end.
  wire_force: Vector,
  tension: F64,
  // From the hinge toward the clamp. It's shorter than 1 if the insulator is slack.
  direction: Vector,
}

// An insulator is a string of discs, which can pull but can't push. It goes slack under a force of
// about this many newtons, which also gives it a direction when there's no force at all.
const slack_force = 0.01

// An insulator lines up with the force on its clamp, where half of its own weight acts too.
pub fn Insulator.new(pylon: Pylon, wire_force: Vector) -> Insulator {
  force = wire_force - vec3(0.0, 0.0, pylon.insulator_mass * gravity / 2.0)
  tension = (force.length_squared() + slack_force * slack_force).sqrt()
  Insulator {
    length: pylon.insulator_length,
    wire_force,
    tension,
    direction: force * (1.0 / tension),
  }
}

// Returns the way from the hinge to the clamp.
pub fn Insulator.reach(self) -> Vector { @direction * @length }

// The margin keeps a slack insulator that weighs nothing from counting as loaded.
pub fn Insulator.bears_weight(self) -> Bool { @wire_force.z < -100.0 * slack_force }

// Returns the derivative of `reach` by the force, if `lean` is the insulator's direction.
//
// Near slack, the direction flips with a tiny change of force, and Newton's method would take
// hundreds of steps. So the solver keeps its own estimate of the direction, the lean, which only
// meets the true one at the end. This is the primal-dual method of Chan, Golub and Mulet (1999).
pub fn Insulator.flexibility(self, lean: Vector) -> Matrix {
  lengthwise = (outer(lean, @direction) + outer(@direction, lean)) * 0.5
  (Matrix.identity() - lengthwise) * (@length / @tension)
}

// Returns the lean that's expected after this change of force. It's never longer than 1, which
// keeps the flexibility positive.
pub fn Insulator.next_lean(self, lean: Vector, change: Vector) -> Vector {
  next = @direction + (change - lean * @direction.dot(change)) * (1.0 / @tension)
  next * (1.0 / max(next.length(), 1.0))
}
