// The curve that one span hangs in under an even load, given the pull in it.
//
// In every vector, x is along the line, y is across it to the left, and z is up.

import vectors { Vec3 }
import extra/space { Mat3 }

pub type Vector = Vec3<F64>
pub type Matrix = Mat3<F64>

// A curve's shape doesn't depend on its size, so its distances are for a wire of length 1.
pub type Catenary {
  // The wire hangs in one plane, which wind tilts. `up` points against the load, and `forward` is
  // square to that.
  forward: Vector,
  up: Vector,
  load: F64,
  // The pull's part along `forward`, which is the same all through the span.
  flat_pull: F64,
  near: End,
  far: End,
  // How much the slope's asinh grows from the near end to the far one, and the sinh of that.
  turn: F64,
  sinh_turn: F64,
}

data End { upward_pull: F64, tension: F64 }

// `pull` is the force with which the far half of the wire pulls on the near half. `load` is the
// whole span's weight and wind, which have no part along the line.
pub fn Catenary.new(pull: Vector, load: Vector) -> Catenary {
  total = load.length()
  up = load * (-1.0 / total)
  upward_pull = pull.dot(up)
  flat = pull - up * upward_pull
  flat_pull = flat.length()
  near = End.new(flat_pull, upward_pull - total / 2.0)
  far = End.new(flat_pull, upward_pull + total / 2.0)

  // The two forms are equal, but each loses digits to a subtraction where the other is used.
  (a, b) = (far.upward_pull * near.tension, near.upward_pull * far.tension)
  sinh_turn = if a * b > 0.0 {
    2.0 * total * upward_pull / (a + b)
  } else {
    (a - b) / flat_pull.powi(2)
  }

  forward = flat * (1.0 / flat_pull)
  Catenary { forward, up, load: total, flat_pull, near, far, turn: sinh_turn.asinh(), sinh_turn }
}

fn End.new(flat_pull: F64, upward_pull: F64) -> End {
  End { upward_pull, tension: (flat_pull * flat_pull + upward_pull * upward_pull).sqrt() }
}

// Returns the way from the near end to the far one.
pub fn Catenary.chord(self) -> Vector { @forward * @run() + @up * @rise() }

fn Catenary.run(self) -> F64 { @flat_pull * @turn / @load }

fn Catenary.rise(self) -> F64 {
  (@near.upward_pull + @far.upward_pull) / (@near.tension + @far.tension)
}

pub fn Catenary.mean_tension(self) -> F64 {
  ends = @near.tension + @far.tension + (@near.upward_pull + @far.upward_pull) * @rise()
  ends / 4.0 + @flat_pull * @run() / 2.0
}

pub fn Catenary.peak_tension(self) -> F64 { max(@near.tension, @far.tension) }

// The forces that the wire puts on its two clamps.
pub fn Catenary.near_force(self) -> Vector { @forward * @flat_pull + @up * @near.upward_pull }
pub fn Catenary.far_force(self) -> Vector { -(@forward * @flat_pull + @up * @far.upward_pull) }

// Returns the derivative of `chord` by the pull.
pub fn Catenary.flexibility(self) -> Matrix {
  sideways = @turn / @load
  ends = @near.tension * @far.tension
  upward = @flat_pull * @flat_pull * @sinh_turn / (ends * @load)
  mixed = -@flat_pull * @rise() / ends
  Matrix.identity() * sideways
    + outer(@forward, @up * mixed - @forward * upward)
    + outer(@up, @forward * mixed + @up * (upward - sideways))
}

// Returns the way from the near end to the point of the wire that's this far along the line.
pub fn Catenary.point_at(self, along: F64) -> Vector {
  run = along / @forward.x
  scale = 2.0 * @flat_pull / @load
  half_turn = run / scale
  start = (@near.upward_pull / @flat_pull).asinh()
  @forward * run + @up * (scale * (start + half_turn).sinh() * half_turn.sinh())
}

// Returns how far the wire hangs from its chord at midspan, in the direction of the load.
pub fn Catenary.sag(self) -> F64 {
  halfway = @chord() * 0.5
  (halfway - @point_at(halfway.x)).dot(@up)
}

// Returns the matrix that takes v to `a * b.dot(v)`.
pub fn outer(a: Vector, b: Vector) -> Matrix { Mat3 { x: a * b.x, y: a * b.y, z: a * b.z } }
