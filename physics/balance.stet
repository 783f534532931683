// Finds the pulls at which a row of spans and its insulators are at rest.
//
// The unknowns are the pulls at midspan. Any choice of them balances every force, and fixes each
// span's shape and each insulator's direction. But it leaves a gap between the end of each wire and
// the clamp that should hold it. The gaps are the gradient of a convex function, the row's
// complementary energy, so only one set of pulls closes them. Newton's method with a line search
// looks for it, but can jam on the way. So if one search fails, a second is made under another rule
// (see `Pulling`). Nothing proves that either succeeds.

import ./catenary { Catenary, Matrix, Vector, outer }
import ./wire { Wire }
import ./pylon { Insulator, Pylon }

// One span's wire, and what it has to bear.
pub data LoadedSpan {
  // Its length when new, slack and at 0 °C.
  rest_length: F64,
  stretch: F64,
  temperature: F64,
  // The weight and wind on all of it.
  load: Vector,
}

pub data HangingSpan { pull: Vector, curve: Catenary, length: F64 }

// Returns the way from the near clamp to the point of the wire that's this far along the line.
pub fn HangingSpan.point_at(self, along: F64) -> Vector {
  @curve.point_at(along / @length) * @length
}

pub data Shape { spans: List<HangingSpan>, insulators: List<Insulator>, gaps: List<Vector> }
  where insulators.size == spans.size + 1 and gaps.size == spans.size

// Span i runs from pylon i to pylon i + 1.
pub data Row { wire: Wire, pylons: [Pylon], spans: [LoadedSpan] }
  where pylons.size == spans.size + 1

// A row is balanced when every wire ends within this many meters of its clamp.
pub const tolerance = 1e-6

// With enormous numbers, corrections can be lost in rounding, or gain next to nothing, without end.
// So the search gives up if this many of them don't halve the widest gap.
const max_stalls = 100

// Which way a span may pull during a search. At the balance, every span pulls forward.
//
// Keeping them all forward can jam, since a span whose pull has fallen to nothing may cut every
// step short. Letting them go either way can't. But at enormous tensions, where rounding decides
// whether the gaps close, it misses some balances that the first way finds.
type Pulling = forward | either_way

// Returns the row's shape at rest, or none if neither search finds it with this many corrections to
// `start`.
pub fn Row.balance(self, start: [Vector], max_iterations: Int) -> Shape? {
  require start.size == @spans.size

  claim if result is some(shape) { shape.spans.size == @spans.size and shape.is_balanced() }

  // No wire doubles back, which would put its clamps out of order.
  claim if result is some(shape) { shape.spans.all(span => span.pull.x > 0.0) }

  @search(start, max_iterations, :forward) else @search(start, max_iterations, :either_way)
}

fn Row.search(self, start: [Vector], max_iterations: Int, pulling: Pulling) -> Shape? {
  require start.size == @spans.size

  var shape = @shape(start)
  var leans = shape.insulators.map(insulator => insulator.direction)
  var goal = F64.infinity(), last_gain = 0
  for iteration in 0..max_iterations {
    if shape.is_balanced() { break }
    gap = shape.widest_gap()
    if gap < goal { (goal, last_gain) = (gap / 2.0, iteration) }
    if iteration - last_gain >= max_stalls { break }

    step = try @newton_step(shape, leans)
    leans = next_leans(shape, leans, step)
    shape = try @follow(shape, step, pulling)
  }

  if shape.is_balanced() and shape.spans.all(span => span.pull.x > 0.0) { shape } else { none }
}

pub fn Shape.is_balanced(self) -> Bool { @gaps.all(gap => gap.length() <= tolerance) }

fn Shape.widest_gap(self) -> F64 {
  var widest = 0.0
  for gap in @gaps { widest = max(widest, gap.length()) }
  widest
}

fn Row.shape(self, pulls: [Vector]) -> Shape {
  require pulls.size == @spans.size

  claim result.spans.size == @spans.size

  spans = List.filled_by(pulls.size, i => {
    span = @spans[i]
    curve = Catenary(pulls[i], span.load)
    growth = @wire.growth(span.stretch, curve.mean_tension(), span.temperature)
    HangingSpan { pull: pulls[i], curve, length: span.rest_length * growth }
  })

  insulators = List.filled_by(@pylons.size, i => {
    var force = Vector.zero()
    if i > 0 { force += @spans[i - 1].load * 0.5 - pulls[i - 1] }
    if i < pulls.size { force += @spans[i].load * 0.5 + pulls[i] }
    Insulator.new(@pylons[i], force)
  })

  gaps = List.filled_by(pulls.size, i => {
    between_hinges = @pylons[i + 1].hinge() - @pylons[i].hinge()
    between_clamps = between_hinges + insulators[i + 1].reach() - insulators[i].reach()
    spans[i].curve.chord() * spans[i].length - between_clamps
  })

  Shape { spans, insulators, gaps }
}

// After this many halvings, a step is lost in the rounding of the pull that it's added to.
const max_halvings = 60

// Takes as much of Newton's step as keeps every span pulling as it may, and doesn't go far past the
// least energy in that direction.
fn Row.follow(self, shape: Shape, step: [Vector], pulling: Pulling) -> Shape? {
  require shape.spans.size == @spans.size, step.size == @spans.size

  descent = -energy_slope(shape, step)
  var share = 1.0
  for _ in 0..max_halvings {
    pulls = List.filled_by(step.size, i => shape.spans[i].pull + step[i] * share)
    if pulling is :either_way or pulls.all(pull => pull.x > 0.0) {
      tried = @shape(pulls)
      if energy_slope(tried, step) <= descent / 10.0 { return tried }
    }

    share /= 2.0
  }

  none
}

fn energy_slope(shape: Shape, step: [Vector]) -> F64 {
  require step.size == shape.gaps.size

  var slope = 0.0
  for i, gap in shape.gaps { slope += gap.dot(step[i]) }
  slope
}

// Returns the change of pulls that would close the gaps if they were linear in it. A span only
// feels its neighbors, so the system is block tridiagonal, and one sweep each way solves it.
fn Row.newton_step(self, shape: Shape, leans: [Vector]) -> List<Vector>? {
  require shape.spans.size == @spans.size, leans.size == @pylons.size

  // After the first sweep, span i's change is step[i], plus coupling[i] times the next span's.
  var step = List<Vector>(), coupling = List<Matrix>()
  for i, hanging in shape.spans {
    near = shape.insulators[i].flexibility(leans[i])
    far = shape.insulators[i + 1].flexibility(leans[i + 1])
    var flexibility = near + @span_flexibility(@spans[i], hanging) + far, wanted = -shape.gaps[i]
    if i > 0 {
      flexibility -= near.times(coupling[i - 1])
      wanted += near.apply(step[i - 1])
    }

    stiffness = try flexibility.inverse()
    step.push(stiffness.apply(wanted))
    coupling.push(stiffness.times(far))
  }

  for i in reverse 1..step.size { step[i - 1] += coupling[i - 1].apply(step[i]) }
  step
}

// More pull both straightens a span and lengthens its wire.
fn Row.span_flexibility(self, span: LoadedSpan, hanging: HangingSpan) -> Matrix {
  curve = hanging.curve
  compliance = span.rest_length * @wire.compliance(span.stretch, curve.mean_tension())
  curve.flexibility() * hanging.length + outer(curve.chord(), curve.chord()) * compliance
}

fn next_leans(shape: Shape, leans: [Vector], step: [Vector]) -> List<Vector> {
  require leans.size == shape.insulators.size, step.size == shape.spans.size

  List.filled_by(leans.size, i => {
    var change = Vector.zero()
    if i > 0 { change -= step[i - 1] }
    if i < step.size { change += step[i] }
    shape.insulators[i].next_lean(leans[i], change)
  })
}
