// What a step tells the caller, and how that's measured from the shape of the row.

import vectors { vec3 }
import ./physics/balance { Shape }
import ./physics/catenary { Vector }
import ./physics/pylon { Insulator, Pylon }
import ./physics/wire { gravity }
import ./survey { Condition }
import ./violations { Violation }

pub data Report {
  // The first step is tick 0.
  tick: Int,
  verdict: Verdict,
  // Each span's condition at the end of the hour. A new survey can resume from these.
  conditions: List<Condition>,
  // These are at the end of the hour too, in the survey's order. They're empty if the step is
  // unbalanced.
  spans: List<SpanLoad> = [],
  pylons: List<PylonLoad> = [],
  // How far the underside of the wire or its ice is above each ground point, in meters.
  clearances: List<F64> = [],
  // The violations that this tick has ended, whose last tick was the one before it.
  violations: List<Violation> = [],
  // If any span lost ice in the hour, the line with each span's heaviest ice, in the hour's
  // weather. Its lists are empty if no ice was lost, or if the step is unbalanced.
  under_lost_ice: Loads = Loads {},
}

// What one balance shows. The lists mean the same as those of a Report.
pub data Loads {
  spans: List<SpanLoad> = [],
  pylons: List<PylonLoad> = [],
  clearances: List<F64> = [],
}

// The first of these that applies, at the end of the hour or under ice that was lost in it. A
// report that C has only zeroed reads as unbalanced.
pub type Verdict =
  // A balance wasn't found, so the report has no loads or clearances.
  | unbalanced
  // A span has been pulled to its breaking strength, in this run or according to the survey, and
  // its condition is marked. The numbers are for a wire that held.
  | broken
  // At least one pylon has a load that's above its rating.
  | overloaded
  // At least one ground point has less than its required clearance.
  | too_low
  // At least one insulator is slack, or is being pulled upward.
  | lifted
  | safe

// The cases are declared from the worst to the best, so the one that comes earlier is worse.
pub fn Verdict.is_worse_than(self, other: Verdict) -> Bool { Int(self) < Int(other) }

pub data SpanLoad {
  // The tension's part along the line, in newtons.
  pull: F64,
  // The tension at whichever end has more, in newtons.
  peak_tension: F64,
  // How far the wire is from the straight line between its clamps at midspan, in meters. Wind
  // tilts this away from the vertical.
  sag: F64,
}

// In each vector, x is along the line, y is across it to the left, and z is up.
pub data PylonLoad {
  // What the wires and the insulator put on the pylon, in newtons. Its x is the uneven pull.
  force: Vector,
  // Where the wire is held, in meters.
  clamp: Vector,
  // The insulator's angle from plumb, in degrees, or 0 at an anchor.
  swing: F64,
  // Whether the wires have stopped bearing down on a hinged insulator.
  is_lifted: Bool,
  // Whether the force or the swing is above one of the pylon's ratings.
  is_overloaded: Bool,
}

pub fn span_loads(shape: Shape) -> List<SpanLoad> {
  shape.spans.map(span => SpanLoad {
    pull: span.pull.x,
    peak_tension: span.curve.peak_tension(),
    sag: span.curve.sag() * span.length,
  })
}

pub fn pylon_loads(pylons: [Pylon], shape: Shape) -> List<PylonLoad> {
  require pylons.size == shape.insulators.size

  List.filled_by(pylons.size, i => pylon_load(pylons[i], shape.insulators[i]))
}

pub fn pylon_load(pylon: Pylon, insulator: Insulator) -> PylonLoad {
  reach = insulator.reach()
  force = insulator.wire_force - vec3(0.0, 0.0, pylon.insulator_mass * gravity)
  swing = if pylon.is_anchor() { 0.0 } else { reach.xy().length().atan2(-reach.z).to_degrees() }
  PylonLoad {
    force,
    clamp: pylon.hinge() + reach,
    swing,
    is_lifted: not pylon.is_anchor() and not insulator.bears_weight(),
    is_overloaded: not pylon.ratings.allow(force, swing),
  }
}

pub fn Loads.lifts_insulator(self) -> Bool { @pylons.any(pylon => pylon.is_lifted) }

pub fn Loads.overloads_pylon(self) -> Bool { @pylons.any(pylon => pylon.is_overloaded) }
