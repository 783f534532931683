// Measures how far the wire is above each ground point.

import ./physics/balance { HangingSpan, Shape }
import ./physics/catenary { Vector }
import ./survey { GroundPoint }
import ./violations { Reading }

// Returns the height of the underside of the wire or its ice over each point, in meters. The ground
// is taken to be level across the line. `radii` has each span's radius, with its ice.
pub fn measure(ground: [GroundPoint], shape: Shape, clamps: [Vector], radii: [F64]) -> List<F64> {
  require shape.spans.size >= 1, clamps.size == shape.spans.size + 1, radii.size == shape.spans.size

  claim result.size == ground.size
  claim every i, point in ground {
    any span in 0..shape.spans.size {
      is_under(point, clamps, span)
        and identical(result[i], height_over(point, clamps[span], shape.spans[span], radii[span]))
    }
  }

  // A clamp moves as its insulator swings, so a point near a pylon may be under either span.
  inner_clamps = clamps[1..shape.spans.size]
  ground.map(point => {
    i = inner_clamps.partition_point(clamp => clamp.x <= point.position)
    wire = clamps[i] + shape.spans[i].point_at(point.position - clamps[i].x)
    wire.z - radii[i] - point.height
  })
}

// Whether the point is between this span's clamps. The survey keeps it between the two at the ends.
pub spec fn is_under(point: GroundPoint, clamps: [Vector], span: Int) -> Bool {
  0 <= span < clamps.size - 1
    and (span == 0 or clamps[span].x <= point.position)
    and (span == clamps.size - 2 or not clamps[span + 1].x <= point.position)
}

pub spec fn height_over(point: GroundPoint, near: Vector, span: HangingSpan, radius: F64) -> F64 {
  near.z + span.point_at(point.position - near.x).z - radius - point.height
}

// Reads each point at the lower of its clearances in an hour. A clearance that isn't a number
// counts as too low.
pub fn readings(
  ground: [GroundPoint],
  at_end: [F64],
  under_lost_ice: [F64]? = none,
) -> List<Reading> {
  require at_end.size == ground.size
  require if under_lost_ice is some(earlier) { earlier.size == ground.size }

  List.filled_by(ground.size, i => {
    least = if under_lost_ice is some(earlier) { min(earlier[i], at_end[i]) } else { at_end[i] }
    if least >= ground[i].required_clearance { :clear } else { :too_low(least) }
  })
}
