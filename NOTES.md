# Notes

## Open questions about the spec
None.

## Rules that must always hold
1. Permanent stretch in a wire never shrinks.
2. A step that fails to balance is flagged, and is never reported as safe.
3. Clearance is checked at every ground point that I supplied. No step is safe if a point was too
   low, an insulator lifted, or a pylon was above a rating, in either of its balances.
4. Each continuous violation is reported once, with its first and last tick.
5. The loads that I'm given are a true balance: the pylons carry all of the weight and wind, and
   each wire reaches from one insulator to the next.
6. Ice never grows in a thaw, and never melts in a frost.
7. Input that makes no sense, including a cut, is refused with a reason, and changes nothing.
8. Ice loads the wire in the weather of the hour in which it's lost, unless that step is unbalanced.
9. A line that's strung from a report's conditions goes on with the same ice, stretch, breaks, cuts
   and loads as the line that made the report, to the solver's tolerance.
10. A study changes nothing: every later report and violation is exactly what it would have been
    without it.
11. A study is safe only if every trial balanced and was safe, even while the other spans keep their
    heaviest ice in a thaw. No trial is worse than the worst values that it gives.
12. After a cut, whether it's made on the line or recorded in the survey, every balance of every
    step and study has the shorter wire.

## Other rules
Hours and violations:
- If only an hour's second balance fails, the ice is still lost, and the first balance's stretch or
  break is kept. Its clearances start no violation.
- If the search for a balance fails, a second one is made in another way. Each may take
  `max_iterations` corrections, and is given up sooner if 100 of them don't halve its error.

Ground and clearance:
- The row is straight, so a position is one distance along the line.
- A line may have no ground points. One that's beyond the end pylons is refused.
- Clearance is vertical, from the underside of the wire or its ice, over ground that's level across
  the line. Exactly the required clearance is enough. The ground doesn't hold the wire up, so a
  clearance may be negative.
- The underside is one radius below the wire's center, even on a slope. With 30 mm of ice on a
  slope of 0.4, that's about 3 mm too high.
- A ground point that's exactly at an inner anchor is measured only to the span after it.

Pylons:
- The first and last pylons have to be anchors.
- An anchor's load is the sum from both of its sides, so in a trial it includes the next section's
  pull. It's never counted as lifted. Its swing is zero, so a rating for that never applies.
- A downward rating doesn't limit an upward force. The greatest downward force is negative for a
  pylon that's pulled upward in every trial.

Ice and wind:
- Rain freezes at or below 0 °C. Above that, ice melts and holds its wire at 0 °C.
- The share that has melted is measured from the thickest that the ice has been since the span was
  last bare. A surveyed thickest that's negative or not finite is refused as a bad span.
- Wind has a drag coefficient of 1, in sea-level air at the hour's temperature.

Wires and cuts:
- A span that would break at its strung tension, or stretch without end, is refused. One that was
  strung above its elastic limit starts with the stretch that this caused.
- After a wire breaks, the numbers go on as if it had held.
- A span's cuts may pass their limit by a billionth of it, which is 3 nm for a 300 m span. Otherwise
  rounding would refuse some that come to exactly 1%, such as thirty of 0.1 m.
- A cut leaves a span's stretch, which is a fraction, as it was. A broken span may be cut, and stays
  marked.

Which one is named:
- A step with several faults is refused for the number of its weathers, or else for its first bad
  weather, or else for the first number in its list to shed that isn't a span.
- A worst value names the trial that sheds nothing if that's within 0.1 mm of clearance, 0.001° of
  swing, or the force that stretches a span's wire by 2 µm. On README.md's line that's 0.23 N for a
  span, and a pylon adds those on its two sides. The value itself is still the worst of any trial.
