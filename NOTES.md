# Notes

## Open questions about the spec
- **Is a violation one ground point, or a stretch of ground?** Here it's one point, continuous in
  time. Two neighboring points that are both too close give two violations.
- **Does a step that fails to balance break a violation in two?** Here it doesn't. Nothing is known
  about that hour, so it neither starts nor ends one, and it counts as part of one that's under way.
- **Should the steps after an unbalanced one be trusted?** Here they are. That hour's ice is kept,
  but its tension is unknown, so any stretch or break that only it would have caused is missed.
- **Does "safe" mean more than clearance?** Here it does. A wire that has been pulled to its
  breaking strength, or that lifts an insulator, isn't safe however high it hangs.
- **What makes ice drop?** Here a span sheds all of it once a share that the caller chooses has
  melted, or in any hour that the caller names the span.
- **Does ice load the wire if it's gone by the end of the hour?** Here it does. The line is first
  balanced with each span's heaviest ice of that hour, in that hour's weather, and keeps any stretch
  or break. If that balance fails, the step is unbalanced. Its loads and clearances aren't reported,
  and start no violation.
- **Can the row turn a corner?** Here it's straight, so a position is one distance along the line.
- **How much rain or wind makes no sense?** Here there's no limit but the arithmetic's. An hour is
  refused if it would leave more ice than a number can hold. A code for missing data, such as 9999,
  is taken as real weather.

## Rules that must always hold
1. Permanent stretch in a wire never shrinks.
2. A step that fails to balance is flagged, and is never reported as safe.
3. Clearance is checked at every ground point that I supplied, and a step is never safe while one
   of them is too close.
4. Each continuous violation is reported once, with its first and last tick.
5. The loads that I'm given are a true balance: the pylons carry all of the weight and wind, and
   each wire reaches from one insulator to the next.
6. Ice never grows in a thaw, and never melts in a frost.
7. Input that makes no sense is refused with a reason, and changes nothing.
8. Ice loads the wire in the weather of the hour in which it's lost, unless that step is unbalanced.

## Other rules
- A tick is one accepted step, counted from 0. Its report is of the end of that hour.
- Clearance is vertical, from the underside of the wire or its ice, over ground that's level across
  the line. Exactly the required clearance is enough. The ground doesn't hold the wire up, so a
  clearance may be negative.
- A line may have no ground points. One that's beyond the end pylons is refused.
- The first and last pylons have to be anchors. An anchor is never counted as lifted.
- A hinged insulator is lifted when the wires bear down on it with 1 N or less.
- Rain freezes at or below 0 °C. Above that, ice melts and holds its wire at 0 °C.
- The share that has melted is measured from the thickest that the ice has been since the span was
  last bare. For ice that the survey gave, that starts as the given thickness.
- Wind has a drag coefficient of 1, in sea-level air at the hour's temperature.
- A span that would break at its strung tension, or stretch without end, is refused. One that was
  strung above its elastic limit starts with the stretch that this caused.
- After a wire breaks, the numbers go on as if it had held. A new line starts unbroken.
