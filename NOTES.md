# Notes

## Open questions about the spec
- **Is a violation one ground point, or a stretch of ground?** Here it's one point, continuous in
  time. Two neighboring points that are both too close give two violations.
- **Does a step that fails to balance break a violation in two?** Here it doesn't. Nothing is known
  about that hour, so it neither starts nor ends one, and it counts as part of one that's under way.
- **Does "safe" mean more than clearance?** Here it does. A wire that has been pulled to its
  breaking strength, or that lifts an insulator, isn't safe however high it hangs.
- **What makes ice drop?** Here a span sheds all of it once a share that the caller chooses has
  melted, or in any hour that the caller names the span.
- **Can the row turn a corner?** Here it's straight, so a position is one distance along the line.

## Rules that must always hold
1. Permanent stretch in a wire never shrinks.
2. A step that fails to balance is flagged, and is never reported as safe.
3. Clearance is checked at every ground point that I supplied, and a step is never safe while one
   of them is too close.
4. Each continuous violation is reported once, with its first and last tick.
5. The loads that I'm given are a true balance: the pylons carry all of the weight and wind, and
   each wire reaches from one insulator to the next.
6. Ice never grows in a thaw, and never melts in a frost.
7. Input that makes no sense is refused with a reason, and changes nothing.
