# Notes

## Open questions about the spec
- What makes a route legal? Decided: a plow keeps to its side, obeys one-way streets, and turns
  round only at a dead end or a depot.
- May two plows head for one lane? Decided: no. A lane that another plow is heading for or plowing
  is passed over, so the second plow may take a lane of lower priority.
- Does a plow clear the lanes that it crosses on the way? Decided: no. It lowers the blade only on
  the lane that it chose.

## Rules that must always hold
1. A plow heads for the highest-priority uncleared lane in its district that it can legally reach.
2. A pass clears only the lane traveled, and a raised blade clears nothing.
3. Total distance is exactly the plowing distance plus the travel with the blade raised.
4. No plow leaves the streets, jumps, or drives the wrong way.
5. No plow plows without salt, and salt comes only from a depot.
6. Snow never goes away by itself: it's plowed, or packed into ice that only salt melts.
7. The report says that a home can reach a main road exactly when a car could drive there.
