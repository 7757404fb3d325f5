# Notes

## Open questions
- **Must the arm be able to travel between stations?** The spec asks only that some pose reaches
  each one, so only poses are tested. An obstacle may still block the way from one to the next.
- **What is a mount's joint margin?** It's taken to be the fewest degrees that either joint has
  left before a limit, at any station, with the better elbow at each. Distance from obstacles plays
  no part, so the chosen mount may clear one narrowly.
- **Is anything to be drilled?** The spec speaks of drilling, but wants the bolts on existing holes.
  No new hole is ever proposed.

## Rules that must always hold
1. When I'm told that a station is reachable, the angles I'm given put the tool on it, and both are
   within my joint limits.
2. Neither the base nor any pose I'm given touches an obstacle.
3. A station is never called unreachable when the elbow, bent one way or the other, would do.
4. If any mount reaches every station, I get one, and no other has a wider joint margin.
5. Every bolt lands exactly on a hole that my table has.
6. The drawing is true: it's at the scale it states, its dimensions are the bolts' own, and the
   area it shades is the area that the tool can reach.
