# Notes

## Open questions
- **Must the arm be able to travel between stations?** The spec asks only that some pose reaches
  each one, so only poses are tested, and the chosen mount may be useless. Add a 20 mm post at
  (700, 600) to the example, and the same mount is chosen, though the upper arm can't get past the
  post from Feeder to any other station. The alternative is to require a path as well.
- **What is a mount's joint margin?** It's taken to be the fewest degrees that either joint has
  left before a limit, at any station, with the better elbow at each. Distance from obstacles plays
  no part, so the chosen mount may clear one by 0.001 mm. The alternative is a least clearance,
  which for now takes wider links and a larger plate.
- **May a station be at full stretch?** A straight elbow is usually the farthest from its limits, so
  the widest margin favors it. With one station, at (1000, 500), the example's 600 mm arm is put
  exactly 600 mm away, and couldn't reach a part that's a hair farther. The alternative is to count
  a straight elbow as a limit.
- **When no mount works, should each station be tried by itself?** The reasons are about the mount
  that's shown, so a station that's walled in on all sides may just be called "too far". The
  alternative is to say whether any mount reaches it.
- **Is anything to be drilled?** The spec speaks of drilling, but wants the bolts on existing holes.
  No new hole is ever proposed. Nor is there any tolerance, so a 100 mm square of bolts that's given
  as a diamond, at ±70.711, doesn't fit a 50 mm grid.

## Rules that must always hold
1. When I'm told that a station is reachable, the angles I'm given put the tool on it, and both are
   within my joint limits.
2. Neither the base nor any pose I'm given touches an obstacle.
3. A station is never called unreachable when the elbow, bent one way or the other, would do.
4. If any mount reaches every station, I get one, and no other has a wider joint margin.
5. Every bolt lands exactly on a hole that my table has.
6. The drawing is true: it's at the scale it states, its dimensions are the bolts' own, and the
   area it shades is the area that the tool can reach.

## Other rules
- A joint exactly at its limit is within it. A gap is measured to the nearest 0.0001 mm, and one of
  under 0.001 mm is a touch.
- The base can't cover a station. It may overhang the table's edge, and the arm may swing past it.
  Stations and obstacles may be off the table.
- Each bolt counts as part of the base, even where it sticks out of the plate. It's as wide as its
  hole, so the plate has to include any room that its head needs.
- The links pass over the base and over each other, so only the joint limits keep them apart.
- The base may stand at a slant, such as 36.87°, if its bolts meet holes exactly that way.
- Between mounts with equal margins, the one with the larger sum of both joints' margins over all
  stations wins. Between elbows with equal margins, the right one does.
- "Elbow right" is as seen from the shoulder toward the tool, which is a counterclockwise bend.
- A joint with more than a turn of travel uses the turn that's farthest from its limits. Limits may
  be up to 100 turns from 0.
- Angles are decided to a millionth of a degree and printed to a thousandth. A pose is never
  rounded across a limit or into an obstacle, and keeps all six places if it has to. The printed
  angles may leave the tool up to 0.04 mm off its station for each metre of reach.
- Margins and clearances are those of the pose before it's rounded, and are rounded down.
- Columns and rows are counted from 1, starting at `first_hole`.
- A field that the program doesn't know is refused, and so is a drawing that would overwrite the
  cell.
- If the tool itself would touch an obstacle at a station, that's the reason given, since no mount
  can cure it. Any other reason is about the mount that's shown.
- A cell with no mount still gets a drawing, which replaces the earlier one. A cell that's refused
  leaves the earlier one alone.
- The sheet grows longer than A3 if its tables need the room.
- On the drawing, long names are shortened, more than eight stations are only numbered, and a label
  with no free place is left out. Grid holes under 1 mm apart on paper aren't drawn.
