# Notes

## Open questions
None.

## Rules that must always hold
1. When I'm told that a station is reachable, the angles I'm given put the tool on it, and both are
   within my joint limits.
2. Neither the base nor any pose I'm given touches an obstacle.
3. A station is never called unreachable when the elbow, bent one way or the other, would do.
4. If any mount reaches every station, and can run my route in any poses if I give one, I get such a
   mount, and no other has a wider joint margin.
5. Every bolt lands exactly on a hole that my table has.
6. The drawing is true: it's at the scale it states, its dimensions are the bolts' own, and the
   area it shades is the area that the tool can reach.
7. Run between the printed angles, a move that's called clear never passes a limit or touches an
   obstacle, however thin.
8. The gripper is drawn at its true size, on the tool point.
9. No clearance that I'm given is more than the gripper's true gap.
10. On the printed sheet, no tag or arm hides an obstacle's outline, a gripper's circle or a station's
    mark.

## Other rules
- A margin is the fewest degrees from either joint to a limit. Distance from obstacles plays no
  part, and a station may be at full stretch.
- No hole is drilled, and bolts have no tolerance.
- A joint exactly at its limit is within it. A gap is measured to the nearest 0.0001 mm, and one of
  under 0.001 mm is a touch.
- The base can't cover a station. It may overhang the table's edge, and the arm may swing past it.
  Stations and obstacles may be off the table.
- Each bolt counts as part of the base, even where it sticks out of the plate. It's as wide as its
  hole, so the plate has to include any room that its head needs.
- The links pass over the base and over each other, so only the joint limits keep them apart.
- The base may stand at a slant, such as 36.87°, if its bolts meet holes exactly that way.
- Between mounts with equal margins, the one with the larger sum of both joints' margins over all
  stations wins. Between elbows with equal margins, the right one does.
- "Elbow right" is as seen from the shoulder toward the tool, which is a counterclockwise bend.
- Off a route, a joint with more than a turn of travel uses the turn that's farthest from its limits.
  Limits may be up to 100 turns from 0.
- Angles are decided to a millionth of a degree and printed to a thousandth. A pose is never
  rounded across a limit or into an obstacle, and keeps all six places if it has to. The printed
  angles may leave the tool up to 0.04 mm off its station for each metre of reach.
- Margins and clearances are those of the pose before it's rounded, and are rounded down.
- Columns and rows are counted from 1, starting at `first_hole`.
- A field that the program doesn't know is refused, and so is a drawing that would overwrite the
  cell.
- If the tool itself would touch an obstacle at a station, that's the reason given, since no mount
  can cure it. Any other reason is about the mount that's shown.
- A cell with no mount still gets a drawing, which replaces the earlier one. A cell that's refused
  leaves the earlier one alone.
- The sheet grows longer than A3 if its tables need the room.
- On the drawing, long names are shortened, more than eight stations are only numbered, and a label
  with no free place is left out. Grid holes under 1 mm apart on paper aren't drawn.
- A tag keeps off obstacles' outlines and grippers' circles if it has another free place, which is
  looked for every 2 mm and 15°, from 6 to 42 mm away on paper. If it has none, the name is kept, and
  the line is drawn over it. An obstacle's outline shows inside another obstacle too.
- Where an outline or another pose's circle crosses a station's mark or the shoulder's axis, the mark
  and the lines on it each show at half strength.

With a gripper:
- It's part of the arm wherever a touch matters: at stations, on moves and in the shaded area. A
  refusal says "the arm would touch", whichever part it is.
- `"gripper": null` means that there's none.
- It passes over the base, the links and other stations.
- One that's no wider than the forearm is drawn, but changes no figure.
- At a station, a link's gap is taken to the nearest 0.001 mm before it's rounded down. The gap of a
  gripper that's wider than the forearm is only rounded down, so 29.9996 mm is written as 29.9 mm.
  That's its gap on the station itself, and not at the printed angles.
- It's drawn on every pose, including the one where a blocked move ends, and the scale leaves room
  for it. The legend lists it even if no arm is drawn.
- A circle that's no bigger than its station's mark is drawn on the mark.

With a route:
- Travel is required only along the route. Stations off it must still be reached, in their usual
  pose. If no mount reaches every station, the route plays no part.
- A stop has to match exactly one station's name, letter for letter. A tuck has to be within the
  elbow's limits with at least one sign, and neither joint may have over 720° of travel.
- A move is direct if that's clear, or else by +tuck, or else by -tuck, or else it's blocked. Angles
  never wrap, and nor does the tuck: -140° isn't tried as 220°.
- Each stop has its own pose, with either elbow and in any turn. The choice goes by the fewest
  blocked moves, the widest margin, the fewest tucked moves and then the largest sum of margins.
  Margins are over the station table's rows, so a second visit counts again, and a tuck doesn't.
- If a mount's poses still tie, the right elbow at the earliest stop wins. If the elbows are all the
  same, the higher shoulder angle, and then elbow angle, at the earliest stop does.
- Moves are decided before the angles are rounded. If rounding would change how any move is made,
  every stop keeps all six places.
- A move's clearance is its least gap between the printed angles. It may be measured up to 0.01 mm
  short, never long, so a gap of exactly 20 mm is written as 19.9 mm.
- A blocked move is blamed on the first obstacle that its direct move meets, or the one that's listed
  first if it meets two at once.
- On the sheet, a blocked move's clearance reads "blocked", a pose that's used twice is drawn once,
  and a move that stays in one pose has no path.
- A blocked move that repeats between the same poses is drawn once, but listed every time. Blocked
  arms are never more than half red, and the stations' marks and the shoulder's axis go over them.
