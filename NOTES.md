# Notes

## Open questions
None.

## Rules that must always hold
1. When I'm told that a station is reachable, the angles I'm given put the tool on it, and both are
   within my joint limits.
2. Neither the base nor any pose I'm given touches an obstacle. Run between the printed angles, a
   move that's called clear touches none either, however thin, and never passes a limit.
3. A station is never called unreachable when the elbow, bent one way or the other, would do.
4. If any mount reaches every station, and can run my route in any poses if I give one, I get such a
   mount, and no other has a wider joint margin.
5. Every bolt lands exactly on a hole that my table has.
6. The drawing is true: it's at the scale it states, its dimensions are the bolts' own, the area it
   shades is the area that the tool can reach, and the gripper is at its true size on the tool point.
7. No clearance that I'm given is more than the gripper's true gap.
8. On the printed sheet, no tag or arm hides an obstacle's outline, a gripper's circle or a station's
   mark.

## Other rules
These are the ones that neither SPEC.md nor README.md gives.

The base and the arm:
- A joint exactly at its limit is within it. Limits may be up to 100 turns from 0.
- A gap is measured to the nearest 0.0001 mm, and one of under 0.001 mm is a touch.
- The base may overhang the table's edge, and the arm may swing past it. Stations and obstacles may
  be off the table.
- Each bolt counts as part of the base, even where it sticks out of the plate. It's as wide as its
  hole, so the plate has to include any room that its head needs.
- The base may stand at a slant, such as 36.87°, if its bolts meet holes exactly that way.
- The links and the gripper pass over the base, the stations and each other, so only the joint limits
  keep the links apart.
- A gripper that's no wider than the forearm is drawn, but changes no figure.

Choosing a mount and its poses:
- Distance from obstacles plays no part in a margin, and a station may be at full stretch.
- A sum of margins has both joints' margins for each row of the station table, so a second visit
  counts again. A tuck counts toward neither that sum nor the margin.
- Off a route, a joint with more than a turn of travel uses the turn that's farthest from its limits.
- If no mount reaches every station, the route plays no part.
- A tuck doesn't wrap: -140° isn't tried as 220°.
- If a mount's poses for a route tie in every way, the right elbow at the earliest stop wins. If the
  elbows are all the same, the higher shoulder angle, and then elbow angle, at the earliest stop does.

Reading and saving:
- A field that the program doesn't know is refused, and so is a drawing that would overwrite the
  cell. `"gripper": null` means that there's none.
- A stop has to match exactly one station's name, letter for letter. A tuck has to be within the
  elbow's limits with at least one sign.
- A cell with no mount still gets a drawing, which replaces the earlier one. A cell that's refused
  leaves the earlier one alone.

The report:
- Columns and rows are counted from 1, starting at `first_hole`.
- "Elbow right" is as seen from the shoulder toward the tool, which is a counterclockwise bend.
- Angles are decided to a millionth of a degree and printed to a thousandth. A pose that can't be
  rounded safely keeps up to six places, and if rounding would change how any move is made, every
  stop keeps all six. The printed angles may leave the tool up to 0.04 mm off its station for each
  metre of reach.
- A station's margin and clearance are those of the pose before it's rounded, and are rounded down.
  A link's gap is first taken to the nearest 0.001 mm. The gap of a gripper that's wider than the
  forearm is measured on the station itself and only rounded down, so 29.9996 mm reads 29.9 mm.
- A move's clearance is its least gap between the printed angles. It may be measured up to 0.01 mm
  short, never long, so a gap of exactly 20 mm reads 19.9 mm.
- If the tool itself would touch an obstacle at a station, that's the reason given, since no mount
  can cure it. Any other reason is about the mount that's shown. A refusal says "the arm would
  touch", even if it's the gripper.
- A blocked move that meets two obstacles at once is blamed on the one that's listed first.

The sheet:
- Long names are shortened, more than eight stations are only numbered, and a label with no free
  place is left out. Grid holes under 1 mm apart on paper aren't drawn.
- A tag keeps off obstacles' outlines and grippers' circles if it has another free place, which is
  looked for every 2 mm and 15°, from 6 to 42 mm away on paper. If it has none, the name is kept, and
  the line is drawn over it. An obstacle's outline shows inside another obstacle too.
- Where an outline or another pose's circle crosses a station's mark or the shoulder's axis, the mark
  and the lines on it each show at half strength. A gripper's circle that's no bigger than its own
  station's mark is drawn on the mark.
- The gripper is also drawn on the pose where a blocked move ends, and the scale leaves room for it.
  The legend lists it even if no arm is drawn.
- A pose that's used twice is drawn once, and a move that stays in one pose has no path. A blocked
  move that repeats between the same poses is drawn once too, but is listed every time, with
  "blocked" as its clearance.
- Blocked arms are never more than half red, and the shoulder's axis goes over them.
