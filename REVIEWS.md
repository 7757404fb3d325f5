# Reviews

## 2027-01-08, at 715cdf8
Three bugs, all on the sheet, where one part hides another. I found no wrong mount, pose or move, and
no crash.

### What I tried
- About 600 generated cells against a model of my own, with grippers, routes, tucks, 0.001 mm specks,
  slanted mounts and two-turn joints. The counts, verdicts, margins, poses, tucks and clearances agreed.
- 200 cells with no gripper against the build before grippers. Reports and sheets were identical.
- Bad grippers, repeated fields, a byte order mark, files cut short or doubled, and names with markup,
  control characters or Japanese. Also links to the cell, pipes, a missing folder and a full disk.
- Routes of 30 stops, obstacles 100 m across, and a 100 m table with four million holes (50 s).
- Sheets rendered in Chromium, which is how all three bugs were seen.

### Bugs
**1. Other poses wipe out a gripper's circle.**
- Input: examples/gearbox.json with `"gripper": {"diameter": 120}`. Add a station at (660, 560), and
  after it a tray of 24, at x 400 to 475 and y 250 to 375 in steps of 25, a column at a time.
- Right: station 5 has a whole circle. The ticket says "as a whole circle, to scale", and the owner
  wants it in place of the one that she draws by hand to measure from.
- Seen: exit 0, and only about a quarter of that circle shows, at its upper right. The rest is lost
  under the tray's arms.

**2. A blocked move that's repeated turns solid red, and hides a station.**
- Input: examples/gearbox_route.json with the same gripper, no `tuck`, and its four stops listed seven
  times over. Add a station at (530, 640).
- Right: each of the two blocked poses is drawn once, and station 5 shows through them. NOTES.md says
  "a pose that's used twice is drawn once", and the ticket that the station's mark still shows.
- Seen: each is drawn seven times. Station 5's mark, the shoulder's axis and part of that station's
  circle are lost in solid red, so its name points at nothing.

**3. A small gripper can't be seen at all.**
- Input: examples/gearbox.json with `"gripper": {"diameter": 15}`, such as a suction cup.
- Right: a 2.5 mm circle on each pose, at 1:6. README.md says that the sheet draws it on each pose, and
  NOTES.md that one that's no wider than the forearm is drawn too.
- Seen: the legend lists "Gripper", but no pose shows one. Each circle is in the SVG, wholly behind its
  station's mark. A 20 mm gripper does show.

### For the owner to decide
1. **Should five seconds for 30 stops hold with a detailed outline?** Take the route example with a
   120 mm gripper and its stops repeated to 30, and give the camera post as a polygon of 360 corners, as
   CAD might. It takes 8 s on four cores, or 22 s with both joints at ±360°. With those joints and 30
   different stations it took 56 s, against 1.2 s with the post as a circle.
2. **Should the sheet's table of moves give stations' numbers?** Name the route example's stations
   第三ライン減速機組立ステーションA to D. Every From and To is shortened to "第三ライン減速機組立ステ…", so only
   the rows' order says which move needs a tuck. The printed report has the whole names.
3. **Is "no clearance is more than the gripper's true gap" meant to the micrometre?** NOTES.md names
   two exceptions, and both happen. With a 120 mm gripper, the example's press nest reads 30.0 mm, and
   the gap at the printed angles is 29.998 mm. With a 56 mm one and a 20.001 mm post at (1110, 172),
   the outfeed reads 30.0 mm for a gap of 29.9995 mm.
4. **Should the report warn of what it leaves out?** Both of these are as the route's ticket settled.
   - With no route, a 20 mm post at (700, 600) leaves the example's mount as it was, though the arm
     can't swing past it. The sheet's footnote says that moves aren't checked, but the report doesn't.
   - With `"tuck": 145`, three moves take the elbow right to its limit, under a heading that gives a
     margin of 38.602° at the stations.

## 2027-01-08, a second review, at 175342c
Four more bugs: three on the sheet, and one of speed. I found no wrong mount, pose or move, and no
crash. The code hasn't changed since the review above, so its three bugs still stand.

### What I tried
- 1,500 generated cells on round coordinates, to make ties and exact grazes. They had links of no
  width, flat boxes, outlines that cross themselves, one-sided limits and routes of up to nine stops.
  In the 1,122 that got a mount, each pose and its clearance agreed with a model of my own, and no
  sampled move came nearer than its stated clearance.
- Each of those cells turned, mirrored, moved 120 m, and reordered with its obstacles doubled and its
  route reversed. No verdict, count or margin changed.
- About 50 odd values: exponents, quoted and full-width numbers, nulls, extra fields inside points and
  obstacles, and characters that XML forbids. Also eight runs at once that save through one link.
- Routes of 192 and 768 stops on a 25 mm grid (2 s and 6 s), and detailed outlines with no route.
- Sheets with no gripper, rendered in Chromium: thin and nested obstacles, other bolt patterns, cells
  with no mount, and a gap in the reach that's thinner than the sampling.

### Bugs
**1. A station's name hides a whole obstacle.**
- Input: examples/gearbox.json with one more obstacle, a box named "Backstop" from (725, 895) to
  (805, 905).
- Right: the backstop shows. SPEC.md asks for the arm among its fixtures, and this one sets the cell's
  least clearance, 17.0 mm at Inspection.
- Seen: exit 0, and the tag "2 Inspection" covers all of it, leaving a faint tint behind the letters.
  The name "Backstop" points at that tag.

**2. Detailed outlines take minutes to draw, even if they're out of reach.**
- Input: examples/gearbox.json with six drums, 200 mm across, at y 1300 and x 100 to 1300 in steps of
  240. Give each as a polygon of 360 corners, as CAD might. Use README.md's `--detail 1000`.
- Right: seconds. Every drum is 800 mm or more from the chosen shoulder, and the arm reaches 600. With
  the drums as circles it takes 2.5 s, and the report and the shaded areas are identical.
- Seen: 137 s on four cores, with nothing printed meanwhile. At the usual detail it's 19 s, against
  0.2 s. Unlike the first review's question 1, this needs no route.

**3. An obstacle inside another vanishes if it's listed first.**
- Input: examples/gearbox.json with a 60 mm circle named "Ram" at (1100, 760), first in `obstacles`.
- Right: its outline shows on the press, as it does when it's listed last. It's the same cell.
- Seen: no circle, and the name "Ram" points at nothing. No figure is affected.

**4. The bolt pattern's lettering can be unreadable.**
- Input: examples/gearbox.json with a 25 mm pitch, 53 columns, 37 rows and 8 mm holes. Give it a plate
  from (-60, -60) to (60, 60), with bolts at (25, 0), (0, 25), (-25, 0) and (0, -25).
- Right: the arrow's "0°" can be read, since this base fits the same holes at four headings.
- Seen: it's black on the black of bolt B1, so the arrow seems only to point at that bolt. The sheet's
  top line still gives the heading.
- Also: with a plate out to ±200 and 16 bolts, at each x and y of ±150 and ±175, the bolts' names are
  printed over each other, such as B12 and B16.

### For the owner to decide
NOTES.md allows each of these.
1. **Should a near miss get a warning?** In the example, a 20 mm post at (597, 620) gives a mount with
   0.4 mm to spare at the feeder, which only the table shows. A box from (650, 250) to (750, 274.999)
   leaves the plate 0.001 mm from it, and no figure shows that: the least clearance reads 37.5 mm.
2. **Should long tables go on a second sheet?** With the route example's stops repeated to seven, the
   sheet is 420 by 307 mm, and with 30 it's 420 by 546. Neither fits A3 at the 100% that its scale
   needs, and the report doesn't say so. That matters to someone who measures the printout.
3. **Should a sheet with no mount say which number is which station?** Take the route example with no
   `tuck`, and add five stations at y 220 and x 500 to 660 in steps of 40. The plan has only numbers,
   the table of moves only names, and there's no table of stations. Only the blocked move has both.
4. **May the shoulder itself be off the table?** Give the example no obstacles, one station at
   (700, -650), a plate from (-225, -75) to (75, 75), and bolts at x -200 and -100, y ±50. It says to
   mount the shoulder at y -50, with 125 mm of the plate's 300 past the edge, and gives no warning.
