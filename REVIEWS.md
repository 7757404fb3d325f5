# Reviews

## 2027-01-08, at 715cdf8
Three bugs, all on the sheet, where one part hides another. I found no wrong mount, pose or move, and
no crash.

### What I tried
- About 600 generated cells against a model of my own, with grippers, routes, tucks, 0.001 mm specks,
  slanted mounts and two-turn joints. The counts, verdicts, margins, poses, tucks and clearances agreed.
- 200 cells with no gripper against the build before grippers. Reports and sheets were identical.
- Bad grippers, repeated fields, a byte order mark, files cut short or doubled, and names with markup,
  control characters or Japanese. Also links to the cell, pipes, a missing folder and a full disk.
- Routes of 30 stops, obstacles 100 m across, and a 100 m table with four million holes (50 s).
- Sheets rendered in Chromium, which is how all three bugs were seen.

### Bugs
**1. Other poses wipe out a gripper's circle.**
- Input: examples/gearbox.json with `"gripper": {"diameter": 120}`. Add a station at (660, 560), and
  after it a tray of 24, at x 400 to 475 and y 250 to 375 in steps of 25, a column at a time.
- Right: station 5 has a whole circle. The ticket says "as a whole circle, to scale", and the owner
  wants it in place of the one that she draws by hand to measure from.
- Seen: exit 0, and only about a quarter of that circle shows, at its upper right. The rest is lost
  under the tray's arms.

**2. A blocked move that's repeated turns solid red, and hides a station.**
- Input: examples/gearbox_route.json with the same gripper, no `tuck`, and its four stops listed seven
  times over. Add a station at (530, 640).
- Right: each of the two blocked poses is drawn once, and station 5 shows through them. NOTES.md says
  "a pose that's used twice is drawn once", and the ticket that the station's mark still shows.
- Seen: each is drawn seven times. Station 5's mark, the shoulder's axis and part of that station's
  circle are lost in solid red, so its name points at nothing.

**3. A small gripper can't be seen at all.**
- Input: examples/gearbox.json with `"gripper": {"diameter": 15}`, such as a suction cup.
- Right: a 2.5 mm circle on each pose, at 1:6. README.md says that the sheet draws it on each pose, and
  NOTES.md that one that's no wider than the forearm is drawn too.
- Seen: the legend lists "Gripper", but no pose shows one. Each circle is in the SVG, wholly behind its
  station's mark. A 20 mm gripper does show.

### For the owner to decide
1. **Should five seconds for 30 stops hold with a detailed outline?** Take the route example with a
   120 mm gripper and its stops repeated to 30, and give the camera post as a polygon of 360 corners, as
   CAD might. It takes 8 s on four cores, or 22 s with both joints at ±360°. With those joints and 30
   different stations it took 56 s, against 1.2 s with the post as a circle.
2. **Should the sheet's table of moves give stations' numbers?** Name the route example's stations
   第三ライン減速機組立ステーションA to D. Every From and To is shortened to "第三ライン減速機組立ステ…", so only
   the rows' order says which move needs a tuck. The printed report has the whole names.
3. **Is "no clearance is more than the gripper's true gap" meant to the micrometre?** NOTES.md names
   two exceptions, and both happen. With a 120 mm gripper, the example's press nest reads 30.0 mm, and
   the gap at the printed angles is 29.998 mm. With a 56 mm one and a 20.001 mm post at (1110, 172),
   the outfeed reads 30.0 mm for a gap of 29.9995 mm.
4. **Should the report warn of what it leaves out?** Both of these are as the route's ticket settled.
   - With no route, a 20 mm post at (700, 600) leaves the example's mount as it was, though the arm
     can't swing past it. The sheet's footnote says that moves aren't checked, but the report doesn't.
   - With `"tuck": 145`, three moves take the elbow right to its limit, under a heading that gives a
     margin of 38.602° at the stations.
