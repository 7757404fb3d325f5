// Chooses a pose for each stop of a route, on one mount.
import ./arm { Arm, Pose }
import ./moves { Site, Way }
import ./units { Degrees }

pub data Merit { blocked: Size, least_margin: Degrees, tucked: Size, total_margin: Degrees }

// A higher rank is better.
pub type Rank = (Int, Int, Int, Int)

pub fn Merit.rank(self) -> Rank {
  (-@blocked, @least_margin.units, -@tucked, @total_margin.units)
}

// No joint's limits leave a margin that's wider than this.
const widest_margin: Degrees = 36_000

// The merit of poses that the arm needn't move between.
pub fn Merit.standing(arm: Arm, poses: [Pose]) -> Merit {
  var merit = Merit { blocked: 0, least_margin: widest_margin, tucked: 0, total_margin: 0 }
  for pose in poses { merit = merit.with_stop(arm, pose, :direct) }
  merit
}

// Counts one more stop, and the move that leaves it.
fn Merit.with_stop(self, arm: Arm, pose: Pose, way: Way) -> Merit {
  Merit {
    blocked: @blocked + Int(way is :blocked),
    least_margin: min(@least_margin, arm.margin(pose)),
    tucked: @tucked + Int(way is :tucked(_)),
    total_margin: @total_margin + arm.shoulder.margin(pose.shoulder) + arm.elbow.margin(pose.elbow),
  }
}

// A pose for each stop, from some stop to the last.
pub data Tour { poses: List<Pose>, merit: Merit }

// The right elbow wins at the earliest stop where they differ, and after that the higher angles.
fn wins_tie(poses: [Pose], others: [Pose]) -> Bool {
  for at, pose in poses {
    if pose.bend != others[at].bend { return pose.bend is :right }
  }

  for at, pose in poses {
    other = others[at]
    if pose != other {
      return (pose.shoulder, pose.elbow) > (other.shoulder, other.elbow)
    }
  }

  false
}

// The moves that have been worked out. Each is asked for many times.
type Known = Map<(Pose, Pose), Way>

fn look_up(edit known: Known, site: Site, from: Pose, to: Pose) -> Way {
  if known.get((from, to)) is some(way) { return way }
  way = site.way(from, to)
  known[(from, to)] = way
  way
}

// The best tour that starts in this pose and goes on as one of `rests`. After its last stop, it
// moves to `end`, if there's one.
fn best_from(edit known: Known, site: Site, pose: Pose, rests: [Tour], end: Pose?) -> Tour {
  var best: (Int, Merit)? = none
  for at, rest in rests {
    var merit = rest.merit.with_stop(site.arm, pose, :direct)

    // Working out a move is slow, so that's skipped if even a direct one would lose.
    if best is some((_, to_beat)) and merit.rank() < to_beat.rank() { continue }
    if (rest.poses.first() else end) is some(next) {
      merit = rest.merit.with_stop(site.arm, pose, look_up(edit known, site, pose, next))
    }

    if best is some((leader, to_beat)) {
      if merit.rank() < to_beat.rank() { continue }
      if merit == to_beat and not wins_tie(rest.poses, rests[leader].poses) { continue }
    }

    best = (at, merit)
  }

  (at, merit) = best else panic("every stop has a pose")
  Tour { poses: [pose] + rests[at].poses, merit }
}

// Works back from the last stop, and keeps the best tour from each pose of the stop that it's at.
fn search_from(
  edit known: Known,
  site: Site,
  first: Pose,
  later: [List<Pose>],
  repeat: Bool,
  start: Merit,
) -> Tour {
  end: Pose? = if repeat { first } else { none }
  var rests: List<Tour> = [Tour { poses: [], merit: start }]
  for poses in reverse later {
    var longer = List<Tour>()
    for pose in poses { longer.push(best_from(edit known, site, pose, rests, end)) }

    // With the widest margins first, `best_from` can skip the most.
    longer.sort_by(
      tour => (
        tour.merit.blocked,
        -tour.merit.least_margin,
        tour.merit.tucked,
        -tour.merit.total_margin,
      )
    )
    rests = longer
  }

  best_from(edit known, site, first, rests, end)
}

fn search(
  edit known: Known,
  site: Site,
  choices: [List<Pose>],
  repeat: Bool,
  start: Merit,
) -> Tour {
  var best = search_from(edit known, site, choices[0][0], choices[1..], repeat, start)
  for at in 1..choices[0].size {
    tour = search_from(edit known, site, choices[0][at], choices[1..], repeat, start)
    if tour.merit.rank() > best.merit.rank()
        or (tour.merit == best.merit and wins_tie(tour.poses, best.poses)) {
      best = tour
    }
  }

  best
}

// `choices` has each stop's poses, and `start` has the margins of the stations that aren't stops.
pub fn best_tour(site: Site, choices: [List<Pose>], repeat: Bool, start: Merit) -> Tour {
  // The first search may take on tucks to keep a margin that an earlier stop then loses anyway. So
  // it only settles the margin, and the second gives no credit for a wider one.
  var known = Known()
  least_margin = search(edit known, site, choices, repeat, start).merit.least_margin
  search(edit known, site, choices, repeat, Merit { ..start, least_margin })
}
