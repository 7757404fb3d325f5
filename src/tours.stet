// Chooses a pose for each stop of a route, on one mount.
part proofs/tours

import ./arm { Arm, Pose }
import ./moves { Site, Way }
import ./units { Degrees }

pub data Merit { blocked: Size, least_margin: Degrees, tucked: Size, total_margin: Degrees }

// A merit in a form that can be compared. A higher rank is better, so the counts are negated. The
// margins are in millionths of a degree.
pub type Rank = (Int, Int, Int, Int)

pub fn Merit.rank(self) -> Rank {
  (-@blocked, @least_margin.units, -@tucked, @total_margin.units)
}

// The proofs read a rank's parts by these names.
pub spec fn blocked_of(rank: Rank) -> Int { -rank.0 }
pub spec fn least_margin_of(rank: Rank) -> Int { rank.1 }
spec fn tucked_of(rank: Rank) -> Int { -rank.2 }
spec fn total_margin_of(rank: Rank) -> Int { rank.3 }

spec fn rank_from(blocked: Int, least_margin: Int, tucked: Int, total_margin: Int) -> Rank {
  (-blocked, least_margin, -tucked, total_margin)
}

// No joint's limits leave a margin that's wider than this.
pub const widest_margin: Degrees = 36_000

// The merit of poses that the arm needn't move between.
pub fn Merit.standing(arm: Arm, poses: [Pose]) -> Merit {
  claim result.blocked == 0 and result.tucked == 0
  claim every margin: Degrees {
    (result.least_margin >= margin)
      == (margin <= widest_margin and every pose in poses { arm.keeps(pose, margin) })
  }

  var merit = Merit { blocked: 0, least_margin: widest_margin, tucked: 0, total_margin: 0 }
  for pose in poses { merit = merit.with_stop(arm, pose, :direct) }
  merit
}

// Counts one more stop, and the move that leaves it.
fn Merit.with_stop(self, arm: Arm, pose: Pose, way: Way) -> Merit {
  claim result.rank() == rank_with(arm, @rank(), pose, way)

  Merit {
    blocked: @blocked + Int(way is :blocked),
    least_margin: min(@least_margin, arm.margin(pose)),
    tucked: @tucked + Int(way is :tucked(_)),
    total_margin: @total_margin + arm.shoulder.margin(pose.shoulder) + arm.elbow.margin(pose.elbow),
  }
}

// A pose for each stop, from some stop to the last.
pub data Tour { poses: List<Pose>, merit: Merit }

// The right elbow wins at the earliest stop where they differ, and after that the higher angles.
fn wins_tie(poses: [Pose], others: [Pose]) -> Bool {
  for at, pose in poses {
    if pose.bend != others[at].bend { return pose.bend is :right }
  }

  for at, pose in poses {
    other = others[at]
    if pose != other {
      return (pose.shoulder, pose.elbow) > (other.shoulder, other.elbow)
    }
  }

  false
}

// The moves that have been worked out. Each is asked for many times.
type KnownWays = Map<(Pose, Pose), Way>

fn look_up(edit known: KnownWays, site: Site, from: Pose, to: Pose) -> Way {
  proved require agrees_with_site(known, site)

  claim agrees_with_site(known, site)
  claim result == site.way(from, to)

  if known.get((from, to)) is some(way) { return way }
  way = site.way(from, to)
  known[(from, to)] = way
  way
}

// The merit of starting in this pose and going on as `rest`. After its last stop, the arm moves to
// `end`, if there's one.
fn merit_from(edit known: KnownWays, site: Site, pose: Pose, rest: Tour, end: Pose?) -> Merit {
  proved require agrees_with_site(known, site)

  claim agrees_with_site(known, site)
  claim result.rank() == rank_before(site, pose, rest, end)

  var way = Way.direct
  if (rest.poses.first() else end) is some(next) { way = look_up(edit known, site, pose, next) }
  rest.merit.with_stop(site.arm, pose, way)
}

// The best tour that starts in this pose and goes on as one of `rests`.
fn best_from(edit known: KnownWays, site: Site, pose: Pose, rests: [Tour], end: Pose?) -> Tour {
  proved require agrees_with_site(known, site)

  claim agrees_with_site(known, site)
  claim is_best_from(site, result, pose, rests, end)

  var leader = 0, best = merit_from(edit known, site, pose, rests[0], end)
  for at in 1..rests.size {
    invariant 0 <= leader < at and best.rank() == rank_before(site, pose, rests[leader], end)
    invariant every done in 0..at { best.rank() >= rank_before(site, pose, rests[done], end) }

    // Working out a move is slow, so that's skipped if even a direct one would lose.
    rest = rests[at]
    if_direct = rest.merit.with_stop(site.arm, pose, :direct)
    if if_direct.rank() < best.rank() { continue }

    merit = merit_from(edit known, site, pose, rest, end)
    if merit.rank() > best.rank() or (merit == best and wins_tie(rest.poses, rests[leader].poses)) {
      leader = at
      best = merit
    }
  }

  Tour { poses: [pose] + rests[leader].poses, merit: best }
}

// The best tour from each pose of the first of these stops, given those from the second.
fn step_back(
  edit known: KnownWays,
  site: Site,
  choices: [List<Pose>],
  rests: [Tour],
  end: Pose?,
  start: Merit,
) -> List<Tour> {
  require choices.size > 0
  proved require agrees_with_site(known, site)
  proved require every rest in rests { is_ranked(site, choices[1..], rest, end, start.rank()) }
  proved require every other: [Pose] {
    if is_tour(choices[1..], other) { has_one_as_good(site, rests, other, end, start.rank()) }
  }

  claim agrees_with_site(known, site)
  claim every tour in result { is_ranked(site, choices, tour, end, start.rank()) }
  claim every other: [Pose] {
    if is_tour(choices, other) { has_one_as_good(site, result, other, end, start.rank()) }
  }

  var found = List<Tour>()
  for at, pose in choices[0] {
    invariant agrees_with_site(known, site) and found.size == at

    found.push(best_from(edit known, site, pose, rests, end))
  }

  prove every other: [Pose] {
    if is_tour(choices, other) { has_one_as_good(site, found, other, end, start.rank()) }
  } by {
    step_keeps_one_as_good(site, choices, found, other, rests, end, start.rank())
  }

  // With the best first, `best_from` can skip the most.
  found.sort_with((one, other) => one.merit.rank() > other.merit.rank())
  found
}

// Works back from the last stop. After that stop, the arm moves to `end`, if there's one.
fn search_to(
  edit known: KnownWays,
  site: Site,
  choices: [List<Pose>],
  end: Pose?,
  start: Merit,
) -> Tour {
  proved require agrees_with_site(known, site)

  claim agrees_with_site(known, site)
  claim is_ranked(site, choices, result, end, start.rank())
  claim every other: [Pose] {
    if is_tour(choices, other) {
      does_as_well(result.merit.rank(), rank_of(site, other, end, start.rank()), start.rank())
    }
  }

  var rests: List<Tour> = [Tour { poses: [], merit: start }]
  for at in reverse 0..choices.size {
    // However these stops could be toured, one of `rests` starts in the same pose and does as well.
    invariant every other: [Pose] {
      if is_tour(choices[at..], other) { has_one_as_good(site, rests, other, end, start.rank()) }
    }

    rests = step_back(edit known, site, choices[at..], rests, end, start)
  }

  best_of(rests)
}

fn best_of(found: [Tour]) -> Tour {
  claim found.has(result)
  claim every tour in found { result.merit.rank() >= tour.merit.rank() }

  var best = 0
  for at, tour in found {
    leader = found[best]
    if tour.merit.rank() > leader.merit.rank()
        or (tour.merit == leader.merit and wins_tie(tour.poses, leader.poses)) {
      best = at
    }
  }

  found[best]
}

fn search(
  edit known: KnownWays,
  site: Site,
  choices: [List<Pose>],
  repeat: Bool,
  start: Merit,
) -> Tour {
  require choices.size > 0
  proved require agrees_with_site(known, site)

  claim agrees_with_site(known, site)
  claim is_ranked(site, choices, result, end_of(result.poses, repeat), start.rank())
  claim every other: [Pose] {
    if is_tour(choices, other) {
      does_as_well(
        result.merit.rank(),
        rank_of(site, other, end_of(other, repeat), start.rank()),
        start.rank(),
      )
    }
  }

  if not repeat { return search_to(edit known, site, choices, none, start) }

  // A route that repeats has to end in the pose that it starts in, so each is tried by itself.
  var found = List<Tour>()
  for at, first in choices[0] {
    invariant agrees_with_site(known, site) and found.size == at
    invariant every tour in found {
      is_ranked(site, choices, tour, tour.poses.first(), start.rank())
    }

    invariant every done in 0..at {
      every other: [Pose] {
        if is_tour(choices, other) and other[0] == choices[0][done] {
          does_as_well(
            found[done].merit.rank(),
            rank_of(site, other, other.first(), start.rank()),
            start.rank(),
          )
        }
      }
    }

    var from_first = copy choices
    from_first[0] = [first]

    found.push(search_to(edit known, site, from_first, first, start))
  }

  best_of(found)
}

// `choices` has each stop's poses, and `start` has the margins of the stations that aren't stops.
pub fn best_tour(site: Site, choices: [List<Pose>], repeat: Bool, start: Merit) -> Tour {
  require choices.size > 0

  claim is_tour(choices, result.poses)
  claim result.merit.rank()
    == rank_of(site, result.poses, end_of(result.poses, repeat), start.rank())
  claim every other: [Pose] {
    if is_tour(choices, other) {
      result.merit.rank() >= rank_of(site, other, end_of(other, repeat), start.rank())
    }
  }

  // The first search may take on tucks to keep a margin that an earlier stop then loses anyway. So
  // it only settles the margin, and the second gives no credit for a wider one.
  var known = KnownWays()
  widest = search(edit known, site, choices, repeat, start)
  narrow = Merit { ..start, least_margin: widest.merit.least_margin }
  prove every other: [Pose] {
    rank = rank_of(site, other, end_of(other, repeat), start.rank())
    rank_of(site, other, end_of(other, repeat), narrow.rank())
      == narrowed(rank, narrow.least_margin.units)
  } by {
    narrowing(site, other, end_of(other, repeat), start.rank(), narrow.rank())
  }

  search(edit known, site, choices, repeat, narrow)
}
