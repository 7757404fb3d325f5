part of tours

// How the arm leaves a pose, for the first of `rest` or else for `end`. Staying counts as direct.
spec fn way_on(site: Site, pose: Pose, rest: [Pose], end: Pose?) -> Way {
  if (rest.first() else end) is some(next) { site.way(pose, next) } else { :direct }
}

spec fn rank_with(arm: Arm, rank: Rank, pose: Pose, way: Way) -> Rank {
  shoulder = min(pose.shoulder - arm.shoulder.min, arm.shoulder.max - pose.shoulder).units
  elbow = min(pose.elbow - arm.elbow.min, arm.elbow.max - pose.elbow).units
  rank_from(
    blocked: blocked_of(rank) + Int(way is :blocked),
    least_margin: min(least_margin_of(rank), min(shoulder, elbow)),
    tucked: tucked_of(rank) + Int(way is :tucked(_)),
    total_margin: total_margin_of(rank) + shoulder + elbow,
  )
}

// Tours are ranked by the fewest blocked moves, the widest margin, the fewest tucked moves, and
// then the largest sum of margins.
pub spec fn rank_of(site: Site, poses: [Pose], end: Pose?, start: Rank) -> Rank {
  claim blocked_of(result) >= blocked_of(start)
    and least_margin_of(result) <= least_margin_of(start)

  pose = poses.first() else return start
  rank_with(
    site.arm,
    rank_of(site, poses[1..], end, start),
    pose,
    way_on(site, pose, poses[1..], end),
  )
}

// Where the arm goes after the last stop.
pub spec fn end_of(poses: [Pose], repeat: Bool) -> Pose? {
  if repeat { poses.first() } else { none }
}

pub spec fn is_tour(choices: [List<Pose>], poses: [Pose]) -> Bool {
  poses.size == choices.size and every at in 0..poses.size { choices[at].has(poses[at]) }
}

// What one search promises: it's as good in blocked moves and margin, and as good in every way if
// the other keeps the margin that the search starts with.
spec fn does_as_well(rank: Rank, other: Rank, start: Rank) -> Bool {
  (-blocked_of(rank), least_margin_of(rank)) >= (-blocked_of(other), least_margin_of(other))
    and (least_margin_of(other) < least_margin_of(start) or rank >= other)
}

// Each way that's remembered is the one that the site would work out afresh.
spec fn agrees_with_site(known: KnownWays, site: Site) -> Bool {
  every ends, way in known { way == site.way(ends.0, ends.1) }
}

spec fn is_ranked(site: Site, choices: [List<Pose>], tour: Tour, end: Pose?, start: Rank) -> Bool {
  is_tour(choices, tour.poses) and tour.merit.rank() == rank_of(site, tour.poses, end, start)
}

// One of `tours` starts as `other` does, and does as well.
spec fn has_one_as_good(site: Site, tours: [Tour], other: [Pose], end: Pose?, start: Rank) -> Bool {
  any tour in tours {
    tour.poses.first() == other.first()
      and does_as_well(tour.merit.rank(), rank_of(site, other, end, start), start)
  }
}

spec fn rank_before(site: Site, pose: Pose, rest: Tour, end: Pose?) -> Rank {
  rank_with(site.arm, rest.merit.rank(), pose, way_on(site, pose, rest.poses, end))
}

spec fn is_best_from(site: Site, tour: Tour, pose: Pose, rests: [Tour], end: Pose?) -> Bool {
  tour.poses.first() == pose
    and (every rest in rests { tour.merit.rank() >= rank_before(site, pose, rest, end) })
    and any rest in rests {
      tour.poses[1..] == rest.poses and tour.merit.rank() == rank_before(site, pose, rest, end)
    }
}

proof fn step_keeps_one_as_good(
  site: Site,
  choices: [List<Pose>],
  found: [Tour],
  other: [Pose],
  rests: [Tour],
  end: Pose?,
  start: Rank,
) {
  require choices.size > 0, is_tour(choices, other), found.size == choices[0].size
  require every at in 0..found.size { is_best_from(site, found[at], choices[0][at], rests, end) }
  require if is_tour(choices[1..], other[1..]) {
    has_one_as_good(site, rests, other[1..], end, start)
  }

  require every rest in rests { least_margin_of(rest.merit.rank()) <= least_margin_of(start) }

  claim has_one_as_good(site, found, other, end, start)
}

// The same rank, with no credit for a margin that's wider than this one.
spec fn narrowed(rank: Rank, margin: Int) -> Rank {
  rank_from(
    blocked_of(rank),
    min(least_margin_of(rank), margin),
    tucked_of(rank),
    total_margin_of(rank),
  )
}

// Starting with a narrower margin changes nothing else.
proof fn narrowing(site: Site, poses: [Pose], end: Pose?, start: Rank, narrow: Rank) {
  require narrow == narrowed(start, least_margin_of(narrow))

  spec rank = rank_of(site, poses, end, start)
  claim rank_of(site, poses, end, narrow) == narrowed(rank, least_margin_of(narrow))

  if poses.size > 0 { narrowing(site, poses[1..], end, start, narrow) }
}

pub spec fn is_unblocked(site: Site, poses: [Pose], end: Pose?) -> Bool {
  (every at in 1..poses.size { site.way(poses[at - 1], poses[at]) is not :blocked })
    and if poses.last() is some(last) and end is some(next) {
      site.way(last, next) is not :blocked
    } else {
      true
    }
}

// What a rank's blocked moves and least margin say, without the recursion.
pub proof fn rank_meaning(site: Site, poses: [Pose], end: Pose?, start: Rank, margin: Degrees) {
  spec rank = rank_of(site, poses, end, start)
  claim (blocked_of(rank) == blocked_of(start)) == is_unblocked(site, poses, end)
  claim (least_margin_of(rank) >= margin.units)
    == (least_margin_of(start) >= margin.units
      and every pose in poses { site.arm.keeps(pose, margin) })

  if poses.size > 0 { rank_meaning(site, poses[1..], end, start, margin) }
}
