part of routing

spec fn is_at(cell: Cell, site: Site, stop: Str, pose: Pose) -> Bool {
  target_of(cell, stop) is some(target)
    and site.arm.reaches(site.frame, site.obstacles, target, pose)
}

// Whether there's a pose for each stop, which reaches its station.
spec fn visits(cell: Cell, route: Route, site: Site, poses: [Pose]) -> Bool {
  poses.size == route.stops.size
    and every at in 0..poses.size { is_at(cell, site, route.stops[at], poses[at]) }
}

// Whether these poses run the route with nothing blocked, and with at least this margin.
pub spec fn runs(cell: Cell, route: Route, site: Site, poses: [Pose], margin: Degrees) -> Bool {
  visits(cell, route, site, poses)
    and tours.is_unblocked(site, poses, tours.end_of(poses, route.repeat))
    and every pose in poses { site.arm.keeps(pose, margin) }
}

// Whether each station that's off the route is reached with at least this margin.
pub spec fn reaches_others(cell: Cell, route: Route, site: Site, margin: Degrees) -> Bool {
  every station in cell.stations {
    route.stops.has(station.name) or is_kept(site, station, margin)
  }
}

spec fn is_kept(site: Site, station: Station, margin: Degrees) -> Bool {
  site.arm.best_pose(site.frame, site.obstacles, station.at.vec()) is some(pose)
    and site.arm.keeps(pose, margin)
}

pub spec fn rank_of(cell: Cell, route: Route, site: Site, poses: [Pose]) -> Rank {
  tours.rank_of(
    site,
    poses,
    tours.end_of(poses, route.repeat),
    off_route_merit(cell, route, site).rank(),
  )
}

// Whether the tour's merit is truly that of its poses.
pub spec fn is_as_stated(cell: Cell, route: Route, site: Site, tour: Tour) -> Bool {
  margin = tour.merit.least_margin
  visits(cell, route, site, tour.poses)
    and tour.merit.rank() == rank_of(cell, route, site, tour.poses)
    and margin >= 0
    and (every pose in tour.poses { site.arm.keeps(pose, margin) })
    and reaches_others(cell, route, site, margin)
    and (tour.merit.blocked == 0) == runs(cell, route, site, tour.poses, margin)
}

// Whether no poses on this site do better than `merit`.
pub spec fn is_unbeaten(cell: Cell, route: Route, site: Site, merit: Merit) -> Bool {
  opaque

  every poses: [Pose] {
    if visits(cell, route, site, poses) { merit.rank() >= rank_of(cell, route, site, poses) }
  }
}

// Whether some poses run the route, with this margin there and at the other stations.
pub spec fn can_run(cell: Cell, route: Route, site: Site, margin: Degrees) -> Bool {
  opaque

  reaches_others(cell, route, site, margin)
    and any poses: [Pose] { runs(cell, route, site, poses, margin) }
}

// Whether `merit` is clear, and has as wide a margin, if any poses on this site run the route.
pub spec fn is_widest(cell: Cell, route: Route, site: Site, merit: Merit) -> Bool {
  every margin: Degrees {
    if can_run(cell, route, site, margin) { merit.blocked == 0 and merit.least_margin >= margin }
  }
}

// A tour's margin is never wider than a station's usual one.
pub proof fn margin_holds_at(cell: Cell, route: Route, site: Site, tour: Tour, at: Int) {
  require is_as_stated(cell, route, site, tour), 0 <= at < cell.stations.size

  spec target = cell.stations[at].at.vec()
  claim if site.arm.best_pose(site.frame, site.obstacles, target) is some(usual) {
    site.arm.keeps(usual, tour.merit.least_margin)
  }

  if route.stops.find(cell.stations[at].name) is some(stop) {
    arm.best_pose_is_widest(
      site.arm,
      site.frame,
      site.obstacles,
      target,
      tour.poses[stop],
      tour.merit.least_margin,
    )
  }
}

proof fn running_ranks_high(
  cell: Cell,
  route: Route,
  site: Site,
  start: Merit,
  poses: [Pose],
  margin: Degrees,
) {
  require runs(cell, route, site, poses, margin), start.blocked == 0

  spec rank = tours.rank_of(site, poses, tours.end_of(poses, route.repeat), start.rank())
  claim margin <= tours.widest_margin
  claim blocked_of(rank) == 0 and least_margin_of(rank) >= min(margin, start.least_margin).units

  prove site.arm.keeps(poses[0], margin)
  tours.rank_meaning(
    site,
    poses,
    tours.end_of(poses, route.repeat),
    start.rank(),
    min(margin, start.least_margin),
  )
}
