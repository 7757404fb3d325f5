// Chooses the mount that runs the route best, among those that reach every station.
//
// The words for a route, from the cell's file to the report:
// - A Route (cells.stet) is what the user asks for. Its stops are stations' names, in order.
// - A Site (moves.stet) is the arm on one mount, among the obstacles.
// - A Tour (tours.stet) is a pose for each stop, on one site. Its Merit says how good it is.
// - A Run (below) is the mount with the best tour of all, along with that tour.
// - An Itinerary (itineraries.stet) is what's printed and drawn: a Visit for each stop and for each
//   other station that's reached, and the moves. A cell with no route has one too.
// - A Move (moves.stet) goes from one stop to the next. Its Way is direct, tucked or blocked.
// - A Sweep (sweeps.stet) is one steady turn of the joints. A tucked move has three.
part proofs/routing

import parallel
import ./arm { Pose }
import ./cells { Cell, Route, Station }
import ./geometry { Vec }
import ./mounting { Mount }
import ./moves { Site }
import ./tours { Merit, Rank, Tour, blocked_of, least_margin_of }
import ./units { Degrees }

pub fn site_of(cell: Cell, route: Route, mount: Mount) -> Site {
  claim never panics

  Site { arm: cell.arm, frame: cell.base.frame(mount), obstacles: cell.shapes(), tuck: route.tuck }
}

fn target_of(cell: Cell, stop: Str) -> Vec? { cell.stations[try cell.station_named(stop)].at.vec() }

fn off_route_merit(cell: Cell, route: Route, site: Site) -> Merit {
  claim result.blocked == 0 and result.least_margin >= 0
  claim every margin: Degrees {
    (result.least_margin >= margin)
      == (margin <= tours.widest_margin and reaches_others(cell, route, site, margin))
  }

  var poses = List<Pose>()
  for at, station in cell.stations {
    invariant every margin: Degrees {
      (every pose in poses { site.arm.keeps(pose, margin) }) == every done in cell.stations[..at] {
        route.stops.has(done.name) or is_kept(site, done, margin)
      }
    }

    if route.stops.has(station.name) { continue }
    usual = site.arm.best_pose(site.frame, site.obstacles, station.at.vec())
    poses.push(usual else panic("the mount reaches every station"))
  }

  Merit.standing(site.arm, poses)
}

fn poses_at(cell: Cell, site: Site, stop: Str) -> List<Pose> {
  claim every pose: Pose { result.has(pose) == is_at(cell, site, stop, pose) }

  target = target_of(cell, stop) else panic("the stops have been checked")
  site.arm.all_poses(site.frame, site.obstacles, target)
}

fn choices_at(cell: Cell, route: Route, site: Site) -> List<List<Pose>> {
  claim result.size == route.stops.size
  claim every poses: [Pose] {
    tours.is_tour(result, poses) == visits(cell, route, site, poses)
  }

  route.stops.map(stop => poses_at(cell, site, stop))
}

fn tour_at(cell: Cell, route: Route, site: Site) -> Tour {
  claim is_as_stated(cell, route, site, result)
  claim is_unbeaten(cell, route, site, result.merit)
  claim is_widest(cell, route, site, result.merit)

  start = off_route_merit(cell, route, site)
  tour = tours.best_tour(site, choices_at(cell, route, site), route.repeat, start)
  spec end = tours.end_of(tour.poses, route.repeat)
  proof tours.rank_meaning(site, tour.poses, end, start.rank(), 0)
  proof tours.rank_meaning(site, tour.poses, end, start.rank(), tour.merit.least_margin)
  prove is_unbeaten(cell, route, site, tour.merit)
  prove every poses: [Pose], margin: Degrees {
    if runs(cell, route, site, poses, margin) {
      rank = rank_of(cell, route, site, poses)
      margin <= tours.widest_margin
        and blocked_of(rank) == 0
        and least_margin_of(rank) >= min(margin, start.least_margin).units
    }
  } by {
    running_ranks_high(cell, route, site, start, poses, margin)
  }

  prove every margin: Degrees {
    if can_run(cell, route, site, margin) {
      margin <= tours.widest_margin
        and tour.merit.blocked == 0
        and tour.merit.least_margin >= min(margin, start.least_margin)
    }
  } by {
    unfold can_run(cell, route, site, margin)
  }

  tour
}

pub data Run {
  mount: Mount,
  tour: Tour,
  running_count: Size,  // These are the mounts that can run the route with nothing blocked.
}

pub fn best_run(cell: Cell, route: Route, mounts: [Mount]) -> Run? {
  claim (result is none) == mounts.is_empty()
  claim if result is some(run) {
    mounts.has(run.mount) and is_as_stated(cell, route, site_of(cell, route, run.mount), run.tour)
  }

  claim if result is some(run) {
    every mount in mounts {
      is_unbeaten(cell, route, site_of(cell, route, mount), run.tour.merit)
    }
  }

  claim if result is some(run) {
    every mount in mounts {
      is_widest(cell, route, site_of(cell, route, mount), run.tour.merit)
    }
  }

  found = parallel.map(mounts, mount => tour_at(cell, route, site_of(cell, route, mount)))
  best = try found.find_max_by(tour => tour.merit.rank())
  Run {
    mount: mounts[best],
    tour: found[best],
    running_count: found.count(tour => tour.merit.blocked == 0),
  }
}
