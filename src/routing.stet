// Chooses the mount that runs the route best, among those that reach every station.
import parallel
import ./cells { Cell, Route }
import ./geometry { Shape }
import ./mounting { Mount }
import ./moves { Site }
import ./tours { Merit, Tour }

pub fn site_of(cell: Cell, route: Route, shapes: [Shape], mount: Mount) -> Site {
  Site { arm: cell.arm, frame: cell.base.frame(mount), obstacles: shapes, tuck: route.tuck }
}

fn tour_at(cell: Cell, route: Route, site: Site) -> Tour {
  choices = route.stops.map(stop => {
    target = cell.stations[cell.station_named(stop)].at.vec()
    site.arm.all_poses(site.frame, site.obstacles, target)
  })

  off_route = cell.stations.filter(station => not route.stops.has(station.name)).map(station => {
    site.arm.best_pose(site.frame, site.obstacles, station.at.vec())
      else panic("the mount reaches every station")
  })

  tours.best_tour(site, choices, route.repeat, Merit.standing(site.arm, off_route))
}

pub data Run {
  mount: Mount,
  tour: Tour,
  running_count: Size,  // These are the mounts that can run the route with nothing blocked.
}

pub fn best_run(cell: Cell, route: Route, shapes: [Shape], mounts: [Mount]) -> Run? {
  found = parallel.map(mounts, mount => tour_at(cell, route, site_of(cell, route, shapes, mount)))
  best = try found.find_max_by(tour => tour.merit.rank())
  Run {
    mount: mounts[best],
    tour: found[best],
    running_count: found.count(tour => tour.merit.blocked == 0),
  }
}
