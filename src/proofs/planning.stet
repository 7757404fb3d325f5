part of planning

proof fn run_works(cell: Cell, route: Route, run: Run) {
  spec site = site_of(cell, route, run.mount)

  require works(cell, run.mount, 0), routing.is_as_stated(cell, route, site, run.tour)

  claim works(cell, run.mount, run.tour.merit.least_margin)

  prove every at in 0..cell.stations.size {
    if cell.arm.best_pose(site.frame, site.obstacles, cell.stations[at].at.vec()) is some(usual) {
      cell.arm.keeps(usual, run.tour.merit.least_margin)
    }
  } by {
    routing.margin_holds_at(cell, route, site, run.tour, at)
  }
}

proof fn working_mount_can_run(
  cell: Cell,
  route: Route,
  mount: Mount,
  stops: [Pose],
  margin: Degrees,
) {
  require works(cell, mount, margin), runs(cell, route, mount, stops, margin)

  claim works(cell, mount, 0)
  claim routing.can_run(cell, route, site_of(cell, route, mount), margin)
}

proof fn run_is_best(cell: Cell, route: Route, workable: [Mount], run: Run) {
  require works(cell, run.mount, 0)
  require routing.is_as_stated(cell, route, site_of(cell, route, run.mount), run.tour)
  require every mount: Mount {
    if works(cell, mount, 0) { workable.has(mount) }
  }

  require every mount in workable {
    routing.is_unbeaten(cell, route, site_of(cell, route, mount), run.tour.merit)
  }

  claim is_best_run(cell, route, run)

  prove every other: Mount {
    if workable.has(other) {
      routing.is_unbeaten(cell, route, site_of(cell, route, other), run.tour.merit)
    }
  } by {
    if workable.find(other) is some(at) {
      // This is known of the list's own item, and then carried over to the mount that equals it.
      prove routing.is_unbeaten(cell, route, site_of(cell, route, workable[at]), run.tour.merit)
      prove identical(workable[at], other)
      prove identical(site_of(cell, route, workable[at]), site_of(cell, route, other))
    }
  }
}
