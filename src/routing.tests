import ./model
import ./planning
import ./samples { gearbox_route, random_routed_cell }
import ./units { Degrees }

fn expect_the_models_run(cell: Cell) {
  route = cell.route else panic("the cell has a route")
  stands = model.fitting_stands(cell).filter(stand => {
    model.has_room(cell, stand) and model.merit(cell, stand).0 == cell.stations.size
  })

  plan = planning.plan(cell)
  ranks = stands.map(stand => model.run_on(cell, route, stand).rank)
  best = ranks.max() else {
    expect plan == planning.plan(Cell { ..cell, route: none })
    return
  }

  run = plan.run else panic("a mount reaches every station")
  expect run.tour.merit.rank() == best
  expect run.running_count == ranks.count(rank => rank.0 == 0)
  expect plan.outcome
    == if best.0 == 0 { :chosen(run.mount, Degrees.units(best.1)) } else { :blocked(run.mount) }
  stand = model.stand_on(cell, model.spot(run.mount.holes[0]), model.spot(run.mount.holes[1]))
  expect stands.has(stand) and run.tour.poses == model.run_on(cell, route, stand).poses
}

test "the mount and its poses match the model's, for any route" (seed: u32) {
  expect_the_models_run(random_routed_cell(seed))
}

test "the model is tried on every kind of run" {
  var kinds = Set<Text>()
  for seed in 0..60 {
    cell = random_routed_cell(u32(seed))
    expect_the_models_run(cell)
    kinds.add(match planning.plan(cell).run {
      some(run) if run.tour.merit.blocked > 0 => "blocked"
      some(run) if run.tour.merit.tucked > 0 => "tucked"
      some(_) => "direct"
      none => "unreached"
    })
  }

  expect kinds.keys().sorted() == ["blocked", "direct", "tucked", "unreached"]
}

test "the example's route moves the mount" {
  cell = gearbox_route()
  expect planning.plan(cell).outcome is :chosen(mount, 38.602536)
    and cell.base.frame(mount).origin.x.round() == 750.0
}
