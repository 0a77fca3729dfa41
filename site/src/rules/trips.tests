import ./fixtures { queue_up, routes_around }

test "each lane of a route leads to the next, with one turn at most" (seed: u32, home: District) {
  var rng = random.new(seed)
  route = plan(edit rng, home) else return
  for i in 1..route.size {
    exit = grid.movement_of(route[i - 1]).exit()
    expect grid.neighbor(grid.junction_of(route[i - 1]), exit) == grid.junction_of(route[i])
    expect grid.movement_of(route[i]).heading == exit
  }

  expect route[..route.size - 1].count(id => grid.movement_of(id).turn != :straight) <= 1
}

// The routes of the cars that set out in 300 ticks, each of which has the streets to itself.
fn routes_from(home: District, traffic: Traffic, news: Gridlock) -> List<Route> {
  var routes = List<Route>()
  for tick in 0..300 {
    var streets = Streets()
    _ = start(edit streets, news, wanted_at(tick, traffic).filter(trip => trip.home == home))
    for lane in streets.lanes {
      for car in lane.cars { routes.push(car.route) }
    }
  }

  routes
}

test "more traffic means more trips" {
  news = gridlock.find(Streets())
  expect routes_from(:corn_market, 0, news).is_empty()
  expect 2100 < routes_from(:corn_market, 50, news).size <= 2250
  expect 6300 < routes_from(:corn_market, 150, news).size <= 6750
}

test "only a locked district's own drivers set out toward its ring" {
  var streets = Streets()
  for side in routes_around(District.northgate.junction_at(7, 4)) {
    queue_up(edit streets, side, 10)
  }

  news = gridlock.find(streets)

  home = each(District.northgate, District.old_town)
  doomed = routes_from(home, 150, news).count(route => route.any(id => news.is_stuck[id]))
  expect (doomed > 0) == (home == :northgate)
}

test "each tick has other trips" {
  expect Set.of(List.filled_by(100, tick => wanted_at(tick, 20))).size == 100
}

test "a driver who's put off by the news isn't also counted at the driveway" {
  var streets = Streets()
  ring = routes_around(District.northgate.junction_at(7, 4))
  for side in ring { queue_up(edit streets, side, 10) }

  (local, stranger) =
    (Trip { home: :northgate, route: ring[0] }, Trip { home: :old_town, route: ring[0] })
  clear = Trip { home: :foundry, route: routes_around(District.foundry.junction_at(4, 4))[0] }
  expect start(edit streets, gridlock.find(streets), [
    stranger,
    local,
    stranger,
    clear,
    clear,
    stranger,
  ]) == Turnout { wanted: 6, put_off: 3, shut_in: 2, set_out: 1 }
}
