test "no two routes' buttons overlap, even where the routes cross" (days: Length, is_tall: Bool) {
  var routes = List<Route>()
  for from in 0..lane_count {
    for to in max(from - 1, 0)..min(from + 2, lane_count) {
      routes.push(Route { from: Spot { day: 0, lane: from }, to: Spot { day: 1, lane: to } })
    }
  }

  handles = routes.map(route => Layout { days, is_tall }.handle(route, routes))
  for i, a in handles {
    for b in handles[..i] {
      expect (a.x - b.x).abs() >= 26.0 or (a.y - b.y).abs() >= 26.0
    }
  }

  // Each can be pressed as far out as it's drawn.
  expect routes.all(route => Layout { days, is_tall }.reach(route, routes) >= 13.25)
}
