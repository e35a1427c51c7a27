import ./helpers { at, every_way, route, spots, tangle }
import ./sketch { draw }

test "a later day on another branch doesn't come after a stop" {
  calendar = draw("ccccc ctttc")
  expect calendar.leads_to(at("t2"), at("t4"))
  expect calendar.leads_to(at("t2"), at("c5"))
  expect not calendar.leads_to(at("t2"), at("c4"))
  expect not calendar.leads_to(at("t4"), at("t2"))
  expect not calendar.leads_to(at("t2"), at("t2"))
}

test "closing a route cuts off the dates both before and after it on that branch" {
  var calendar = draw("ccCcc cTtTc")
  expect calendar.possible_dates() == spots("t2 c3 t4")
  calendar.set_link(route("t2", "t3"), :closed)
  expect calendar.possible_dates() == spots("c3")
  expect calendar.cut_off_dates() == spots("t2 t4")
  expect not calendar.is_in_use(route("c1", "t2"))
  expect calendar.is_in_use(route("c1", "c2"))
}

test "what's on a way matches a list of every way" (seed: u32) {
  calendar = tangle(seed)
  ways = every_way(calendar)
  expect calendar.has_a_way() == not ways.is_empty()
  for spot in calendar.spots() {
    expect calendar.is_on_a_way(spot) == ways.any(way => way.has(spot))
  }

  for link in calendar.routes() {
    expect calendar.is_in_use(link) == ways.any(way => way.has(link.from) and way.has(link.to))
  }
}
