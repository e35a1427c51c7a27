import ./helpers { at, route, spots }
import ./sketch { draw }

fn after(sketch: Str, changes: [Edit]) -> Calendar {
  var calendar = draw(sketch)
  for change in changes { make(edit calendar, change) }

  calendar
}

test "a new stop joins the stops beside it, even if no way would pass it" {
  expect after("ccccc", [:add_stop(at("t2")), :add_stop(at("t3"))])
    == draw("ccccc ctccc cttcc cctcc")
  stranded = after("ccccc", [:add_stop(at("a2")), :add_stop(at("a3"))])
  expect stranded.routes().size == 5 and stranded.link(route("a2", "a3")) == :open
}

test "a stop that's rubbed out takes its date and its routes with it" {
  expect after("ccc cTc", [:rub_out(at("t2"))]) == draw("ccc")
  expect after("ccc cTc", [:rub_out(at("t2")), :add_stop(at("t2"))]) == draw("ccc ctc")
}

test "a date or a route comes and goes by itself" {
  expect after("cCc", [:add_date(at("c1")), :remove_date(at("c2"))]) == draw("Ccc")
  expect after("cccc cttc", [:add_route(route("t2", "c3"))]) == draw("cccc cttc ctcc")
  expect after("cccc cttc ctcc", [:remove_route(route("t2", "c3"))]) == draw("cccc cttc")
}

test "a new day has a joined classroom stop, and nothing that the day had before" {
  expect after("ccccccccC", [:add_day]) == draw("ccccccccCc")
  expect after("ccCC cTTC", [:remove_day, :remove_day, :add_day, :add_day]) == draw("cccc")
}

test "the new last day keeps its classroom stop as it was, or else gets a joined one" {
  kept = after("cTCc cEec", [:remove_day])
  expect kept.possible_dates() == spots("t2 c3") and kept.cut_off_dates() == spots("e2")
  expect after("cTTc cEec cEac", [:remove_day]) == draw("cTc cEc")
}

test "a term has 2 to 10 days" {
  expect can_make(draw("ccc"), :remove_day) and not can_make(draw("cc"), :remove_day)
  expect can_make(draw("ccccccccc"), :add_day) and not can_make(draw("cccccccccc"), :add_day)
}

test "the tools leave the first and last days' stops alone, and join only neighboring lanes" {
  expect offered(draw("cCc"), :stops)
    == [:add_stop(at("t2")), :rub_out(at("c2")), :add_stop(at("e2")), :add_stop(at("a2"))]
  expect offered(draw("cCc"), :dates)
    == [:add_date(at("c1")), :remove_date(at("c2")), :add_date(at("c3"))]
  routes = offered(draw("cttc cecc"), :routes)
  expect routes.filter(change => change is :add_route(_)) == [:add_route(route("t2", "c3"))]
  expect routes.size == 7
}
