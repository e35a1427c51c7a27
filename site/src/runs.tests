import ./helpers { at, every_way, tangle }
import ./sketch { draw }

test "a run follows one way, and doesn't add up the dates of several" {
  calendar = draw("CcCcc cTTtc cEeeC")
  expect longest(calendar) == 4
  expect from_each_spot(calendar)[at("e2").index()] == 2
  expect from_each_spot(calendar)[at("a2").index()] == dead_end
}

test "the longest run matches a list of every way" (seed: u32) {
  calendar = tangle(seed)
  counts = every_way(calendar).map(way => way.count(spot => calendar.cell(spot) == :date))
  expect longest(calendar) == (counts.max() else dead_end)
}

test "the longest routes are those of the ways with the most dates" (seed: u32) {
  calendar = tangle(seed)
  most = longest(calendar)
  best = every_way(calendar).filter(way => way.count(spot => calendar.cell(spot) == :date) == most)
  expect longest_routes(calendar)
    == calendar.routes().filter(route => best.any(way => way.has(route.from) and way.has(route.to)))
}
