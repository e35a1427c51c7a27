import ./helpers { at, every_way, route, spots, tangle }
import ./sketch { draw }

fn removed(argument: Argument, step: Int) -> List<Spot> {
  argument.removed_at(step).map(it => it.date)
}

test "the classic week loses one day a step, starting with Friday" {
  argument = argue(draw("CCCCC"), 3)
  expect [1, 2, 3].map(step => removed(argument, step)) == [spots("c5"), spots("c4"), spots("c3")]
  expect argument.survivors == spots("c1 c2")
  expect argument.eliminations[2].later == spots("c4 c5")
}

test "one step removes the last date of each branch together, and no more" {
  argument = argue(draw("Ccccc cTttc cEeEc"), 2)
  expect removed(argument, 1) == spots("t2 e4")
  expect removed(argument, 2) == spots("e2")
  expect argument.survivors == spots("c1")
}

test "a date that's cut off doesn't protect the dates before it" {
  var calendar = draw("Ccccc ctTtc")
  expect argue(calendar, 1).survivors == spots("c1")
  calendar.set_link(route("t4", "c5"), :closed)
  expect removed(argue(calendar, 1), 1) == spots("c1")
}

test "with no steps every date survives, and with no dates there's nothing to remove" {
  expect argue(draw("cCcC"), 0).survivors == spots("c2 c4")
  expect argue(draw("cccc"), 3) == Argument { steps: 3, eliminations: [], survivors: [] }
}

test "each step removes the dates that are last on every way through them" (seed: u32) {
  calendar = tangle(seed)
  argument = argue(calendar, 10)
  var ways = every_way(calendar).map(way => way.filter(spot => calendar.cell(spot) == :date))
  for step in 1..=10 {
    last = calendar.spots().filter(spot => {
      through = ways.filter(way => way.has(spot))
      not through.is_empty() and through.all(way => way.last() == spot)
    })

    expect removed(argument, step) == last
    ways = ways.map(way => way.filter(spot => not last.has(spot)))
  }

  expect argument.survivors.is_empty()
}
