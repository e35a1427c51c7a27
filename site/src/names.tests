import ./calendar { classroom, lane_count, max_days }

// A reason names the later dates by a single word, so two stops with one name would confuse it.
test "no two stops share a name, and no two days do" {
  var spots = List<Spot>()
  for day in 0..max_days {
    for lane in 0..lane_count {
      if lane == classroom or 0 < day < max_days - 1 { spots.push(Spot { day, lane }) }
    }
  }

  expect Set.of(spots.map(name)).size == spots.size
  expect Set.of(spots.map(spot => day_name(spot.day))).size == max_days
}
