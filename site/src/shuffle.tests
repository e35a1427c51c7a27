import ./game { Side }

test "a term that's made up can be won by either side, from its own start" {
  set_time_limit(120s)
  term = make_term(u32(each(0..6)))
  expect term.steps >= 1
  for side in Side.all { expect Solver().winner(term.start(side)) == side }
}

test "a seed decides the term" {
  expect make_term(1) == make_term(1)
  expect make_term(1) != make_term(2)
}

test "every way starts and ends in the classroom, and drifts by one lane at most" (seed: u32) {
  var rng = random.new(seed)
  calendar = sketch.draw(wander(edit rng))
  expect calendar.days == days and calendar.has_a_way()
  expect calendar.routes().all(route => (route.to.lane - route.from.lane).abs() <= 1)
}
