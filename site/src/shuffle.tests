import ./game { Side }

test "a term that's made up can be won by either side, from its own start" {
  set_time_limit(120s)
  term = make_term(u32(each(0..6)))
  expect term.steps >= 1 and is_quiz(term)
  for side in Side.all { expect Solver().winner(term.start(side)) == side }
}

test "a seed decides the term" {
  expect make_term(1) == make_term(1)
  expect make_term(1) != make_term(2)
}

test "every way starts and ends in the classroom, and drifts by one lane at most" (seed: u32) {
  var rng = random.new(seed)
  calendar = sketch.draw(wander(edit rng))
  expect calendar.days == days and calendar.has_a_way()
  expect calendar.routes().all(route => (route.to.lane - route.from.lane).abs() <= 1)
}

test "whatever is sketched for a pop quiz is known for one afterward" (seed: u32) {
  var rng = random.new(seed)
  sketched = List.filled_by(ways, _ => wander(edit rng)).join(" ")
  for steps in 1..=days { expect is_quiz(quiz(sketched, u8(steps))) }
}

fn is_quiz_of(sketched: Str, steps: u8) -> Bool { is_quiz(quiz(sketched, steps)) }

test is_quiz_of {
  "cTTtTtTC cceaaaeC cccccccc", 2    => true
  "cTTtTtTC cceaaaeC cccccccc", 0    => false
  "cTTtTtTC cceaaaeC cccccccc", 255  => false
  "tTTtTtTC ecceaaeC eccccccc", 2    => false
  "cTTtTtTT cceaaaee ccccccce", 2    => false
  "cTTtTtTC ctaaaaeC cccccccc", 2    => false
  "cTTtTtTC cceaxaeC cccccccc", 2    => false
  "cTTtTtTC cceaaaeC ccccccccccc", 2 => false
  " cTTtTtTC cceaaaeC cccccccc", 2   => false
  "cTTtTtTC", 2                      => false
  "", 2                              => false
}

test "a pop quiz with any one letter changed is refused, or can be played" (
  at: u8,
  letter: Char,
  steps: u8,
) {
  sketched = "cTTtTtTC cceaaaeC cccccccc"
  index = Int(at) % sketched.size
  term = quiz("{sketched[..index]}{letter}{sketched[index + 1..]}", steps)
  expect not is_quiz(term) or term.start(:class).calendar.days == days
}
