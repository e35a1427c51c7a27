import ./helpers { at, every_way, route, spots, tangle }
import ./sketch { draw }

fn start(sketch: Str) -> Game { Game(draw(sketch), 3, 1, 1, 1) }

test "the sides take turns until the rounds run out" {
  var game = start("cCc")
  for side in [Side.teacher, :class, :teacher, :class, :teacher, :class] {
    expect not game.is_over() and game.mover() == side
    game = game.after(:pass)
  }

  expect game.refusal(:pass) == :game_over
}

test "neither side can make the other's moves" {
  game = start("ccc ctc")
  expect game.refusal(:buy_step) == :not_your_turn
  expect game.refusal(:close(route("c1", "t2"))) == :not_your_turn
  expect game.after(:pass).refusal(:add_date(at("t2"))) == :not_your_turn
  expect game.after(:pass).refusal(:add_fork(at("e2"))) == :not_your_turn
}

test "a date needs a free stop on a way, and the teacher runs out of them" {
  game = start("cCcc cttc").after(:pass).after(:close(route("t2", "t3")))
  expect game.refusal(:add_date(at("c2"))) == :not_a_free_stop
  expect game.refusal(:add_date(at("e2"))) == :not_a_free_stop
  expect game.refusal(:add_date(at("t3"))) == :out_of_reach
  expect game.after(:add_date(at("c3"))).after(:pass).refusal(:add_date(at("c4"))) == :no_dates_left
}

test "a fork joins the stops beside it, and can make two runs into one" {
  game = start("cTttc ceeEc caaac")
  forked = game.after(:add_fork(at("c3")))
  expect forked.calendar.routes().filter(it => not game.calendar.routes().has(it))
    == [route("t2", "c3"), route("e2", "c3"), route("c3", "t4"), route("c3", "e4")]
  expect (game.leader(), forked.leader()) == (:class, :teacher)
}

test "a fork needs an empty spot that it can branch off to and come back from" {
  game = start("ccccc")
  for spot in spots("a3 t1 t5 t6 c9") { expect game.refusal(:add_fork(spot)) == :out_of_reach }
  expect game.refusal(:add_fork(at("c3"))) == :already_a_stop
}

test "a fork brings back a branch that was cut off" {
  game = start("cccccc ceEeEc").after(:pass).after(:close(route("e3", "e4")))
  expect game.calendar.possible_dates().is_empty()
  expect game.after(:add_fork(at("a4"))).calendar.possible_dates() == spots("e3 e5")
}

test "the class can't close the last way, or a route that nobody takes" {
  game = start("cccc ctcc").after(:pass)
  expect game.refusal(:close(route("c3", "c4"))) == :last_way
  later = game.after(:close(route("c1", "t2"))).after(:pass)
  expect later.refusal(:close(route("c1", "c2"))) == :last_way
  expect later.refusal(:close(route("t2", "c3"))) == :unused_route
  expect later.refusal(:close(route("c1", "t2"))) == :unused_route
}

test "a step that's bought counts at once, and then there are none for sale" {
  game = start("cCCc").after(:pass)
  expect (game.lead(), game.after(:buy_step).lead()) == (1, 0)
  expect game.after(:buy_step).after(:pass).refusal(:buy_step) == :no_steps_for_sale
}

test "every move that's allowed is among the tries" (move: Move, is_class: Bool) {
  first = start("cTttcccccc ceeEcCeeec cccccctttc")
  game = if is_class { first.after(:pass) } else { first }
  if game.refusal(move) is none { expect game.tries().has(move) }
}

test "the class can close just the routes that some ways take and others don't" (seed: u32) {
  calendar = tangle(seed)
  if not calendar.has_a_way() { return }
  game = Game(calendar, 1, 0, 0, 0).after(:pass)
  ways = every_way(calendar)
  for link in calendar.routes() {
    through = ways.count(way => way.has(link.from) and way.has(link.to))
    expected: Refusal? = if through == 0 {
      :unused_route
    } else if through == ways.size {
      :last_way
    } else {
      none
    }

    expect game.refusal(:close(link)) == expected
  }
}
