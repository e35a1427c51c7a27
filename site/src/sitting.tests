import random
import ./helpers { at }
import ./search { options }
import ./terms

fn passes(seat: Seat, count: Int) -> Sitting {
  Sitting {
    setup: Setup { term: terms.all[0], seat, skill: :sharp },
    moves: List.filled(count, Move.pass),
  }
}

fn moves_left_by_taking_back(seat: Seat, count: Int) -> Int? {
  passes(seat, count).taken_back()?.moves.size
}

test moves_left_by_taking_back {
  :teacher, 0 => none
  :teacher, 1 => 0
  :teacher, 4 => 2
  :class, 1   => none
  :class, 3   => 1
  :class, 4   => 3
  :both, 3    => 2
  :watch, 4   => none
}

test "a game is lawful after each move that's allowed, and never after one that isn't" (
  seed: u32,
  seat: Seat,
  stray: Move,
) {
  var rng = random.new(seed)
  setup = Setup { term: terms.all[rng.below(6)], seat, skill: :sharp }
  var sitting = Sitting { setup, moves: [] }
  loop {
    expect sitting.is_lawful()
    allowed = options(sitting.transcript().position()).map(option => option.move)
    expect Sitting { ..sitting, moves: sitting.moves + [stray] }.is_lawful() == allowed.has(stray)
    if allowed.is_empty() { break }
    sitting.moves.push(allowed[rng.below(allowed.size)])
  }
}

test "a game isn't lawful with a date too many, a turn too many, or a term that's been altered" {
  blank = passes(:teacher, 0)
  moves: List<Move> = [:add_date(at("c1")), :pass, :add_date(at("c4"))]
  expect Sitting { ..blank, moves: moves[..2] }.is_lawful()
  expect not Sitting { ..blank, moves }.is_lawful()
  expect passes(:both, 4).is_lawful() and not passes(:both, 5).is_lawful()

  first = terms.all[0]
  for term in [Term { ..first, dates: 2 }, Term { ..first, sketch: "cTTtt" }] {
    expect not Sitting { ..blank, setup: Setup { ..blank.setup, term } }.is_lawful()
  }
}
