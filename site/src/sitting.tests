import random
import ./helpers { at }
import ./progress { win_in }
import ./search { options }
import ./terms

fn passes(seat: Seat, count: Int) -> Sitting {
  Sitting {
    setup: Setup { term: terms.all[0], seat, skill: :sharp },
    moves: List.filled(count, Move.pass),
  }
}

fn moves_left_by_taking_back(seat: Seat, count: Int) -> Int? {
  passes(seat, count).taken_back()?.moves.size
}

test moves_left_by_taking_back {
  :teacher, 0 => none
  :teacher, 1 => 0
  :teacher, 4 => 2
  :class, 1   => none
  :class, 3   => 1
  :class, 4   => 3
  :both, 3    => 2
  :watch, 4   => none
}

test "a game is lawful after each move that's allowed, and never after one that isn't" (
  seed: u32,
  seat: Seat,
  stray: Move,
) {
  var rng = random.new(seed)
  setup = Setup { term: terms.all[rng.below(6)], seat, skill: :sharp }
  var sitting = Sitting { setup, moves: [] }
  loop {
    expect sitting.is_lawful()
    allowed = options(sitting.transcript().position()).map(option => option.move)
    expect Sitting { ..sitting, moves: sitting.moves + [stray] }.is_lawful() == allowed.has(stray)
    if allowed.is_empty() { break }
    sitting.moves.push(allowed[rng.below(allowed.size)])
  }
}

test "a game isn't lawful with a date too many, a turn too many, or a term that's been altered" {
  blank = passes(:teacher, 0)
  moves: List<Move> = [:add_date(at("c1")), :pass, :add_date(at("c4"))]
  expect Sitting { ..blank, moves: moves[..2] }.is_lawful()
  expect not Sitting { ..blank, moves }.is_lawful()
  expect passes(:both, 4).is_lawful() and not passes(:both, 5).is_lawful()

  first = terms.all[0]
  for term in [Term { ..first, dates: 2 }, Term { ..first, sketch: "cTTtt" }] {
    expect not Sitting { ..blank, setup: Setup { ..blank.setup, term } }.is_lawful()
  }
}

test "the class neither gains nor loses its extra step when the game changes hands" {
  (began_as, steps) = each((Seat.teacher, 2), (Seat.class, 3), (Seat.both, 2))
  once = passes(began_as, 2).carried_on(Seat.all[each(0..4)], :sleepy)
  twice = once.carried_on(Seat.all[each(0..4)], :sharp)
  for sitting in [once, twice, twice.taken_back() else twice] {
    expect sitting.transcript().position().steps == steps
  }
}

test "a game that has changed hands isn't lawful if it says who made a move that it doesn't have" {
  sitting = passes(:teacher, 2).carried_on(:both, :sharp)
  expect sitting.is_lawful() and not Sitting { ..sitting, moves: [:pass] }.is_lawful()
}

// The model keeps each position that's been left, and whether it was a person who left it.
test "through any moves, changes of hands and take-backs, a game agrees with a plain model" (
  seed: u32,
  began_as: Seat,
) {
  var rng = random.new(seed), seat = began_as, has_changed = false
  term = terms.all[rng.below(6)]
  var sitting = Sitting { setup: Setup { term, seat, skill: :sharp }, moves: [] }
  var game = term.start(if seat == :class { :class } else { :teacher })
  var left = List<(Game, Bool)>()
  for _ in 0..20 {
    if rng.chance(0.15) {
      (seat, has_changed) = (Seat.all[rng.below(4)], true)
      sitting = sitting.carried_on(seat, :sharp)
    } else if game.is_over() or rng.chance(0.25) {
      last = left.find_last_where(((position, _)) => holds(seat, position.mover()))
      expect (sitting.taken_back() is none) == (last is none)
      index = last else continue
      game = left[index].0
      left.truncate(index)
      sitting = sitting.taken_back() else panic("there's a move to take back")
    } else {
      allowed = options(game)
      option = allowed[rng.below(allowed.size)]
      left.push((game, holds(seat, game.mover())))
      (game, sitting) = (option.game, sitting.after(option.move))
    }

    expect sitting.transcript().position() == game and sitting.setup.seat == seat
    expect sitting.is_lawful()
    expect sitting.is_at_stake() == (not game.is_over() and left.any(((_, by_person)) => by_person))
    expect (win_in(sitting, game) is not none) == (seat.has_won(game) and not has_changed)
  }
}
