import ./terms

fn passes(seat: Seat, count: Int) -> Sitting {
  Sitting {
    setup: Setup { term: terms.all[0], seat, skill: :sharp },
    moves: List.filled(count, Move.pass),
  }
}

fn moves_left_by_taking_back(seat: Seat, count: Int) -> Int? {
  passes(seat, count).taken_back()?.moves.size
}

test moves_left_by_taking_back {
  :teacher, 0 => none
  :teacher, 1 => 0
  :teacher, 4 => 2
  :class, 1   => none
  :class, 3   => 1
  :class, 4   => 3
  :both, 3    => 2
  :watch, 4   => none
}
