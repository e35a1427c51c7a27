import ./search { Solver }

test "whichever side you take, each term can be won against best play" {
  set_time_limit(120s)
  for term in all {
    for side in Side.all { expect Solver().winner(term.start(side)) == side }
  }
}
