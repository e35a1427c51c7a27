// The fight over the calendar. The teacher and the class take turns, and the teacher wins if a date
// survives the class's argument once the turns have run out.
import json { Json }
import ./argument { stands }
import ./calendar { Calendar, Link, Route, Spot, max_days }
import ./move_rules {
  closure_leaves_a_way, fork_is_on_a_way, has_room_for_fork, has_way_round, is_added_by_fork,
  is_allowed,
}
import ./run_lemmas { any_survives_by_run, ends_unless_dead }
import ./runs
import ./way_lemmas { ignores_other_days, joins_up }

pub type Side = teacher | class
pub type Move = add_date(Spot) | add_fork(Spot) | close(Route) | buy_step | pass
Move is Json

pub type Kind = date | fork | closure | step | pass

pub table kind_of(move: Move) -> Kind {
  :add_date(_) => :date
  :add_fork(_) => :fork
  :close(_)    => :closure
  :buy_step    => :step
  :pass        => :pass
}

pub fn Side.rival(self) -> Side {
  claim result != self

  if self == :teacher { :class } else { :teacher }
}

// Turns a gain for the teacher into this side's gain, since what helps one hurts the other.
pub fn Side.gain(self, teachers_gain: Int) -> Int {
  if self == :teacher { teachers_gain } else { -teachers_gain }
}

pub type Refusal =
  | game_over
  | not_your_turn
  | no_dates_left
  | no_steps_for_sale
  | not_a_free_stop
  | already_a_stop
  | out_of_reach
  | unused_route
  | last_way

pub type Game {
  pub readonly calendar: Calendar,
  pub readonly steps: Size,
  pub readonly steps_for_sale: Size,
  pub readonly dates_left: Size,
  pub readonly turns_left: Size,
}
  // Whatever the class closes, it still has to get through the term.
  claim @calendar.has_a_way()
  // Each starts as a u8, so buying a step can't overflow.
  claim @steps + @steps_for_sale <= 2 * u8.max_value()

pub fn Game.new(calendar: Calendar, rounds: u8, dates: u8, steps: u8, steps_for_sale: u8) -> Game {
  require calendar.has_a_way()
  claim result.calendar == calendar and result.steps == steps
  claim result.dates_left == dates and result.steps_for_sale == steps_for_sale
  claim result.turns_left == 2 * rounds and result.mover() == :teacher
  claim result.is_over() == (rounds == 0)

  Game { calendar, steps, steps_for_sale, dates_left: dates, turns_left: 2 * Int(rounds) }
}

pub fn Game.is_over(self) -> Bool { @turns_left == 0 }

// The teacher opens each round, so the class always has the last word.
pub fn Game.mover(self) -> Side {
  if @turns_left % 2 == 0 { :teacher } else { :class }
}

table may_play(side: Side, move: Move) -> Bool {
  _        | :pass                        => true
  :teacher | :add_date(_) or :add_fork(_) => true
  :class   | :close(_) or :buy_step       => true
  _        | _                            => false
}

// Says by how many dates the longest run outlasts the steps that the class really has.
pub fn Game.lead(self) -> Int {
  claim (result > 0) == any date: Spot { stands(@calendar, date, @steps) }

  // It's how many more steps the class would need, or if it's negative, how many it could spare.
  claim every steps: Size {
    (steps < @steps + result) == any date: Spot { stands(@calendar, date, steps) }
  }

  claim -@steps <= result <= max_days

  proof any_survives_by_run(@calendar, @steps)
  prove every steps: Size {
    (steps < runs.run_from(@calendar, @calendar.first_spot()))
      == any date: Spot { stands(@calendar, date, steps) }
  } by {
    any_survives_by_run(@calendar, steps)
  }

  proof ends_unless_dead(@calendar, @calendar.first_spot())
  runs.longest(@calendar) - @steps
}

// Says who wins if the argument is held now.
pub fn Game.leader(self) -> Side {
  claim (result == :teacher) == any date: Spot { stands(@calendar, date, @steps) }

  if @lead() > 0 { :teacher } else { :class }
}

// Gives the game after a move, or fails with a Refusal.
pub fn Game.after(self, move: Move) -> Game {
  claim succeeds == is_allowed(self, move)
  claim if succeeds {
    result.turns_left == @turns_left - 1 and result.mover() != @mover()
  }

  // Nobody is ever stuck without a move.
  claim if move == :pass and not @is_over() { succeeds }

  // The class gains steps only by buying them, one at a time, which is allowed only on its turn.
  claim if succeeds {
    result.steps == @steps + (if move == :buy_step { 1 } else { 0 })
  }

  claim if succeeds {
    result.steps + result.steps_for_sale == @steps + @steps_for_sale
  }

  // No move rubs a date out, and only the teacher adds one, at the chosen stop.
  claim if succeeds {
    every spot: Spot {
      (result.calendar.cell(spot) == :date)
        == (@calendar.cell(spot) == :date or @mover() == :teacher and move == :add_date(spot))
    }
  }

  claim if succeeds {
    result.dates_left == @dates_left - (if move is :add_date(_) { 1 } else { 0 })
  }

  // On the class's turn, no route changes but the one that it closes.
  claim if succeeds and @mover() == :class {
    every route: Route {
      result.calendar.link(route)
        == (if move == :close(route) { Link.closed } else { @calendar.link(route) })
    }
  }

  // On the teacher's turn, no route changes but those that a fork adds.
  claim if succeeds and @mover() == :teacher {
    every route: Route {
      is_added = move is :add_fork(spot) and is_added_by_fork(@calendar, spot, route)
      result.calendar.link(route) == (if is_added { Link.open } else { @calendar.link(route) })
    }
  }

  // The only new stop is a fork's own, no stop is ever removed, and the term keeps its length.
  claim if succeeds {
    result.calendar.days == @calendar.days and every spot: Spot {
      result.calendar.has_stop(spot) == (@calendar.has_stop(spot) or move == :add_fork(spot))
    }
  }

  // No move by either side undoes a closure.
  claim if succeeds {
    every route: Route {
      if @calendar.link(route) == :closed { result.calendar.link(route) == :closed }
    }
  }

  if @is_over() { fail Refusal.game_over }
  if not may_play(@mover(), move) { fail Refusal.not_your_turn }
  turns_left = @turns_left - 1
  match move {
    :add_date(spot) => {
      if @dates_left == 0 { fail Refusal.no_dates_left }
      Game { ..self, turns_left, calendar: with_date(@calendar, spot), dates_left: @dates_left - 1 }
    }
    :add_fork(spot) => Game { ..self, turns_left, calendar: with_fork(@calendar, spot) }
    :close(route) => Game { ..self, turns_left, calendar: without(@calendar, route) }
    :buy_step => {
      if @steps_for_sale == 0 { fail Refusal.no_steps_for_sale }
      Game { ..self, turns_left, steps: @steps + 1, steps_for_sale: @steps_for_sale - 1 }
    }
    :pass => Game { ..self, turns_left }
  }
}

pub fn Game.refusal(self, move: Move) -> Refusal? {
  claim (result is none) == is_allowed(self, move)

  _ = @after(move) catch refusal { return refusal }
  none
}

// This is `after` for a caller that doesn't care why a move is refused.
pub fn Game.try_after(self, move: Move) -> Game? {
  claim if is_allowed(self, move) { result == @after(move) } else { result is none }
  claim never panics

  @after(move) catch _ { return none }
}

// Lists what the side to move could try, some of which may be refused.
pub fn Game.tries(self) -> List<Move> {
  claim every move: Move {
    if is_allowed(self, move) { result.has(move) }
  }

  if @mover() == :class {
    open = @calendar.routes().filter(route => @calendar.link(route) == :open)
    return [Move.buy_step] + open.map(route => Move.close(route)) + [Move.pass]
  }

  spots = @calendar.spots().filter(spot => @calendar.cell(spot) != :date)
  spots.map(spot => teachers_move_at(@calendar, spot)) + [Move.pass]
}

// Says whether the side to move has any move of this kind.
pub fn Game.allows(self, kind: Kind) -> Bool {
  claim result == any move: Move { kind_of(move) == kind and is_allowed(self, move) }

  @tries().any(move => kind_of(move) == kind and @refusal(move) is none)
}

fn teachers_move_at(calendar: Calendar, spot: Spot) -> Move {
  if calendar.cell(spot) == :empty { :add_fork(spot) } else { :add_date(spot) }
}

fn with_date(take calendar: Calendar, spot: Spot) -> Calendar {
  claim succeeds == (old calendar.cell(spot) == :stop and old calendar.is_on_a_way(spot))

  if calendar.cell(spot) != :stop { fail Refusal.not_a_free_stop }
  calendar.set_cell(spot, :date)
  proof ignores_other_days(old calendar, calendar, calendar.first_spot(), spot)
  proof ignores_other_days(old calendar, calendar, spot, calendar.last_spot())
  if not calendar.is_on_a_way(spot) { fail Refusal.out_of_reach }
  calendar
}

// A fork is a new stop, which is joined to every stop beside it on the days before and after.
fn with_fork(take calendar: Calendar, spot: Spot) -> Calendar {
  claim succeeds == has_room_for_fork(old calendar, spot)

  if calendar.cell(spot) != :empty { fail Refusal.already_a_stop }
  if spot.day == 0 or spot.day >= calendar.days - 1 { fail Refusal.out_of_reach }
  calendar.add_joined_stop(spot)
  proof fork_is_on_a_way(old calendar, calendar, spot)
  if not calendar.is_on_a_way(spot) { fail Refusal.out_of_reach }
  proof joins_up(calendar, calendar.first_spot(), spot, calendar.last_spot())
  calendar
}

fn without(take calendar: Calendar, route: Route) -> Calendar {
  claim succeeds == (old calendar.is_in_use(route) and has_way_round(old calendar, route))

  if not calendar.is_in_use(route) { fail Refusal.unused_route }
  calendar.set_link(route, :closed)
  proof closure_leaves_a_way(old calendar, calendar, route)
  if not calendar.has_a_way() { fail Refusal.last_way }
  calendar
}
