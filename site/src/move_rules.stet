// Which moves are allowed, as the rules put it. None of this runs: `Game.after` is proved to agree.
import ./calendar { Calendar, Link, Route, Spot, reaches }
import ./game { Game, Move }
import ./way_lemmas { ignores_other_days, splits_on_day }

// This defines the moves that the rules allow, from the position as it stands before the move.
pub spec fn is_allowed(game: Game, move: Move) -> Bool {
  (calendar, side) = (game.calendar, game.mover())
  game.turns_left > 0 and match move {
    :add_date(spot) => side == :teacher
      and game.dates_left > 0
      and calendar.cell(spot) == :stop
      and calendar.is_on_a_way(spot)
    :add_fork(spot) => side == :teacher and has_room_for_fork(calendar, spot)
    :close(route) => side == :class and calendar.is_in_use(route) and has_way_round(calendar, route)
    :buy_step => side == :class and game.steps_for_sale > 0
    :pass => true
  }
}

// This defines the routes that a fork adds: those between its spot and each stop that's in the same
// lane or the next one over, on the day before or after.
pub spec fn is_added_by_fork(calendar: Calendar, fork: Spot, route: Route) -> Bool {
  -1 <= route.to.lane - route.from.lane <= 1
    and (route.to == fork and calendar.cell(route.from) != :empty
      or route.from == fork and calendar.cell(route.to) != :empty)
}

// A fork has to branch off from a stop that the class can get to, and come back to one from which
// it can get to the end of term.
pub spec fn has_room_for_fork(calendar: Calendar, spot: Spot) -> Bool {
  calendar.cell(spot) == :empty
    and any route: Route {
      route.to == spot
        and is_added_by_fork(calendar, spot, route)
        and reaches(calendar, calendar.first_spot(), route.from)
    }
    and any route: Route {
      route.from == spot
        and is_added_by_fork(calendar, spot, route)
        and reaches(calendar, route.to, calendar.last_spot())
    }
}

// A way takes one route a day, so it goes round this route just when it takes another on that day.
pub spec fn has_way_round(calendar: Calendar, route: Route) -> Bool {
  any other: Route {
    other != route and other.from.day == route.from.day and calendar.is_in_use(other)
  }
}

// The code makes a move and then looks for a way. These two show that it gives the same answer.
pub proof fn fork_is_on_a_way(before: Calendar, forked: Calendar, spot: Spot) {
  require before.cell(spot) == :empty
    and 0 < spot.day < before.days - 1
    and forked.days == before.days
  require every route: Route {
    forked.link(route)
      == (if is_added_by_fork(before, spot, route) { Link.open } else { before.link(route) })
  }

  claim forked.is_on_a_way(spot) == has_room_for_fork(before, spot)

  (first, last) = (before.first_spot(), before.last_spot())
  splits_on_day(forked, first, spot.day - 1, spot)
  splits_on_day(forked, spot, spot.day, last)

  // The fork changes nothing on the way to it…
  prove every other: Spot {
    if other.day < spot.day {
      reaches(before, first, other) == reaches(forked, first, other)
    }
  } by {
    ignores_other_days(before, forked, first, other)
  }

  // …or on the way on from it.
  prove every other: Spot {
    if other.day > spot.day { reaches(before, other, last) == reaches(forked, other, last) }
  } by {
    ignores_other_days(before, forked, other, last)
  }
}

pub proof fn closure_leaves_a_way(before: Calendar, closed: Calendar, route: Route) {
  require before.is_in_use(route) and closed.days == before.days
  require every other: Route {
    closed.link(other) == (if other == route { Link.closed } else { before.link(other) })
  }

  claim closed.has_a_way() == has_way_round(before, route)

  (first, last) = (before.first_spot(), before.last_spot())
  splits_on_day(closed, first, route.from.day, last)

  // The closure changes nothing before its own day, or after it.
  prove every other: Route {
    if other.from.day == route.from.day {
      reaches(before, first, other.from) == reaches(closed, first, other.from)
        and reaches(before, other.to, last) == reaches(closed, other.to, last)
    }
  } by {
    ignores_other_days(before, closed, first, other.from)
    ignores_other_days(before, closed, other.to, last)
  }
}
