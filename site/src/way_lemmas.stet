// These proofs say which ways there are once a calendar has been edited.
import ./calendar { Calendar, Route, Spot, has_way_through, lane_count, max_days, reaches }

pub proof fn joins_up(calendar: Calendar, from: Spot, via: Spot, to: Spot) {
  claim if reaches(calendar, from, via) and reaches(calendar, via, to) {
    reaches(calendar, from, to)
  }

  decreases max_days - from.day

  if from.day >= via.day { return }
  prove every lane in 0..lane_count {
    next = Spot { day: from.day + 1, lane }
    if reaches(calendar, next, via) and reaches(calendar, via, to) { reaches(calendar, next, to) }
  } by {
    joins_up(calendar, Spot { day: from.day + 1, lane }, via, to)
  }
}

// Getting from one spot to another takes one open route on each of the days between them.
pub proof fn splits_on_day(calendar: Calendar, from: Spot, day: Int, to: Spot) {
  require from.day <= day < to.day
  claim reaches(calendar, from, to)
    == any route: Route { route.from.day == day and passes(calendar, from, route, to) }

  prove every route: Route {
    if passes(calendar, from, route, to) { reaches(calendar, from, to) }
  } by {
    joins_up(calendar, from, route.from, to)
  }

  if reaches(calendar, from, to) {
    prove passes(calendar, from, route_on_day(calendar, from, day, to), to)
  }
}

pub spec fn passes(calendar: Calendar, from: Spot, route: Route, to: Spot) -> Bool {
  reaches(calendar, from, route.from)
    and calendar.link(route) == :open
    and reaches(calendar, route.to, to)
}

// This is a route that's taken on `day`, in getting from one spot to another.
spec fn route_on_day(calendar: Calendar, from: Spot, day: Int, to: Spot) -> Route {
  require from.day <= day < to.day and reaches(calendar, from, to)
  claim result.from.day == day and passes(calendar, from, result, to)
  decreases day - from.day

  next = Spot { day: from.day + 1, lane: lane_toward(calendar, from, to, 0) }
  if from.day == day { Route { from, to: next } } else { route_on_day(calendar, next, day, to) }
}

spec fn lane_toward(calendar: Calendar, from: Spot, to: Spot, first: Int) -> Int {
  require from.day < to.day and 0 <= first
  require any lane in first..lane_count { leads_on(calendar, from, lane, to) }
  claim first <= result < lane_count and leads_on(calendar, from, result, to)
  decreases lane_count - first

  if leads_on(calendar, from, first, to) {
    first
  } else {
    lane_toward(calendar, from, to, first + 1)
  }
}

spec fn leads_on(calendar: Calendar, from: Spot, lane: Int, to: Spot) -> Bool {
  require from.day < to.day and 0 <= lane < lane_count

  calendar.is_open(from.day, from.lane, lane)
    and reaches(calendar, Spot { day: from.day + 1, lane }, to)
}

// Whether one spot reaches another depends only on the routes of the days between them.
pub proof fn ignores_other_days(a: Calendar, b: Calendar, from: Spot, to: Spot) {
  require every route: Route {
    if from.day <= route.from.day < to.day { a.link(route) == b.link(route) }
  }

  claim reaches(a, from, to) == reaches(b, from, to)
  decreases max_days - from.day

  if from.day >= to.day { return }
  prove every lane in 0..lane_count {
    next = Spot { day: from.day + 1, lane }
    a.is_open(from.day, from.lane, lane) == b.is_open(from.day, from.lane, lane)
      and reaches(a, next, to) == reaches(b, next, to)
  } by {
    route = Route { from, to: Spot { day: from.day + 1, lane } }

    // The two calendars agree on the first day's route, and by induction on the rest.
    prove a.link(route) == b.link(route)
    ignores_other_days(a, b, route.to, to)
  }
}
