// A *run* is the dates along one way. Each step of reasoning takes one date off the end of every
// run, so a date survives just when the longest run that starts at it has more dates than the class
// has steps. That's far quicker to work out than the argument, so the opponent and the numbers on
// the board use it. run_lemmas.stet proves that the two agree.
import ./calendar { Calendar, Route, Spot, lane_count, max_days, spot_count }

pub const dead_end = -1

fn dates_at(calendar: Calendar, spot: Spot) -> Int {
  if calendar.cell(spot) == :date { 1 } else { 0 }
}

// This defines the most dates that can be met from a spot to the end of term, counting its own.
pub spec fn run_from(calendar: Calendar, spot: Spot) -> Int {
  claim dead_end <= result <= max_days - spot.day
  decreases (max_days - spot.day, lane_count + 1)

  if spot == calendar.last_spot() { return dates_at(calendar, spot) }
  if spot.day >= calendar.days - 1 { return dead_end }
  rest = best_onward(calendar, spot, lane_count)
  if rest == dead_end { dead_end } else { rest + dates_at(calendar, spot) }
}

// This is the longest run after `spot` that goes on through one of the first `lanes` lanes.
pub spec fn best_onward(calendar: Calendar, spot: Spot, lanes: Int) -> Int {
  require spot.day < calendar.days - 1 and 0 <= lanes <= lane_count
  claim dead_end <= result < max_days - spot.day
  decreases (max_days - spot.day, lanes)

  if lanes == 0 { return dead_end }
  others = best_onward(calendar, spot, lanes - 1)
  if not calendar.is_open(spot.day, spot.lane, lanes - 1) { return others }
  max(others, run_from(calendar, Spot { day: spot.day + 1, lane: lanes - 1 }))
}

// Works out the longest run from every spot, by `Spot.index`.
pub fn from_each_spot(calendar: Calendar) -> [Int; spot_count] {
  claim every spot: Spot { result[spot.index()] == run_from(calendar, spot) }

  var runs = [dead_end; spot_count]
  last = calendar.last_spot()
  runs[last.index()] = dates_at(calendar, last)
  for index in reverse 0..last.day * lane_count {
    invariant every spot: Spot {
      if spot.index() >= index { runs[spot.index()] == run_from(calendar, spot) }
    }

    spot = Spot { day: index / lane_count, lane: index % lane_count }
    var rest = dead_end
    for lane in 0..lane_count {
      invariant rest == best_onward(calendar, spot, lane)

      if calendar.is_open(spot.day, spot.lane, lane) {
        rest = max(rest, runs[Spot { day: spot.day + 1, lane }.index()])
      }
    }

    runs[index] = if rest == dead_end { dead_end } else { rest + dates_at(calendar, spot) }
  }

  runs
}

// Counts the dates on the way that has the most.
pub fn longest(calendar: Calendar) -> Int {
  claim result == run_from(calendar, calendar.first_spot())

  from_each_spot(calendar)[calendar.first_spot().index()]
}

// Lists the routes of every way that has the most dates.
pub fn longest_routes(calendar: Calendar) -> List<Route> {
  runs = from_each_spot(calendar)
  var found = List<Route>()
  for route in calendar.routes() {
    (from, to) = (route.from, route.to)
    is_joined = from == calendar.first_spot() or found.any(earlier => earlier.to == from)
    loses_nothing = runs[from.index()] == dates_at(calendar, from) + runs[to.index()]
    if is_joined and loses_nothing and calendar.is_in_use(route) { found.push(route) }
  }

  found
}
