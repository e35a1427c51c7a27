// A school calendar that branches. Each day has up to four stops, one in each lane, and routes lead
// from one day's stops to the next day's. A *way* follows open routes from the first morning's
// classroom to the last one's.
import json { Json }
import ./move_rules { is_added_by_fork }

pub const max_days = 10
pub const lane_count = 4
pub const classroom = 1

pub const spot_count = max_days * lane_count

pub type Day = Int where 0 <= it < max_days
pub type Lane = Int where 0 <= it < lane_count
pub type Length = Int where 2 <= it <= max_days

pub data Spot { day: Day, lane: Lane }
Spot is Json

// A route always ends on the day after it starts, so no calendar can loop backward.
pub data Route { from: Spot, to: Spot } where to.day == from.day + 1
Route is Json

// A date is a stop where the exam might be held.
pub type Cell = empty | stop | date
pub type Link = missing | open | closed

pub type Calendar {
  pub readonly days: Length,
  cells: [Cell; spot_count],
  links: [Link; spot_count * lane_count],
}
  // A route has a stop at each end.
  claim every route: Route {
    if @link(route) != :missing { @has_stop(route.from) and @has_stop(route.to) }
  }

// Makes a calendar with nothing on it.
pub fn Calendar.new(days: Length) -> Calendar {
  claim result.days == days
  claim every spot: Spot { result.cell(spot) == :empty }

  Calendar { days, cells: [Cell.empty; spot_count], links: [Link.missing; spot_count * lane_count] }
}

pub fn Spot.index(self) -> Int { @day * lane_count + @lane }

fn link_index(day: Day, from: Lane, to: Lane) -> Int { (day * lane_count + from) * lane_count + to }

pub fn Calendar.first_spot(self) -> Spot { Spot { day: 0, lane: classroom } }
pub fn Calendar.last_spot(self) -> Spot { Spot { day: @days - 1, lane: classroom } }

pub fn Calendar.cell(self, spot: Spot) -> Cell { @cells[spot.index()] }

pub fn Calendar.has_stop(self, spot: Spot) -> Bool { @cell(spot) != :empty }

pub fn Calendar.link(self, route: Route) -> Link {
  @links[link_index(route.from.day, route.from.lane, route.to.lane)]
}

pub fn Calendar.is_open(self, day: Day, from: Lane, to: Lane) -> Bool {
  claim every route: Route {
    if route.from == Spot { day, lane: from } and route.to.lane == to {
      result == (@link(route) == :open)
    }
  }

  @links[link_index(day, from, to)] == :open
}

pub fn Calendar.set_cell(edit self, spot: Spot, cell: Cell) {
  proved require cell != :empty
  claim every other: Spot {
    @cell(other) == (if other == spot { cell } else { old @cell(other) })
  }

  claim @days == old @days and every route: Route { @link(route) == old @link(route) }

  @cells[spot.index()] = cell
}

pub fn Calendar.set_link(edit self, route: Route, link: Link) {
  proved require @has_stop(route.from) and @has_stop(route.to)
  claim every other: Route {
    @link(other) == (if other == route { link } else { old @link(other) })
  }

  claim @days == old @days and every spot: Spot { @cell(spot) == old @cell(spot) }

  @links[link_index(route.from.day, route.from.lane, route.to.lane)] = link
}

// Adds a stop as a fork does, joined to every stop beside it on the days before and after.
pub fn Calendar.add_joined_stop(edit self, spot: Spot) {
  claim @days == old @days and every other: Spot {
    @cell(other) == (if other == spot { Cell.stop } else { old @cell(other) })
  }

  claim every route: Route {
    @link(route)
      == (if is_added_by_fork(old self, spot, route) { Link.open } else { old @link(route) })
  }

  @set_cell(spot, :stop)
  for lane in max(spot.lane - 1, 0)..min(spot.lane + 2, lane_count) {
    if spot.day > 0 {
      @join(Route { from: Spot { day: spot.day - 1, lane }, to: spot })
    }

    if spot.day < max_days - 1 {
      @join(Route { from: spot, to: Spot { day: spot.day + 1, lane } })
    }
  }
}

// Opens a route, if it has a stop at each end.
pub fn Calendar.join(edit self, route: Route) {
  if @has_stop(route.from) and @has_stop(route.to) { @set_link(route, :open) }
}

// Removes a stop, with its date and its routes.
pub fn Calendar.rub_out(edit self, spot: Spot) {
  claim @days == old @days and every other: Spot {
    @cell(other) == (if other == spot { Cell.empty } else { old @cell(other) })
  }

  claim every route: Route {
    @link(route)
      == (if route.from == spot or route.to == spot { Link.missing } else { old @link(route) })
  }

  for lane in 0..lane_count {
    @links[link_index(spot.day, spot.lane, lane)] = :missing
    if spot.day > 0 { @links[link_index(spot.day - 1, lane, spot.lane)] = :missing }
  }

  @cells[spot.index()] = :empty
}

// This moves the end of term, and leaves every stop and route as it is.
pub fn Calendar.set_days(edit self, days: Length) {
  claim @days == days and every spot: Spot { @cell(spot) == old @cell(spot) }
  claim every route: Route { @link(route) == old @link(route) }

  @days = days
}

// This says that spots are listed by day and then by lane, so that none is there twice.
pub spec fn is_in_order(spots: [Spot]) -> Bool {
  every later in 0..spots.size {
    every earlier in 0..later { spots[earlier].index() < spots[later].index() }
  }
}

// Lists every spot, used or not, from the first day to the last.
pub fn Calendar.spots(self) -> List<Spot> {
  claim every spot: Spot { result.has(spot) == (spot.day < @days) }
  claim is_in_order(result)

  var spots = List<Spot>()
  for day in 0..@days {
    for lane in 0..lane_count { spots.push(Spot { day, lane }) }
  }

  spots
}

pub fn Calendar.stops(self) -> List<Spot> {
  claim every spot: Spot {
    result.has(spot) == (spot.day < @days and @cell(spot) != :empty)
  }

  claim is_in_order(result)

  @spots().filter(spot => @has_stop(spot))
}

// Lists the routes, open or closed, from the first day to the last.
pub fn Calendar.routes(self) -> List<Route> {
  claim every route: Route {
    result.has(route) == (route.to.day < @days and @link(route) != :missing)
  }

  var routes = List<Route>()
  for day in 0..@days - 1 {
    for from in 0..lane_count {
      for to in 0..lane_count {
        if @links[link_index(day, from, to)] == :missing { continue }
        routes.push(Route { from: Spot { day, lane: from }, to: Spot { day: day + 1, lane: to } })
      }
    }
  }

  routes
}

// This defines getting from one spot to another: you're there already, or an open route takes you
// to a spot from which you can get there.
pub spec fn reaches(calendar: Calendar, from: Spot, to: Spot) -> Bool {
  decreases max_days - from.day

  if from.day >= to.day { return from == to }
  any lane in 0..lane_count {
    calendar.is_open(from.day, from.lane, lane)
      and reaches(calendar, Spot { day: from.day + 1, lane }, to)
  }
}

pub fn Calendar.can_reach(self, from: Spot, to: Spot) -> Bool {
  claim result == reaches(self, from, to)

  if from.day >= to.day { return from == to }

  // Working backward, these are the day's lanes from which `to` can be reached.
  var leads_there = [false; lane_count]
  leads_there[to.lane] = true
  for day in reverse from.day..to.day {
    invariant every lane: Lane { leads_there[lane] == reaches(self, Spot { day, lane }, to) }

    leads_there = @lanes_leading_to(day, leads_there)
  }

  leads_there[from.lane]
}

// Finds the lanes on `day` that have an open route to one of the next day's `targets`.
fn Calendar.lanes_leading_to(self, day: Day, targets: [Bool; lane_count]) -> [Bool; lane_count] {
  claim every lane: Lane {
    result[lane] == any next in 0..lane_count { targets[next] and @is_open(day, lane, next) }
  }

  var lanes = [false; lane_count]
  for lane in 0..lane_count {
    for next in 0..lane_count {
      if targets[next] and @is_open(day, lane, next) { lanes[lane] = true }
    }
  }

  lanes
}

// Says whether `later` comes after `spot`, which takes open routes and not just a later day.
pub fn Calendar.leads_to(self, spot: Spot, later: Spot) -> Bool {
  claim result == (spot != later and reaches(self, spot, later))

  // The calendar never loops backward.
  claim if result { spot.day < later.day }

  spot != later and @can_reach(spot, later)
}

// This defines a way that goes as far as `first`, and picks up again at `last`.
pub spec fn has_way_through(calendar: Calendar, first: Spot, last: Spot) -> Bool {
  reaches(calendar, Spot { day: 0, lane: classroom }, first)
    and reaches(calendar, last, Spot { day: calendar.days - 1, lane: classroom })
}

pub fn Calendar.has_a_way(self) -> Bool {
  claim result == has_way_through(self, @first_spot(), @first_spot())

  @can_reach(@first_spot(), @last_spot())
}

pub fn Calendar.is_on_a_way(self, spot: Spot) -> Bool {
  claim result == has_way_through(self, spot, spot)

  @can_reach(@first_spot(), spot) and @can_reach(spot, @last_spot())
}

pub fn Calendar.is_in_use(self, route: Route) -> Bool {
  claim result == (@link(route) == :open and has_way_through(self, route.from, route.to))

  @link(route) == :open
    and @can_reach(@first_spot(), route.from)
    and @can_reach(route.to, @last_spot())
}

// The exam can only be held on a date that some way passes through.
pub fn Calendar.is_possible(self, spot: Spot) -> Bool {
  claim result == (@cell(spot) == :date and has_way_through(self, spot, spot))

  @cell(spot) == :date and @is_on_a_way(spot)
}

pub fn Calendar.possible_dates(self) -> List<Spot> {
  claim every spot: Spot { result.has(spot) == @is_possible(spot) }
  claim is_in_order(result)

  @spots().filter(spot => @is_possible(spot))
}

// Lists the dates that no way passes through any more.
pub fn Calendar.cut_off_dates(self) -> List<Spot> {
  claim every spot: Spot {
    result.has(spot) == (spot.day < @days and @cell(spot) == :date and not @is_possible(spot))
  }

  claim is_in_order(result)

  @spots().filter(spot => @cell(spot) == :date and not @is_on_a_way(spot))
}
