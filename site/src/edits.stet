// The changes that the editor can make to a calendar, and the calendars that they lead to.
import ./calendar { Calendar, Cell, Link, Route, Spot, classroom, lane_count, max_days }
import ./move_rules { is_added_by_fork }

pub type Edit =
  | add_stop(Spot)
  | rub_out(Spot)
  | add_date(Spot)
  | remove_date(Spot)
  | add_route(Route)
  | remove_route(Route)
  | add_day
  | remove_day

// This defines the calendars that can be drawn, whether or not they have a way through.
pub spec fn is_drawable(calendar: Calendar) -> Bool {
  every spot: Spot {
    if spot.day == 0 or spot.day >= calendar.days - 1 {
      calendar.has_stop(spot) == (spot.lane == classroom and spot.day < calendar.days)
    }
  }
    and every route: Route {
      calendar.link(route) == :missing
        or calendar.link(route) == :open and -1 <= route.to.lane - route.from.lane <= 1
    }
}

pub fn can_draw(calendar: Calendar) -> Bool {
  claim result == is_drawable(calendar)

  ends = [calendar.first_spot(), calendar.last_spot()]
  has_stray_stop = any day in 0..max_days {
    any lane in 0..lane_count {
      spot = Spot { day, lane }
      calendar.has_stop(spot) and not is_midterm(calendar, spot) and not ends.has(spot)
    }
  }

  not has_stray_stop
    and ends.all(spot => calendar.has_stop(spot))
    and calendar.routes()
      .all(route => calendar.link(route) == :open and is_between_neighbors(route))
}

fn is_midterm(calendar: Calendar, spot: Spot) -> Bool { 0 < spot.day < calendar.days - 1 }

fn is_between_neighbors(route: Route) -> Bool { (route.to.lane - route.from.lane).abs() <= 1 }

pub fn can_make(calendar: Calendar, change: Edit) -> Bool {
  match change {
    :add_stop(spot) => is_midterm(calendar, spot) and not calendar.has_stop(spot)
    :rub_out(spot) => is_midterm(calendar, spot) and calendar.has_stop(spot)
    :add_date(spot) => calendar.cell(spot) == :stop
    :remove_date(spot) => calendar.cell(spot) == :date
    :add_route(route) => calendar.link(route) == :missing
      and is_between_neighbors(route)
      and calendar.has_stop(route.from)
      and calendar.has_stop(route.to)
    :remove_route(route) => calendar.link(route) != :missing
    :add_day => calendar.days < max_days
    :remove_day => calendar.days > 2
  }
}

// These two define what a change leaves at each spot, and on each route.
spec fn cell_after(before: Calendar, change: Edit, spot: Spot) -> Cell {
  match change {
    :add_stop(at) | :remove_date(at) if at == spot => :stop
    :add_date(at) if at == spot => :date
    :rub_out(at) if at == spot => :empty
    :add_day if spot.day == before.days and spot.lane == classroom => :stop
    :remove_day if goes_with_last_day(before, spot) => :empty
    :remove_day if spot.day == before.days - 2 and not before.has_stop(spot) => :stop
    else => before.cell(spot)
  }
}

spec fn link_after(before: Calendar, change: Edit, route: Route) -> Link {
  ends = [route.from, route.to]
  if any end in ends { cell_after(before, change, end) == :empty } { return :missing }
  if any end in ends {
    not before.has_stop(end) and is_added_by_fork(before, end, route)
  } {
    return :open
  }

  if change == :add_route(route) { return :open }
  if change == :remove_route(route) { :missing } else { before.link(route) }
}

spec fn goes_with_last_day(calendar: Calendar, spot: Spot) -> Bool {
  spot.day == calendar.days - 1 or spot.day == calendar.days - 2 and spot.lane != classroom
}

pub fn make(edit calendar: Calendar, change: Edit) {
  require can_make(calendar, change)
  claim if is_drawable(old calendar) { is_drawable(calendar) }
  claim calendar.days
    == old calendar.days + match change {
      :add_day => 1
      :remove_day => -1
      else => 0
    }

  claim if is_drawable(old calendar) {
    every spot: Spot {
      calendar.cell(spot) == cell_after(old calendar, change, spot)
    }
      and every route: Route {
        calendar.link(route) == link_after(old calendar, change, route)
      }
  }

  match change {
    :add_stop(spot) => calendar.add_joined_stop(spot)
    :rub_out(spot) => calendar.rub_out(spot)
    :add_date(spot) => calendar.set_cell(spot, :date)
    :remove_date(spot) => calendar.set_cell(spot, :stop)
    :add_route(route) => calendar.set_link(route, :open)
    :remove_route(route) => calendar.set_link(route, :missing)
    :add_day => {
      calendar.set_days(calendar.days + 1)
      calendar.add_joined_stop(calendar.last_spot())
    }
    :remove_day => remove_day(edit calendar)
  }
}

fn remove_day(edit calendar: Calendar) {
  calendar.rub_out(calendar.last_spot())
  calendar.set_days(calendar.days - 1)
  last = calendar.last_spot()
  for lane in 0..lane_count {
    if lane != classroom { calendar.rub_out(Spot { day: last.day, lane }) }
  }

  if not calendar.has_stop(last) { calendar.add_joined_stop(last) }
}

// A tool says what a press on the board changes.
pub table Tool | label: Str | advice: Str {
  stops        | "Stops"    | "Add a stop in an empty space, or rub one out."
  dates        | "Dates"    | "Put a date on a stop, or take one off."
  routes       | "Routes"   | "Add a route between two stops, or remove one."
}

// Lists the changes that a tool can make, from the first day to the last.
pub fn offered(calendar: Calendar, tool: Tool) -> List<Edit> {
  var tries = List<Edit>()
  for spot in calendar.spots() {
    match tool {
      :stops => tries.extend([:add_stop(spot), :rub_out(spot)])
      :dates => tries.extend([:add_date(spot), :remove_date(spot)])
      :routes if spot.day == calendar.days - 1 => {}
      :routes => for lane in 0..lane_count {
        route = Route { from: spot, to: Spot { day: spot.day + 1, lane } }
        tries.extend([:add_route(route), :remove_route(route)])
      }
    }
  }

  tries.filter(change => can_make(calendar, change))
}
