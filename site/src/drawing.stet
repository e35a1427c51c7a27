// Writes down a calendar that someone has drawn. A sketch won't do, since it only lists whole ways,
// and a drawn calendar may have stops and routes that no way passes.
import json { Json }
import ./calendar {
  Calendar, Cell, Lane, Length, Link, Route, Spot, lane_count, max_days, spot_count,
}

// Each spot has a byte, by `Spot.index`, which keeps a link short. Its low four bits are the lanes
// that it has routes to.
pub data Drawing { days: Length, spots: [u8; spot_count] }
Drawing is Json

const stop_bit: u8 = 16
const date_bit: u8 = 32

fn route_bit(lane: Lane) -> u8 { u8(1) << lane }

fn Drawing.has_bit(self, spot: Spot, bit: u8) -> Bool { (@spots[spot.index()] & bit) != 0 }

fn Drawing.cell(self, spot: Spot) -> Cell {
  if not @has_bit(spot, stop_bit) { return :empty }
  if @has_bit(spot, date_bit) { :date } else { :stop }
}

fn Drawing.has_route(self, route: Route) -> Bool { @has_bit(route.from, route_bit(route.to.lane)) }

fn spot_at(index: Int) -> Spot { Spot { day: index / lane_count, lane: index % lane_count } }

fn byte_for(calendar: Calendar, spot: Spot) -> u8 {
  var byte: u8 = match calendar.cell(spot) {
    :empty => 0
    :stop => stop_bit
    :date => stop_bit | date_bit
  }

  for lane in 0..lane_count {
    if calendar.is_open(spot.day, spot.lane, lane) { byte |= route_bit(lane) }
  }

  byte
}

pub fn Drawing.new(calendar: Calendar) -> Drawing {
  claim result.days == calendar.days
    and every spot: Spot { result.cell(spot) == calendar.cell(spot) }
  claim every route: Route { result.has_route(route) == (calendar.link(route) == :open) }

  var spots = [u8(0); spot_count]
  for index in 0..spot_count { spots[index] = byte_for(calendar, spot_at(index)) }

  Drawing { days: calendar.days, spots }
}

pub fn Drawing.calendar(self) -> Calendar {
  claim result.days == @days and every spot: Spot { result.cell(spot) == @cell(spot) }
  claim every route: Route {
    is_there = @has_route(route) and result.has_stop(route.from) and result.has_stop(route.to)
    result.link(route) == (if is_there { Link.open } else { :missing })
  }

  var calendar = Calendar(@days)
  for index in 0..spot_count {
    to = spot_at(index)
    if @cell(to) == :empty { continue }
    calendar.set_cell(to, @cell(to))
    if to.day == 0 { continue }
    for lane in 0..lane_count {
      route = Route { from: Spot { day: to.day - 1, lane }, to }
      if @has_route(route) { calendar.join(route) }
    }
  }

  calendar
}

// This says that two calendars have the same days, stops, dates and routes.
pub spec fn are_alike(a: Calendar, b: Calendar) -> Bool {
  a.days == b.days
    and every spot: Spot { a.cell(spot) == b.cell(spot) }
    and every route: Route { a.link(route) == b.link(route) }
}
