// Where things go on the board. Time runs to the right, or down the page on a narrow screen.
import ./calendar { Day, Lane, Length, Route, Spot, classroom, lane_count }

pub const card_width = 68.0
pub const card_height = 58.0

// This is the room for the names of the days and the lanes.
const margin = 40.0

// A route's button reaches further than it's drawn, so that a finger can hit it.
const max_reach = 19.0

pub data Point { x: F64, y: F64 }

pub fn Point.text(self) -> Text { "{@x.to_fixed(1)} {@y.to_fixed(1)}" }

fn Point.distance_to(self, other: Point) -> F64 { (@x - other.x).hypot(@y - other.y) }

pub data Area { corner: Point, size: Point }

pub data Layout { days: Length, is_tall: Bool }

fn Layout.day_size(self) -> F64 {
  if @is_tall { 98.0 } else { max(114.0, 940.0 / F64(@days)) }
}

fn Layout.lane_size(self) -> F64 {
  if @is_tall { 86.0 } else { max(104.0, 0.11 * @length()) }
}

fn Layout.length(self) -> F64 { F64(@days) * @day_size() }
fn Layout.breadth(self) -> F64 { F64(lane_count) * @lane_size() }

// A tall board has the lanes' names above its first day, and a wide one has them inside the lanes.
fn Layout.start(self) -> F64 {
  if @is_tall { margin * 0.6 } else { 0.0 }
}

// `along` follows the days, and `across` the lanes.
fn Layout.point(self, along: F64, across: F64) -> Point {
  if @is_tall { Point { x: across, y: along } } else { Point { x: along, y: across } }
}

fn Layout.along(self, day: Day) -> F64 { @start() + (F64(day) + 0.5) * @day_size() }
fn Layout.across(self, lane: Lane) -> F64 { margin + (F64(lane) + 0.5) * @lane_size() }

pub fn Layout.size(self) -> Point { @point(@start() + @length(), margin + @breadth()) }

pub fn Layout.center(self, spot: Spot) -> Point { @point(@along(spot.day), @across(spot.lane)) }

pub fn Layout.day_label(self, day: Day) -> Point { @point(@along(day), margin / 2.0) }

pub fn Layout.lane_label(self, lane: Lane) -> Point {
  if @is_tall { return @point(@start() / 2.0, @across(lane)) }
  below_card = if lane == classroom { card_height / 2.0 + 12.0 } else { 0.0 }
  @point(@along(0), @across(lane) + below_card)
}

pub fn Layout.lane_area(self, lane: Lane) -> Area {
  Area {
    corner: @point(0.0, @across(lane) - @lane_size() / 2.0),
    size: @point(@start() + @length(), @lane_size()),
  }
}

// Draws the line that's ruled before a day.
pub fn Layout.rule(self, day: Day) -> Text {
  along = @along(day) - @day_size() / 2.0
  "M {@point(along, 0.0).text()} L {@point(along, margin + @breadth()).text()}"
}

// Gives the four control points of a route's curve, which leaves one card's edge for the next's.
fn Layout.curve(self, route: Route) -> [Point; 4] {
  half_card = (if @is_tall { card_height } else { card_width }) / 2.0
  (leaves, arrives) = (@along(route.from.day) + half_card, @along(route.to.day) - half_card)
  (from, to) = (@across(route.from.lane), @across(route.to.lane))
  bend = (arrives - leaves) * 0.6
  [
    @point(leaves, from),
    @point(leaves + bend, from),
    @point(arrives - bend, to),
    @point(arrives, to),
  ]
}

pub fn Layout.path(self, route: Route) -> Text {
  points = @curve(route)
  "M {points[0].text()} C {points[1].text()} {points[2].text()} {points[3].text()}"
}

// Finds the place on a route for its button, or for the sign that it's closed. That's its middle,
// unless another route crosses it there.
pub fn Layout.handle(self, route: Route, routes: [Route]) -> Point {
  is_crossed = routes.any(other => {
    other != route
      and other.from.day == route.from.day
      and other.from.lane == route.to.lane
      and other.to.lane == route.from.lane
  })

  t = if is_crossed { 0.38 } else { 0.5 }
  u = 1.0 - t
  weights = [u * u * u, 3.0 * u * u * t, 3.0 * u * t * t, t * t * t]
  var handle = Point { x: 0.0, y: 0.0 }
  for i, point in @curve(route) {
    handle.x += weights[i] * point.x
    handle.y += weights[i] * point.y
  }

  handle
}

// Says how far from its handle a route's button can be pressed, which is never as far as halfway to
// another's.
pub fn Layout.reach(self, route: Route, routes: [Route]) -> F64 {
  own = @handle(route, routes)
  var reach = max_reach
  for other in routes {
    if other == route or other.from.day != route.from.day { continue }
    reach = min(reach, 0.49 * own.distance_to(@handle(other, routes)))
  }

  reach
}
