// What the board shows, worked out apart from how it's drawn.
import ./calendar { Calendar, Length, Route, Spot }
import ./names { full_name }
import ./runs
import ./wording

// A possible date is doomed or safe during play, and has one of the last four looks in the
// argument.
pub type CardLook = stop | unused | cut_off | doomed | safe | standing | accused | struck | surprise
pub type LineLook = open | unused | closed | longest | traced

// `number` is the step at which a date falls.
pub data Card { key spot: Spot, look: CardLook, number: Int? = none, tip: Text }
pub data Line { key route: Route, look: LineLook }
pub data Scene { days: Length, cards: List<Card>, lines: List<Line> }

// Shows the calendar during play, with what would become of each date against these steps.
pub fn forecast(calendar: Calendar, steps: Int) -> Scene {
  from_each = runs.from_each_spot(calendar)
  cards = calendar.stops().map(spot => {
    if not calendar.is_possible(spot) { return plain_card(calendar, spot) }
    number = from_each[spot.index()]
    tip = "{full_name(spot)} takes {wording.steps(number)} to rule out, and the class has {steps}."
    Card { spot, look: if number > steps { :safe } else { :doomed }, number, tip }
  })

  Scene {
    days: calendar.days,
    cards,
    lines: lines(calendar, runs.longest_routes(calendar), :longest),
  }
}

// Makes the card for a stop that takes no part in the argument.
pub fn plain_card(calendar: Calendar, spot: Spot) -> Card {
  name = full_name(spot)
  if calendar.is_on_a_way(spot) {
    return Card { spot, look: :stop, tip: "{name} has no exam date." }
  }

  look: CardLook = if calendar.cell(spot) == :date { :cut_off } else { :unused }
  Card { spot, look, tip: "{name} is cut off: no open way through the term passes it." }
}

// The marked lines come last, so that they're drawn on top.
pub fn lines(calendar: Calendar, marked: [Route], mark: LineLook) -> List<Line> {
  calendar.routes().sorted_by(route => marked.has(route)).map(route => {
    if calendar.link(route) == :closed { return Line { route, look: :closed } }
    if not calendar.is_in_use(route) { return Line { route, look: :unused } }
    Line { route, look: if marked.has(route) { mark } else { :open } }
  })
}
