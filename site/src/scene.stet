// What the board shows, worked out apart from how it's drawn.
import ./argument { falls_at, stands }
import ./calendar { Calendar, Length, Route, Spot }
import ./names { full_name }
import ./run_lemmas { falls_at_its_run, survives_by_run }
import ./runs
import ./wording

// A possible date is doomed or safe during play, and has one of the last four looks in the
// argument.
pub type CardLook = stop | unused | cut_off | doomed | safe | standing | accused | struck | surprise
pub type LineLook = open | unused | closed | longest | traced

// `number` is the step at which a date falls.
pub data Card { key spot: Spot, look: CardLook, number: Int? = none, tip: Text }
pub data Line { key route: Route, look: LineLook }
pub data Scene { days: Length, cards: List<Card>, lines: List<Line> }

pub spec fn has_a_card_for_each_stop(cards: [Card], calendar: Calendar) -> Bool {
  stops = calendar.stops()
  cards.size == stops.size and every i, card in cards { card.spot == stops[i] }
}

pub spec fn is_true_plain_card(calendar: Calendar, card: Card) -> Bool {
  card.number is none and match card.look {
    :stop => calendar.is_on_a_way(card.spot)
    :cut_off => not calendar.is_on_a_way(card.spot) and calendar.cell(card.spot) == :date
    :unused => not calendar.is_on_a_way(card.spot) and calendar.cell(card.spot) != :date
    else => false
  }
}

// A possible date's number is the step at which it falls, and it's gold just when it would survive.
spec fn is_true_forecast(calendar: Calendar, steps: Int, card: Card) -> Bool {
  if not calendar.is_possible(card.spot) { return is_true_plain_card(calendar, card) }
  card.number is some(step)
    and falls_at(calendar, card.spot, step)
    and card.look == (if stands(calendar, card.spot, steps) { CardLook.safe } else { :doomed })
}

// Shows the calendar during play, with what would become of each date against these steps.
pub fn forecast(calendar: Calendar, steps: Size) -> Scene {
  claim has_a_card_for_each_stop(result.cards, calendar)
  claim every card in result.cards { is_true_forecast(calendar, steps, card) }

  from_each = runs.from_each_spot(calendar)
  cards = calendar.stops().map(spot => {
    if not calendar.is_possible(spot) { return plain_card(calendar, spot) }
    number = from_each[spot.index()]
    proof falls_at_its_run(calendar, spot)
    proof survives_by_run(calendar, spot, steps)
    tip = "{full_name(spot)} takes {wording.steps(number)} to rule out, and the class has {steps}."
    Card { spot, look: if number > steps { :safe } else { :doomed }, number, tip }
  })

  Scene {
    days: calendar.days,
    cards,
    lines: lines(calendar, runs.longest_routes(calendar), :longest),
  }
}

// Makes the card for a stop that takes no part in the argument.
pub fn plain_card(calendar: Calendar, spot: Spot) -> Card {
  claim result.spot == spot and is_true_plain_card(calendar, result)

  name = full_name(spot)
  if calendar.is_on_a_way(spot) {
    return Card { spot, look: :stop, tip: "{name} has no exam date." }
  }

  look: CardLook = if calendar.cell(spot) == :date { :cut_off } else { :unused }
  Card { spot, look, tip: "{name} is cut off: no open way through the term passes it." }
}

// The marked lines come last, so that they're drawn on top.
pub fn lines(calendar: Calendar, marked: [Route], mark: LineLook) -> List<Line> {
  calendar.routes().sorted_by(route => marked.has(route)).map(route => {
    if calendar.link(route) == :closed { return Line { route, look: :closed } }
    if not calendar.is_in_use(route) { return Line { route, look: :unused } }
    Line { route, look: if marked.has(route) { mark } else { :open } }
  })
}
