// The calendars to play on. Each of the six is on a knife's edge: the teacher can force a win if
// the class starts with `steps`, and the class can if it starts with one more.
import json { Json }
import ./calendar { Calendar }
import ./drawing { Drawing }
import ./game { Game, Side }
import ./sketch

// A term that someone has drawn has a drawing, in place of a moral and a sketch.
pub data Term {
  title: Text,
  moral: Text,
  sketch: Text,
  drawing: Drawing? = none,
  rounds: u8,
  dates: u8,
  steps: u8,
  steps_for_sale: u8,
}

Term is Json { is_saved = true }

pub const all: List<Term> = [
  Term {
    title: "The First Week",
    moral: "A date that the class can't go round is worth two that it can.",
    sketch: "cTTcC cEeEC cEaEC",
    rounds: 2,
    dates: 1,
    steps: 2,
    steps_for_sale: 1,
  },
  Term {
    title: "Permission Slips",
    moral: "One fork can turn two short runs into a long one.",
    sketch: "ceEEcc cTTtTc ceaaec",
    rounds: 2,
    dates: 1,
    steps: 1,
    steps_for_sale: 1,
  },
  Term {
    title: "The Museum Plot",
    moral: "Every route that's closed leaves fewer that can be.",
    sketch: "cTTccCC cCTTcTC ceaAaeC cTTTtTC",
    rounds: 3,
    dates: 1,
    steps: 2,
    steps_for_sale: 1,
  },
  Term {
    title: "Parallel Lives",
    moral: "There are three separate branches, with room to build between them.",
    sketch: "ceeEeEeC ccTtTtTC cceaaaeC",
    rounds: 3,
    dates: 1,
    steps: 2,
    steps_for_sale: 1,
  },
  Term {
    title: "The Logic Club",
    moral: "This class has saved up, and can buy two more steps.",
    sketch: "cTtCcCcCC cEeaAaaeC cEeeceeeC",
    rounds: 3,
    dates: 1,
    steps: 2,
    steps_for_sale: 2,
  },
  Term {
    title: "Finals Fortnight",
    moral: "There are ten days and four rounds, and no move to spare.",
    sketch: "CEEaaaaaec CEECEctTcc CTtCtttTtc",
    rounds: 4,
    dates: 2,
    steps: 3,
    steps_for_sale: 2,
  },
]

pub fn Term.is_drawn(self) -> Bool { @drawing is not none }

pub fn Term.is_one_of_the_six(self) -> Bool {
  claim result == any listed in all { listed == self }

  // A drawn term never is, even with the title and the calendar of one that is.
  claim if @drawing is not none { not result }

  all.has(self)
}

pub fn Term.calendar(self) -> Calendar {
  claim if @drawing is none { result == sketch.draw(@sketch) }

  @drawing?.calendar() else sketch.draw(@sketch)
}

// Sets the term up so that `favored` can win it, unless it's drawn, which favors nobody.
pub fn Term.start(self, favored: Side) -> Game {
  claim result.calendar == @calendar() and result.turns_left == 2 * @rounds
  claim result.steps == @steps + (if favored == :class and @drawing is none { 1 } else { 0 })
  claim result.dates_left == @dates and result.steps_for_sale == @steps_for_sale

  steps = if favored == :class and not @is_drawn() { @steps + 1 } else { @steps }
  Game(@calendar(), @rounds, @dates, steps, @steps_for_sale)
}

// Gives the term that follows this one in the list, unless it's the last or was made up.
pub fn Term.next(self) -> Term? { all.get((try all.find(self)) + 1) }
