// The argument as it's acted out, one beat at a time.
import ./argument { Argument, Elimination, argue }
import ./calendar { Calendar, Spot }
import ./game { Game }
import ./names { full_name, name }
import ./runs
import ./scene { Card, Scene }
import ./wording

// Each step takes two beats: the class notices the last dates, and then strikes them out together.
pub type Beat = opening | noticing(Int) | striking(Int) | verdict

pub data Hearing { calendar: Calendar, argument: Argument, beat: Beat }

pub fn Hearing.new(game: Game) -> Hearing {
  Hearing { calendar: game.calendar, argument: argue(game.calendar, game.steps), beat: :opening }
}

// This is fewer than the class's steps if the dates run out first.
pub fn Hearing.steps_used(self) -> Int { @argument.eliminations.last()?.step else 0 }

pub fn Hearing.next_beat(self) -> Beat {
  match @beat {
    :opening if @steps_used() > 0 => :noticing(1)
    :noticing(step) => :striking(step)
    :striking(step) if step < @steps_used() => :noticing(step + 1)
    else => :verdict
  }
}

pub fn Hearing.previous_beat(self) -> Beat {
  match @beat {
    :verdict if @steps_used() > 0 => :striking(@steps_used())
    :striking(step) => :noticing(step)
    :noticing(step) if step > 1 => :striking(step - 1)
    else => :opening
  }
}

// Counts the steps whose reasons have been given so far.
pub fn Hearing.steps_begun(self) -> Int {
  match @beat {
    :opening => 0
    :noticing(step) | :striking(step) => step
    :verdict => @steps_used()
  }
}

// Traces the routes onward from the dates under suspicion, or else from the one that's
// `singled_out`.
pub fn Hearing.scene(self, singled_out: Spot?) -> Scene {
  cards = @calendar.stops().map(spot => @card(spot))
  suspects: List<Spot> = match singled_out {
    some(date) => [date]
    none => cards.filter(card => card.look == :accused).map(card => card.spot)
  }

  onward =
    @calendar.routes().filter(route => suspects.any(date => @calendar.can_reach(date, route.from)))
  Scene { days: @calendar.days, cards, lines: scene.lines(@calendar, onward, :traced) }
}

fn Hearing.card(self, spot: Spot) -> Card {
  if not @calendar.is_possible(spot) { return scene.plain_card(@calendar, spot) }
  begun = @steps_begun()
  if @argument.eliminations.first_where(it => it.date == spot and it.step <= begun) is some(found) {
    step = found.step
    tip = "{full_name(spot)} falls at step {step}. {reason(found)}"
    return Card {
      spot,
      look: if @beat == :noticing(step) { :accused } else { :struck },
      number: step,
      tip,
    }
  }

  if @beat != :verdict {
    return Card { spot, look: :standing, tip: "{full_name(spot)} is still standing." }
  }

  Card { spot, look: :surprise, tip: "{full_name(spot)} survives. {@excuse(spot)}" }
}

pub fn reason(elimination: Elimination) -> Text {
  later = wording.listed(elimination.later.map(name))
  match elimination.later.size {
    0 => "No exam date comes after it."
    1 => "Only {later} comes after it, and that's already out."
    else => "Only {later} come after it, and they're already out."
  }
}

// Says why the class couldn't rule a survivor out.
pub fn Hearing.excuse(self, survivor: Spot) -> Text {
  needed = runs.from_each_spot(@calendar)[survivor.index()]
  "It would take {wording.steps(needed)} to rule out, and the class has {@argument.steps}."
}

// Gives a headline for the beat, and a sentence to go under it.
pub fn Hearing.caption(self) -> (Text, Text) {
  steps = @argument.steps
  match @beat {
    :opening => (
      "The class makes its case",
      "It has {wording.steps(steps)} to rule out {wording.dates(@calendar.possible_dates().size)}, working backward from the end of term.",
    )
    :noticing(step) => (
      "Step {step} of {steps}",
      "“After {@names_at(step, "or")}, no possible date is left. We'd know that morning, so it would be no surprise.”",
    )
    :striking(step) => ("Step {step} of {steps}", "That rules out {@names_at(step, "and")}.")
    :verdict if @calendar.possible_dates().is_empty() => (
      "No surprise is possible",
      "No way through the term passes a date, so there's nothing to argue about.",
    )
    :verdict if @argument.survivors.is_empty() => (
      "No surprise is possible",
      "The class has argued every date away, using {@steps_used()} of its {wording.steps(steps)}.",
    )
    :verdict => (
      "Surprise!",
      "The class is out of steps, and can't rule out {wording.listed(@argument.survivors.map(name), joiner: "or")}.",
    )
  }
}

fn Hearing.names_at(self, step: Int, joiner: Str) -> Text {
  wording.listed(@argument.removed_at(step).map(it => name(it.date)), joiner: joiner)
}
