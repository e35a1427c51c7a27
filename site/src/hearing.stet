// The argument as it's acted out, one beat at a time.
import ./argument {
  Argument, Elimination, argue, falls_at, is_argument_about, is_explained, stands,
  stands_until_listed, has_elimination,
}
import ./calendar { Calendar, Spot }
import ./game { Game }
import ./names { full_name, name }
import ./runs
import ./scene { Card, CardLook, Scene, has_a_card_for_each_stop, is_true_plain_card }
import ./wording

// Each step takes two beats: the class notices the last dates, and then strikes them out together.
pub type Beat = opening | noticing(Int) | striking(Int) | verdict

pub type Hearing {
  pub readonly calendar: Calendar,
  pub readonly argument: Argument,
  pub beat: Beat,
}
  claim is_argument_about(@calendar, @argument)

pub fn Hearing.new(game: Game) -> Hearing {
  claim result.is_about(game) and result.beat == :opening

  // The verdict goes to the side that the game names as its winner.
  claim result.argument.survivors.is_empty() == (game.leader() == :class)

  Hearing { calendar: game.calendar, argument: argue(game.calendar, game.steps), beat: :opening }
}

pub fn Hearing.is_about(self, game: Game) -> Bool {
  @calendar == game.calendar and @argument.steps == game.steps
}

// This is fewer than the class's steps if the dates run out first.
pub fn Hearing.steps_used(self) -> Int {
  claim 0 <= result <= @argument.steps
  claim every it in @argument.eliminations { it.step <= result }
  claim result == 0 or any it in @argument.eliminations { it.step == result }

  @argument.eliminations.last()?.step else 0
}

// This numbers the beats in the order that they're acted out.
spec fn Hearing.place_of(self, beat: Beat) -> Int {
  match beat {
    :opening => 0
    :noticing(step) => 2 * step - 1
    :striking(step) => 2 * step
    :verdict => 2 * @steps_used() + 1
  }
}

spec fn Hearing.has_beat(self, beat: Beat) -> Bool {
  match beat {
    :noticing(step) | :striking(step) => 1 <= step <= @steps_used()
    else => true
  }
}

pub fn Hearing.next_beat(self) -> Beat {
  // No beat is skipped, and none is made up.
  claim if @has_beat(@beat) {
    @has_beat(result) and @place_of(result) == min(@place_of(@beat) + 1, @place_of(:verdict))
  }

  match @beat {
    :opening if @steps_used() > 0 => :noticing(1)
    :noticing(step) => :striking(step)
    :striking(step) if step < @steps_used() => :noticing(step + 1)
    else => :verdict
  }
}

pub fn Hearing.previous_beat(self) -> Beat {
  claim if @has_beat(@beat) {
    @has_beat(result) and @place_of(result) == max(@place_of(@beat) - 1, 0)
  }

  match @beat {
    :verdict if @steps_used() > 0 => :striking(@steps_used())
    :striking(step) => :noticing(step)
    :noticing(step) if step > 1 => :striking(step - 1)
    else => :opening
  }
}

// Counts the steps whose reasons have been given so far.
pub fn Hearing.steps_begun(self) -> Int {
  claim if @has_beat(@beat) { result == min((@place_of(@beat) + 1) / 2, @steps_used()) }

  match @beat {
    :opening => 0
    :noticing(step) | :striking(step) => step
    :verdict => @steps_used()
  }
}

// This is one step's entry in the notebook.
pub data Finding { key step: Int, is_struck: Bool, eliminations: List<Elimination> }

// Lists the reasons that have been given so far, step by step.
pub fn Hearing.findings(self) -> List<Finding> {
  claim result.size == max(@steps_begun(), 0) and every i, it in result { it.step == i + 1 }

  // Under each step are just the dates that fall at it, each with a true reason.
  claim every it in result { @is_true_finding(it) }

  // By the verdict, no date has been ruled out without a reason in writing.
  claim if @beat == :verdict {
    every date: Spot {
      if @calendar.is_possible(date) and not stands(@calendar, date, @argument.steps) {
        is_written_up(result, date)
      }
    }
  }

  var findings = List<Finding>()
  for done in 0..@steps_begun() { findings.push(@finding(done + 1)) }

  prove every it in @argument.eliminations {
    if it.step <= @steps_begun() { is_written_up(findings, it.date) }
  } by {
    prove findings[it.step - 1].eliminations.any(other => other.date == it.date)
  }

  findings
}

fn Hearing.finding(self, step: Int) -> Finding {
  claim result.step == step and @is_true_finding(result)

  prove every date: Spot {
    if step <= @argument.steps and falls_at(@calendar, date, step) {
      @argument.eliminations.any(it => it.date == date and it.step == step)
    }
  } by {
    has_elimination(@calendar, @argument, date, step)
  }

  Finding { step, is_struck: @beat != :noticing(step), eliminations: @argument.removed_at(step) }
}

spec fn Hearing.is_true_finding(self, finding: Finding) -> Bool {
  (step, eliminations) = (finding.step, finding.eliminations)
  every it in eliminations { it.step == step and is_explained(@calendar, it) }
    and every date: Spot {
      if step <= @argument.steps and falls_at(@calendar, date, step) {
        eliminations.any(it => it.date == date)
      }
    }
}

spec fn is_written_up(findings: [Finding], date: Spot) -> Bool {
  any finding in findings { finding.eliminations.any(it => it.date == date) }
}

// Traces the routes onward from the dates under suspicion, or else from the one that's
// `singled_out`.
pub fn Hearing.scene(self, singled_out: Spot?) -> Scene {
  claim has_a_card_for_each_stop(result.cards, @calendar)
  claim every card in result.cards { @is_true_card(card) }

  cards = @calendar.stops().map(spot => @card(spot))
  suspects: List<Spot> = match singled_out {
    some(date) => [date]
    none => cards.filter(card => card.look == :accused).map(card => card.spot)
  }

  onward =
    @calendar.routes().filter(route => suspects.any(date => @calendar.can_reach(date, route.from)))
  Scene { days: @calendar.days, cards, lines: scene.lines(@calendar, onward, :traced) }
}

// A date is marked with its step once that step has begun, and no sooner. It's stamped as a
// surprise just when it's left standing at the verdict.
spec fn Hearing.is_true_card(self, card: Card) -> Bool {
  date = card.spot
  steps = if @beat == :verdict { @argument.steps } else { min(@steps_begun(), @argument.steps) }
  if not @calendar.is_possible(date) { return is_true_plain_card(@calendar, card) }
  if stands(@calendar, date, steps) {
    return card.number is none
      and card.look == (if @beat == :verdict { CardLook.surprise } else { :standing })
  }

  card.number is some(step)
    and falls_at(@calendar, date, step)
    and card.look == (if @beat == :noticing(step) { CardLook.accused } else { :struck })
}

fn Hearing.card(self, spot: Spot) -> Card {
  claim result.spot == spot and @is_true_card(result)

  if not @calendar.is_possible(spot) { return scene.plain_card(@calendar, spot) }
  begun = @steps_begun()
  proof stands_until_listed(@calendar, @argument, spot, min(begun, @argument.steps))
  if @argument.eliminations.first_where(it => it.date == spot and it.step <= begun) is some(found) {
    step = found.step
    tip = "{full_name(spot)} falls at step {step}. {reason(found)}"
    return Card {
      spot,
      look: if @beat == :noticing(step) { :accused } else { :struck },
      number: step,
      tip,
    }
  }

  if @beat != :verdict {
    return Card { spot, look: :standing, tip: "{full_name(spot)} is still standing." }
  }

  Card { spot, look: :surprise, tip: "{full_name(spot)} survives. {@excuse(spot)}" }
}

pub fn reason(elimination: Elimination) -> Text {
  later = wording.listed(elimination.later.map(name))
  match elimination.later.size {
    0 => "No possible date comes after it."
    1 => "The only possible date after it is {later}, and that's already out."
    else => "The only possible dates after it are {later}, and they're already out."
  }
}

// Says why the class couldn't rule a survivor out.
pub fn Hearing.excuse(self, survivor: Spot) -> Text {
  needed = runs.from_each_spot(@calendar)[survivor.index()]
  "It would take {wording.steps(needed)} to rule out, and the class has {@argument.steps}."
}

// Gives a headline for the beat, and a sentence to go under it.
pub fn Hearing.caption(self) -> (Text, Text) {
  claim if @beat == :verdict {
    has_survivor = any date: Spot { stands(@calendar, date, @argument.steps) }
    result.0 == (if has_survivor { "Surprise!" } else { "No surprise is possible" })
  }

  steps = @argument.steps
  match @beat {
    :opening => (
      "The class makes its case",
      "It has {wording.steps(steps)} to rule out {wording.dates(@calendar.possible_dates().size)}, working backward from the end of term.",
    )
    :noticing(step) => (
      "Step {step} of {steps}",
      "“After {@names_at(step, "or")}, no possible date is left. We'd know that morning, so it would be no surprise.”",
    )
    :striking(step) => ("Step {step} of {steps}", "That rules out {@names_at(step, "and")}.")
    :verdict if @calendar.possible_dates().is_empty() => (
      "No surprise is possible",
      "No way through the term passes a date, so there's nothing to argue about.",
    )
    :verdict if @argument.survivors.is_empty() => (
      "No surprise is possible",
      "The class has argued every date away, using {@steps_used()} of its {wording.steps(steps)}.",
    )
    :verdict => (
      "Surprise!",
      "The class is out of steps, and can't rule out {wording.listed(@argument.survivors.map(name), joiner: "or")}.",
    )
  }
}

fn Hearing.names_at(self, step: Int, joiner: Str) -> Text {
  wording.listed(@argument.removed_at(step).map(it => name(it.date)), joiner: joiner)
}
