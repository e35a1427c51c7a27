// The class's backward argument. If no date could come after this one, then on that morning the
// class would know that it's now or never, so the exam can't be a surprise then. One step of
// reasoning rules out all such dates together, which makes other dates the last ones.
import ./calendar { Calendar, Spot, is_in_order }

// This defines whether a date still stands after some steps of reasoning.
pub spec fn stands(calendar: Calendar, date: Spot, steps: Int) -> Bool {
  if steps <= 0 { return calendar.is_possible(date) }
  stands(calendar, date, steps - 1) and any later: Spot {
    calendar.leads_to(date, later) and stands(calendar, later, steps - 1)
  }
}

// `later` is the reason. It has all the dates that come after this one, and earlier steps have
// ruled each of them out.
pub data Elimination { date: Spot, step: Int, later: List<Spot> }

pub data Argument { steps: Size, eliminations: List<Elimination>, survivors: List<Spot> }

// A date that has fallen stays fallen.
proof fn stays_fallen(calendar: Calendar, date: Spot, fewer: Int, more: Int) {
  claim if 0 <= fewer <= more and stands(calendar, date, more) { stands(calendar, date, fewer) }
}

// This defines falling at a step, which is to stand until then and no longer.
pub spec fn falls_at(calendar: Calendar, date: Spot, step: Int) -> Bool {
  step >= 1 and stands(calendar, date, step - 1) and not stands(calendar, date, step)
}

pub spec fn is_explained(calendar: Calendar, elimination: Elimination) -> Bool {
  (date, step) = (elimination.date, elimination.step)
  falls_at(calendar, date, step)
    and every spot: Spot {
      elimination.later.has(spot) == (calendar.is_possible(spot) and calendar.leads_to(date, spot))
    }
    and every spot in elimination.later { not stands(calendar, spot, step - 1) }
    and is_in_order(elimination.later)
}

// This says that eliminations are in the order of their steps, and that no date has two.
spec fn is_in_step_order(eliminations: [Elimination]) -> Bool {
  every later in 0..eliminations.size {
    every earlier in 0..later {
      eliminations[earlier].step <= eliminations[later].step
        and eliminations[earlier].date != eliminations[later].date
    }
  }
}

// This defines a whole argument. The survivors are the dates that still stand, every other possible
// date has an elimination with the right step and a true reason, and nothing is listed twice.
pub spec fn is_argument_about(calendar: Calendar, argument: Argument) -> Bool {
  (steps, eliminations, survivors) = (argument.steps, argument.eliminations, argument.survivors)
  every date: Spot { survivors.has(date) == stands(calendar, date, steps) }
    and every it in eliminations { it.step <= steps and is_explained(calendar, it) }
    and every date: Spot {
      if calendar.is_possible(date) {
        survivors.has(date) or eliminations.any(it => it.date == date)
      }
    }
    and is_in_order(survivors)
    and is_in_step_order(eliminations)
}

// A date that falls within the class's steps is listed under the very step at which it falls.
pub proof fn has_elimination(calendar: Calendar, argument: Argument, date: Spot, step: Int) {
  require is_argument_about(calendar, argument)
  require step <= argument.steps and falls_at(calendar, date, step)
  claim argument.eliminations.any(it => it.date == date and it.step == step)

  stays_fallen(calendar, date, step, argument.steps)
  prove every it in argument.eliminations {
    if it.date == date { it.step == step }
  } by {
    stays_fallen(calendar, date, it.step, step - 1)
  }
}

// Partway through the argument, a possible date stands just when no step so far has listed it.
pub proof fn stands_until_listed(calendar: Calendar, argument: Argument, date: Spot, steps: Int) {
  require is_argument_about(calendar, argument)
  require steps <= argument.steps and calendar.is_possible(date)
  claim stands(calendar, date, steps)
    == not argument.eliminations.any(it => it.date == date and it.step <= steps)

  stays_fallen(calendar, date, steps, argument.steps)
}

// Finds the dates that one step removes, which are those with none of the others after them.
fn last_dates(calendar: Calendar, dates: [Spot]) -> List<Spot> {
  claim every date: Spot {
    result.has(date) == (dates.has(date) and not dates.any(later => calendar.leads_to(date, later)))
  }

  claim if is_in_order(dates) { is_in_order(result) }

  dates.filter(date => not dates.any(later => calendar.leads_to(date, later)))
}

pub fn argue(calendar: Calendar, steps: Size) -> Argument {
  claim result.steps == steps
  claim is_argument_about(calendar, result)

  // No date is both ruled out and left standing.
  claim every it in result.eliminations { not result.survivors.has(it.date) }

  dates = calendar.possible_dates()
  var standing = copy dates, eliminations = List<Elimination>()
  for done in 0..steps {
    invariant every date: Spot { standing.has(date) == stands(calendar, date, done) }
    invariant every it in eliminations {
      it.step <= done and is_explained(calendar, it) and not standing.has(it.date)
    }

    invariant every date in dates {
      standing.has(date) or eliminations.any(it => it.date == date)
    }

    invariant is_in_order(standing) and is_in_step_order(eliminations)

    removed = last_dates(calendar, standing)
    explained = removed.map(date => explain(calendar, dates, date, done + 1))
    prove every it in explained { is_explained(calendar, it) }
    eliminations.extend(explained)
    standing = standing.filter(date => not removed.has(date))
  }

  Argument { steps, eliminations, survivors: standing }
}

fn explain(calendar: Calendar, dates: [Spot], date: Spot, step: Int) -> Elimination {
  claim result.date == date and result.step == step
  claim every spot: Spot {
    result.later.has(spot) == (dates.has(spot) and calendar.leads_to(date, spot))
  }

  claim if is_in_order(dates) { is_in_order(result.later) }

  Elimination { date, step, later: dates.filter(later => calendar.leads_to(date, later)) }
}

pub fn Argument.removed_at(self, step: Int) -> List<Elimination> {
  @eliminations.filter(elimination => elimination.step == step)
}
