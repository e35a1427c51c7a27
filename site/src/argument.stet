// The class's backward argument. If no date could come after this one, then on that morning the
// class would know that it's now or never, so the exam can't be a surprise then. One step of
// reasoning rules out all such dates together, which makes other dates the last ones.
import ./calendar { Calendar, Spot }

// This defines whether a date still stands after some steps of reasoning.
pub spec fn stands(calendar: Calendar, date: Spot, steps: Int) -> Bool {
  if steps <= 0 { return calendar.is_possible(date) }
  stands(calendar, date, steps - 1) and any later: Spot {
    calendar.leads_to(date, later) and stands(calendar, later, steps - 1)
  }
}

// `later` is the reason. It has all the dates that come after this one, and earlier steps have
// ruled each of them out.
pub data Elimination { date: Spot, step: Int, later: List<Spot> }

pub data Argument { steps: Size, eliminations: List<Elimination>, survivors: List<Spot> }

spec fn is_explained(calendar: Calendar, elimination: Elimination) -> Bool {
  (date, step) = (elimination.date, elimination.step)
  stands(calendar, date, step - 1)
    and not stands(calendar, date, step)
    and every spot: Spot {
      elimination.later.has(spot) == (calendar.is_possible(spot) and calendar.leads_to(date, spot))
    }
    and every spot in elimination.later { not stands(calendar, spot, step - 1) }
}

// Finds the dates that one step removes, which are those with none of the others after them.
fn last_dates(calendar: Calendar, dates: [Spot]) -> List<Spot> {
  claim every date: Spot {
    result.has(date) == (dates.has(date) and not dates.any(later => calendar.leads_to(date, later)))
  }

  dates.filter(date => not dates.any(later => calendar.leads_to(date, later)))
}

pub fn argue(calendar: Calendar, steps: Size) -> Argument {
  claim result.steps == steps
  claim every date: Spot { result.survivors.has(date) == stands(calendar, date, steps) }

  // Each elimination is put down to the right step, and gives a true reason.
  claim every elimination in result.eliminations {
    1 <= elimination.step <= steps and is_explained(calendar, elimination)
  }

  // No date goes without an explanation.
  claim every date: Spot {
    if calendar.is_possible(date) {
      result.survivors.has(date) or result.eliminations.any(it => it.date == date)
    }
  }

  dates = calendar.possible_dates()
  var standing = copy dates, eliminations = List<Elimination>()
  for done in 0..steps {
    invariant every date: Spot { standing.has(date) == stands(calendar, date, done) }
    invariant every elimination in eliminations {
      1 <= elimination.step <= done and is_explained(calendar, elimination)
    }

    invariant every date in dates {
      standing.has(date) or eliminations.any(it => it.date == date)
    }

    removed = last_dates(calendar, standing)
    eliminations.extend(removed.map(date => explain(calendar, dates, date, done + 1)))
    standing = standing.filter(date => not removed.has(date))
  }

  Argument { steps, eliminations, survivors: standing }
}

fn explain(calendar: Calendar, dates: [Spot], date: Spot, step: Int) -> Elimination {
  Elimination { date, step, later: dates.filter(later => calendar.leads_to(date, later)) }
}

pub fn Argument.removed_at(self, step: Int) -> List<Elimination> {
  @eliminations.filter(elimination => elimination.step == step)
}
